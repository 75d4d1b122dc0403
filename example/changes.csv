date,note
2007-01-01,regional stations added
2014-01-01,dense broadband network
