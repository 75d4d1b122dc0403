Counted 3310 of 3313 events, from 2000-01-01 through 2007-12-31.
Left out: 1 outside those dates, 1 outside the segments, 1 with no depth or magnitude.

segment  depth_km  from        through     events  cutoff  complete     b  b_error  note
North    all       2000-01-01  2003-12-31     100     4.2        63  1.00    0.126
North    all       2004-01-01  2007-12-31    1000     3.2       631  1.00    0.040
Center   all       2000-01-01  2003-12-31     100     4.2        63  1.00    0.126
Center   all       2004-01-01  2007-12-31    2000     3.2      1262  1.00    0.028
South    all       2000-01-01  2003-12-31      10                                   too few events
South    all       2004-01-01  2007-12-31     100     3.2        63  1.00    0.126
