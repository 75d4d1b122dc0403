mag,km,days
2,15,3
3,20,10
4,30,30
5,40,90
6,70,200
7,150,400
8,400,1000
