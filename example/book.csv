box,odometer,surname,side,address
1,100.3,Abbott
2,100.9,Muñoz
3,101.5,Reed
3A,101.5,Okafor
4,102.0,Schmit
5,102.6,Lindqvist
6,103.2,Miller
7,103.2,Miller
8,104.1,O'Brien
9,104.4,Lindqvist
10,105.2,
11,105.7,Tran
