odometer,road,from,to
100.0,Mill Rd,,
102.2,Hollow Rd,0,1.2
103.5,Hollow Rd,1.2,0
104.8,Mill Rd,,
105.9
