odometer,road,from,to,note
100.000,Mill Rd,0.010,1.990,4 of 4 landmarks fit
102.200,Hollow Rd,0.000,1.200,
103.500,Hollow Rd,1.200,0.000,
104.800,Mill Rd,,,unplaced
105.900,,,,
