   Box  Surname    New address      Status     Note
   1    Abbott     280 Mill Road    matched
   2    Muñoz      811 Mill Road    matched    across the road
   3    Reed       420 Fox Lane     matched    up the lane at 1360 Mill Road
   3A   Okafor     150 Fox Lane     matched    up the lane at 1360 Mill Road
?  4    Schmit     1830 Mill Road   check      the county writes Schmidt
?  5    Lindqvist  380 Hollow Road  check      box 9 could also be this home's
?  6    Miller                      settle     could be 940 Hollow Road (Miller) or 900 Hollow Road (Miller)
?  7    Miller                      settle     could be 940 Hollow Road (Miller) or 900 Hollow Road (Miller)
   8    O'Brien    655 Hollow Road  matched
?  9    Lindqvist                   settle     could be 380 Hollow Road (Lindqvist), which has box 5
?  10              2370 Mill Road   check      no surname to compare
?  11   Tran                        unmatched  no home is listed near mile 2.82 of Mill Rd

Homes on the route with no box:
  2600 Mill Road  Baker

12 boxes, with 7 marked ? for the carrier.
The odometer ran 5.90 mi over 5.40 mi of county road.
