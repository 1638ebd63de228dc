// Lanes, corners and bad readings.
import server/scenarios
import ./command { along_mill_road, csv_of, files_of, output_of, run_on }

const up_fox_lane: [Str] = [
  "0,Mill Rd,0,1",
  "1,Fox Ln,0,0.6",
  "1.6,Fox Ln,0.6,0",
  "2.2,Mill Rd,1,2",
  "3.2",
]

const past_hollow_road: [Str] = [
  "0,Mill Rd,0,2",
  "2,Hollow Rd,0,1",
  "3,Hollow Rd,1,0",
  "4,Oak Rd,0,1",
  "5",
]

test "on a lane that she drives, a box may stand at its home or at the lane's end" with scenarios {
  boxes = ["1,1.0,Okafor", "2,1.3,Diaz", "3,1.5,Reed", "4,1.6,Tran"]
  homes = [
    "150,Fox Ln,Okafor,1000 Mill Rd",
    "300,Fox Ln,Diaz,1000 Mill Rd",
    "500,Fox Ln,Reed,1000 Mill Rd",
    "560,Fox Ln,Reed",
    "600,Fox Ln,Tran,1000 Mill Rd",
  ]
  expect run_on(up_fox_lane, boxes, homes) == csv_of([
    "1,Okafor,150 Fox Ln,matched,up the lane at 1000 Mill Rd",
    "2,Diaz,300 Fox Ln,matched,",
    "3,Reed,,settle,could be 500 Fox Ln (Reed) or 560 Fox Ln (Reed)",
    "4,Tran,600 Fox Ln,matched,",
  ])
}

test "a home with a box at each of its two places is given only one" with scenarios {
  homes = ["600,Fox Ln,Tran,1000 Mill Rd"]
  expect run_on(up_fox_lane, ["1,1.0,Tran", "2,1.6,Tran"], homes) == csv_of([
    `"1","Tran","600 Fox Ln","check","up the lane at 1000 Mill Rd; box 2 could also be this home's"`,
    `2,Tran,,settle,"could be 600 Fox Ln (Tran), which has box 1"`,
  ])
}

test "a side trip doesn't hide a namesake around the corner" with scenarios {
  (on_mill, on_oak) = each((1980, 60), (1920, 10))
  homes = ["{on_mill},Mill Rd,Lee", "500,Hollow Rd,Tran", "{on_oak},Oak Rd,Lee", "500,Oak Rd,Ng"]
  expect run_on(past_hollow_road, ["1,2.0,Lee", "2,2.5,Tran", "3,4.5,Ng"], homes) == csv_of([
    "1,Lee,,settle,could be {on_mill} Mill Rd (Lee) or {on_oak} Oak Rd (Lee)",
    "2,Tran,500 Hollow Rd,matched,",
    "3,Ng,500 Oak Rd,matched,",
  ])
}

test "a namesake is a rival on a side road that she only takes on the way back" with scenarios {
  route = ["0,Mill Rd,0,3", "3,Mill Rd,3,1.4", "4.6,Fox Ln,0,1", "5.6"]
  homes = ["1380,Mill Rd,Ito", "1420,Mill Rd,Reed", "120,Fox Ln,Reed", "122,Fox Ln,Ito"]
  expect run_on(route, ["1,1.4,Ito", "2,1.4,Reed"], homes) == csv_of([
    "1,Ito,1380 Mill Rd,matched,",
    "2,Reed,,settle,could be 1420 Mill Rd (Reed) or 120 Fox Ln (Reed)",
  ])
}

test "a bad reading that's copied down a cluster marks all of its boxes" with scenarios {
  boxes = ["1,0.5,Abbott", "2,2.0,Miller", "3,2.0,Yoder", "4,1.2,Baker", "5,1.2,Cole", "6,1.5,Diaz"]
  homes = [
    "500,Mill Rd,Abbott",
    "1000,Mill Rd,Miller",
    "1010,Mill Rd,Yoder",
    "1200,Mill Rd,Baker",
    "1220,Mill Rd,Cole",
    "1500,Mill Rd,Diaz",
    "2000,Mill Rd,Miller",
  ]
  expect run_on(along_mill_road, boxes, homes) == csv_of([
    "1,Abbott,500 Mill Rd,matched,",
    "2,Miller,2000 Mill Rd,check,the readings run backward here",
    `"3","Yoder","","settle","could be 2000 Mill Rd (Miller), which has box 2; `
      + `1010 Mill Rd (Yoder) has no box, and is 0.99 mi away; the readings run backward here"`,
    "4,Baker,1200 Mill Rd,check,the readings run backward here",
    "5,Cole,1220 Mill Rd,check,the readings run backward here",
    "6,Diaz,1500 Mill Rd,matched,",
  ])
}

test "a far home is checked, and one that's out of reach is only pointed out" with scenarios {
  homes = [
    "500,Mill Rd,Abbott",
    "1200,Mill Rd,Lee",
    "2600,Mill Rd,Tran",
    "2800,Mill Rd,Baker",
    "3400,Mill Rd,Cole",
  ]
  files = files_of(along_mill_road, ["1,0.5,Abbott", "2,1.0,Lee", "3,2.0,Tran"], homes)
  expect files.run() == output_of([
    "   Box  Surname  New address   Status     Note",
    "   1    Abbott   500 Mill Rd   matched",
    "?  2    Lee      1200 Mill Rd  check      0.20 mi from the box",
    "?  3    Tran                   unmatched  no home is listed near mile 2.00 of Mill Rd; "
      + "2600 Mill Rd (Tran) has no box, and is 0.60 mi away",
    "",
    "Homes on the route with no box:",
    "  2600 Mill Rd  Tran",
    "  2800 Mill Rd  Baker",
    "",
    "3 boxes, with 2 marked ? for the carrier.",
    "The odometer ran 3.00 mi over 3.00 mi of county road.",
  ])
}

test "the roadside follows the county's odd side, the box's side and her direction" with scenarios {
  boxes = ["1,0.5,Lee", "2,1.0,Ng,L", "3,1.5,Ito", "4,3.2"]
  homes = [
    "501,Mill Rd,Lee",
    "801,Mill Rd,Cole",
    "800,Mill Rd,Reed",
    "1000,Mill Rd,Ng",
    "1500,Mill Rd,Ito",
  ]
  files = files_of(["0,Mill Rd,0,2", "2,Mill Rd,2,0", "4"], boxes, homes)
  expect files.run("--csv --odd-side right") == csv_of([
    "1,Lee,501 Mill Rd,matched,",
    "2,Ng,1000 Mill Rd,matched,",
    "3,Ito,1500 Mill Rd,matched,across the road",
    "4,,800 Mill Rd,check,no surname to compare",
  ])
}

test "a reading before the route is marked, and so is one on a leg that's too long" with scenarios {
  route = ["10,Mill Rd,0,2", "12,Oak Rd,0,1", "13.6"]
  homes = ["20,Mill Rd,Abbott", "1000,Mill Rd,Lee", "500,Oak Rd,Ng"]
  expect run_on(route, ["1,9.5,Abbott", "2,11.0,Lee", "3,12.8,Ng"], homes) == csv_of([
    "1,Abbott,,unmatched,the reading is outside the route's first and last",
    "2,Lee,1000 Mill Rd,matched,",
    "3,Ng,500 Oak Rd,check,the odometer and the county's miles disagree on this leg",
  ])
}
