// The ways of writing a road, and what may follow a house number.
import server/scenarios
import ./command { along_mill_road, csv_of, refusal_of, run_on }

test "a road may be abbreviated in one file and spelled out in another" with scenarios {
  route = ["0,Mill Rd,0,1", "1,Oak Cir,0,1", "2,Rte. 9,0,1", "3,Lake Blvd N.E.,0,1", "4"]
  boxes = ["1,1.0,Lee", "2,1.5,Ng", "3,2.4,Ito", "4,2.8,Reed,,800 Rt 9", "5,3.6,Tran"]
  homes = [
    "920,Mill Rd,Lee",
    "10,Oak Circle,Lee",
    "500,Oak Circle,Ng",
    "400,Route 9,Ito",
    "800,Route 9,Reed",
    "600,Lake Boulevard Northeast,Tran",
  ]
  expect run_on(route, boxes, homes) == csv_of([
    "1,Lee,,settle,could be 10 Oak Circle (Lee) or 920 Mill Rd (Lee)",
    "2,Ng,500 Oak Circle,matched,",
    "3,Ito,400 Route 9,matched,",
    "4,Reed,800 Route 9,confirmed,",
    "5,Tran,600 Lake Boulevard Northeast,matched,",
  ])
}

test "a lone letter belongs to the number, unless it's part of the road" with scenarios {
  boxes = ["1,0.2,Ng,,200 N Mill Rd", "2,1.0,Lee,,1000 A Mill Rd", "3,1.4,Reed"]
  homes = [
    "200N,Mill Rd,Ito,",
    "200,North Mill Rd,Ng,",
    "1000 A,Mill Rd,Lee,",
    "420,Fox Ln,Reed,1360 A Mill Rd",
    "1440,Mill Rd,Reed,",
  ]
  expect run_on(along_mill_road, boxes, homes) == csv_of([
    "1,Ng,200 North Mill Rd,confirmed,",
    "2,Lee,1000A Mill Rd,confirmed,",
    "3,Reed,,settle,could be 420 Fox Ln (Reed) or 1440 Mill Rd (Reed)",
  ])
}

test "a lane's end with a fraction or a unit is refused" with scenarios {
  lane_end = each("1360 1/2 Mill Rd", "1360 Apt 2 Mill Rd")
  homes = ["1440,Mill Rd,Reed,", "420,Fox Ln,Reed,{lane_end}"]
  expect run_on(along_mill_road, ["1,1.4,Reed"], homes)
    == refusal_of("county, line 3: lane_end should be like 1200 Mill Rd")
}

test "a county's number with a lettered unit is refused" with scenarios {
  homes = ["500,Mill Rd,Ng", "1000 Apt B,Mill Rd,Lee"]
  expect run_on(along_mill_road, ["1,1.0,Lee"], homes)
    == refusal_of("county, line 3: number and road should be like 1200 or 1200A, and Mill Rd")
}

test "a number with a letter is listed twice, with or without its space" with scenarios {
  homes = ["1000 A,Mill Rd,Lee", "1000,Mill Rd,Ng", "1000a,MILL ROAD,Ito"]
  expect run_on(along_mill_road, ["1,1.0,Lee"], homes)
    == refusal_of("county, line 4: 1000a MILL ROAD is listed twice")
}
