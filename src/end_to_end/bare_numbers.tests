// House numbers that are written in the book with no road.
import server/scenarios
import ../made_up { make_up }
import ./command { csv_of, files_of, output_of, refusal_of, run_on }

const mill_then_hollow: [Str] = ["100.0,Mill Rd,0,2", "102.0,Hollow Rd,0,1.2", "103.2"]
const mill_then_oak: [Str] = ["0,Mill Rd,0,1", "1,Oak Rd,0,1", "2"]

test "a bare number settles a stop" with scenarios {
  boxes = ["1,100.3,Abbott", "2,102.9,Miller,,940", "3,102.9,Miller"]
  homes = ["280,Mill Road,Abbott", "900,Hollow Road,Miller", "940,Hollow Road,Miller"]
  files = files_of(mill_then_hollow, boxes, homes)
  expect files.run() == output_of([
    "   Box  Surname  New address      Status     Note",
    "   1    Abbott   280 Mill Road    matched",
    "   2    Miller   940 Hollow Road  confirmed",
    "?  3    Miller   900 Hollow Road  check      could also be 940 Hollow Road (Miller), "
      + "which has box 2",
    "",
    "3 boxes, with 1 marked ? for the carrier.",
    "The odometer ran 3.20 mi over 3.20 mi of county road.",
  ])
}

test "a bare number is on its box's road, and may have letters" with scenarios {
  boxes = ["1,100.3,,,300", "2,101.2,Lee,,01200a", "3,101.2,Lee,,1200", "4,102.3,,,300"]
  homes = [
    "300,Hollow Road,Baker",
    "300,Mill Road,Abbott",
    "1200,Mill Road,Lee",
    "1200A,Mill Road,Lee",
  ]
  expect run_on(mill_then_hollow, boxes, homes) == csv_of([
    "1,,300 Mill Road,confirmed,",
    "2,Lee,1200A Mill Road,confirmed,",
    "3,Lee,1200 Mill Road,confirmed,",
    "4,,300 Hollow Road,confirmed,",
  ])
}

test "a book may mix bare numbers and full addresses" with scenarios {
  boxes = ["1,0.4,Lindqvist,,380", "2,0.8,Reed,,420 Fox Ln", "3,2.0,Lindqvist,,380 Hollow Road"]
  homes = ["380,Hollow Road,Lindqvist", "420,Fox Lane,Reed,800 Hollow Road"]
  expect run_on(["0,Hollow Rd,0,1.2", "1.2,Hollow Rd,1.2,0", "2.4"], boxes, homes) == csv_of([
    "1,Lindqvist,380 Hollow Road,confirmed,same home as box 3",
    "2,Reed,420 Fox Lane,confirmed,up the lane at 800 Hollow Road",
    `"3","Lindqvist","380 Hollow Road","confirmed","across the road; same home as box 1"`,
  ])
}

test "bare numbers are landmarks on a blank leg" with scenarios {
  boxes = ["1,50.2,,,1200", "2,51.0,Cruz", "3,51.8,,,2800"]
  homes = ["1200,Mill Road,Abbott", "2000,Mill Road,Cruz", "2800,Mill Road,Baker"]
  files = files_of(["50.0,Mill Rd,,", "52.0"], boxes, homes)
  expect files.run("--miles") == output_of([
    "odometer,road,from,to,note",
    "50.000,Mill Rd,1.000,3.000,3 of 3 landmarks fit",
    "52.000,,,,",
  ])
}

test "a bare number on an unplaced leg is confirmed" with scenarios {
  boxes = ["1,0.5,Abbott", "2,1.6,Lee,,600", "3,2.4,Cruz"]
  homes = ["500,Mill Road,Abbott", "600,Mill Road,Ng", "600,Oak Road,Lee", "1400,Oak Road,Cruz"]
  expect run_on(["0,Mill Rd,0,1", "1,Oak Rd,,", "3"], boxes, homes) == csv_of([
    "1,Abbott,500 Mill Road,matched,",
    "2,Lee,600 Oak Road,confirmed,",
    `"3","Cruz","","settle","could be 1400 Oak Road (Cruz); this leg's miles aren't known"`,
  ])
}

test "bare numbers give what full addresses give" (seed: Int, is_fine: Bool) with scenarios {
  var in_full = make_up(seed, is_fine, is_messy: true)
  in_full.blank_legs(seed, 0.5)
  for index, edit box in in_full.boxes {
    if box.is_near_a_turn or index % 4 == 0 { box.is_written = true }
  }

  var bare = copy in_full
  bare.leave_off_roads()
  page = in_full.output()
  filled = in_full.output("--miles")
  expect bare.output() == page
  expect bare.output("--csv") == in_full.output("--csv")
  expect bare.output("--miles") == filled

  // Writing in the miles doesn't move a number to another road.
  expect bare.output(other_turns: filled) == page
}

test "a bare number that's only on another road is refused" with scenarios {
  homes = ["280,Mill Road,Abbott", "941,Mill Road,Miller", "940,Hollow Road,Miller"]
  expect run_on(mill_then_hollow, ["1,100.3,Abbott", "2,102.9,Miller,,941"], homes)
    == refusal_of("book, line 3: 941 Hollow Rd isn't in the county's list")
}

test "a bare number is never a lane's end" with scenarios {
  homes = ["420,Fox Lane,Reed,1360 Mill Road"]
  expect run_on(mill_then_hollow, ["1,101.4,Reed,,1360"], homes)
    == refusal_of("book, line 2: 1360 Mill Rd isn't in the county's list")
}

test "a bare number that's read outside the route is refused" with scenarios {
  homes = ["280,Mill Road,Abbott", "940,Hollow Road,Miller"]
  expect run_on(mill_then_hollow, ["1,100.3,Abbott", "2,104.0,Miller,,940"], homes) == refusal_of(
    "book, line 3: the reading is outside the route, so write the road too, after 940"
  )
}

test "a bare number that's on both roads at a turn is refused" with scenarios {
  homes = ["40,Mill Rd,Abbott", "40,Oak Rd,Reed"]
  expect run_on(mill_then_oak, ["1,0.1,Abbott", "2,1.0,Reed,,40"], homes) == refusal_of(
    "book, line 3: 40 could be 40 Mill Rd or 40 Oak Rd at this turn, so write the road too"
  )
}

test "a bare number among backward readings is refused before a later mistake" with scenarios {
  boxes = ["1,0.2,Lee", "2,1.5,Ng,,500", "3,0.8,Ito", "4,far,Cole"]
  homes = ["200,Mill Rd,Lee", "500,Mill Rd,Ng", "800,Mill Rd,Ito", "500,Oak Rd,Reed"]
  expect run_on(mill_then_oak, boxes, homes) == refusal_of(
    "book, line 3: 500 could be 500 Oak Rd or 500 Mill Rd where the readings run backward, "
      + "so write the road too"
  )
}
