// Legs whose miles are worked out, or are left unplaced.
import server/scenarios
import ../made_up { make_up }
import ./command { csv_of, files_of, output_of, refusal_of, run_on }

test "a blank leg's miles are worked out, and then separate its namesakes" with scenarios {
  boxes = [
    "1,100.22,Abbott",
    "2,100.55,Miller",
    "3,101.1,Baker",
    "4,101.65,Miller",
    "5,101.98,Clark",
  ]
  homes = [
    "3200,Mill Road,Abbott",
    "3500,Mill Road,Miller",
    "4000,Mill Road,Baker",
    "4500,Mill Road,Miller",
    "4800,Mill Road,Clark",
  ]
  expect run_on(["100.0,Mill Rd,,", "102.2"], boxes, homes) == csv_of([
    "1,Abbott,3200 Mill Road,matched,",
    "2,Miller,3500 Mill Road,matched,",
    "3,Baker,4000 Mill Road,matched,",
    "4,Miller,4500 Mill Road,matched,",
    "5,Clark,4800 Mill Road,matched,",
  ])
}

test "miles are worked out by the county's numbering" with scenarios {
  boxes = ["1,0.2,Abbott", "2,0.9,Baker", "3,1.7,Clark", "4,2.5,Diaz", "5,3.0,Evans", "6,3.5,Frost"]
  homes = [
    "120,Mill Rd,Abbott",
    "194,Mill Rd,Baker",
    "272,Mill Rd,Clark",
    "46,Oak Rd,Diaz",
    "96,Oak Rd,Evans",
    "146,Oak Rd,Frost",
  ]
  files = files_of(["0,Mill Rd,,", "2,Oak Rd,,", "4"], boxes, homes)
  expect files.run("--miles --numbers-per-mile 100") == output_of([
    "odometer,road,from,to,note",
    "0.000,Mill Rd,0.997,3.024,3 of 3 landmarks fit",
    "2.000,Oak Rd,0.000,1.960,3 of 3 landmarks fit",
    "4.000,,,,",
  ])
}

test "the list still prints when a leg is unplaced" with scenarios {
  boxes = ["1,0.2,Baker", "2,0.4,Olson", "3,0.5,Tran", "4,0.7,Ng,,700 Oak Rd", "5,1.0,Lee"]
  homes = [
    "900,Oak Rd,Olsen",
    "200,Oak Rd,Baker",
    "400,Oak Rd,Olson",
    "700,Oak Rd,Nguyen",
    "2020,Mill Rd,Lee",
  ]
  files = files_of(["0,Oak Rd,,", "1,Mill Rd,2,3", "2"], boxes, homes)
  expect files.run("--csv --tolerance 0.2") == csv_of([
    `"1","Baker","","settle","could be 200 Oak Rd (Baker); this leg's miles aren't known"`,
    `"2","Olson","","settle","could be 900 Oak Rd (Olsen) or 400 Oak Rd (Olson); `
      + `this leg's miles aren't known"`,
    "3,Tran,,unmatched,this leg's miles aren't known",
    "4,Ng,700 Oak Rd,confirmed,",
    "5,Lee,2020 Mill Rd,matched,",
  ])
}

test "a namesake on an unplaced leg's road is a choice near that leg" with scenarios {
  homes = ["300,Mill Rd,Yoder", "950,Mill Rd,Miller", "1800,Oak Rd,Yoder", "1200,Oak Rd,Miller"]
  expect run_on(["0,Mill Rd,0,1", "1,Oak Rd,,", "3"], ["1,0.3,Yoder", "2,0.95,Miller"], homes)
    == csv_of([
      "1,Yoder,300 Mill Rd,matched,",
      "2,Miller,,settle,could be 950 Mill Rd (Miller) or 1200 Oak Rd (Miller)",
    ])
}

test "a road may be placed on the way out, and unplaced on the way back" with scenarios {
  boxes = ["1,0.21,Abbott", "2,1.05,Lee", "3,1.89,Clark", "4,3.15,Lee"]
  homes = ["200,Mill Rd,Abbott", "1000,Mill Rd,Lee", "1800,Mill Rd,Clark"]
  files = files_of(["0,Mill Rd,,", "2.1,Mill Rd,,", "4.2"], boxes, homes)
  expect files.run() == output_of([
    "   Box  Surname  New address   Status   Note",
    "   1    Abbott   200 Mill Rd   matched",
    "?  2    Lee      1000 Mill Rd  check    box 4 could also be this home's",
    "   3    Clark    1800 Mill Rd  matched",
    "?  4    Lee                    settle   could be 1000 Mill Rd (Lee), which has box 2; "
      + "this leg's miles aren't known",
    "",
    "4 boxes, with 2 marked ? for the carrier.",
    "The odometer ran 4.20 mi over 4.10 mi of county road.",
  ])
}

test "--miles prints her own miles, those that were worked out and the blanks" with scenarios {
  boxes = [
    "1,10.5,Lee", "2,11.0,Abbott", "3,11.5,Tran", "4,11.8,Olson", "5,12.0,Reed", "6,12.6,Clark",
  ]
  homes = [
    "500,Mill Road,Lee",
    "2501,Hollow Road,Abbott",
    "601,Hollow Road,Tran",
    "1701,Hollow Road,Olson",
    "2301,Hollow Road,Olsen",
    "420,Fox Lane,Reed,1501 Hollow Road",
    "901,Hollow Road,Clark",
  ]
  files = files_of(["10,Mill Rd,0,1", "11,Hollow Rd,,", "13,Depot St,,", "13.4"], boxes, homes)
  expect files.run("--miles") == output_of([
    "odometer,road,from,to,note",
    "10.000,Mill Rd,0.000,1.000,",
    "11.000,Hollow Rd,2.501,0.501,3 of 4 landmarks fit",
    "13.000,Depot St,,,unplaced",
    "13.400,,,,",
  ])
}

test "two addresses place a leg if they're far enough apart, and --csv is ignored" with scenarios {
  boxes = [
    "1,0.5,,,1500 Mill Rd",
    "2,1.5,Ng,,2500 Mill Rd",
    "3,2.5,Baker",
    "4,3.5,Clark",
    "5,4.4,Diaz,,400 Elm Rd",
    "6,4.6,Evans,,600 Elm Rd",
  ]
  homes = [
    "1500,Mill Rd,Lee",
    "2500,Mill Rd,Ng",
    "500,Oak Rd,Baker",
    "1500,Oak Rd,Clark",
    "400,Elm Rd,Diaz",
    "600,Elm Rd,Evans",
  ]
  files = files_of(["0,Mill Rd,,", "2,Oak Rd,,", "4,Elm Rd,,", "5"], boxes, homes)
  expect files.run("--miles --csv") == output_of([
    "odometer,road,from,to,note",
    "0.000,Mill Rd,1.000,3.000,2 of 2 landmarks fit",
    "2.000,Oak Rd,,,unplaced",
    "4.000,Elm Rd,,,unplaced",
    "5.000,,,,",
  ])
}

test "the turns that --miles prints give the same list" (seed: Int, is_fine: Bool) with scenarios {
  var made = make_up(seed, is_fine, is_messy: true)
  made.blank_legs(seed, 0.7)
  expect made.output(other_turns: made.output("--miles")) == made.output()
}

test "a leg with just one blank mile is refused" with scenarios {
  homes = ["500,Mill Rd,Lee"]
  files = files_of(["0,Mill Rd,,", "1,Oak Rd,0,", "2"], ["1,0.5,Lee"], homes)
  expect files.run("--miles") == refusal_of("turns, line 3: to is blank")
}
