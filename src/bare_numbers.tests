import ./samples { county_of, route_of }

// The address that a number stands for at a reading, or else why it's refused.
fn meaning(written: Str, odometer: Reading, turns: Str, homes: [Str]) -> Text {
  number = address.parse_bare(written) else panic("the tests write bare numbers")
  listed = county_of(homes)
  stretch = Stretch { low: odometer, high: odometer }
  home = find_home(number, odometer, stretch, route_of(turns), listed) catch Refusal(refusal) {
    return refusal.message
  }

  listed.homes[home].address.text()
}

// Mill Road and then Oak Road, with each leg's miles written or blank.
fn two_roads() -> Text {
  "1,Mill Rd,{each("0,1", ",")}\n2,Oak Rd,{each("0,1", ",")}\n3"
}

const on_both: [Str] = ["40,Mill Road", "40,Oak Road"]

test "a number is on the road at its reading, right up to the turn and the route's ends" {
  turns = two_roads()
  expect meaning("40", each(1, 1.999), turns, on_both) == "40 Mill Road"
  expect meaning("40", each(2.001, 3), turns, on_both) == "40 Oak Road"
}

test "a number isn't tried on another road, without its letters, or as a lane's end" {
  homes = ["41,Mill Road", "42,Oak Road", "43A,Oak Road", "7,Fox Lane,Reed,44 Oak Road"]
  written = each("41", "42a", "43", "44", "7")
  expect meaning(written, 2.001, two_roads(), homes)
    == "{written} Oak Rd isn't in the county's list"
}

test "a reading outside the route needs its road" {
  expect meaning("40", each(0.999, 3.001), two_roads(), ["40,Oak Road"])
    == "the reading is outside the route, so write the road too, after 40"
}

test "at a turn, a number that's on both roads needs its road, whichever leg has miles" {
  expect meaning("40", 2, two_roads(), on_both)
    == "40 could be 40 Mill Road or 40 Oak Road at this turn, so write the road too"
}

test "at a turn, a number may be on either road" {
  road = each("Mill Road", "Oak Road")
  expect meaning("40", 2, two_roads(), ["40,Elm Road", "40,{road}"]) == "40 {road}"
}

test "at a turn, a number that's on neither road is refused with both" {
  expect meaning("40", 2, two_roads(), ["40,Elm Road"])
    == "40 Mill Rd isn't in the county's list, and nor is 40 Oak Rd, "
      + "so check the number or write the road too"
}

test "turning around leaves her on one road, however she spells it" {
  turns = "0,Mill Rd,0,1\n1,MILL ROAD,1,0\n2"
  expect meaning("40", 1, turns, on_both) == "40 Mill Road"
  expect meaning("41", 1, turns, on_both) == "41 Mill Rd isn't in the county's list"
}

test "a leg that's too short to move the odometer is one of the turn's roads" {
  turns = "0,Mill Rd,0,1\n1,Oak Rd,0,0.04\n1,Mill Rd,1,2\n2"
  expect meaning("40", 1, turns, ["40,Mill Road"]) == "40 Mill Road"
  expect meaning("40", 1, turns, ["40,Oak Road"]) == "40 Oak Road"
  expect meaning("40", 1, turns, on_both)
    == "40 could be 40 Mill Road or 40 Oak Road at this turn, so write the road too"
}
