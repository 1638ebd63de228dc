import ./samples { one_way, out_and_back, survey_of }

// Returns each box's house number, or a dash.
fn numbers(route: Str, boxes: [Str], homes: [Str]) -> Text {
  sample = survey_of(route, boxes, homes)
  cells = pair(sample).map(paired => {
    if paired is some(home) { "{sample.homes[home].home.address.number.value}" } else { Text("-") }
  })

  cells.join(" ")
}

const two_millers: [Str] = ["1000,Mill Rd,Miller", "1040,Mill Rd,Miller"]

test "surnames sort out a cluster at a lane's end, in any order" {
  homes = [
    "100,Fox Ln,Lee,1001 Mill Rd",
    "400,Fox Ln,Ng,1001 Mill Rd",
    "900,Fox Ln,Ortiz,1001 Mill Rd",
  ]
  expect numbers(one_way, ["1,1,Ortiz", "2,1,Lee", "3,1,Ng"], homes) == "900 100 400"
  expect numbers(one_way, ["1,1,", "2,1,Lee", "3,1,Ng"], homes) == "900 100 400"
  expect numbers(one_way, ["1,1,", "2,1,", "3,1,Ng"], homes) == "- - 400"
}

test "a surname across the road beats a stranger on the box's side" {
  expect numbers(out_and_back, ["1,1,Lee"], ["1000,Mill Rd,Ng", "1051,Mill Rd,Lee"]) == "1051"
}

test "with no surname, the roadside chooses between homes that face each other" {
  homes = ["1000,Mill Rd,Ng", "1001,Mill Rd,Lee"]
  expect numbers(out_and_back, ["1,1,", "2,3,"], homes) == "1000 1001"
  expect numbers(one_way, ["1,1,"], homes) == "-"
}

test "a home that's passed twice goes to the box on its own side" {
  boxes = ["1,1,Lee", "2,3,Lee"]
  expect numbers(out_and_back, boxes, ["1000,Mill Rd,Lee"]) == "1000 -"
  expect numbers(out_and_back, boxes, ["1001,Mill Rd,Lee"]) == "- 1001"
}

test "of two boxes that want a home, the nearer gets it, or the earlier in a tie" {
  expect numbers(one_way, ["1,0.9,Lee", "2,1,Lee"], ["1000,Mill Rd,Lee"]) == "- 1000"
  expect numbers(one_way, ["1,0.9,Lee", "2,1.1,Lee"], ["1000,Mill Rd,Lee"]) == "1000 -"
}

test "a guess has to be better than the next by half the tolerance" {
  expect numbers(one_way, ["1,1,"], ["1000,Mill Rd,Lee", "1049,Mill Rd,Ng"]) == "-"
  expect numbers(one_way, ["1,1,"], ["1000,Mill Rd,Lee", "1050,Mill Rd,Ng"]) == "1000"
}

test "the box that loses its family's home isn't given a neighbor's" {
  expect numbers(out_and_back, ["1,1,Lee", "2,3,Lee"], ["1000,Mill Rd,Lee", "1001,Mill Rd,Ng"])
    == "1000 -"
}

test "a home has two boxes only if its address is written beside both" {
  homes = ["1000,Mill Rd,Lee"]
  expect numbers(out_and_back, ["1,1,Lee,,1000 Mill Rd", "2,3,Lee,,1000 Mill Rd"], homes)
    == "1000 1000"
  expect numbers(out_and_back, ["1,1,Lee", "2,3,Lee,,1000 Mill Rd"], homes) == "- 1000"
}

test "namesakes are left open until distance separates them" {
  boxes = ["1,1,Miller", "2,1.1,Miller"]
  expect numbers(one_way, boxes, two_millers) == "- -"
  expect numbers(one_way, boxes, ["1000,Mill Rd,Miller", "1100,Mill Rd,Miller"]) == "- -"
  expect numbers(one_way, boxes, ["998,Mill Rd,Miller", "1102,Mill Rd,Miller"]) == "- -"
  expect numbers(
    one_way,
    ["1,1,Miller", "2,1.102,Miller"],
    ["1000,Mill Rd,Miller", "1102,Mill Rd,Miller"],
  ) == "1000 1102"
}

test "the roadside doesn't separate namesakes, with or without a name on the box" {
  homes = ["1000,Mill Rd,Miller", "1001,Mill Rd,Miller"]
  expect numbers(out_and_back, ["1,1,Miller", "2,3,Miller"], homes) == "- -"
  expect numbers(out_and_back, ["1,1,", "2,3,"], homes) == "- -"
}

test "a namesake counts even if it's misspelled, or just out of reach" {
  expect numbers(one_way, ["1,1,Miller"], ["1000,Mill Rd,Miller", "1040,Mill Rd,Miler"]) == "-"
  expect numbers(one_way, ["1,1,Miller"], ["710,Mill Rd,Miller", "1310,Mill Rd,Miller"]) == "-"
}

test "a namesake counts if the surname has two words, or is followed by a comma" {
  expect numbers(one_way, ["1,1,Van Dyke"], ["1000,Mill Rd,Van Dyke Jr", "1040,Mill Rd,Van Dyke"])
    == "-"
  expect numbers(one_way, ["1,1,Lee"], [`1000,Mill Rd,"Lee,John"`, "1040,Mill Rd,Lee"]) == "-"
}

test "Miller and Miller Jr are namesakes to a box with no name" {
  expect numbers(one_way, ["1,1,"], ["1000,Mill Rd,Miller", "1060,Mill Rd,Miller Jr"]) == "-"
}

test "Olsen and Olson are namesakes to a box whose surname is like both" {
  box = each("1,1,Olsen", "1,1,Olsan")
  expect numbers(one_way, [box], ["1000,Mill Rd,Olsen", "1100,Mill Rd,Olson"]) == "-"
  expect numbers(one_way, [box], ["1000,Mill Rd,Olsen", "1102,Mill Rd,Olson"]) == "1000"
}

test "the right spelling doesn't take a box past a misspelled home that's nearer" {
  expect numbers(one_way, ["1,1,Olsen"], ["1000,Mill Rd,Olson", "1250,Mill Rd,Olsen"]) == "-"
}

test "a namesake counts if the county puts periods in the road's initials" {
  homes = ["1000,U.S. 12,Miller", "1040,US 12,Miller"]
  expect numbers("0,US 12,0,2\n2", ["1,1,Miller"], homes) == "-"
}

test "namesakes around a corner are neighbors too" {
  homes = ["960,Mill Rd,Miller", "40,Oak Rd,Miller"]
  expect numbers("0,Mill Rd,0,1\n1,Oak Rd,0,1\n2", ["1,1,Miller"], homes) == "-"
}

test "settling one of two namesakes leaves the other for the next box" {
  expect numbers(one_way, ["1,1,Miller", "2,1,Miller,,1000 Mill Rd"], two_millers) == "1040 1000"
}

test "a home that's left to the carrier isn't given to a stranger meanwhile" {
  expect numbers(one_way, ["1,1,Miller", "2,1,Ng"], ["1000,Mill Rd,Miller", "1040,Mill Rd,Miler"])
    == "- -"
}

test "there may be no boxes, or no homes" {
  expect numbers(one_way, [], two_millers) == ""
  expect numbers(one_way, ["1,1,Miller"], []) == "-"
}

const around_oak_road = "0,Mill Rd,0,1\n1,Oak Rd,,\n3,Elm Rd,0,1\n4"

test "a namesake on an unplaced leg's road may be just around either corner" {
  namesake = each("5000,Oak Rd,Lee", "10,Fox Ln,Lee,5000 Oak Rd", "5000,Oak Rd,Lee,10 Fox Ln")
  expect numbers(around_oak_road, ["1,0.9,Lee"], ["900,Mill Rd,Lee", namesake]) == "-"
  expect numbers(around_oak_road, ["1,0.899,Lee"], ["899,Mill Rd,Lee", namesake]) == "899"
  expect numbers(around_oak_road, ["1,3.1,Lee"], ["100,Elm Rd,Lee", namesake]) == "-"
  expect numbers(around_oak_road, ["1,3.101,Lee"], ["101,Elm Rd,Lee", namesake]) == "101"
}

test "a home isn't chosen for standing at a corner, and a stranger's there is no rival" {
  expect numbers(around_oak_road, ["1,1,Lee"], ["10,Oak Rd,Lee"]) == "-"
  expect numbers(around_oak_road, ["1,1,"], ["1000,Mill Rd,Ng", "10,Oak Rd,Lee"]) == "1000"
}

test "nor does its corner put a home ahead of a namesake" {
  route = "0,Elm Rd,0,1\n1,Mill Rd,0,0.1\n1.1,Mill Rd,,\n2"
  expect numbers(route, ["1,1.1,Lee"], ["300,Mill Rd,Lee", "850,Elm Rd,Lee"]) == "-"
}
