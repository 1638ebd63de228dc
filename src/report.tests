import ./conversion
import ./samples { one_way, out_and_back, route_of, survey_of }
import ./turns

fn notes(route: Str, boxes: [Str], homes: [Str]) -> List<Text> {
  sample = survey_of(route, boxes, homes)
  lines(sample, conversion.convert(sample)).map(line => line.note)
}

test "each doubt is explained" {
  expect notes(one_way, ["1,1,Lee", "2,1.5,Lee"], ["1000,Mill Rd,Ng", "1700,Mill Rd,Lee"])
    == ["the county lists Ng here", "0.20 mi from the box"]
  expect notes(out_and_back, ["1,2,Lee"], ["2600,Mill Rd,Lee"]) == [
    "no home is listed near mile 2.00 of Mill Rd; 2600 Mill Rd (Lee) has no box, and is 0.60 mi away",
  ]
  expect notes(one_way, ["1,5,Lee", "2,1,Ng"], ["1000,Mill Rd,Ng"])
    == ["the reading is outside the route's first and last", "the readings run backward here"]
  expect notes("0,Mill Rd,0,2\n3", ["1,1.5,Lee"], ["1000,Mill Rd,Lee"])
    == ["the odometer and the county's miles disagree on this leg"]
}

test "a home's two boxes name each other" {
  boxes = ["1,1,Lee,,1000 Mill Rd", "2,3,Lee,,1000 Mill Rd"]
  expect notes(out_and_back, boxes, ["1000,Mill Rd,Lee"])
    == ["same home as box 2", "across the road; same home as box 1"]
}

test "a box that's given the last of the namesakes names the others" {
  homes = ["1000,Mill Rd,Lee", "1040,Mill Rd,Lee"]
  expect notes(one_way, ["1,1,Lee,,1000 Mill Rd", "2,1,Lee"], homes)
    == ["", "could also be 1000 Mill Rd (Lee), which has box 1"]
}

test "a written home is up the lane unless its own address is measured, and is the nearer" {
  (box, home, note) = each(
    ("1,1,Lee,,900 Fox Ln", "900,Fox Ln,Lee,1000 Mill Rd", "up the lane at 1000 Mill Rd"),
    ("1,2,Lee,,900 Fox Ln", "900,Fox Ln,Lee,1000 Mill Rd", ""),
    ("1,1,Lee,,900 Fox Ln", "900,Fox Ln,Lee,10 Oak Rd", ""),
    ("1,9,Lee,,900 Fox Ln", "900,Fox Ln,Lee,1000 Mill Rd", "up the lane at 1000 Mill Rd"),
    ("1,1,Lee,,900 Elm Ln", "900,Elm Ln,Lee,10 Oak Rd", "up the lane at 10 Oak Rd"),
  )
  expect notes("0,Mill Rd,0,1\n1,Fox Ln,0,1\n2", [box], [home]) == [note]
}

test "a home is left over if the route drives by either of its places" {
  sample = survey_of(one_way, [], ["10,Mill Rd,Lee,10 Oak Rd", "20,Fox Ln,Ng,20 Mill Rd"])
  expect leftover_homes(sample, [])
    == "\nHomes on the route with no box:\n  10 Mill Rd  Lee\n  20 Fox Ln   Ng\n"
}

test "only homes that the route drives by are left over" {
  sample = survey_of(one_way, [], ["1000,Mill Rd,Lee", "2002,Mill Rd,Ng", "10,Oak Rd,Roy"])
  expect leftover_homes(sample, []) == "\nHomes on the route with no box:\n  1000 Mill Rd  Lee\n"
}

test "a file can't send control characters to the terminal" {
  sample = survey_of(one_way, ["\u{1b}1,1,\u{1b}Lee"], ["100,Mill Rd,\u{1b}Lee"])
  expect not page(sample, conversion.convert(sample)).contains("\u{1b}")
}

test "a file can't send control characters to the terminal in the CSV, either" {
  sample = survey_of(one_way, ["\u{1b}1,1,\u{1b}Lee"], ["1000,Mill Rd,\u{1b}Ng"])
  expect not spreadsheet(sample, conversion.convert(sample)).contains("\u{1b}")
}

test "a box on an unplaced leg has one note, even where the readings run backward" {
  route = "0,Mill Rd,0,1\n1,Oak Rd,,\n2"
  expect notes(route, ["1,1.6,Lee", "2,1.4,Ng", "3,2.1,Roy"], ["500,Mill Rd,Lee"]) == [
    "this leg's miles aren't known",
    "this leg's miles aren't known",
    "the reading is outside the route's first and last",
  ]
}

test "a written box on an unplaced leg has its directions, and no doubts" {
  boxes = ["1,0.2,Lee,,9 Fox Ln", "2,0.2,Lee,,9 Fox Ln", "3,0.3,Ng,,301 Oak Rd"]
  expect notes("0,Oak Rd,,\n1", boxes, ["9,Fox Ln,Lee,200 Oak Rd", "301,Oak Rd,Ng"]) == [
    "up the lane at 200 Oak Rd; same home as box 2",
    "up the lane at 200 Oak Rd; same home as box 1",
    "",
  ]
}

test "an unplaced leg leaves no homes over, and is summed at its odometer length" {
  sample = survey_of("0,Mill Rd,0,1\n1.1,Oak Rd,,\n3.3", [], ["500,Oak Rd,Lee"])
  expect leftover_homes(sample, []) == ""
  expect summary(sample, []).ends_with("ran 3.30 mi over 3.20 mi of county road.\n")
}

fn expect_to_read_back(road: Str) {
  cell = "\"{road.replace(`"`, `""`)}\""
  route = route_of("0,{cell},1234.5,0\n1000,{cell},,\n999999.999") catch _ {
    expect unicode.words(road).is_empty() or road.has('\n') or road.has('\r')
    return
  }

  expect turns.read(turns_sheet(Placing { route, proposals: [none, none] })) == route
}

test "the printed turns read back the same, though a road looks like a formula or has marks" {
  road = each("=A1", "-Spur", "007", "1-2", `"Old", Rd`, "Mill\u{200e} Rd", "\u{1b}Rd", "A\nB")
  expect_to_read_back(road)
}

test "the printed turns read back the same, whatever a road is called" (road: Text) {
  expect_to_read_back(road)
}
