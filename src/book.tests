import ./samples { book_of, county_of, one_way, route_of }
import ./sheet { Mistake }

// A book for a drive along Mill Road, where the county has just numbers 10 and 20.
fn on_mill_road(rows: [Str]) -> List<Mailbox> {
  book_of(rows, county_of(["10,Mill Rd,Lee", "20,Mill Rd,Ng"]), route_of(one_way))
}

test "boxes keep the book's order, whatever their numbers and readings" {
  boxes = on_mill_road(["9,2.5,Lee", "2A,1,,l", "9,3,Ng,Right,20 mill road"])
  expect boxes.map(box => (box.label, box.odometer, box.side, box.written_home))
    == [("9", 2.5, :right, none), ("2A", 1, :left, none), ("9", 3, :right, 1)]
}

test "a book ignores columns for a lane's end, however many it has" {
  listed = county_of([])
  expect read("box,odometer,surname,lane_end,lane end\n1,1,Lee,a,b", listed, route_of(one_way))
    == on_mill_road(["1,1,Lee"])
}

test "a box that can't be understood is refused, and not skipped" {
  expect on_mill_road([",1,Lee"]) fails Mistake { line: 2, message: "box is blank" }
  expect on_mill_road([",,Lee"]) fails Mistake { line: 2, message: "box is blank" }
  expect on_mill_road(["1,1,Lee,north"]) fails Mistake {
    line: 2,
    message: "side should be L, R or blank",
  }

  expect on_mill_road(["1,1,Lee,,30 Mill Rd"]) fails Mistake {
    line: 2,
    message: "30 Mill Rd isn't in the county's list",
  }
}

expect on_mill_road(["1,1,Lee,,{each("20", "020", " 20 ")}"])
  == on_mill_road(["1,1,Lee,,20 Mill Rd"])

test "a number with anything but letters after it isn't a bare one" {
  expect on_mill_road(["1,1,Lee,,20 A"]) fails Mistake {
    line: 2,
    message: "20 A isn't in the county's list",
  }

  expect on_mill_road(["1,1,Lee,,{each("20.", "20-A", "1000000")}"]) fails Mistake {
    line: 2,
    message: "address should be like 1200 Mill Rd",
  }
}

// Reads a book of these readings, with 40 beside the box at this index, and returns its address or
// why it's refused. She drives a mile each of Mill, Oak and Elm Road, and the county has these 40s.
fn forty_beside(box: Size, readings: [Reading], roads: [Str]) -> Text {
  homes = roads.map(road => "40,{road}")
  listed = county_of(homes.map(row => row[..]))
  rows =
    List.filled_by(readings.size, at => "1,{readings[at]},,,{if at == box { "40" } else { "" }}")
  driven = route_of("0,Mill Rd,0,1\n1,Oak Rd,,\n2,Elm Rd,0,1\n3")
  boxes = book_of(rows.map(row => row[..]), listed, driven) catch mistake { return mistake.message }

  listed.homes[boxes[box].written_home else panic("40 is written")].address.text()
}

const all_roads: [Str] = ["Mill Rd", "Oak Rd", "Elm Rd"]

fn doubt_between(road: Str, rival: Str) -> Text {
  "40 could be 40 {road} or 40 {rival} where the readings run backward, so write the road too"
}

test "a reading that runs backward across a turn doesn't choose a bare number's road" {
  expect forty_beside(1, [0.2, 1.5, 0.8], all_roads) == doubt_between("Oak Rd", "Mill Rd")
  expect forty_beside(1, [1.2, 0.5, 1.8], all_roads) == doubt_between("Mill Rd", "Oak Rd")
  expect forty_beside(each(1, 2, 3), [0.2, 1.5, 1.5, 1.5, 0.8], all_roads)
    == doubt_between("Oak Rd", "Mill Rd")
}

test "a first or last box that's out of order may be anywhere to that end of the route" {
  expect forty_beside(0, [1.8, 1.5], all_roads) == doubt_between("Oak Rd", "Mill Rd")
  expect forty_beside(1, [1.8, 1.5], all_roads) == doubt_between("Oak Rd", "Elm Rd")
}

test "a bare number is accepted among backward readings if no other road there has it" {
  expect forty_beside(each(1, 2), [1.2, 1.6, 1.4, 1.8], all_roads) == "40 Oak Rd"
  expect forty_beside(1, [0.2, 1.5, 0.8], ["Oak Rd", "Elm Rd"]) == "40 Oak Rd"
}

expect forty_beside(1, [0.2, 1.5, 0.8], ["Mill Rd"]) == "40 Oak Rd isn't in the county's list"

expect forty_beside(1, [0.5, 1.5, 2.5, 0.5], all_roads) == "40 Oak Rd"

test "the first mistake in the book is the one that's reported" {
  expect on_mill_road(["1,1,Lee,,30", "2,far,Ng"]) fails Mistake { line: 2, .. }
  expect on_mill_road(["1,1,Lee,,10", "2,far,Ng,,20", "3,1,Ng,,30"]) fails Mistake { line: 3, .. }
}

test "a row with a bad reading doesn't hide the backward one after it" {
  listed = county_of(["40,Mill Rd", "40,Oak Rd"])
  driven = route_of("0,Mill Rd,0,1\n1,Oak Rd,0,1\n2")
  rows = ["1,1.2", "2,1.5,,,40", each("3,far", "3"), "4,0.8"]
  expect book_of(rows, listed, driven) fails Mistake { line: 3, .. }
}

test "a row's reading is checked before its side and its address" {
  expect on_mill_road(["1,,Lee,north,30"]) fails Mistake { line: 2, message: "odometer is blank" }
  expect on_mill_road(["1,far,Lee,north,30"]) fails Mistake {
    line: 2,
    message: "odometer should be miles, from 0 to 999999.999",
  }

  expect on_mill_road(["1,1,Lee,north,30"]) fails Mistake {
    line: 2,
    message: "side should be L, R or blank",
  }
}
