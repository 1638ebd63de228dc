import ./samples { book_of, county_of, route_of }

// The landmarks of a leg of Oak Road that runs from 1 to 3 on the odometer.
fn on_oak_road(boxes: [Str], homes: [Str]) -> List<Landmark> {
  listed = county_of(homes)
  driven = route_of("1,Oak Rd,,\n3")
  along(driven.legs[0], book_of(boxes, listed, driven), listed.homes, Numbering {})
}

fn miles_of(boxes: [Str], homes: [Str]) -> List<Reading> {
  on_oak_road(boxes, homes).map(landmark => landmark.mile)
}

test "a landmark is read on the leg, counting both turns" {
  boxes = ["1,0.999,Lee", "2,1,Lee", "3,3,Lee,,500 Oak Rd", "4,3.001,Lee"]
  expect on_oak_road(boxes, ["500,Oak Rd,Lee"]) == [
    Landmark { odometer: 1, mile: 0.5, is_written: false },
    Landmark { odometer: 3, mile: 0.5, is_written: true },
  ]
}

test "a home is on the road by either of its places, and its lane's end comes first" {
  home = each("500,Oak Rd,Lee,10 Elm Rd", "10,Fox Ln,Lee,500 Oak Rd", "900,Oak Rd,Lee,500 Oak Rd")
  expect miles_of(["1,2,Lee"], [home]) == [0.5]
}

test "an unwritten box needs the same surname, and no other like it on that road" {
  expect miles_of(["1,2,Olson"], ["500,Oak Rd,Olson", "500,Elm Rd,Olson", "7,Oak Rd,"]) == [0.5]
  expect miles_of(["1,2,Olson"], [each("500,Oak Rd,Olsen", "500,Elm Rd,Olson")]).is_empty()
  expect miles_of(["1,2,"], ["500,Oak Rd,"]).is_empty()

  namesake = each("90000,Oak Rd,Olson", "900,Oak Rd,Olsen", "10,Fox Ln,Tom Olson,900 Oak Rd")
  expect miles_of(["1,2,Olson"], ["500,Oak Rd,Olson", namesake]).is_empty()
}

test "a written box is a landmark for the home that she wrote, if that's on the road" {
  homes = ["500,Oak Rd,Lee", "700,Oak Rd,Ng", "900,Oak Rd,Ng", "10,Elm Rd,Lee"]
  expect miles_of(["1,2,Lee,,700 Oak Rd"], homes) == [0.7]
  expect miles_of(["1,2,Lee,,10 Elm Rd"], homes).is_empty()
}

test "a box where the readings run backward is no landmark, even in writing" {
  boxes = ["1,1.2,Lee", "2,2,Ng", "3,2,Ng,,700 Oak Rd", "4,1.5,Ng", "5,2.5,Roy"]
  expect miles_of(boxes, ["500,Oak Rd,Lee", "700,Oak Rd,Ng", "900,Oak Rd,Roy"]) == [0.5, 0.9]
  expect miles_of(["1,9,Ng", "2,2,Lee"], ["500,Oak Rd,Lee"]).is_empty()
}
