import ./doubts { Doubt }
import ./samples { one_way, out_and_back, survey_of }

fn stops(route: Str, boxes: [Str], homes: [Str]) -> List<Stop> {
  convert(survey_of(route, boxes, homes))
}

fn doubts(box: Str, home: Str) -> List<Doubt> { stops(one_way, [box], [home])[0].doubts }

test "a stop is unmarked only with the same surname, within the tolerance" {
  expect stops(one_way, ["1,1,Miller"], ["1100,Mill Rd,Miller"])[0].status() == :matched
  expect stops(one_way, ["1,1,Miller"], ["1102,Mill Rd,Miller"])[0].status() == :check
  expect doubts("1,1,Miller", "1102,Mill Rd,Miller") == [:far(0.102)]
  expect doubts("1,1,Miller", "1000,Mill Rd,Millar") == [:alike_surname]
  expect doubts("1,1,Miller", "1000,Mill Rd,Ng") == [:different_surname]
  expect doubts("1,1,Miller", "1000,Mill Rd,") == [:no_surname]
}

test "Miller & Sons isn't given Baker & Sons' address unmarked" {
  expect stops(one_way, ["1,1,Miller & Sons"], ["1000,Mill Rd,Baker & Sons"])[0].status() == :check
}

test "the c of c/o isn't a surname that two families share" {
  expect stops(one_way, ["1,1,c/o Lee"], ["1000,Mill Rd,c/o Ng"])[0].status() == :check
}

test "the carrier's word isn't doubted" {
  found = stops(one_way, ["1,9,Miller,,5 Oak Rd"], ["5,Oak Rd,Ng"])
  expect found[0].status() == :confirmed and found[0].home == 0 and found[0].doubts.is_empty()
}

test "when two boxes want one home, both are marked" {
  homes = ["1000,Mill Rd,Lee", "1001,Mill Rd,Ng"]
  found = stops(out_and_back, ["1,1,Lee", "2,3,Lee"], homes)
  expect found[0].status() == :check and found[0].doubts == [:contested(1)]
  expect found[1].status() == :settle and found[1].choices == [0, 1]
}

test "namesakes are offered as choices, without the strangers beside them" {
  homes = ["1000,Mill Rd,Miller", "1020,Mill Rd,Ng", "1040,Mill Rd,Miller"]
  expect stops(one_way, ["1,1,Miller", "2,1,Miller"], homes).map(stop => stop.choices)
    == [[0, 2], [0, 2]]
  expect stops(one_way, ["1,1,Lee"], ["710,Mill Rd,Lee", "1310,Mill Rd,Lee"])[0].choices == [0, 1]
}

test "the namesake that kept a box open is among its choices, even if a nearer home is taken" {
  homes = ["1000,Mill Rd,Lee", "1290,Mill Rd,Lee", "1310,Mill Rd,Lee"]
  found = stops(one_way, ["1,1,Lee,,1000 Mill Rd", "2,1,Lee"], homes)
  expect found[1].status() == :settle and found[1].choices == [0, 1, 2]
}

test "a box is marked if it may be the second box of a namesake whose address is written" {
  homes = ["1000,Mill Rd,Miller", "1090,Mill Rd,Miller"]
  found = stops(out_and_back, ["1,1,Miller,,1000 Mill Rd", "2,3,Miller"], homes)
  expect found.map(stop => stop.status()) == [:confirmed, :check] and found[1].home == 1
}

test "a nameless box beside a home that's taken is offered it, and casts no doubt on it" {
  found = stops(one_way, ["1,1,Lee", "2,1,"], ["1000,Mill Rd,Lee"])
  expect found.map(stop => stop.status()) == [:matched, :settle] and found[1].choices == [0]
}

test "a stranger's home that has a box isn't offered while others are free" {
  homes = ["1000,Mill Rd,Lee", "1010,Mill Rd,Ng", "1020,Mill Rd,Roy"]
  expect stops(one_way, ["1,1,Lee", "2,1,"], homes)[1].choices == [1, 2]
}

test "a family that lives past the turnaround is pointed out" {
  found = stops(out_and_back, ["1,2,Lee"], ["2900,Mill Rd,Lee", "2600,Mill Rd,Lee"])
  expect found[0].status() == :unmatched and found[0].doubts == [:family_elsewhere(1, 0.6)]
}

test "a box with a bad reading keeps its place, and is marked" {
  homes = ["200,Mill Rd,Lee", "1000,Mill Rd,Ng", "600,Mill Rd,Ortiz"]
  found = stops(one_way, ["1,0.2,Lee", "2,1,Ng", "3,0.6,Ortiz", "4,7,Roy"], homes)
  expect found.map(stop => stop.mailbox.label) == ["1", "2", "3", "4"]
  expect found.map(stop => stop.doubts) == [[], [:out_of_order], [:out_of_order], [:off_route]]
}

fn out_of_order(boxes: [Text]) -> List<Bool> {
  found = stops(one_way, boxes.map(row => row[..]), ["1000,Mill Rd,Lee"])
  found.map(stop => stop.doubts.has(:out_of_order))
}

test "a reading that's copied down a row is doubted just as it would be alone" {
  readings = [each(0..3), each(0..3), each(0..3)]
  alone = readings.map(reading => "1,{reading},Lee")
  copies = each(2, 3)
  expect out_of_order(alone.flat_map(row => List.filled(copies, row)))
    == out_of_order(alone).flat_map(is_doubted => List.filled(copies, is_doubted))
}

test "a written address in such a row stays confirmed, and doesn't shield the rest" {
  boxes = ["1,2,Lee", "2,2,Ng,,1000 Mill Rd", "3,1,Roy"]
  found = stops(one_way, boxes, ["2000,Mill Rd,Lee", "1000,Mill Rd,Ng"])
  expect found[0].doubts == [:out_of_order]
  expect found[1].status() == :confirmed and found[1].doubts.is_empty()
}

test "a leg whose length is more than drift can explain casts doubt on its boxes" {
  expect stops("0,Mill Rd,0,2\n3", ["1,1.5,Lee"], ["1000,Mill Rd,Lee"])[0].doubts
    == [:implausible_leg]
}

test "a box on an unplaced leg is offered its namesakes on that road, in the county's order" {
  homes = [
    "9000,Oak Rd,Olsen",
    "10,Fox Ln,Olson,500 Oak Rd",
    "500,Elm Rd,Olson",
    "502,Oak Rd,Ng",
    "504,Oak Rd,",
    "400,Oak Rd,Olson,20 Elm Rd",
  ]
  found = stops("0,Oak Rd,,\n1,Elm Rd,,\n2", ["1,0.5,Olson", "2,0.5,", "3,1,Ng", "4,1.1,Ng"], homes)
  expect found.map(stop => stop.choices) == [[0, 1, 5], [], [3], []]
  expect found.map(stop => stop.status()) == [:settle, :unmatched, :settle, :unmatched]
}

test "a home that's offered to a box on an unplaced leg isn't matched with another" {
  route = "0,Mill Rd,0,2\n2,Mill Rd,,\n4"
  found = stops(route, ["1,1,Lee", "2,3,Lee"], ["1000,Mill Rd,Lee"])
  expect found[0].home == 0 and found[0].doubts == [:contested(1)] and found[1].choices == [0]
}

test "a box isn't given a stranger's home while its namesake may be around the corner" {
  homes = ["950,Mill Rd,Ng", "1200,Oak Rd,Lee"]
  found = stops("0,Mill Rd,0,1\n1,Oak Rd,,\n3", ["1,0.95,Lee"], homes)
  expect found[0].status() == :settle and found[0].choices == [0, 1]
}
