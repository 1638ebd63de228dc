fn parsed(text: Str) -> Address? { parse(text, Set()) }

fn spot(numbering: Numbering, text: Str) -> Spot? { numbering.spot(try parsed(text)) }

expect parsed(each("1200A Mill Road", "01200a  mill rd."))?.key() == "1200a mill rd"

expect parsed(
  each("", "1200", "1200 .", "Mill Rd", "-4 Mill Rd", "12.5 Mill Rd", "1000000 Mill Rd")
) is none

expect parse_bare(each("1200A", "01200a"))?.on("Mill Road", "mill rd").key() == "1200a mill rd"

expect parse_bare(each("", "A", "12 A", "12 Mill Rd", "12-A", "12A3", "12.5", "+4", "1000000"))
  is none

test "a number gives the mile and the side" {
  expect spot(Numbering {}, "1201 Mill Rd")
    == Spot { road_key: "mill rd", mile: 1.201, side: :left }
  expect spot(Numbering {}, "80 Mill Rd") == Spot { road_key: "mill rd", mile: 0.08, side: :right }
  expect spot(Numbering { per_mile: 200, odd_side: :right }, "301 Mill Rd")
    == Spot { road_key: "mill rd", mile: 1.505, side: :right }
}

test "addresses that differ in any part have different keys" {
  texts = [
    "12 Old Mill Pond Rd",
    "12 Old Mill Pond Ln",
    "12A Old Mill Pond Rd",
    "12 A Old Mill Pond Rd",
    "120 Old Mill Pond Rd",
  ]
  expect Set.of(texts.filter_map(text => parsed(text)?.key())).size == texts.size
}
