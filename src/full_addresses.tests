// Tries each thing that may follow a house number, in each place that an address is written.
import ./address { Address }
import ./samples { survey_of }
import ./sheet { Mistake }

// What's written between the number and the road, and the letters that it gives the number. Those
// are none if it's a fraction or a unit.
const followers: [(Str, Str?)] = [
  ("A", "a"),
  ("b", "b"),
  ("N", "n"),
  ("W.", "w"),
  ("1/2", none),
  ("3/4", none),
  ("½", none),
  ("1\u{2044}2", none),
  ("A 1/2", none),
  ("1/2 A", none),
  ("Apt 2", none),
  ("APT. B", none),
  ("Unit A", none),
  ("Lot C", none),
  ("#2", none),
  ("Rear", none),
]

const roads: [Str] = ["Mill Rd", "S Mill Rd", "E Street", "8 Mile Rd"]

type Column = lane_end | address

// Reads an address that's written on line 3 of the county's list or of the book. She drives the
// first road, and the list has the other homes after that line.
fn read_in(column: Column, written: Str, driven_road: Str, others: [Text]) -> Address {
  route = "0,{driven_road},0,2\n2"
  lane_end = if column is :lane_end { written } else { "" }
  first_rows: List<Text> = ["1,Fox Ln", "2,Fox Ln,Reed,{lane_end}"]
  homes = first_rows + others
  in_book = if column is :address { written } else { "" }
  sample = survey_of(route, ["1,0.5", "2,1,Reed,,{in_book}"], homes.map(row => row[..]))
  if sample.boxes[1].mailbox.written_home is some(home) { return sample.homes[home].home.address }
  sample.homes[1].home.lane_end else panic("it's written in one of the two columns")
}

test "before a road, a lone letter is the number's, and a fraction or a unit is refused" {
  column = each(Column.all)
  for (follower, letters) in followers {
    for road in roads {
      written = "1360 {follower} {road}"
      suffix = letters else {
        expect read_in(column, written, road, ["1360,{road}"]) fails Mistake { line: 3, .. }
        continue
      }

      found = read_in(column, written, road, ["1360,{road}", "1360{suffix},{road}"])
      expect found.number.value == 1360 and found.number.suffix == suffix
      expect found.text().lower_ascii() == "1360{suffix} {road.lower_ascii()}"
    }
  }
}

test "all that follows the number is the road, if the county has such a road" {
  column = each(Column.all)
  for (follower, letters) in followers {
    for road in roads {
      homes: List<Text> = ["1360{letters else ""},{road}", "1360,{follower} {road}"]
      found = read_in(column, "1360 {follower} {road}", road, homes)
      expect found.number.suffix == "" and found.text() == "1360 {follower} {road}"
    }
  }
}

test "so it is if only her turns have that road, and then the book can't name a home there" {
  for (follower, letters) in followers {
    written = "1360 {follower} Mill Rd"
    homes: List<Text> = ["1360{letters else ""},Mill Rd"]
    found = read_in(:lane_end, written, "{follower} MILL ROAD", homes)
    expect found.number.suffix == "" and found.text() == written
    expect read_in(:address, written, "{follower} MILL ROAD", homes) fails Mistake { line: 3, .. }
  }
}

test "a lane may end on a road that's in neither file" {
  written = "1360 {each("Old Mill Rd", "N Oak Rd", "E Street", "8 Mile Rd", "Lotus Ln", "Rt 1/9")}"
  expect read_in(:lane_end, written, "Mill Rd", []).text() == written
}

test "the county's own number may have the same letters, and no fraction or unit" {
  for (follower, letters) in followers {
    homes: List<Text> = ["1360 {follower.trim_suffix(".")},Mill Rd"]
    suffix = letters else {
      expect read_in(:lane_end, "2 Mill Rd", "Mill Rd", homes) fails Mistake { line: 4, .. }
      continue
    }

    expect read_in(:address, "1360{suffix} Mill Rd", "Mill Rd", homes).number.suffix == suffix
  }
}
