import ./samples { county_of }
import ./sheet { Mistake }

// For the tests that write their own headings.
fn read_list(text: Str) -> County { read(text, Route { legs: [] }) }

test "a home up a lane has an address and a lane's end" {
  homes = county_of(["12 A,Mill Rd,Lee", "300,Fox Ln,,1250 Mill Rd"]).homes
  expect homes.map(home => home.address.text()) == ["12A Mill Rd", "300 Fox Ln"]
  expect homes.map(home => home.lane_end?.text() else "-") == ["-", "1250 Mill Rd"]
}

fn lane_end_heading() -> Text {
  each("lane", "Lane", "LANE") + each("_", " ", "  ", "-", "") + each("end", "End", "END")
}

test "the lane's end is read however its heading is written" {
  listed = read_list("number,{lane_end_heading()},road,surname\n300,1250 Mill Rd,Fox Ln,Lee")
  expect listed.homes == county_of(["300,Fox Ln,Lee,1250 Mill Rd"]).homes
}

test "a second column for the lane's end is refused, however it's headed" {
  first = each("lane_end", "Lane End", "lane-end", "LANEEND")
  expect read_list("{first},number,road,surname,{lane_end_heading()}\n") fails Mistake {
    line: 1,
    message: "two columns are headed lane_end",
  }
}

test "other columns are ignored, even those with like headings" {
  headings = "number,road,surname,lane,lane ends,sur name,zip code,zip_code"
  expect read_list("{headings}\n300,Fox Ln,Lee,a,b,c,d,e").homes
    == county_of(["300,Fox Ln,Lee"]).homes
}

test "an address may be listed only once, however it's spelled" {
  expect county_of(["12,Mill Rd,Lee", "12A,Mill Rd,Lee", "12,MILL ROAD,Ng"]) fails Mistake {
    line: 4,
    message: "12 MILL ROAD is listed twice",
  }
}

test "what isn't an address is refused" {
  expect county_of([each("twelve,Mill Rd,Lee", "12,,Lee", "1000000,Mill Rd,Lee")]) fails Mistake {
    line: 2,
    ..,
  }

  expect county_of(["12,Fox Ln,Lee,{each("Mill Rd", "1360")}"]) fails Mistake {
    line: 2,
    message: "lane_end should be like 1200 Mill Rd",
  }
}

expect county_of(["120 2,Mill Rd,Lee"]) fails Mistake { line: 2, .. }

test "a home that's accepted has the number that the county wrote, and its road" {
  pieces = ["", " ", "0", "2", "B", "-", "#", ".", "/"]
  after = pieces[each(0..9)] + pieces[each(0..9)] + pieces[each(0..9)]
  written = "120{after}"
  listed = county_of(["{written},Mill Rd,Lee"]) catch _ { return }
  found = listed.homes[0].address
  expect found.number.value == written[..written.skip(0, ascii_set("0123456789"))].to_int()
  expect found.road_key == "mill rd"
}

test "the units are the words that README.md lists, and any other word is the number's letters" {
  unit = each("#", "Apt", "Apartment", "Lot", "Rear", "Suite", "Unit", "Bldg C")
  expect county_of(["1000 {unit},Mill Rd,Lee"]) fails Mistake { line: 2, .. }
  expect county_of(["1000 Upper,Mill Rd,Lee"]).homes[0].address.text() == "1000Upper Mill Rd"
}
