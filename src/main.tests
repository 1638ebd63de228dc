// These tests run the real main on a simulated machine.
import server/scenarios { CommandResult, run_command, start_command }
import ./command { Files, csv_of, files_of, output_of, refusal_of, run_on }
import ./made_up { make_up }
import ./samples { book_file, county_file }

const example_turns: [u8] = embed "../example/turns.csv"
const example_book: [u8] = embed "../example/book.csv"
const example_county: [u8] = embed "../example/county.csv"
const example_list: [u8] = embed "../example/list.txt"
const readme: [u8] = embed "../README.md"

fn example() -> Files {
  Files {
    turns: example_turns.utf8_lossy(),
    book: example_book.utf8_lossy(),
    county: example_county.utf8_lossy(),
  }
}

test "the example's conversion list" with scenarios {
  expect example().run() == CommandResult { stdout: example_list.utf8_lossy() }
}

test "README.md shows the example's files and its list" {
  file = each(example_turns, example_book, example_county, example_list)
  expect readme.contains(concat(["```\n", file, "```\n"]))
}

test "another county's numbering" with scenarios {
  files = files_of(["100.0,Mill Rd,0,2", "102.2"], ["1,101.1,Lee"], ["101,Mill Rd,Lee"])
  expect files.run().stdout.contains("unmatched")
  expect files.run("--numbers-per-mile 100").stdout
    .contains("101 Mill Rd  matched  across the road\n")
  expect files.run("--numbers-per-mile 100 --odd-side right").stdout
    .contains("101 Mill Rd  matched\n")
}

test "finer readings can separate closer namesakes" with scenarios {
  files = Files { ..example(), book: book_file(["6,103.18,Miller", "7,103.22,Miller"]) }
  expect files.run().stdout.contains("2 boxes, with 2 marked")
  expect files.run("--tolerance 0.02").stdout
    .contains("Miller   900 Hollow Road  matched\n  7    Miller   940 Hollow Road  matched\n")
}

test "a setting that's out of range exits with 2" with scenarios {
  option = each("--tolerance 0", "--tolerance -1", "--numbers-per-mile 0", "--odd-side north")
  expect example().run(option).exit_code == 2
}

test "the list as CSV" with scenarios {
  files = Files { ..example(), book: book_file(["1,100.3,Abbott", "3-4,105.7,\"=Tran, Jr\""]) }
  expect files.run("--csv").stdout.lines() == [
    "box,surname,new_address,status,note",
    "1,Abbott,280 Mill Road,matched,",
    `"'3-4","'=Tran, Jr","","unmatched","no home is listed near mile 2.82 of Mill Rd"`,
  ]
}

// The proofs stop before the lines are laid out, so this reads them back.
test "the table and the CSV show each stop in order" (seed: Int, is_fine: Bool) with scenarios {
  made = make_up(seed, is_fine, is_messy: true)
  stops = conversion.convert(made.laid_out())
  page_text = made.output()
  csv_text = made.output("--csv")
  page = page_text.lines()
  csv_lines = csv_text.lines()
  expect page[stops.size + 1] == "" and csv_lines.size == stops.size + 1

  for index, stop in stops {
    new_address = if stop.home is some(home) { made.homes[home].address() } else { "" }
    cells: List<Text> = ["{index + 1}", made.boxes[index].surname, new_address, stop.status().name]
    expect csv_lines[index + 1].replace(`"`, "").starts_with("{cells.join(",")},")

    mark = if stop.status() is :matched | :confirmed { "" } else { "? " }
    shown = cells.filter(cell => not cell.is_empty()).join(" ")
    expect page[index + 1].words().list().join(" ").starts_with("{mark}{shown}")
  }
}

test "a mistake is reported with its file and line, and nothing is printed" with scenarios {
  files = Files { ..example(), book: book_file(["1,100.3,Abbott", "2,,Lee"]) }
  expect files.run() == refusal_of("book, line 3: odometer is blank")
}

test "a missing file or operand exits with 2" with scenarios {
  example().with_machine(() => {
    expect run_command("turns book x")
      == CommandResult { exit_code: 2, stderr: "readdress: x: no such file or folder\n" }
    expect run_command("turns book").exit_code == 2
  })
}

test "a reader that goes away ends the tool with 141" with scenarios {
  example().with_machine(() => {
    process = start_command("turns book county")
    process.close_output()
    expect process.wait_for_exit(1m) == 141
  })
}

// Changes one byte of a file, or cuts the file off there.
fn damaged(file: [u8], position: u16, new_byte: u8?) -> Text {
  var bytes = copy file
  index = Int(position) % bytes.size
  if new_byte is some(byte) { bytes[index] = byte } else { bytes.truncate(index) }
  bytes.utf8_lossy()
}

test "a damaged file is refused, or else every box is listed" (position: u16, new_byte: u8?) {
  var files = [example_turns, example_county, example_book].map(file => file.utf8_lossy())
  edit file = files[each(0..3)]
  file = damaged(file.bytes, position, new_byte)

  route = turns.read(files[0]) catch _ { return }
  listed = county.read(files[1], route) catch _ { return }
  boxes = book.read(files[2], listed, route) catch _ { return }
  placed = placing.place(route, boxes, listed.homes, address.Numbering {}, survey.default_tolerance)
  laid_out = Survey(placed.route, boxes, listed.homes)
  printed = report.page(laid_out, conversion.convert(laid_out)).lines().map(line => Text(line))
  expect printed.find("") == boxes.size + 1
}

const up_fox_lane: [Str] = [
  "0,Mill Rd,0,1",
  "1,Fox Ln,0,0.6",
  "1.6,Fox Ln,0.6,0",
  "2.2,Mill Rd,1,2",
  "3.2",
]

test "on a lane that she drives, a box may stand at its home or at the lane's end" with scenarios {
  boxes = ["1,1.0,Okafor", "2,1.3,Diaz", "3,1.5,Reed", "4,1.6,Tran"]
  homes = [
    "150,Fox Ln,Okafor,1000 Mill Rd",
    "300,Fox Ln,Diaz,1000 Mill Rd",
    "500,Fox Ln,Reed,1000 Mill Rd",
    "560,Fox Ln,Reed",
    "600,Fox Ln,Tran,1000 Mill Rd",
  ]
  expect run_on(up_fox_lane, boxes, homes) == csv_of([
    "1,Okafor,150 Fox Ln,matched,up the lane at 1000 Mill Rd",
    "2,Diaz,300 Fox Ln,matched,",
    "3,Reed,,settle,could be 500 Fox Ln (Reed) or 560 Fox Ln (Reed)",
    "4,Tran,600 Fox Ln,matched,",
  ])
}

test "a home with a box at each of its two places is given only one" with scenarios {
  homes = ["600,Fox Ln,Tran,1000 Mill Rd"]
  expect run_on(up_fox_lane, ["1,1.0,Tran", "2,1.6,Tran"], homes) == csv_of([
    `"1","Tran","600 Fox Ln","check","up the lane at 1000 Mill Rd; box 2 could also be this home's"`,
    `2,Tran,,settle,"could be 600 Fox Ln (Tran), which has box 1"`,
  ])
}

const along_mill_road: [Str] = ["0,Mill Rd,0,3", "3"]

test "neighbors who share a surname are left to her, whatever their first names" with scenarios {
  homes = [
    "1000,Mill Rd,John Miller",
    "1060,Mill Rd,J. Miller",
    `2000,Mill Rd,"Yoder, Eli"`,
    "2040,Mill Rd,Amos Yoder Jr",
  ]
  expect run_on(along_mill_road, ["1,1.0,J. Miller", `2,2.0,"Yoder, Eli"`], homes) == csv_of([
    "1,J. Miller,,settle,could be 1060 Mill Rd (J. Miller) or 1000 Mill Rd (John Miller)",
    `2,"Yoder, Eli",,settle,"could be 2000 Mill Rd (Yoder, Eli) or 2040 Mill Rd (Amos Yoder Jr)"`,
  ])
}

test "a first name makes no namesakes, and a family name alone is only alike" with scenarios {
  boxes = [
    "1,0.5,John Lee",
    "2,0.5,John Ng",
    "3,1.0,Mary Baker",
    "4,2.0,John Miller",
    "5,2.4,Amos Miller",
  ]
  homes = [
    "500,Mill Rd,John Lee",
    "540,Mill Rd,John Ng",
    "1000,Mill Rd,Tom Baker III",
    "2000,Mill Rd,John Miller",
    "2400,Mill Rd,Amos Miller",
  ]
  expect run_on(along_mill_road, boxes, homes) == csv_of([
    "1,John Lee,500 Mill Rd,matched,",
    "2,John Ng,540 Mill Rd,matched,",
    "3,Mary Baker,1000 Mill Rd,check,the county writes Tom Baker III",
    "4,John Miller,2000 Mill Rd,matched,",
    "5,Amos Miller,2400 Mill Rd,matched,",
  ])
}

test "a word that means nobody counts as a blank, and is printed as written" with scenarios {
  boxes = ["1,1.0,Unknown", "2,2.0,N/A", "3,2.4,Na", "4,2.8,Ng"]
  homes = [
    "1000,Mill Rd,Lee",
    "1080,Mill Rd,Unknown",
    "2000,Mill Rd,n/a",
    "2400,Mill Rd,Na",
    "2800,Mill Rd,CURRENT RESIDENT",
  ]
  expect run_on(along_mill_road, boxes, homes) == csv_of([
    "1,Unknown,1000 Mill Rd,check,no surname to compare",
    "2,N/A,2000 Mill Rd,check,no surname to compare",
    "3,Na,2400 Mill Rd,matched,",
    "4,Ng,2800 Mill Rd,check,no surname to compare",
  ])
}

test "a bad reading that's copied down a cluster marks all of its boxes" with scenarios {
  boxes = ["1,0.5,Abbott", "2,2.0,Miller", "3,2.0,Yoder", "4,1.2,Baker", "5,1.2,Cole", "6,1.5,Diaz"]
  homes = [
    "500,Mill Rd,Abbott",
    "1000,Mill Rd,Miller",
    "1010,Mill Rd,Yoder",
    "1200,Mill Rd,Baker",
    "1220,Mill Rd,Cole",
    "1500,Mill Rd,Diaz",
    "2000,Mill Rd,Miller",
  ]
  expect run_on(along_mill_road, boxes, homes) == csv_of([
    "1,Abbott,500 Mill Rd,matched,",
    "2,Miller,2000 Mill Rd,check,the readings run backward here",
    `"3","Yoder","","settle","could be 2000 Mill Rd (Miller), which has box 2; `
      + `1010 Mill Rd (Yoder) has no box, and is 0.99 mi away; the readings run backward here"`,
    "4,Baker,1200 Mill Rd,check,the readings run backward here",
    "5,Cole,1220 Mill Rd,check,the readings run backward here",
    "6,Diaz,1500 Mill Rd,matched,",
  ])
}

test "a column headed Lane End is read" with scenarios {
  listed = "number,road,surname,Lane End\n420,Fox Ln,Reed,2000 Mill Rd\n2040,Mill Rd,Reed\n"
  files = Files { ..files_of(along_mill_road, ["1,2.0,Reed"], []), county: listed }
  expect files.run("--csv")
    == csv_of(["1,Reed,,settle,could be 420 Fox Ln (Reed) or 2040 Mill Rd (Reed)"])
}

test "a list with two columns for the lane's end is refused" with scenarios {
  listed = "number,road,surname,lane_end,lane-end\n420,Fox Ln,Reed,2000 Mill Rd,1000 Mill Rd\n"
  files = Files { ..files_of(along_mill_road, ["1,2.0,Reed"], []), county: listed }
  expect files.run("--csv") == refusal_of("county, line 1: two columns are headed lane_end")
}

test "the list still prints when a leg is unplaced" with scenarios {
  boxes = ["1,0.2,Baker", "2,0.4,Olson", "3,0.5,Tran", "4,0.7,Ng,,700 Oak Rd", "5,1.0,Lee"]
  homes = [
    "900,Oak Rd,Olsen",
    "200,Oak Rd,Baker",
    "400,Oak Rd,Olson",
    "700,Oak Rd,Nguyen",
    "2020,Mill Rd,Lee",
  ]
  files = files_of(["0,Oak Rd,,", "1,Mill Rd,2,3", "2"], boxes, homes)
  expect files.run("--csv --tolerance 0.2") == csv_of([
    `"1","Baker","","settle","could be 200 Oak Rd (Baker); this leg's miles aren't known"`,
    `"2","Olson","","settle","could be 900 Oak Rd (Olsen) or 400 Oak Rd (Olson); `
      + `this leg's miles aren't known"`,
    "3,Tran,,unmatched,this leg's miles aren't known",
    "4,Ng,700 Oak Rd,confirmed,",
    "5,Lee,2020 Mill Rd,matched,",
  ])
}

test "a namesake on an unplaced leg's road is a choice near that leg" with scenarios {
  homes = ["300,Mill Rd,Yoder", "950,Mill Rd,Miller", "1800,Oak Rd,Yoder", "1200,Oak Rd,Miller"]
  expect run_on(["0,Mill Rd,0,1", "1,Oak Rd,,", "3"], ["1,0.3,Yoder", "2,0.95,Miller"], homes)
    == csv_of([
      "1,Yoder,300 Mill Rd,matched,",
      "2,Miller,,settle,could be 950 Mill Rd (Miller) or 1200 Oak Rd (Miller)",
    ])
}

test "a blank leg's miles are worked out, and then separate its namesakes" with scenarios {
  boxes = [
    "1,100.22,Abbott",
    "2,100.55,Miller",
    "3,101.1,Baker",
    "4,101.65,Miller",
    "5,101.98,Clark",
  ]
  homes = [
    "3200,Mill Road,Abbott",
    "3500,Mill Road,Miller",
    "4000,Mill Road,Baker",
    "4500,Mill Road,Miller",
    "4800,Mill Road,Clark",
  ]
  expect run_on(["100.0,Mill Rd,,", "102.2"], boxes, homes) == csv_of([
    "1,Abbott,3200 Mill Road,matched,",
    "2,Miller,3500 Mill Road,matched,",
    "3,Baker,4000 Mill Road,matched,",
    "4,Miller,4500 Mill Road,matched,",
    "5,Clark,4800 Mill Road,matched,",
  ])
}

test "a road may be placed on the way out, and unplaced on the way back" with scenarios {
  boxes = ["1,0.21,Abbott", "2,1.05,Lee", "3,1.89,Clark", "4,3.15,Lee"]
  homes = ["200,Mill Rd,Abbott", "1000,Mill Rd,Lee", "1800,Mill Rd,Clark"]
  files = files_of(["0,Mill Rd,,", "2.1,Mill Rd,,", "4.2"], boxes, homes)
  expect files.run() == output_of([
    "   Box  Surname  New address   Status   Note",
    "   1    Abbott   200 Mill Rd   matched",
    "?  2    Lee      1000 Mill Rd  check    box 4 could also be this home's",
    "   3    Clark    1800 Mill Rd  matched",
    "?  4    Lee                    settle   could be 1000 Mill Rd (Lee), which has box 2; "
      + "this leg's miles aren't known",
    "",
    "4 boxes, with 2 marked ? for the carrier.",
    "The odometer ran 4.20 mi over 4.10 mi of county road.",
  ])
}

test "--miles prints her own miles, those that were worked out and the blanks" with scenarios {
  boxes = [
    "1,10.5,Lee", "2,11.0,Abbott", "3,11.5,Tran", "4,11.8,Olson", "5,12.0,Reed", "6,12.6,Clark",
  ]
  homes = [
    "500,Mill Road,Lee",
    "2501,Hollow Road,Abbott",
    "601,Hollow Road,Tran",
    "1701,Hollow Road,Olson",
    "2301,Hollow Road,Olsen",
    "420,Fox Lane,Reed,1501 Hollow Road",
    "901,Hollow Road,Clark",
  ]
  files = files_of(["10,Mill Rd,0,1", "11,Hollow Rd,,", "13,Depot St,,", "13.4"], boxes, homes)
  expect files.run("--miles") == output_of([
    "odometer,road,from,to,note",
    "10.000,Mill Rd,0.000,1.000,",
    "11.000,Hollow Rd,2.501,0.501,3 of 4 landmarks fit",
    "13.000,Depot St,,,unplaced",
    "13.400,,,,",
  ])
}

test "two addresses place a leg if they're far enough apart, and --csv is ignored" with scenarios {
  boxes = [
    "1,0.5,,,1500 Mill Rd",
    "2,1.5,Ng,,2500 Mill Rd",
    "3,2.5,Baker",
    "4,3.5,Clark",
    "5,4.4,Diaz,,400 Elm Rd",
    "6,4.6,Evans,,600 Elm Rd",
  ]
  homes = [
    "1500,Mill Rd,Lee",
    "2500,Mill Rd,Ng",
    "500,Oak Rd,Baker",
    "1500,Oak Rd,Clark",
    "400,Elm Rd,Diaz",
    "600,Elm Rd,Evans",
  ]
  files = files_of(["0,Mill Rd,,", "2,Oak Rd,,", "4,Elm Rd,,", "5"], boxes, homes)
  expect files.run("--miles --csv") == output_of([
    "odometer,road,from,to,note",
    "0.000,Mill Rd,1.000,3.000,2 of 2 landmarks fit",
    "2.000,Oak Rd,,,unplaced",
    "4.000,Elm Rd,,,unplaced",
    "5.000,,,,",
  ])
}

test "miles are worked out by the county's numbering" with scenarios {
  boxes = ["1,0.2,Abbott", "2,0.9,Baker", "3,1.7,Clark", "4,2.5,Diaz", "5,3.0,Evans", "6,3.5,Frost"]
  homes = [
    "120,Mill Rd,Abbott",
    "194,Mill Rd,Baker",
    "272,Mill Rd,Clark",
    "46,Oak Rd,Diaz",
    "96,Oak Rd,Evans",
    "146,Oak Rd,Frost",
  ]
  files = files_of(["0,Mill Rd,,", "2,Oak Rd,,", "4"], boxes, homes)
  expect files.run("--miles --numbers-per-mile 100") == output_of([
    "odometer,road,from,to,note",
    "0.000,Mill Rd,0.997,3.024,3 of 3 landmarks fit",
    "2.000,Oak Rd,0.000,1.960,3 of 3 landmarks fit",
    "4.000,,,,",
  ])
}

test "a leg with just one blank mile is refused" with scenarios {
  homes = ["500,Mill Rd,Lee"]
  files = files_of(["0,Mill Rd,,", "1,Oak Rd,0,", "2"], ["1,0.5,Lee"], homes)
  expect files.run("--miles") == refusal_of("turns, line 3: to is blank")
}

test "the turns that --miles prints give the same list" (seed: Int, is_fine: Bool) with scenarios {
  var made = make_up(seed, is_fine, is_messy: true)
  made.blank_legs(seed, 0.7)
  expect made.output(other_turns: made.output("--miles")) == made.output()
}

const mill_then_hollow: [Str] = ["100.0,Mill Rd,0,2", "102.0,Hollow Rd,0,1.2", "103.2"]

test "a bare number settles a stop" with scenarios {
  boxes = ["1,100.3,Abbott", "2,102.9,Miller,,940", "3,102.9,Miller"]
  homes = ["280,Mill Road,Abbott", "900,Hollow Road,Miller", "940,Hollow Road,Miller"]
  files = files_of(mill_then_hollow, boxes, homes)
  expect files.run() == output_of([
    "   Box  Surname  New address      Status     Note",
    "   1    Abbott   280 Mill Road    matched",
    "   2    Miller   940 Hollow Road  confirmed",
    "?  3    Miller   900 Hollow Road  check      could also be 940 Hollow Road (Miller), "
      + "which has box 2",
    "",
    "3 boxes, with 1 marked ? for the carrier.",
    "The odometer ran 3.20 mi over 3.20 mi of county road.",
  ])
}

test "a bare number is on its box's road, and may have letters" with scenarios {
  boxes = ["1,100.3,,,300", "2,101.2,Lee,,01200a", "3,101.2,Lee,,1200", "4,102.3,,,300"]
  homes = [
    "300,Hollow Road,Baker",
    "300,Mill Road,Abbott",
    "1200,Mill Road,Lee",
    "1200A,Mill Road,Lee",
  ]
  expect run_on(mill_then_hollow, boxes, homes) == csv_of([
    "1,,300 Mill Road,confirmed,",
    "2,Lee,1200A Mill Road,confirmed,",
    "3,Lee,1200 Mill Road,confirmed,",
    "4,,300 Hollow Road,confirmed,",
  ])
}

test "a book may mix bare numbers and full addresses" with scenarios {
  boxes = ["1,0.4,Lindqvist,,380", "2,0.8,Reed,,420 Fox Ln", "3,2.0,Lindqvist,,380 Hollow Road"]
  homes = ["380,Hollow Road,Lindqvist", "420,Fox Lane,Reed,800 Hollow Road"]
  expect run_on(["0,Hollow Rd,0,1.2", "1.2,Hollow Rd,1.2,0", "2.4"], boxes, homes) == csv_of([
    "1,Lindqvist,380 Hollow Road,confirmed,same home as box 3",
    "2,Reed,420 Fox Lane,confirmed,up the lane at 800 Hollow Road",
    `"3","Lindqvist","380 Hollow Road","confirmed","across the road; same home as box 1"`,
  ])
}

test "bare numbers are landmarks on a blank leg" with scenarios {
  boxes = ["1,50.2,,,1200", "2,51.0,Cruz", "3,51.8,,,2800"]
  homes = ["1200,Mill Road,Abbott", "2000,Mill Road,Cruz", "2800,Mill Road,Baker"]
  files = files_of(["50.0,Mill Rd,,", "52.0"], boxes, homes)
  expect files.run("--miles") == output_of([
    "odometer,road,from,to,note",
    "50.000,Mill Rd,1.000,3.000,3 of 3 landmarks fit",
    "52.000,,,,",
  ])
}

test "a bare number on an unplaced leg is confirmed" with scenarios {
  boxes = ["1,0.5,Abbott", "2,1.6,Lee,,600", "3,2.4,Cruz"]
  homes = ["500,Mill Road,Abbott", "600,Mill Road,Ng", "600,Oak Road,Lee", "1400,Oak Road,Cruz"]
  expect run_on(["0,Mill Rd,0,1", "1,Oak Rd,,", "3"], boxes, homes) == csv_of([
    "1,Abbott,500 Mill Road,matched,",
    "2,Lee,600 Oak Road,confirmed,",
    `"3","Cruz","","settle","could be 1400 Oak Road (Cruz); this leg's miles aren't known"`,
  ])
}

test "a bare number that's only on another road is refused" with scenarios {
  homes = ["280,Mill Road,Abbott", "941,Mill Road,Miller", "940,Hollow Road,Miller"]
  expect run_on(mill_then_hollow, ["1,100.3,Abbott", "2,102.9,Miller,,941"], homes)
    == refusal_of("book, line 3: 941 Hollow Rd isn't in the county's list")
}

test "a bare number is never a lane's end" with scenarios {
  homes = ["420,Fox Lane,Reed,1360 Mill Road"]
  expect run_on(mill_then_hollow, ["1,101.4,Reed,,1360"], homes)
    == refusal_of("book, line 2: 1360 Mill Rd isn't in the county's list")
}

test "a bare number that's read outside the route is refused" with scenarios {
  homes = ["280,Mill Road,Abbott", "940,Hollow Road,Miller"]
  expect run_on(mill_then_hollow, ["1,100.3,Abbott", "2,104.0,Miller,,940"], homes) == refusal_of(
    "book, line 3: the reading is outside the route, so write the road too, after 940"
  )
}

test "bare numbers give what full addresses give" (seed: Int, is_fine: Bool) with scenarios {
  var in_full = make_up(seed, is_fine, is_messy: true)
  in_full.blank_legs(seed, 0.5)
  for index, edit box in in_full.boxes {
    if box.is_near_a_turn or index % 4 == 0 { box.is_written = true }
  }

  var bare = copy in_full
  bare.leave_off_roads()
  page = in_full.output()
  filled = in_full.output("--miles")
  expect bare.output() == page
  expect bare.output("--csv") == in_full.output("--csv")
  expect bare.output("--miles") == filled

  // Writing in the miles doesn't move a number to another road.
  expect bare.output(other_turns: filled) == page
}

const past_hollow_road: [Str] = [
  "0,Mill Rd,0,2",
  "2,Hollow Rd,0,1",
  "3,Hollow Rd,1,0",
  "4,Oak Rd,0,1",
  "5",
]

test "a side trip doesn't hide a namesake around the corner" with scenarios {
  (on_mill, on_oak) = each((1980, 60), (1920, 10))
  homes = ["{on_mill},Mill Rd,Lee", "500,Hollow Rd,Tran", "{on_oak},Oak Rd,Lee", "500,Oak Rd,Ng"]
  expect run_on(past_hollow_road, ["1,2.0,Lee", "2,2.5,Tran", "3,4.5,Ng"], homes) == csv_of([
    "1,Lee,,settle,could be {on_mill} Mill Rd (Lee) or {on_oak} Oak Rd (Lee)",
    "2,Tran,500 Hollow Rd,matched,",
    "3,Ng,500 Oak Rd,matched,",
  ])
}

test "a namesake is a rival on a side road that she only takes on the way back" with scenarios {
  route = ["0,Mill Rd,0,3", "3,Mill Rd,3,1.4", "4.6,Fox Ln,0,1", "5.6"]
  homes = ["1380,Mill Rd,Ito", "1420,Mill Rd,Reed", "120,Fox Ln,Reed", "122,Fox Ln,Ito"]
  expect run_on(route, ["1,1.4,Ito", "2,1.4,Reed"], homes) == csv_of([
    "1,Ito,1380 Mill Rd,matched,",
    "2,Reed,,settle,could be 1420 Mill Rd (Reed) or 120 Fox Ln (Reed)",
  ])
}

const open_quote =
  `a quote isn't closed on its line, so look for a stray quote mark ("), such as a ditto`

test "ditto marks in the book are refused, and lose no boxes" with scenarios {
  boxes = ["1,0.2,Miller", `2,0.4,"`, "3,0.6,Lee", "4,0.8,Ng", `5,1.2,"`, "6,1.4,Ito"]
  homes = [
    "200,Mill Rd,Miller",
    "400,Mill Rd,Miller",
    "600,Mill Rd,Lee",
    "800,Mill Rd,Ng",
    "1200,Mill Rd,Ng",
    "1400,Mill Rd,Ito",
  ]
  expect run_on(along_mill_road, boxes, homes) == refusal_of("book, line 3: {open_quote}")
}

test "ditto marks in the county's list are refused, even in an ignored column" with scenarios {
  lines = [
    "number,road,surname,town",
    "200,Mill Rd,Miller,Ashby",
    "680,Mill Rd,Lee,Ashby",
    `400,Mill Rd,Ng,"`,
    `600,Mill Rd,Lee,"`,
  ]
  files = Files { ..files_of(along_mill_road, ["1,0.6,Lee"], []), county: lines.join("\n") }
  expect files.run("--csv") == refusal_of("county, line 4: {open_quote}")
}

test "ditto marks in the turns are refused" with scenarios {
  route = ["0,Mill Rd,0,1", `1,",1,0`, "2,Oak Rd,0,1", `3,",1,0`, "4"]
  expect run_on(route, ["1,0.6,Lee"], []) == refusal_of("turns, line 3: {open_quote}")
}

test "strangers aren't matched by a first name, or by a word for nobody" with scenarios {
  boxes = [
    "1,0.4,Al/Sue Yoder",
    `2,1.0,"Miller, John/Mary"`,
    "3,1.8,Lee/Unknown",
    "4,2.2,Ortiz / Garcia",
    "5,2.6,Van Dyke/Ng",
    "6,2.9,Ito/Unknown",
  ]
  homes = [
    "400,Mill Rd,Al/Bea Clark",
    `1000,Mill Rd,"Baker, Tom/Mary"`,
    `1150,Mill Rd,"Miller, John/Mary"`,
    "1800,Mill Rd,Tran/Unknown",
    "2200,Mill Rd,Garcia",
    "2600,Mill Rd,Ng/Van Dyke",
    "2900,Mill Rd,Ito",
  ]
  expect run_on(along_mill_road, boxes, homes) == csv_of([
    "1,Al/Sue Yoder,400 Mill Rd,check,the county writes Al/Bea Clark",
    `2,"Miller, John/Mary",,settle,"could be 1150 Mill Rd (Miller, John/Mary) `
      + `or 1000 Mill Rd (Baker, Tom/Mary)"`,
    "3,Lee/Unknown,1800 Mill Rd,check,the county lists Tran/Unknown here",
    "4,Ortiz / Garcia,2200 Mill Rd,matched,",
    "5,Van Dyke/Ng,2600 Mill Rd,matched,",
    "6,Ito/Unknown,2900 Mill Rd,matched,",
  ])
}

test "a road may be abbreviated in one file and spelled out in another" with scenarios {
  route = ["0,Mill Rd,0,1", "1,Oak Cir,0,1", "2,Rte. 9,0,1", "3,Lake Blvd N.E.,0,1", "4"]
  boxes = ["1,1.0,Lee", "2,1.5,Ng", "3,2.4,Ito", "4,2.8,Reed,,800 Rt 9", "5,3.6,Tran"]
  homes = [
    "920,Mill Rd,Lee",
    "10,Oak Circle,Lee",
    "500,Oak Circle,Ng",
    "400,Route 9,Ito",
    "800,Route 9,Reed",
    "600,Lake Boulevard Northeast,Tran",
  ]
  expect run_on(route, boxes, homes) == csv_of([
    "1,Lee,,settle,could be 10 Oak Circle (Lee) or 920 Mill Rd (Lee)",
    "2,Ng,500 Oak Circle,matched,",
    "3,Ito,400 Route 9,matched,",
    "4,Reed,800 Route 9,confirmed,",
    "5,Tran,600 Lake Boulevard Northeast,matched,",
  ])
}

test "a lone letter belongs to the number, unless it's part of the road" with scenarios {
  boxes = ["1,0.2,Ng,,200 N Mill Rd", "2,1.0,Lee,,1000 A Mill Rd", "3,1.4,Reed"]
  homes = [
    "200N,Mill Rd,Ito,",
    "200,North Mill Rd,Ng,",
    "1000 A,Mill Rd,Lee,",
    "420,Fox Ln,Reed,1360 A Mill Rd",
    "1440,Mill Rd,Reed,",
  ]
  expect run_on(along_mill_road, boxes, homes) == csv_of([
    "1,Ng,200 North Mill Rd,confirmed,",
    "2,Lee,1000A Mill Rd,confirmed,",
    "3,Reed,,settle,could be 420 Fox Ln (Reed) or 1440 Mill Rd (Reed)",
  ])
}

test "a lane's end with a fraction or a unit is refused" with scenarios {
  lane_end = each("1360 1/2 Mill Rd", "1360 Apt 2 Mill Rd")
  homes = ["1440,Mill Rd,Reed,", "420,Fox Ln,Reed,{lane_end}"]
  expect run_on(along_mill_road, ["1,1.4,Reed"], homes)
    == refusal_of("county, line 3: lane_end should be like 1200 Mill Rd")
}

test "a county's number with a lettered unit is refused" with scenarios {
  homes = ["1000 Apt B,Mill Rd,Lee"]
  expect run_on(along_mill_road, ["1,1.0,Lee"], homes)
    == refusal_of("county, line 2: number and road should be like 1200 or 1200A, and Mill Rd")
}
