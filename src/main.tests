// The example, the options, the forms of output and the exit codes. The tests in end_to_end/ run
// the same command on each kind of input.
import server/scenarios { CommandResult, run_command, start_command }
import ./end_to_end/command { Files, files_of, refusal_of }
import ./made_up { make_up }
import ./samples { book_file }

const example_turns: [u8] = embed "../example/turns.csv"
const example_book: [u8] = embed "../example/book.csv"
const example_county: [u8] = embed "../example/county.csv"
const example_list: [u8] = embed "../example/list.txt"
const readme: [u8] = embed "../README.md"

fn example() -> Files {
  Files {
    turns: example_turns.utf8_lossy(),
    book: example_book.utf8_lossy(),
    county: example_county.utf8_lossy(),
  }
}

// Changes one byte of a file, or cuts the file off there.
fn damaged(file: [u8], position: u16, new_byte: u8?) -> Text {
  var bytes = copy file
  index = Int(position) % bytes.size
  if new_byte is some(byte) { bytes[index] = byte } else { bytes.truncate(index) }
  bytes.utf8_lossy()
}

test "the example's conversion list" with scenarios {
  expect example().run() == CommandResult { stdout: example_list.utf8_lossy() }
}

test "README.md shows the example's files and its list" {
  file = each(example_turns, example_book, example_county, example_list)
  expect readme.contains(concat(["```\n", file, "```\n"]))
}

test "another county's numbering" with scenarios {
  files = files_of(["100.0,Mill Rd,0,2", "102.2"], ["1,101.1,Lee"], ["101,Mill Rd,Lee"])
  expect files.run().stdout.contains("unmatched")
  expect files.run("--numbers-per-mile 100").stdout
    .contains("101 Mill Rd  matched  across the road\n")
  expect files.run("--numbers-per-mile 100 --odd-side right").stdout
    .contains("101 Mill Rd  matched\n")
}

test "finer readings can separate closer namesakes" with scenarios {
  files = Files { ..example(), book: book_file(["6,103.18,Miller", "7,103.22,Miller"]) }
  expect files.run().stdout.contains("2 boxes, with 2 marked")
  expect files.run("--tolerance 0.02").stdout
    .contains("Miller   900 Hollow Road  matched\n  7    Miller   940 Hollow Road  matched\n")
}

test "a setting that's out of range exits with 2" with scenarios {
  option = each("--tolerance 0", "--tolerance -1", "--numbers-per-mile 0", "--odd-side north")
  expect example().run(option).exit_code == 2
}

test "the list as CSV" with scenarios {
  files = Files { ..example(), book: book_file(["1,100.3,Abbott", "3-4,105.7,\"=Tran, Jr\""]) }
  expect files.run("--csv").stdout.lines() == [
    "box,surname,new_address,status,note",
    "1,Abbott,280 Mill Road,matched,",
    `"'3-4","'=Tran, Jr","","unmatched","no home is listed near mile 2.82 of Mill Rd"`,
  ]
}

// The proofs stop before the lines are laid out, so this reads them back.
test "the table and the CSV show each stop in order" (seed: Int, is_fine: Bool) with scenarios {
  made = make_up(seed, is_fine, is_messy: true)
  stops = conversion.convert(made.laid_out())
  page_text = made.output()
  csv_text = made.output("--csv")
  page = page_text.lines()
  csv_lines = csv_text.lines()
  expect page[stops.size + 1] == "" and csv_lines.size == stops.size + 1

  for index, stop in stops {
    new_address = if stop.home is some(home) { made.homes[home].address() } else { "" }
    cells: List<Text> = ["{index + 1}", made.boxes[index].surname, new_address, stop.status().name]
    expect csv_lines[index + 1].replace(`"`, "").starts_with("{cells.join(",")},")

    mark = if stop.status() is :matched | :confirmed { "" } else { "? " }
    shown = cells.filter(cell => not cell.is_empty()).join(" ")
    expect page[index + 1].words().list().join(" ").starts_with("{mark}{shown}")
  }
}

test "a mistake is reported with its file and line, and nothing is printed" with scenarios {
  files = Files { ..example(), book: book_file(["1,100.3,Abbott", "2,,Lee"]) }
  expect files.run() == refusal_of("book, line 3: odometer is blank")
}

test "a missing file or operand exits with 2" with scenarios {
  example().with_machine(() => {
    expect run_command("turns book x")
      == CommandResult { exit_code: 2, stderr: "readdress: x: no such file or folder\n" }
    expect run_command("turns book").exit_code == 2
  })
}

test "a reader that goes away ends the tool with 141" with scenarios {
  example().with_machine(() => {
    process = start_command("turns book county")
    process.close_output()
    expect process.wait_for_exit(1m) == 141
  })
}

test "a damaged file is refused, or else every box is listed" (position: u16, new_byte: u8?) {
  var files = [example_turns, example_county, example_book].map(file => file.utf8_lossy())
  edit file = files[each(0..3)]
  file = damaged(file.bytes, position, new_byte)

  route = turns.read(files[0]) catch _ { return }
  listed = county.read(files[1], route) catch _ { return }
  boxes = book.read(files[2], listed, route) catch _ { return }
  placed = placing.place(route, boxes, listed.homes, address.Numbering {}, survey.default_tolerance)
  laid_out = Survey(placed.route, boxes, listed.homes)
  printed = report.page(laid_out, conversion.convert(laid_out)).lines().map(line => Text(line))
  expect printed.find("") == boxes.size + 1
}
