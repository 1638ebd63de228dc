// Runs the real main on a simulated machine, for other files' tests.
import server/scenarios { CommandResult, run_command, write_file }
import ../main
import ../samples { book_file, county_file, turns_file }

pub const along_mill_road: [Str] = ["0,Mill Rd,0,3", "3"]

// The whole text of each file.
pub data Files { turns: Text, book: Text, county: Text }

// Takes each file's rows, without its headings.
pub fn files_of(route: [Str], boxes: [Str], homes: [Str]) -> Files {
  Files { turns: turns_file(route.join("\n")), book: book_file(boxes), county: county_file(homes) }
}

// Runs a scene on a new machine, where the files are named turns, book and county.
pub fn Files.with_machine(self, scene: fn()) {
  scenarios.run(main.main, autostart: false, () => {
    write_file("turns", @turns)
    write_file("book", @book)
    write_file("county", @county)
    scene()
  })
}

pub fn Files.run(self, options: Str = "") -> CommandResult {
  var ran = CommandResult {}
  @with_machine(() => { ran = run_command("turns book county {options}") })
  ran
}

// Most tests want just this, which lists the stops as CSV.
pub fn run_on(route: [Str], boxes: [Str], homes: [Str]) -> CommandResult {
  files_of(route, boxes, homes).run("--csv")
}

// The rest build the results that a test expects.
pub fn output_of(lines: [Str]) -> CommandResult { CommandResult { stdout: "{lines.join("\n")}\n" } }

pub fn csv_of(lines: [Str]) -> CommandResult {
  CommandResult { stdout: "box,surname,new_address,status,note\n{lines.join("\n")}\n" }
}

pub fn refusal_of(message: Str) -> CommandResult {
  CommandResult { exit_code: 1, stderr: "readdress: {message}\n" }
}
