// readdress [OPTIONS] TURNS BOOK COUNTY
//
// Reads the three files, and prints the conversion list, or the turns with their miles.
import cli
import io
import system
import ./address
import ./book
import ./conversion
import ./county
import ./placing
import ./report
import ./sheet
import ./survey { Survey }
import ./turns

// Pairs a rural route's old boxes with the county's new street addresses.
data Options {
  turns: cli.File,  // the route's turns: odometer,road,from,to (both miles may be blank)
  book: cli.File,  // the boxes in delivery order: box,odometer,surname[,side,address]
  county: cli.File,  // the county's addresses: number,road,surname[,lane_end]
  numbers_per_mile: address.NumbersPerMile = 1000,  // how many house numbers make a mile
  odd_side: address.Side = :left,  // the side with odd numbers, facing the higher ones
  tolerance: survey.Tolerance = survey.default_tolerance,  // how far off a corrected reading may be
  csv: Bool,  // print the list as CSV, for a spreadsheet
  miles: Bool,  // print the turns as CSV instead, with blank miles worked out
}

Options is cli.Cli {
  turns as "TURNS",
  book as "BOOK",
  county as "COUNTY",
  odd_side as "--odd-side",
  tolerance as "--tolerance MILES"
}

// The ways that a run can fail. Each one holds the message for the user.
type Failure = mistake(Text) | read_failed(Text) | write_failed(Text)

fn load<T: Owned>(file: cli.File, parse: fn(Str) -> T fails sheet.Mistake) -> T {
  text = io.read_text(file.path()) catch e { fail Failure.read_failed("{e.unquoted()}") }
  parse(text) catch e {
    fail Failure.mistake("{file.path()}, line {e.line}: {e.message}")
  }
}

fn run(options: Options) {
  // What's converted is the book as it was read, with the county's list that it was read against.
  claim before conversion.convert(converted) {
    any book.read(_, county_list, _) returned mailboxes {
      converted.boxes.map(box => box.mailbox) == mailboxes
        and converted.homes.map(entry => entry.home) == county_list.homes
    }
  }

  // A bare number's road comes from her turns as they were read, and so do the known roads.
  claim before county.read(_, driven) { turns.read(_) returned driven }
  claim before book.read(_, _, driven) { turns.read(_) returned driven }

  // The route is her turns as they were read, with nothing changed but blank miles.
  claim before conversion.convert(converted) {
    any turns.read(_) returned as_read { placing.fills_only_blanks(as_read, converted.route) }
  }

  claim before report.turns_sheet(shown) {
    any turns.read(_) returned as_read { placing.fills_only_blanks(as_read, shown.route) }
  }

  // What's laid out is that conversion, whole.
  claim before report.page(shown, list) { conversion.convert(shown) returned list }
  claim before report.spreadsheet(shown, list) { conversion.convert(shown) returned list }

  route = load(options.turns, text => turns.read(text))
  listed = load(options.county, text => county.read(text, route))
  boxes = load(options.book, text => book.read(text, listed, route))

  numbering = address.Numbering { per_mile: options.numbers_per_mile, odd_side: options.odd_side }
  placed = placing.place(route, boxes, listed.homes, numbering, options.tolerance)
  output = if options.miles {
    report.turns_sheet(placed)
  } else {
    laid_out = Survey(placed.route, boxes, listed.homes, numbering, options.tolerance)
    stops = conversion.convert(laid_out)
    if options.csv { report.spreadsheet(laid_out, stops) } else { report.page(laid_out, stops) }
  }

  io.with_stdout(printer => printer(output)) catch e {
    fail Failure.write_failed("the output is incomplete: {e.text()}")
  }
}

// Prints the message on standard error, with any control characters escaped, and returns the code.
fn report_error(exit_code: u8, message: Str) -> u8 {
  io.report(exit_code, "readdress: {system.unquoted_line(message)}")
}

fn main() -> u8 {
  options = cli.read<Options>("readdress") catch e { return cli.report(e) }
  run(options) catch failure {
    return match failure {
      :mistake(message) => report_error(1, message)
      :read_failed(message) => report_error(2, message)
      :write_failed(message) => report_error(3, message)
    }
  }

  0
}
