// A CSV file that a person typed or exported, whose columns are found by their headings.
import csv
import unicode
import ./miles { Reading }

// Something that the file's author has to mend.
pub data Mistake { line: Int, message: Text }

pub type Row { pub readonly line: Int, cells: Map<Text, Text> }

// Returns a row for each line that isn't blank. A row may leave off its last cells, but one with
// too many has a stray comma, which would put its values under the wrong headings. Each alias is
// another way to write a heading, in lower case, with the heading that it stands for.
pub fn rows(text: Str, required: [Str], aliases: [(Str, Str)] = []) -> List<Row> {
  lines = text.lines()
  top = lines.find_where(line => not line.is_empty()) else 0
  headings = cells_of(lines.get(top) else "", top + 1).map(cell => read_heading(cell, aliases))
  check_headings(headings, required, top + 1)

  var found = List<Row>()
  for index in top + 1..lines.size {
    var row = Row { line: index + 1, cells: Map() }
    for column, cell in cells_of(lines[index], row.line) {
      if cell.is_empty() { continue }
      heading = headings.get(column) else fail row.mistake("there are more cells than headings")
      row.cells[heading] = cell
    }

    if not row.cells.is_empty() { found.push(row) }
  }

  found
}

const open_quote =
  `a quote isn't closed on its line, so look for a stray quote mark ("), such as a ditto`

// Each line is read by itself, since CSV would take all the lines between two ditto marks for one
// cell.
fn cells_of(text: Str, line: Int) -> List<Text> {
  var reader = csv.reader_with_blank_lines(text, ',')
  _ = reader.next() catch e {
    message = if e.kind is :unclosed_quote { Text(open_quote) } else { "{e.kind.message()}" }
    fail Mistake { line, message }
  }

  // Some programs end a line with a lone CR.
  if reader.row.any(cell => cell.has('\r')) { fail Mistake { line, message: open_quote } }
  reader.row.map(cell => unicode.words(cell).join(" "))
}

fn read_heading(cell: Str, aliases: [(Str, Str)]) -> Text {
  written = cell.lower_ascii()
  (_, heading) = aliases.first_where(((alias, _)) => alias == written) else return written
  heading
}

fn check_headings(headings: [Text], required: [Str], line: Int) {
  for name in required {
    if not headings.has(name) {
      fail Mistake { line, message: "there's no column headed {name}" }
    }
  }

  var seen = Set<Text>()
  for heading in headings {
    if not heading.is_empty() and not seen.add(heading) {
      fail Mistake { line, message: "two columns are headed {heading}" }
    }
  }
}

pub fn Row.mistake(self, message: Str) -> Mistake { Mistake { line: @line, message } }

// Returns none if the cell is blank or the file has no such column.
pub fn Row.get(self, column: Str) -> Str? { try @cells.get(column) }

pub fn Row.text(self, column: Str) -> Str { @get(column) else fail @blank(column) }

fn Row.blank(self, column: Str) -> Mistake { @mistake("{column} is blank") }

pub fn Row.reading(self, column: Str) -> Reading {
  @get_reading(column) else fail @bad_reading(column)
}

// Returns none if the cell is blank or isn't miles. `bad_reading` then says which.
pub fn Row.get_reading(self, column: Str) -> Reading? { miles.parse_reading(try @get(column)) }

pub fn Row.bad_reading(self, column: Str) -> Mistake {
  if @get(column) is none { return @blank(column) }
  @mistake("{column} should be miles, from 0 to 999999.999")
}
