// A CSV file that a person typed or exported, whose columns are found by their headings.
import csv
import unicode
import ./address { Address }
import ./miles { Reading }

// Something that the file's author has to mend.
pub data Mistake { line: Int, message: Text }

pub type Row { pub readonly line: Int, cells: Map<Text, Text> }

// Returns the rows that aren't blank. A row may leave off its last cells, but one with too many has
// a stray comma, which would put its values under the wrong headings. Each alias is another way to
// write a heading, in lower case, with the heading that it stands for.
pub fn rows(text: Str, required: [Str], aliases: [(Str, Str)] = []) -> List<Row> {
  var reader = csv.reader(text, ',')
  headings = (next_cells(edit reader) else []).map(cell => read_heading(cell, aliases))
  check_headings(headings, required, reader.line)

  var found = List<Row>()
  while next_cells(edit reader) is some(cells) {
    var row = Row { line: reader.line, cells: Map() }
    for column, cell in cells {
      if cell.is_empty() { continue }
      heading = headings.get(column) else fail row.mistake("there are more cells than headings")
      row.cells[heading] = cell
    }

    if not row.cells.is_empty() { found.push(row) }
  }

  found
}

fn next_cells(edit reader: csv.Reader) -> List<Text>? {
  has_row = reader.next() catch e { fail Mistake { line: e.line, message: "{e.kind.message()}" } }
  if has_row { reader.row.map(cell => unicode.words(cell).join(" ")) } else { none }
}

fn read_heading(cell: Str, aliases: [(Str, Str)]) -> Text {
  written = cell.lower_ascii()
  (_, heading) = aliases.first_where(((alias, _)) => alias == written) else return written
  heading
}

fn check_headings(headings: [Text], required: [Str], line: Int) {
  for name in required {
    if not headings.has(name) {
      fail Mistake { line, message: "there's no column headed {name}" }
    }
  }

  var seen = Set<Text>()
  for heading in headings {
    if not heading.is_empty() and not seen.add(heading) {
      fail Mistake { line, message: "two columns are headed {heading}" }
    }
  }
}

pub fn Row.mistake(self, message: Str) -> Mistake { Mistake { line: @line, message } }

// Returns none if the cell is blank or the file has no such column.
pub fn Row.get(self, column: Str) -> Str? { try @cells.get(column) }

pub fn Row.text(self, column: Str) -> Str { @get(column) else fail @mistake("{column} is blank") }

pub fn Row.reading(self, column: Str) -> Reading {
  miles.parse_reading(@text(column))
    else fail @mistake("{column} should be miles, from 0 to 999999.999")
}

// Returns none if the cell is blank.
pub fn Row.address(self, column: Str) -> Address? {
  address.parse(try @get(column)) else fail @mistake("{column} should be like 1200 Mill Rd")
}
