// Small routes for the tests of several modules. Their odometers are exact and start at 0.
import ./address { Numbering }
import ./book { Mailbox }
import ./county { County }
import ./placing
import ./route { Route }
import ./survey { Survey, Tolerance }
import ./turns

pub const one_way = "0,Mill Rd,0,2\n2"
pub const out_and_back = "0,Mill Rd,0,2\n2,Mill Rd,2,0\n4"

// Each of these puts the usual headings above a file's rows.
pub fn turns_file(rows: Str) -> Text { "odometer,road,from,to\n{rows}" }

pub fn book_file(rows: [Str]) -> Text { "box,odometer,surname,side,address\n{rows.join("\n")}" }

pub fn county_file(rows: [Str]) -> Text { "number,road,surname,lane_end\n{rows.join("\n")}" }

pub fn route_of(rows: Str) -> Route { turns.read(turns_file(rows)) }

pub fn county_of(rows: [Str], driven: Route = Route { legs: [] }) -> County {
  county.read(county_file(rows), driven)
}

pub fn book_of(rows: [Str], listed: County, driven: Route) -> List<Mailbox> {
  book.read(book_file(rows), listed, driven)
}

pub fn survey_of(
  driven: Str,
  boxes: [Str],
  homes: [Str],
  numbering: Numbering = Numbering {},
  tolerance: Tolerance = survey.default_tolerance,
) -> Survey {
  written = route_of(driven)
  listed = county_of(homes, written)
  mailboxes = book_of(boxes, listed, written)
  placed = placing.place(written, mailboxes, listed.homes, numbering, tolerance)
  Survey(placed.route, mailboxes, listed.homes, numbering, tolerance)
}
