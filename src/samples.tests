// Small routes for the tests of several modules. Their odometers are exact and start at 0.
import ./address { Numbering }
import ./book
import ./county
import ./survey { Survey, Tolerance }
import ./turns

pub const one_way = "0,Mill Rd,0,2\n2"
pub const out_and_back = "0,Mill Rd,0,2\n2,Mill Rd,2,0\n4"

// Each of the first three is a file without its headings.
pub fn survey_of(
  route: Str,
  boxes: [Str],
  homes: [Str],
  numbering: Numbering = Numbering {},
  tolerance: Tolerance = survey.default_tolerance,
) -> Survey {
  listed = county.read("number,road,surname,lane_end\n{homes.join("\n")}")
  mailboxes = book.read("box,odometer,surname,side,address\n{boxes.join("\n")}", listed)
  Survey(
    turns.read("odometer,road,from,to\n{route}"),
    mailboxes,
    listed.homes,
    numbering,
    tolerance,
  )
}
