// Puts the conversion list, or the turns with their miles, into words.
import csv
import printf
import unicode
import ./doubts { Doubt }
import ./miles
import ./placing { Placing }
import ./stops { Status, Stop }
import ./survey { Survey }

// One box's line of the list.
data Line { box: Text, surname: Text, address: Text, status: Status, note: Text }

fn lines(survey: Survey, stops: [Stop]) -> List<Line> {
  // Each stop has one line, in order, which shows an address only if the stop has that home.
  claim result.size == stops.size
  claim every box, stop in stops {
    line = result[box]
    line.box == stop.mailbox.label
      and line.status == stop.status()
      and if stop.home is some(home) {
        line.address == survey.homes[home].home.address.text()
      } else {
        line.address == ""
      }
  }

  List.filled_by(stops.size, box => {
    stop = stops[box]
    Line {
      box: stop.mailbox.label,
      surname: stop.mailbox.surnames.text,
      address: if stop.home is some(home) { survey.homes[home].home.address.text() } else { "" },
      status: stop.status(),
      note: remarks(survey, stops, box).join("; "),
    }
  })
}

fn remarks(survey: Survey, stops: [Stop], box: Size) -> List<Text> {
  stop = stops[box]
  var found = List<Text>()
  if stop.home is some(home) {
    found.append(directions(survey, stops, box, home))
  } else if not stop.choices.is_empty() {
    choices = stop.choices.map(home => choice(survey, stops, home))
    found.push("could be {choices.join(" or ")}")
  } else if survey.boxes[box].place is some(place) {
    road = survey.route.legs[place.leg].road
    found.push("no home is listed near mile {miles.rounded(place.mile)} of {road}")
  }

  found + stop.doubts.map(doubt => explanation(survey, stops, stop, doubt))
}

// What's worth knowing about a pairing, without being a reason to doubt it.
fn directions(survey: Survey, stops: [Stop], box: Size, home: Size) -> List<Text> {
  var found = List<Text>()
  if survey.homes[home].home.lane_end is some(lane_end) and survey.is_at_lane_end(box, home) {
    found.push("up the lane at {lane_end.text()}")
  }

  if survey.is_across(box, home) { found.push("across the road") }
  for other, stop in stops {
    if other != box and stop.home == home { found.push("same home as box {stop.mailbox.label}") }
  }

  found
}

fn choice(survey: Survey, stops: [Stop], home: Size) -> Text {
  named = home_with_name(survey, home)
  holder = stops.first_where(stop => stop.home == home) else return named
  "{named}, which has box {holder.mailbox.label}"
}

fn home_with_name(survey: Survey, index: Size) -> Text {
  home = survey.homes[index].home
  if home.surnames.text.is_empty() { return home.address.text() }
  "{home.address.text()} ({home.surnames.text})"
}

fn explanation(survey: Survey, stops: [Stop], stop: Stop, doubt: Doubt) -> Text {
  match doubt {
    :alike_surname => "the county writes {listed_surname(survey, stop)}"
    :different_surname => "the county lists {listed_surname(survey, stop)} here"
    :no_surname => "no surname to compare"
    :far(gap) => "{miles.rounded(gap)} mi from the box"
    :namesake(home) => "could also be {choice(survey, stops, home)}"
    :contested(box) => "box {survey.boxes[box].mailbox.label} could also be this home's"
    :family_elsewhere(home, gap) =>
      "{home_with_name(survey, home)} has no box, and is {miles.rounded(gap)} mi away"
    :off_route => "the reading is outside the route's first and last"
    :out_of_order => "the readings run backward here"
    :implausible_leg => "the odometer and the county's miles disagree on this leg"
    :unplaced_leg => "this leg's miles aren't known"
  }
}

fn listed_surname(survey: Survey, stop: Stop) -> Str {
  home = stop.home else panic("only a stop with a home has a doubt about its surname")
  survey.homes[home].home.surnames.text
}

// The list alone, as CSV. A cell that a spreadsheet would run or convert gets a ' before it.
pub fn spreadsheet(survey: Survey, stops: [Stop]) -> Text {
  var writer = csv.Writer.for_people(',', [:words], line_ending: :lf)
  writer.write_row(["box", "surname", "new_address", "status", "note"])
  for line in lines(survey, stops) {
    cells: [Str] = [line.box, line.surname, line.address, line.status.name, line.note]
    writer.write_row(cells.map(printf.replace_control_chars))
  }

  writer.take_text()
}

table mark(status: Status) -> Str {
  :confirmed or :matched          => ""
  :check or :settle or :unmatched => "?"
}

// The list for a person to read, followed by the homes that were left over and a summary.
pub fn page(survey: Survey, stops: [Stop]) -> Text {
  var rows: List<List<Text>> = [["", "Box", "Surname", "New address", "Status", "Note"]]
  for line in lines(survey, stops) {
    rows.push([
      mark(line.status),
      line.box,
      line.surname,
      line.address,
      line.status.name,
      line.note,
    ])
  }

  "{unicode.format_table(rows, [])}{leftover_homes(survey, stops)}\n{summary(survey, stops)}"
}

// Lists the homes along the route that have no box, and aren't among any box's choices.
fn leftover_homes(survey: Survey, stops: [Stop]) -> Text {
  var rows = List<List<Text>>()
  for index, placed in survey.homes {
    if placed.is_driven_by()
        and not stops.any(stop => stop.home == index or stop.choices.has(index)) {
      rows.push(["", placed.home.address.text(), placed.home.surnames.text])
    }
  }

  if rows.is_empty() { return "" }
  "\nHomes on the route with no box:\n{unicode.format_table(rows, [])}"
}

fn summary(survey: Survey, stops: [Stop]) -> Text {
  doubtful = stops.count(stop => not mark(stop.status()).is_empty())
  by_odometer = miles.rounded(survey.route.legs.sum(leg => leg.odometer_length()))
  by_county = miles.rounded(survey.route.legs.sum(leg => leg.length()))

  "{stops.size.with_noun("box", "boxes")}, with {doubtful} marked ? for the carrier.\n"
    + "The odometer ran {by_odometer} mi over {by_county} mi of county road.\n"
}

// The turns as CSV. It has to read back as the same route, so unlike the list it alters no cell for
// a spreadsheet or a terminal. Its only free text is from her own turns.
pub fn turns_sheet(placed: Placing) -> Text {
  var writer = csv.Writer.for_programs(',', line_ending: :lf)
  writer.write_row(["odometer", "road", "from", "to", "note"])
  for index, leg in placed.route.legs {
    span = leg.span else {
      writer.write_row(["{leg.odometer_start}", leg.road, "", "", "unplaced"])
      continue
    }

    note = if placed.proposals[index] is some(proposal) {
      "{proposal.fit_count} of {proposal.landmark_count} landmarks fit"
    } else {
      ""
    }

    writer.write_row(["{leg.odometer_start}", leg.road, "{span.from_mile}", "{span.to_mile}", note])
  }

  last = placed.route.legs.last() else panic("turns with no leg are refused")
  writer.write_row(["{last.odometer_end}", "", "", "", ""])
  writer.take_text()
}
