// Reads the carrier's list of turns.
import ./route { Leg, Route, Span }
import ./sheet { Mistake, Row }
import ./spelling

// Each row starts a leg and ends the one before it. The last row has only the odometer.
pub fn read(text: Str) -> Route {
  rows = sheet.rows(text, ["odometer", "road", "from", "to"])
  if rows.size < 2 {
    fail Mistake { line: 1, message: "a route needs a row for its start and a row for its end" }
  }

  last = rows[rows.size - 1]
  if last.get("from") is not none or last.get("to") is not none {
    fail last.mistake("a last row has to follow, with only the odometer at the end of the route")
  }

  var legs = List<Leg>()
  for index in 1..rows.size { legs.push(read_leg(rows[index - 1], rows[index])) }
  Route { legs }
}

fn read_leg(start: Row, end: Row) -> Leg {
  odometer_start = start.reading("odometer")
  road = start.text("road")
  span = read_span(start)

  odometer_end = end.reading("odometer")
  if odometer_end < odometer_start { fail end.mistake("the odometer is below the last turn's") }

  Leg { road, road_key: spelling.road_key(road), span, odometer_start, odometer_end }
}

// Returns none if both miles are blank.
fn read_span(row: Row) -> Span? {
  if row.get("from") is none and row.get("to") is none { return none }

  from_mile = row.reading("from")
  to_mile = row.reading("to")
  if from_mile == to_mile { fail row.mistake("from and to are the same mile") }
  Span { from_mile, to_mile }
}
