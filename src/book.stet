// The carrier's book of boxes.
import ./address { Side }
import ./bare_numbers { Stretch }
import ./county { County }
import ./miles { Reading }
import ./route { Route }
import ./sheet { Row }
import ./surnames { Surnames }

pub data Mailbox {
  label: Text,
  odometer: Reading,
  surnames: Surnames,
  side: Side,           // where the box stands, as the carrier drives up to it
  written_home: Size?,  // the county's index of the address that she wrote beside it
}

const required_columns: [Str] = ["box", "odometer", "surname"]

// Returns the boxes in the book's order, which is the order of delivery.
pub fn read(text: Str, listed: County, driven: Route) -> List<Mailbox> {
  // No row is dropped, repeated or moved.
  claim if succeeds and sheet.rows(text, required_columns) returns rows {
    result.size == rows.size
      and every index, row in rows { is_read_from(result[index], row, listed, driven) }
  }

  rows = sheet.rows(text, required_columns)

  // A bad reading is refused when its row is reached, so the first mistake is the one reported.
  readings = rows.filter_map(row => miles.parse_reading(try row.get("odometer")))
  var boxes = List<Mailbox>()
  for box, row in rows {
    invariant boxes.size == box
    invariant every index in 0..box { is_read_from(boxes[index], rows[index], listed, driven) }

    boxes.push(read_box(row, box, readings, listed, driven))
  }

  boxes
}

// The box has its row's number. It has a written home just when the row has an address, and that's
// the county's home with the address, or with the bare number on the road at the box's reading.
spec fn is_read_from(box: Mailbox, row: Row, listed: County, driven: Route) -> Bool {
  if row.get("box") != box.label { return false }

  written = row.get("address") else return box.written_home is none
  if address.parse_bare(written) is some(number) {
    return box.written_home is some(home)
      and bare_numbers.is_only_home_at(number, box.odometer, driven, listed, home)
  }

  box.written_home is some(index)
    and index < listed.homes.size
    and address.parse(written, listed.known_roads) is some(parsed)
    and listed.homes[index].address.key() == parsed.key()
}

fn read_box(row: Row, box: Size, readings: [Reading], listed: County, driven: Route) -> Mailbox {
  claim if succeeds { is_read_from(result, row, listed, driven) }

  Mailbox {
    label: row.text("box"),
    odometer: row.reading("odometer"),
    surnames: Surnames(row.get("surname") else ""),
    side: read_side(row),
    written_home: read_written_home(row, box, readings, listed, driven),
  }
}

fn read_side(row: Row) -> Side {
  // Rural carriers deliver from the right, so that's where nearly every box is.
  written = row.get("side") else return :right
  match written.lower_ascii() {
    "l" | "left" => :left
    "r" | "right" => :right
    else => fail row.mistake("side should be L, R or blank")
  }
}

fn read_written_home(
  row: Row,
  box: Size,
  readings: [Reading],
  listed: County,
  driven: Route,
) -> Size? {
  if address.parse_bare(try row.get("address")) is some(number) {
    odometer = row.reading("odometer")
    stretch = stretch_of(readings, box)
    return bare_numbers.find_home(number, odometer, stretch, driven, listed) catch refusal {
      fail row.mistake(refusal.message)
    }
  }

  written = try row.address("address", listed.known_roads)
  listed.find(written) else fail row.mistake("{written.text} isn't in the county's list")
}

// Where the readings run backward, a box's own may be right, or it may belong between its
// neighbors'.
fn stretch_of(readings: [Reading], box: Size) -> Stretch {
  own = readings[box]
  if not runs_backward(readings, box, reading => reading) { return Stretch { low: own, high: own } }

  before = readings[..box].last_where(other => other != own) else 0
  after = readings[box + 1..].first_where(other => other != own) else miles.highest_reading
  Stretch { low: min(own, min(before, after)), high: max(own, max(before, after)) }
}

// Whether the odometer falls on the way into or out of this box's row of equal readings. One
// reading may have been copied down the row, so its boxes share the doubt.
pub fn runs_backward<Entry>(boxes: [Entry], box: Size, reading_of: fn(Entry) -> Reading) -> Bool {
  reading = reading_of(boxes[box])
  before = boxes[..box].find_last_where(other => reading_of(other) != reading)
  after = boxes[box + 1..].find_where(other => reading_of(other) != reading)
  (before is some(earlier) and reading_of(boxes[earlier]) > reading)
    or (after is some(later) and reading_of(boxes[box + 1 + later]) < reading)
}
