// The carrier's book of boxes.
import ./address { HouseNumber, Side }
import ./bare_numbers
import ./county { County }
import ./miles { Reading }
import ./readings { Readings }
import ./route { Route }
import ./sheet { Row }
import ./surnames { Surnames }

pub data Mailbox {
  label: Text,
  odometer: Reading,
  surnames: Surnames,
  side: Side,           // where the box stands, as the carrier drives up to it
  written_home: Size?,  // the county's index of the address that she wrote beside it
}

const required_columns: [Str] = ["box", "odometer", "surname"]

// Returns the boxes in the book's order, which is the order of delivery.
pub fn read(text: Str, listed: County, driven: Route) -> List<Mailbox> {
  // No row is dropped, repeated or moved.
  claim if succeeds and sheet.rows(text, required_columns) returns rows {
    result.size == rows.size
      and every index, row in rows { is_read_from(result[index], row, listed, driven) }
  }

  rows = sheet.rows(text, required_columns)

  // A bare number needs the readings after its own, so they're all parsed first. But a bad one is
  // only refused when its row is reached, so that the first mistake is the one reported.
  odometers: Readings = rows.map(row => row.get_reading("odometer"))
  var boxes = List<Mailbox>()
  for box, row in rows {
    invariant boxes.size == box
    invariant every index in 0..box { is_read_from(boxes[index], rows[index], listed, driven) }

    label = row.text("box")
    odometer = odometers[box] else fail row.bad_reading("odometer")
    surnames = Surnames(row.get("surname") else "")
    side = read_side(row)
    written_home: Size? = if read_bare_number(row) is some(number) {
      stretch = readings.around(odometers, box).stretch()
      bare_numbers.find_home(number, odometer, stretch, driven, listed) catch refusal {
        fail row.mistake(refusal.message)
      }
    } else {
      read_full_address(row, listed)
    }

    boxes.push(Mailbox { label, odometer, surnames, side, written_home })
  }

  boxes
}

// The box has its row's number. It has a written home just when the row has an address, and that's
// the county's home with the address, or with the bare number on the road at the box's reading.
spec fn is_read_from(box: Mailbox, row: Row, listed: County, driven: Route) -> Bool {
  if row.get("box") != box.label { return false }

  written = row.get("address") else return box.written_home is none
  if address.parse_bare(written) is some(number) {
    return box.written_home is some(home)
      and bare_numbers.is_only_home_at(number, box.odometer, driven, listed, home)
  }

  box.written_home is some(index)
    and index < listed.homes.size
    and address.parse(written, listed.known_roads) is some(parsed)
    and listed.homes[index].address.key() == parsed.key()
}

fn read_side(row: Row) -> Side {
  // Rural carriers deliver from the right, so that's where nearly every box is.
  written = row.get("side") else return :right
  match written.lower_ascii() {
    "l" | "left" => :left
    "r" | "right" => :right
    else => fail row.mistake("side should be L, R or blank")
  }
}

fn read_bare_number(row: Row) -> HouseNumber? { address.parse_bare(try row.get("address")) }

// Returns the county's index of the home, or none if the cell is blank.
fn read_full_address(row: Row, listed: County) -> Size? {
  written = try address.read(row, "address", listed.known_roads)
  listed.find(written) else fail row.mistake("{written.text()} isn't in the county's list")
}

pub fn readings_of(boxes: [Mailbox]) -> Readings { boxes.map(box => box.odometer) }
