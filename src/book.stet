// The carrier's book of boxes.
import ./address { Side }
import ./county { County }
import ./miles { Reading }
import ./sheet { Row }
import ./surnames { Surnames }

pub data Mailbox {
  label: Text,
  odometer: Reading,
  surnames: Surnames,
  side: Side,           // where the box stands, as the carrier drives up to it
  written_home: Size?,  // the county's index of the address that she wrote beside it
}

// Returns the boxes in the book's order, which is the order of delivery.
pub fn read(text: Str, listed: County) -> List<Mailbox> {
  sheet.rows(text, ["box", "odometer", "surname"]).map(row => Mailbox {
    label: row.text("box"),
    odometer: row.reading("odometer"),
    surnames: Surnames(row.get("surname") else ""),
    side: read_side(row),
    written_home: read_written_home(row, listed),
  })
}

fn read_side(row: Row) -> Side {
  // Rural carriers deliver from the right, so that's where nearly every box is.
  written = row.get("side") else return :right
  match written.lower_ascii() {
    "l" | "left" => :left
    "r" | "right" => :right
    else => fail row.mistake("side should be L, R or blank")
  }
}

fn read_written_home(row: Row, listed: County) -> Size? {
  written = try row.address("address")
  listed.find(written) else fail row.mistake("{written.text} isn't in the county's list")
}
