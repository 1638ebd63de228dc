// Where the book's odometer readings run backward, and what that leaves in doubt.
import ./miles { Reading }

// The book's readings, one for each row. A row whose reading is bad has none, and is passed over.
pub type Readings = List<Reading?>

// A box's reading, with the nearest different one on each side. One reading may have been copied
// down a row of boxes, so they all have the same neighbors, and share any doubt.
pub data Neighbors { before: Reading?, own: Reading, after: Reading? }

pub fn around(readings: Readings, box: Size) -> Neighbors {
  own = readings[box] else panic("a row with a bad reading is refused, and is never a box")
  before = readings[..box].last_where(other => differs(other, own))
  after = readings[box + 1..].first_where(other => differs(other, own))
  Neighbors { before: before else none, own, after: after else none }
}

fn differs(other: Reading?, own: Reading) -> Bool { other is some(reading) and reading != own }

// Whether the odometer falls on the way to the box's reading, or on the way from it.
pub fn Neighbors.run_backward(self) -> Bool {
  (@before is some(before) and before > @own) or (@after is some(after) and after < @own)
}

// Where a box may really be, by the odometer. It's just the box's reading unless that's in doubt.
pub data Stretch { low: Reading, high: Reading }

// Where the readings run backward, a box's own may be right, or it may belong between its
// neighbors'.
pub fn Neighbors.stretch(self) -> Stretch {
  if not @run_backward() { return Stretch { low: @own, high: @own } }

  before = @before else 0
  after = @after else miles.highest_reading
  Stretch { low: min(@own, min(before, after)), high: max(@own, max(before, after)) }
}
