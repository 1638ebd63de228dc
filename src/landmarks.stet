// Finds the boxes on a leg whose homes are known without measuring. They tie the leg's odometer
// readings to the county's miles.
import ./address { Numbering }
import ./book { Mailbox }
import ./county { Home }
import ./miles { Reading }
import ./readings
import ./route { Leg }

pub data Landmark {
  odometer: Reading,
  mile: Reading,  // its home's, on the leg's road
  is_written: Bool,
}

// Returns them in the book's order.
pub fn along(leg: Leg, boxes: [Mailbox], homes: [Home], numbering: Numbering) -> List<Landmark> {
  on_road = homes.filter(home => home.is_on(leg.road_key))
  odometers = book.readings_of(boxes)
  var found = List<Landmark>()
  for index, box in boxes {
    if not leg.has(box.odometer) or readings.around(odometers, index).run_backward() { continue }

    home = known_home(box, homes, on_road) else continue
    entrance = home.entrance_on(leg.road_key) else continue  // A written one may be elsewhere.
    found.push(Landmark {
      odometer: box.odometer,
      mile: numbering.spot(entrance).mile,
      is_written: box.written_home is not none,
    })
  }

  found
}

// The home that she wrote, or else the one with the box's surname, if none on the road is like it.
fn known_home(box: Mailbox, homes: [Home], on_road: [Home]) -> Home? {
  if box.written_home is some(written) { return homes[written] }

  [only] = on_road.filter(home => box.surnames.likeness(home.surnames).is_match) else return none
  if box.surnames.is_same_as(only.surnames) { only } else { none }
}
