// Finds the home that the carrier means by a house number with no road.
//
// The road comes from the odometer alone. A leg's miles can have no say, since they may be worked
// out from this very address, and giving back what --miles printed mustn't change it.
import ./address { Address, BareNumber }
import ./county { County }
import ./miles { Reading }
import ./route { Leg, Route }

// Why a number doesn't stand for just one of the county's addresses.
pub data Refusal { message: Text }

// Returns the county's index of the home.
pub fn find_home(number: BareNumber, odometer: Reading, driven: Route, listed: County) -> Size {
  meant = on_roads(number, driven.legs.filter(leg => leg.has(odometer)))
  match meant.filter_map(full => listed.find(full)) {
    [home] => home
    [] => fail Refusal { message: why_unlisted(number, meant) }
    [first, second, ..] => fail Refusal {
      message: "{number.text} could be {listed.homes[first].address.text} or "
        + "{listed.homes[second].address.text} at this turn, so write the road too",
    }
  }
}

// The number on each road that these legs drive, once for each road.
fn on_roads(number: BareNumber, legs: [Leg]) -> List<Address> {
  var found = List<Address>()
  for leg in legs {
    if found.any(full => full.road_key == leg.road_key) { continue }
    found.push(number.on(leg.road, leg.road_key))
  }

  found
}

fn why_unlisted(number: BareNumber, meant: [Address]) -> Text {
  first = meant.first()
    else return "the reading is outside the route, so write the road too, after {number.text}"

  unlisted = "{first.text} isn't in the county's list"
  if meant.size == 1 { return unlisted }

  others = meant[1..].map(full => full.text).join(" or ")
  "{unlisted}, and nor is {others}, so check the number or write the road too"
}
