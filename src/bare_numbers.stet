// Finds the home that the carrier means by a house number with no road.
//
// The road comes from the odometer alone. A leg's miles can have no say, since they may be worked
// out from this very address, and giving back what --miles printed mustn't change it.
import ./address { Address, BareNumber }
import ./county { County }
import ./miles { Reading }
import ./route { Leg, Route }

// Why a number doesn't stand for just one of the county's addresses.
pub data Refusal { message: Text }

// Where a box may really be, by the odometer. It's just the box's reading unless that's in doubt.
pub data Stretch { low: Reading, high: Reading }

// Returns the county's index of the home.
pub fn find_home(
  number: BareNumber,
  odometer: Reading,
  stretch: Stretch,
  driven: Route,
  listed: County,
) -> Size {
  home = home_at(number, odometer, driven, listed)

  // A written address is never marked, so a wrong reading mustn't be left to choose the road.
  for leg in driven.legs {
    if leg.odometer_end < stretch.low or stretch.high < leg.odometer_start { continue }
    rival = listed.find(number.on(leg.road, leg.road_key)) else continue
    if rival != home {
      fail cannot_tell(number, listed, home, rival, "where the readings run backward")
    }
  }

  home
}

fn home_at(number: BareNumber, odometer: Reading, driven: Route, listed: County) -> Size {
  meant = on_roads(number, driven.legs.filter(leg => leg.has(odometer)))
  match meant.filter_map(full => listed.find(full)) {
    [home] => home
    [] => fail Refusal { message: why_unlisted(number, meant) }
    [first, second, ..] => fail cannot_tell(number, listed, first, second, "at this turn")
  }
}

fn cannot_tell(number: BareNumber, listed: County, home: Size, rival: Size, place: Str) -> Refusal {
  choices = "{listed.homes[home].address.text} or {listed.homes[rival].address.text}"
  Refusal { message: "{number.text} could be {choices} {place}, so write the road too" }
}

// The number on each road that these legs drive, once for each road.
fn on_roads(number: BareNumber, legs: [Leg]) -> List<Address> {
  var found = List<Address>()
  for leg in legs {
    if found.any(full => full.road_key == leg.road_key) { continue }
    found.push(number.on(leg.road, leg.road_key))
  }

  found
}

fn why_unlisted(number: BareNumber, meant: [Address]) -> Text {
  first = meant.first()
    else return "the reading is outside the route, so write the road too, after {number.text}"

  unlisted = "{first.text} isn't in the county's list"
  if meant.size == 1 { return unlisted }

  others = meant[1..].map(full => full.text).join(" or ")
  "{unlisted}, and nor is {others}, so check the number or write the road too"
}
