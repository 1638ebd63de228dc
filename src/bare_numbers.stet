// Finds the home that the carrier means by a house number with no road.
//
// The road comes from the odometer alone. A leg's miles can have no say, since they may be worked
// out from this very address, and giving back what --miles printed mustn't change it.
import ./address { HouseNumber }
import ./county { County, Home }
import ./miles { Reading }
import ./readings { Stretch }
import ./route { Leg, Route }

// Why a number doesn't stand for just one of the county's addresses.
pub data Refusal { message: Text }

// Returns the county's index of the home.
pub fn find_home(
  number: HouseNumber,
  odometer: Reading,
  stretch: Stretch,
  driven: Route,
  listed: County,
) -> Size {
  require stretch.low <= odometer <= stretch.high

  claim if succeeds { is_only_home_at(number, odometer, driven, listed, result) }

  // She's never given one home while she could have meant another.
  claim if succeeds { has_no_rival(number, stretch, driven, listed, result) }

  // Refusing every number would keep those rules, so this says when it may not.
  claim every home in 0..listed.homes.size {
    if is_only_home_at(number, odometer, driven, listed, home)
        and has_no_rival(number, stretch, driven, listed, home) {
      succeeds and result == home
    }
  }

  at_reading = driven.legs.filter(leg => leg.has(odometer))
  home = at_reading.filter_map(leg => listed.find(number.on(leg.road, leg.road_key))).first()
    else fail Refusal { message: why_unlisted(number, at_reading) }

  // A written address is never marked, so the program mustn't guess between two.
  for leg in driven.legs {
    if leg.odometer_end < stretch.low or stretch.high < leg.odometer_start { continue }
    rival = listed.find(number.on(leg.road, leg.road_key)) else continue
    if rival == home { continue }

    choices = "{listed.homes[home].address.text()} or {listed.homes[rival].address.text()}"
    place = if leg.has(odometer) { "at this turn" } else { "where the readings run backward" }
    fail Refusal { message: "{number.text} could be {choices} {place}, so write the road too" }
  }

  home
}

// This home, and no other, has the number on a road that she's driving at the reading.
pub spec fn is_only_home_at(
  number: HouseNumber,
  odometer: Reading,
  driven: Route,
  listed: County,
  home: Size,
) -> Bool {
  home < listed.homes.size
    and has_no_rival(number, Stretch { low: odometer, high: odometer }, driven, listed, home)
    and any leg in driven.legs {
      leg.odometer_start <= odometer <= leg.odometer_end
        and has_number_on(listed.homes[home], number, leg)
    }
}

spec fn has_no_rival(
  number: HouseNumber,
  stretch: Stretch,
  driven: Route,
  listed: County,
  home: Size,
) -> Bool {
  every leg in driven.legs {
    every index, other in listed.homes {
      if leg.odometer_start <= stretch.high
          and stretch.low <= leg.odometer_end
          and has_number_on(other, number, leg) {
        index == home
      }
    }
  }
}

// It's the home's own address that counts. Its lane's end doesn't, and nor do the leg's miles.
spec fn has_number_on(home: Home, number: HouseNumber, leg: Leg) -> Bool {
  home.address.key() == number.on(leg.road, leg.road_key).key()
}

// Names the number on each road that these legs drive, once for each road.
fn why_unlisted(number: HouseNumber, legs: [Leg]) -> Text {
  var tried = List<Text>(), road_keys = Set<Text>()
  for leg in legs {
    if road_keys.add(leg.road_key) { tried.push("{number.text} {leg.road}") }
  }

  first = tried.first()
    else return "the reading is outside the route, so write the road too, after {number.text}"

  unlisted = "{first} isn't in the county's list"
  if tried.size == 1 { return unlisted }
  "{unlisted}, and nor is {tried[1..].join(" or ")}, so check the number or write the road too"
}
