// The route as it was driven, and the correction of its odometer readings.
//
// A position is a distance from the start of the route, by the county's miles. So a road that's
// driven twice has two positions for each spot, and a position carries on around a corner. A leg
// whose miles aren't known is unplaced. It counts at its odometer length, and passes nothing.
import ./address { Side, Spot }
import ./miles { Distance, Miles, Reading }

// The county's miles along a road, at the two ends of a leg.
pub data Span { from_mile: Reading, to_mile: Reading } where from_mile != to_mile

pub fn Span.is_rising(self) -> Bool { @from_mile < @to_mile }

pub fn Span.mile_after(self, along: Miles) -> Miles {
  if @is_rising() { @from_mile + along } else { @from_mile - along }
}

// The drive from one turn to the next.
pub data Leg {
  road: Text,
  road_key: Text,
  span: Span?,  // none if the leg is unplaced
  odometer_start: Reading,
  odometer_end: Reading,
} where odometer_start <= odometer_end

// A reading at a turn is on both of the legs that meet there.
pub fn Leg.has(self, odometer: Reading) -> Bool { @odometer_start <= odometer <= @odometer_end }

pub fn Leg.length(self) -> Miles {
  span = @span else return @odometer_length()
  (span.to_mile - span.from_mile).abs()
}

pub fn Leg.odometer_length(self) -> Miles { @odometer_end - @odometer_start }

// Whether drift can explain the odometer's length for this leg: a tenth of the length, and a tenth
// of a mile for the rounding at each end. More than that is a detour or a slip of the pen.
pub fn Leg.is_plausible(self) -> Bool {
  (@odometer_length() - @length()).abs() <= @length().div(10, :down) + 0.2
}

// Returns how far along the leg a reading was taken. The county's miles are known at both turns, so
// the odometer's error is spread evenly between them.
pub fn Leg.corrected(self, odometer: Reading) -> Miles {
  require @odometer_start <= odometer <= @odometer_end

  // However wrong the odometer is, a box stays between the turns that it was read between.
  claim 0 <= result <= @length()

  // An odometer that's off at a steady rate has gone the same share of the leg as the carrier has,
  // and then the true distance comes back exactly.
  claim every truth: Int {
    if @odometer_start < @odometer_end
        and (odometer - @odometer_start).units * @length().units
          == truth * @odometer_length().units {
      result.units == truth
    }
  }

  // Any other reading is at that same share of the leg, to within a thousandth of a mile.
  claim if @odometer_start < @odometer_end {
    share = (odometer - @odometer_start).units * @length().units
    span = (@odometer_end - @odometer_start).units
    result.units * span <= share < (result.units + 1) * span
  }

  driven = @odometer_length().units
  if driven == 0 { return 0 }
  Miles.units((odometer - @odometer_start).units * @length().units / driven)
}

// Where a reading was taken.
pub data Place { leg: Size, mile: Miles, position: Miles }

pub data Route { legs: List<Leg> }

// The position of a mile that's on one of the legs: the county's miles for the legs before it, and
// then those from its own start. The odometer has no part in it, except on unplaced legs.
pub spec fn Route.position_of(self, leg: Size, mile: Miles) -> Miles {
  require leg < @legs.size

  span = @legs[leg].span else return @start_of(leg)
  @start_of(leg) + miles.between(span.from_mile, mile)
}

spec fn Route.start_of(self, leg: Size) -> Miles {
  @legs.first_items(leg).sum(earlier => earlier.counted_length())
}

spec fn Leg.counted_length(self) -> Miles {
  span = @span else return @odometer_end - @odometer_start
  miles.between(span.from_mile, span.to_mile)
}

// The mile that's nearest to this one, of those that the leg drives.
spec fn Span.nearest_mile(self, mile: Miles) -> Miles {
  max(min(@from_mile, @to_mile), min(mile, max(@from_mile, @to_mile)))
}

pub spec fn Leg.has_miles_for(self, odometer: Reading) -> Bool {
  @span is not none and @odometer_start <= odometer <= @odometer_end
}

// Returns none if the reading is before the route's start, after its end or only on unplaced legs.
// A reading at a turn belongs to the first leg with miles that has it.
pub fn Route.locate(self, odometer: Reading) -> Place? {
  claim (result is not none) == @legs.any(leg => leg.has_miles_for(odometer))

  // The mile depends on that one leg, so no error is carried past a turn.
  claim if result is some(place) {
    place.leg < @legs.size and is_on_leg(place.mile, @legs[place.leg], odometer)
  }

  // Pairing measures from the position, which is that same mile.
  claim if result is some(place) { place.position == @position_of(place.leg, place.mile) }

  // No earlier leg with miles has the reading.
  claim if result is some(place) {
    every leg in @legs[..place.leg] { not leg.has_miles_for(odometer) }
  }

  var leg_start: Miles = 0
  for index, leg in @legs {
    invariant leg_start == @start_of(index)

    if leg.span is some(span) and leg.has(odometer) {
      along = leg.corrected(odometer)
      return Place { leg: index, mile: span.mile_after(along), position: leg_start + along }
    }

    leg_start += leg.length()
  }

  none
}

spec fn is_on_leg(mile: Miles, leg: Leg, odometer: Reading) -> Bool {
  leg.span is some(span)
    and leg.odometer_start <= odometer <= leg.odometer_end
    and min(span.from_mile, span.to_mile) <= mile <= max(span.from_mile, span.to_mile)
    and (mile - span.from_mile).abs() == leg.corrected(odometer)
}

// One end of a leg. A turn has the number of the leg that it starts, and the route's two ends count
// as turns.
pub data End { leg: Size, turn: Size } where leg <= turn <= leg + 1

// The county's mile at an end, if its leg has miles.
pub spec fn Route.mile_at(self, end: End) -> Reading? {
  span = try (try @legs.get(end.leg)).span
  if end.turn == end.leg { span.from_mile } else { span.to_mile }
}

// Where the route turns onto or off a spot's road, and how far along that road the spot is.
pub data Corner { end: End, distance: Miles }

// Returns both ends of every leg on the spot's road.
pub fn Route.corners(self, spot: Spot) -> List<Corner> {
  claim every corner: Corner { result.has(corner) == @is_corner(corner, spot) }

  var corners = List<Corner>()
  for index, leg in @legs {
    if leg.road_key != spot.road_key { continue }
    first = leg.span?.from_mile else spot.mile
    last = leg.span?.to_mile else spot.mile
    corners.push(Corner {
      end: End { leg: index, turn: index },
      distance: (spot.mile - first).abs(),
    })

    corners.push(Corner {
      end: End { leg: index, turn: index + 1 },
      distance: (spot.mile - last).abs(),
    })
  }

  corners
}

// A spot on an unplaced leg's road may be anywhere, so it counts as standing at both ends.
pub spec fn Route.is_corner(self, corner: Corner, spot: Spot) -> Bool {
  corner.end.leg < @legs.size
    and @legs[corner.end.leg].road_key == spot.road_key
    and if @mile_at(corner.end) is some(mile) {
      corner.distance == miles.between(mile, spot.mile)
    } else {
      corner.distance == 0
    }
}

// The closest that one leg comes to a spot on its road.
pub data Pass {
  position: Miles,
  shortfall: Distance,  // how far the spot is beyond the leg's end, or 0 if the leg drives by it
  side: Side,           // as the carrier sees it
}

// Returns a pass for each leg with miles on the spot's road.
pub fn Route.passes(self, spot: Spot) -> List<Pass> {
  // Each such leg has its pass, and there are no others.
  claim every leg in 0..@legs.size {
    if @legs[leg].road_key == spot.road_key and @legs[leg].span is not none {
      any pass in result { @is_pass(pass, leg, spot) }
    }
  }

  claim every pass in result {
    any leg in 0..@legs.size { @is_pass(pass, leg, spot) }
  }

  var passes = List<Pass>(), leg_start: Miles = 0
  for index, leg in @legs {
    invariant leg_start == @start_of(index)

    if leg.road_key == spot.road_key and leg.span is some(span) {
      along = if span.is_rising() { spot.mile - span.from_mile } else { span.from_mile - spot.mile }
      closest = along.clamp(0, leg.length())
      passes.push(Pass {
        position: leg_start + closest,
        shortfall: (along - closest).abs(),
        side: if span.is_rising() { spot.side } else { address.opposite(spot.side) },
      })
    }

    leg_start += leg.length()
  }

  passes
}

// A pass is on the same scale as a box's place. The county's sides are the carrier's only while the
// numbers rise.
pub spec fn Route.is_pass(self, pass: Pass, leg: Size, spot: Spot) -> Bool {
  if leg >= @legs.size or @legs[leg].road_key != spot.road_key { return false }

  span = @legs[leg].span else return false
  mile = span.nearest_mile(spot.mile)
  pass.position == @position_of(leg, mile)
    and pass.shortfall == miles.between(mile, spot.mile)
    and (pass.side == spot.side) == (span.from_mile < span.to_mile)
}

// The distance by road from a position to the spot that's being passed.
pub fn Pass.gap(self, position: Miles) -> Miles {
  claim result == miles.between(position, @position) + @shortfall

  (position - @position).abs() + @shortfall
}

// On the road that a reading was taken on, the gap to a spot is the difference between their miles,
// whichever way she's driving and whatever the odometer did on the legs before.
pub proof fn gap_is_in_county_miles(route: Route, odometer: Reading, spot: Spot) {
  claim if route.locate(odometer) is some(place)
      and route.legs[place.leg].road_key == spot.road_key {
    any pass in route.passes(spot) {
      miles.between(place.position, pass.position) + pass.shortfall
        == miles.between(place.mile, spot.mile)
    }
  }
}
