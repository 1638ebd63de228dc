fn leg(
  from_mile: Reading,
  to_mile: Reading,
  odometer_start: Reading,
  odometer_end: Reading,
) -> Leg {
  Leg { ..unplaced(odometer_start, odometer_end), span: Span { from_mile, to_mile } }
}

fn unplaced(odometer_start: Reading, odometer_end: Reading) -> Leg {
  Leg { road: "Mill Rd", road_key: "mill rd", span: none, odometer_start, odometer_end }
}

// Two miles out and back. The odometer runs a tenth fast on the way out, and a tenth slow after.
fn out_and_back() -> Route {
  Route { legs: [leg(1, 3, 100, 102.2), leg(3, 1, 102.2, 104)] }
}

test "each leg's drift is corrected by its own turns" {
  expect out_and_back().locate(101.1) == Place { leg: 0, mile: 2, position: 1 }
  expect out_and_back().locate(103.1) == Place { leg: 1, mile: 2, position: 3 }
}

test "a reading at a turn is at the end of the leg before it" {
  expect out_and_back().locate(100) == Place { leg: 0, mile: 1, position: 0 }
  expect out_and_back().locate(102.2) == Place { leg: 0, mile: 3, position: 2 }
  expect out_and_back().locate(104) == Place { leg: 1, mile: 1, position: 4 }
}

expect out_and_back().locate(each(99.999, 104.001)) is none

test "a leg may be too short to move the odometer" {
  route = Route { legs: [leg(0, 0.04, 7, 7), leg(0.04, 1.04, 7, 8)] }
  expect route.locate(7) == Place { leg: 0, mile: 0, position: 0 }
  expect route.locate(7.5) == Place { leg: 1, mile: 0.54, position: 0.54 }
}

test "the longest leg doesn't overflow" {
  expect leg(0, 999_999.999, 0, 999_999.999).corrected(999_999.999) == 999_999.999
}

test "drift explains a tenth of a leg, and the rounding at its ends" {
  expect leg(0, 2, 0, each(1.6, 2.4)).is_plausible()
  expect not leg(0, 2, 0, each(1.599, 2.401)).is_plausible()
}

test "a road that's driven twice passes a spot twice, once on each side" {
  expect out_and_back().passes(Spot { road_key: "mill rd", mile: 1.5, side: :right }) == [
    Pass { position: 0.5, shortfall: 0, side: :right },
    Pass { position: 3.5, shortfall: 0, side: :left },
  ]
}

test "the gap to a spot beyond the turnaround includes the road that isn't driven" {
  passes = out_and_back().passes(Spot { road_key: "mill rd", mile: 3.2, side: :left })
  expect passes.map(pass => pass.gap(1.9)) == [0.3, 0.3]
}

expect out_and_back().passes(Spot { road_key: "oak rd", mile: 2, side: :left }).is_empty()

test "boxes and homes are on one scale, on legs that fall and don't start at mile 0" {
  route = Route { legs: [leg(7, 5.5, 10, 11.2), leg(5.5, 6, 11.2, 11.8), leg(4, 3, 11.8, 12.8)] }
  expect route.locate(10.4) == Place { leg: 0, mile: 6.5, position: 0.5 }
  expect route.locate(12.55) == Place { leg: 2, mile: 3.25, position: 2.75 }
  expect route.passes(Spot { road_key: "mill rd", mile: 3.25, side: :left }) == [
    Pass { position: 1.5, shortfall: 2.25, side: :right },
    Pass { position: 1.5, shortfall: 2.25, side: :left },
    Pass { position: 2.75, shortfall: 0, side: :right },
  ]
}

test "an unplaced leg counts at its odometer length, and passes nothing" {
  route = Route { legs: [unplaced(10, 11.1), leg(2, 3, 11.1, 12.1)] }
  expect route.locate(each(10, 11.099)) is none
  expect route.locate(11.6) == Place { leg: 1, mile: 2.5, position: 1.6 }
  expect route.passes(Spot { road_key: "mill rd", mile: 1.5, side: :left })
    == [Pass { position: 1.1, shortfall: 0.5, side: :left }]
}

test "a reading at a turn belongs to the first leg with miles that has it" {
  route = Route { legs: [unplaced(0, 1), unplaced(1, 1), leg(2, 3, 1, 2), unplaced(2, 3)] }
  expect route.locate(1) == Place { leg: 2, mile: 2, position: 1 }
  expect route.locate(2) == Place { leg: 2, mile: 3, position: 2 }
}
