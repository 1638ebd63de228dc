import ./samples { route_of }

test "each turn ends one leg and starts the next" {
  legs = route_of("10,Mill Road,0,2\n12.1,Oak Ln,1,0.5\n12.6\n").legs
  expect legs.map(leg => (leg.road_key, leg.span?.from_mile, leg.span?.to_mile))
    == [("mill rd", 0, 2), ("oak ln", 1, 0.5)]
  expect legs.map(leg => (leg.odometer_start, leg.odometer_end)) == [(10, 12.1), (12.1, 12.6)]
}

test "a route that can't have been driven is refused" {
  expect route_of(each("", "10,Mill Rd,0,2\n")) fails Mistake { line: 1, .. }
  expect route_of("10,Mill Rd,0,2\n12,Oak Ln,1,0\n") fails Mistake { line: 3, .. }
  expect route_of("10,,0,2\n12\n") fails Mistake { line: 2, message: "road is blank" }
  expect route_of("10,Mill Rd,2,2\n12\n") fails Mistake {
    line: 2,
    message: "from and to are the same mile",
  }

  expect route_of("10,Mill Rd,0,2\n9\n") fails Mistake {
    line: 3,
    message: "the odometer is below the last turn's",
  }
}

test "a leg may leave both of its miles blank, but not just one" {
  expect route_of(each("10,Mill Rd,,\n12\n", "10,Mill Rd\n12\n")).legs[0].span is none
  expect route_of("10,Mill Rd,0,\n12\n") fails Mistake { line: 2, message: "to is blank" }
  expect route_of("10,Mill Rd,,2\n12\n") fails Mistake { line: 2, message: "from is blank" }
  expect route_of("10,,,\n12\n") fails Mistake { line: 2, message: "road is blank" }
}
