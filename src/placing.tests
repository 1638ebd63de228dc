import random
import ./samples { book_of, county_of, route_of }

// Each landmark is a reading and its home's mile.
fn marked(pairs: [(Reading, Reading)], is_written: Bool = false) -> List<Landmark> {
  pairs.map(((odometer, mile)) => Landmark { odometer, mile, is_written })
}

fn written(pairs: [(Reading, Reading)]) -> List<Landmark> { marked(pairs, is_written: true) }

// The miles for a leg that runs from 0 to 2 on the odometer.
fn miles_from(marks: [Landmark]) -> (Reading, Reading)? {
  span = (try best_proposal(route_of("0,Oak Rd,,\n2").legs[0], marks, 0.1)).span
  (span.from_mile, span.to_mile)
}

test "three landmarks place a leg, or two in writing" {
  expect miles_from(marked([(0.5, 3.5), (1, 3), (1.5, 2.5)])) == (4, 2)
  expect miles_from(written([(0.5, 3.5), (1.5, 2.5)])) == (4, 2)
  expect miles_from(written([(0.5, 3.5)]) + marked([(1.5, 2.5)])) is none
  expect miles_from([]) is none
}

test "more than half of the landmarks have to fit, and only written ones that fit count" {
  good = marked([(0.5, 3.5), (1, 3), (1.5, 2.5)])
  expect miles_from(good + marked([(1.6, 9), (1.7, 20)])) == (4, 2)
  expect miles_from(good + marked([(1.6, 9), (1.7, 20), (1.8, 30)])) is none
  expect miles_from(marked([(0.5, 3.5)]) + written([(1.5, 2.5), (1.6, 9)])) is none
}

test "a pair has to be read three tolerances apart" {
  expect miles_from(written([(1, 1), (1.3, 1.3)])) == (0, 2)
  expect miles_from(written([(1.3, 1.3), (1, 1)])) == (0, 2)
  expect miles_from(written([(1, 1), (1.299, 1.299)])) is none
}

test "a landmark fits at the tolerance, and not past it" {
  expect miles_from(marked([(0, 1), (1, 2.1), (2, 3)])) == (1, 3)
  expect miles_from(marked([(0, 1), (1, 2.101), (2, 3)])) is none
}

test "halves are rounded up, whichever way she drives, and a negative mile is raised to 0" {
  expect miles_from(written([(0.5, 1), (1.5, 2.001)])) == (0.5, 2.502)
  expect miles_from(written([(0.5, 2.001), (1.5, 1)])) == (2.502, 0.5)
  expect miles_from(written([(0.5, 0.45), (1.5, 1.45)])) == (0, 1.95)
}

test "miles that would be refused, or that drift can't explain, are dropped" {
  expect miles_from(written([(0.5, 1), (1.5, 1)])) is none
  expect miles_from(written([(0, 999_998), (1, 999_999)])) is none
  expect miles_from(written([(0, 0), (2, 1.637)])) == (0, 1.637)
  expect miles_from(written([(0, 0), (2, 1.636)])) is none
}

test "the most fits win, then the least distance, then the earliest boxes" {
  expect miles_from(marked([(0, 1), (0.5, 1.5), (1, 2), (2, 3.15)])) == (0.95, 3.15)
  expect miles_from(marked([(0, 1), (1, 2.04), (2, 3)])) == (1, 3)
  expect miles_from(marked([(0, 1), (0, 1.02), (2, 3), (2, 3.02)])) == (1, 3)
  expect miles_from(marked([(0, 1.02), (0, 1), (2, 3.02), (2, 3)])) == (1.02, 3.02)
}

test "the longest leg doesn't overflow" {
  leg = route_of("0,Oak Rd,,\n999999.999").legs[0]
  expect best_proposal(leg, written([(0, 999_999), (999_999.999, 0)]), 0.1)?.fit_count == 2
  expect best_proposal(leg, written([(0, 999_999), (0.003, 0)]), 0.001) is none
}

test "her own miles stay, whatever the landmarks say" {
  listed = county_of(["5000,Oak Rd,Lee", "6000,Oak Rd,Ng"])
  driven = route_of("0,Oak Rd,0,1\n1,Oak Rd,,\n2,Elm Rd,,\n3")
  boxes = book_of(["1,0,,,5000 Oak Rd", "2,1,,,6000 Oak Rd", "3,2,,,5000 Oak Rd"], listed, driven)
  expect place(driven, boxes, listed.homes, Numbering {}, 0.1).route
    == route_of("0,Oak Rd,0,1\n1,Oak Rd,6,5\n2,Elm Rd,,\n3")
}

// A slow model of how NOTES.md says a blank leg's miles are chosen. It works in thousandths, for a
// leg that starts at 0 on the odometer, and lists every proposal that's good enough as
// (-fits, distance, first, second, from, to).
fn modeled(length: Int, marks: [Landmark], tolerance: Int) -> List<(Int, Int, Int, Int, Int, Int)> {
  var found = List<(Int, Int, Int, Int, Int, Int)>()
  for first in 0..marks.size {
    for second in first + 1..marks.size {
      run = marks[second].odometer.units - marks[first].odometer.units
      rise = marks[second].mile.units - marks[first].mile.units
      if run.abs() < 3 * tolerance { continue }

      ends = [0, length].map(turn => {
        twice_offset = 2 * (turn - marks[first].odometer.units) * rise
        max(0, marks[first].mile.units + (twice_offset + run).floor_div(2 * run))
      })

      by_county = (ends[1] - ends[0]).abs()
      if by_county == 0 or 10 * (by_county - length).abs() > by_county + 2000 { continue }

      gaps = marks.map(mark => {
        mile = ends[0] + (ends[1] - ends[0]) * mark.odometer.units / length
        ((mile - mark.mile.units).abs(), mark.is_written)
      })

      fits = gaps.filter(gap => gap.0 <= tolerance)
      if 2 * fits.size > marks.size and (fits.size >= 3 or fits.count(fit => fit.1) >= 2) {
        found.push((-fits.size, fits.sum(fit => fit.0), first, second, ends[0], ends[1]))
      }
    }
  }

  found
}

// Coarse steps make ties common, and a start near mile 0 makes negative miles.
fn random_landmarks(edit rng: random.Rng, length: Int) -> List<Landmark> {
  step = [1, 25, 100][rng.below(3)]
  low = [0, 3000][rng.below(2)]
  is_rising = rng.chance(0.5)
  var marks = List<Landmark>()
  for _ in 0..rng.below(10) {
    odometer = rng.between(0, length / step) * step
    spread = if rng.chance(0.2) { 1000 } else { 100 }
    error = rng.between(-spread / step, spread / step) * step
    mile = max(0, low + error + if is_rising { odometer } else { length - odometer })
    marks.push(Landmark {
      odometer: Miles.units(odometer),
      mile: Miles.units(mile),
      is_written: rng.chance(0.3),
    })
  }

  marks
}

test "the best proposal is the model's" {
  var placed_count = 0
  for seed in 0..5000 {
    var rng = random.new(seed)
    length = rng.between(0, 30) * 100
    marks = random_landmarks(edit rng, length)
    tolerance = [50, 100][rng.below(2)]
    leg = route_of("0,Oak Rd,,\n{Miles.units(length)}").legs[0]
    found = best_proposal(leg, marks, Miles.units(tolerance))
    (fits, distance, _, _, from, to) = modeled(length, marks, tolerance).min() else {
      expect found is none
      continue
    }

    placed_count += 1
    expect found == Proposal {
      span: Span { from_mile: Miles.units(from), to_mile: Miles.units(to) },
      fit_count: -fits,
      landmark_count: marks.size,
      distance: Miles.units(distance),
    }
  }

  expect 1000 < placed_count < 4000
}
