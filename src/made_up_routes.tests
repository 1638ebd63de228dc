// Makes up routes whose true pairing is known, and sees how the whole conversion does on them. It
// works in floats from the true miles, and shares no arithmetic with the program.
import random
import ./conversion
import ./samples { survey_of }

data MadeUp {
  turns: List<Text> = [],
  boxes: List<Text> = [],
  homes: List<Text> = [],
  true_homes: List<Size> = [],  // one for each box
}

// There are few enough that neighbors often share one.
const families = [
  "Abbott", "Baker", "Chen", "Diaz", "Evans", "Fox", "Garcia", "Hall", "Hill", "Ito", "Jones",
  "Kim", "Lee", "Miller", "Ng", "Olsen", "Olson", "Patel", "Quinn", "Reed",
]

data BoxOnRoad { miles_driven: F64, surname: Text, home: Size }

// Every second road is driven out and back. The odometer shows tenths, and is up to 8% off.
fn make_up(seed: Int) -> MadeUp {
  var rng = random.new(seed), made = MadeUp {}, driven = 0.0
  start = 1000.0 * rng.float()
  rate = 0.92 + 0.16 * rng.float()
  for road in 0..6 {
    length = F64(rng.between(1, 4))
    doubles_back = road % 2 == 1
    made.turns.push("{(start + rate * driven).to_fixed(1)},Road {road},0,{length}")
    if doubles_back {
      made.turns.push("{(start + rate * (driven + length)).to_fixed(1)},Road {road},{length},0")
    }

    for box in settle_road(edit rng, edit made.homes, road, length, doubles_back) {
      reading = start + rate * (driven + box.miles_driven)
      made.boxes.push("{made.boxes.size + 1},{reading.to_fixed(1)},{box.surname}")
      made.true_homes.push(box.home)
    }

    driven += if doubles_back { 2.0 * length } else { length }
  }

  made.turns.push((start + rate * driven).to_fixed(1))
  made
}

// Adds a road's homes, some of them up lanes, and returns their boxes in the order they're reached.
// One home in ten has no box, and one box in ten has no name.
fn settle_road(
  edit rng: random.Rng,
  edit homes: List<Text>,
  road: Int,
  length: F64,
  doubles_back: Bool,
) -> List<BoxOnRoad> {
  var boxes = List<BoxOnRoad>(), number = rng.between(1, 400)
  while F64(number) < 1000.0 * length {
    is_lane = rng.chance(0.2)
    home_count = if is_lane { 3 } else { 1 }
    mile = F64(number) / 1000.0
    is_served_coming_back = doubles_back and number % 2 == 1 and rng.chance(0.8)
    for _ in 0..home_count {
      family = families[rng.below(families.size)]
      if rng.chance(0.9) {
        boxes.push(BoxOnRoad {
          miles_driven: if is_served_coming_back { 2.0 * length - mile } else { mile },
          surname: if rng.chance(0.9) { family } else { "" },
          home: homes.size,
        })
      }

      homes.push(
        if is_lane {
          "{homes.size},Back Ln,{family},{number} Road {road}"
        } else {
          "{number},Road {road},{family}"
        }
      )
    }

    number += rng.between(1, 400)
  }

  rng.shuffle(edit boxes)
  boxes.sorted_by(box => box.miles_driven)
}

fn stops_of(made: MadeUp) -> List<conversion.Stop> {
  boxes: List<Str> = made.boxes.map(box => box[..])
  homes: List<Str> = made.homes.map(home => home[..])
  conversion.convert(survey_of(made.turns.join("\n"), boxes, homes))
}

test "boxes stay in order, and no home gets two" (seed: Int) {
  made = make_up(seed)
  stops = stops_of(made)
  expect stops.map(stop => stop.mailbox.label) == List.filled_by(made.boxes.size, at => "{at + 1}")

  given = stops.filter_map(stop => stop.home)
  expect Set.of(given).size == given.size
}

test "an unmarked stop is right, most are unmarked, and the rest nearly always show the true home" {
  var total = 0, unmarked = 0, shown = 0
  for seed in 0..100 {
    made = make_up(seed)
    for index, stop in stops_of(made) {
      truth = made.true_homes[index]
      total += 1
      if stop.home == truth or stop.choices.has(truth) { shown += 1 }
      if stop.status() == :matched {
        expect stop.home == truth
        unmarked += 1
      }
    }
  }

  expect unmarked * 100 >= total * 75
  expect shown * 100 >= total * 98
}
