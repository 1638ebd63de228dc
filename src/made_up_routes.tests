// Sees how the whole conversion does on made-up routes, whose true pairing is known.
import random
import ./conversion
import ./made_up { MadeUp, TrueBox, make_up }

// How the stops of many routes came out.
data Tally {
  total: Int = 0,
  unmarked: Int = 0,
  shown: Int = 0,             // those that have the true home, or have it among their choices
  wrong: List<TrueBox> = [],  // those that are unmarked, and have another home
}

// Converts a hundred routes, each made from its own seed.
fn tally_of(make: fn(Int) -> MadeUp) -> Tally {
  var tally = Tally {}
  for seed in 0..100 {
    made = make(seed)
    for index, stop in conversion.convert(made.laid_out()) {
      box = made.boxes[index]
      tally.total += 1
      if stop.home == box.home or stop.choices.has(box.home) { tally.shown += 1 }
      if stop.status() is :matched | :confirmed {
        tally.unmarked += 1
        if stop.home != box.home { tally.wrong.push(box) }
      }
    }
  }

  tally
}

// A box's reading and a turn's are each off by up to half a digit, and a one-mile leg may read as
// 0.82 in tenths or 0.91 in hundredths. The box's mile and the home's are each cut to a thousandth.
test "each box is placed at its true home, on the true side of the road" (
  seed: Int,
  is_fine: Bool,
) {
  made = make_up(seed, is_fine)
  laid_out = made.laid_out()
  for index, box in made.boxes {
    expect laid_out.gap_along_route(index, box.home) is some(gap)
      and gap <= if is_fine { 0.013 } else { 0.124 }
    if not box.is_near_a_turn { expect laid_out.is_across(index, box.home) == box.is_across }
  }
}

test "boxes stay in order, and a home gets two only in writing" (
  seed: Int,
  is_fine: Bool,
  is_messy: Bool,
) {
  made = make_up(seed, is_fine, is_messy)
  stops = conversion.convert(made.laid_out())
  expect stops.map(stop => stop.mailbox.label) == List.filled_by(made.boxes.size, at => "{at + 1}")

  for index, stop in stops {
    box = made.boxes[index]
    expect (stop.status() == :confirmed) == box.is_written
    if box.is_written {
      expect stop.home == box.home
    } else if stop.home is some(home) {
      expect stops.count(other => other.home == home) == 1
    }
  }
}

test "a home isn't chosen while its namesake next door is open" (
  seed: Int,
  is_fine: Bool,
  is_messy: Bool,
) {
  made = make_up(seed, is_fine, is_messy)
  for stop in conversion.convert(made.laid_out()) {
    if stop.status() == :confirmed { continue }
    chosen = stop.home else continue
    home = made.homes[chosen]
    for index, neighbor in made.homes {
      is_next_door = neighbor.entrance.road == home.entrance.road
        and (neighbor.entrance.mile - home.entrance.mile).abs() <= if is_fine { 0.02 } else { 0.1 }
      if index != chosen and is_next_door and neighbor.surname == home.surname {
        expect made.is_written(index)
      }
    }
  }
}

test "first names never send a box to a neighbor unmarked" (seed: Int) {
  var made = make_up(seed, is_fine: true)
  made.add_first_names(seed)
  for index, stop in conversion.convert(made.laid_out()) {
    if stop.status() == :matched { expect stop.home == made.boxes[index].home }
  }
}

test "words for nobody give the list that blanks give" (seed: Int, is_fine: Bool) {
  words = ["Unknown", "n/a", "NONE", "Vacant", "occupant", "Resident", " Current  resident "]
  var blank = make_up(seed, is_fine, is_messy: true), rng = random.new(seed)
  for edit home in blank.homes {
    if rng.chance(0.3) { home.surname = "" }
  }

  var worded = copy blank
  for edit home in worded.homes {
    if home.surname.is_empty() { home.surname = words[rng.below(words.size)] }
  }

  for edit box in worded.boxes {
    if box.surname.is_empty() { box.surname = words[rng.below(words.size)] }
  }

  expected = conversion.convert(blank.laid_out())
  expect conversion.convert(worded.laid_out()).map(stop => (stop.home, stop.choices, stop.doubts))
    == expected.map(stop => (stop.home, stop.choices, stop.doubts))
}

test "a box at its own home goes nowhere else unmarked, though the home has a lane's end" (
  seed: Int,
) {
  var made = make_up(seed, is_fine: true)
  made.add_lane_ends(seed)
  stops = conversion.convert(made.laid_out())
  for index, stop in stops {
    if stop.status() == :matched { expect stop.home == made.boxes[index].home }
    if stop.home is some(home) { expect stops.count(other => other.home == home) == 1 }
  }
}

test "an unwritten box that's only on unplaced legs gets no address" (seed: Int, is_fine: Bool) {
  var made = make_up(seed, is_fine, is_messy: true)
  made.blank_legs(seed, 0.7)
  laid_out = made.laid_out()
  for index, stop in conversion.convert(laid_out) {
    reading = stop.mailbox.odometer
    legs = laid_out.route.legs.filter(leg => leg.odometer_start <= reading <= leg.odometer_end)
    if legs.all(leg => leg.span is none) and not made.boxes[index].is_written {
      expect stop.home is none and stop.doubts == [:unplaced_leg]
    }
  }
}

test "an unmarked stop is right, most are unmarked, and the rest nearly always show the true home" {
  is_fine = each(false, true)
  tally = tally_of(seed => make_up(seed, is_fine))
  expect tally.wrong.is_empty()
  expect tally.unmarked * 100 >= tally.total * 75
  expect tally.shown * 100 >= tally.total * 98
}

// No program could tell a newcomer who has a neighbor's surname from that neighbor.
test "in a messy book, an unmarked stop is right unless its family is new" {
  tally = tally_of(seed => make_up(seed, is_fine: false, is_messy: true))
  expect tally.wrong.all(box => box.has_new_surname)
  expect tally.wrong.size * 800 <= tally.unmarked
  expect tally.unmarked * 100 >= tally.total * 60
  expect tally.shown * 100 >= tally.total * 98
}

test "with every leg blank, an unmarked stop is still right" {
  is_fine = each(false, true)
  tally = tally_of(seed => {
    var made = make_up(seed, is_fine)
    made.blank_legs(seed, 1.0)
    made
  })

  expect tally.wrong.is_empty()
  expect tally.unmarked * 100 >= tally.total * 50
  expect tally.shown * 100 >= tally.total * 95
}
