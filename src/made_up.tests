// Makes up routes whose true pairing is known, for other files' tests. It works in floats from the
// true miles, and shares no arithmetic with the program.
import random
import ./address { Numbering }
import ./end_to_end/command { Files, files_of }
import ./samples { survey_of }
import ./survey { Survey, Tolerance }

pub data MadeUp {
  numbering: Numbering,
  tolerance: Tolerance,
  turns: List<Text> = [],
  homes: List<TrueHome> = [],
  boxes: List<TrueBox> = [],
}

// Where a home or its lane meets the route.
pub data Entrance { road: Int, number: Int, mile: F64 }

pub data TrueHome { number: Int, street: Text, surname: Text, lane_end: Text, entrance: Entrance }

pub data TrueBox {
  home: Size,
  miles_driven: F64,
  reading: Text,
  surname: Text,
  is_on_left: Bool,
  is_across: Bool,
  is_near_a_turn: Bool,
  has_new_surname: Bool = false,  // the family moved in after the county made its list
  is_written: Bool = false,       // the carrier wrote its true address beside it
  is_bare: Bool = false,          // she left the road off that address
}

// The stretch of a road that the route drives, which starts after `driven` miles.
data Stretch {
  road: Int,
  low_mile: F64,
  length: F64,
  is_rising: Bool,
  doubles_back: Bool,
  driven: F64,
}

data Odometer { start: F64, rate: F64, places: Int }

fn Odometer.reading(self, miles_driven: F64) -> Text {
  (@start + @rate * miles_driven).to_fixed(@places)
}

// There are few enough that neighbors often share one.
const families = [
  "Abbott", "Baker", "Chen", "Diaz", "Evans", "Fox", "Garcia", "Hall", "Hill", "Ito", "Jones",
  "Kim", "Lee", "Miller", "Ng", "Olsen", "Olson", "Patel", "Quinn", "Reed",
]

const numbers_per_mile: [address.NumbersPerMile] = [100, 400, 1000, 5280]

// Every second road is driven out and back. A road may be joined at any mile, and driven either
// way. The odometer is up to 8% off, and shows tenths, or hundredths if it's a fine one.
pub fn make_up(seed: Int, is_fine: Bool, is_messy: Bool = false) -> MadeUp {
  var rng = random.new(seed), driven = 0.0
  var made = MadeUp {
    numbering: Numbering {
      per_mile: numbers_per_mile[rng.below(numbers_per_mile.size)],
      odd_side: if rng.chance(0.5) { :left } else { :right },
    },
    tolerance: if is_fine { 0.02 } else { 0.1 },
  }

  odometer = Odometer {
    start: 1000.0 * rng.float(),
    rate: 0.92 + 0.16 * rng.float(),
    places: if is_fine { 2 } else { 1 },
  }

  for road in 0..6 {
    stretch = Stretch {
      road,
      low_mile: if rng.chance(0.3) { 0.0 } else { F64(rng.between(1, 40)) / 4.0 },
      length: F64(rng.between(1, 4)),
      is_rising: rng.chance(0.5),
      doubles_back: road % 2 == 1,
      driven,
    }

    made.add_turns(stretch, odometer)
    first_home = made.homes.size
    made.add_homes(edit rng, stretch)
    for home in first_home..made.homes.size {
      // One home in ten has no box. In a messy book, about as many have two.
      box_count = if rng.chance(0.1) { 0 } else if is_messy and rng.chance(0.1) { 2 } else { 1 }
      for _ in 0..box_count {
        var box = made.box_for(edit rng, home, stretch, odometer)
        if is_messy { box.mess_up(edit rng) }
        made.boxes.push(box)
      }
    }

    driven += if stretch.doubles_back { 2.0 * stretch.length } else { stretch.length }
  }

  made.turns.push(odometer.reading(driven))

  // The boxes in a cluster stand in any order.
  rng.shuffle(edit made.boxes)
  made.boxes.sort_by(box => box.miles_driven)
  made
}

fn MadeUp.add_turns(edit self, stretch: Stretch, odometer: Odometer) {
  high_mile = stretch.low_mile + stretch.length
  (first, last) = if stretch.is_rising {
    (stretch.low_mile, high_mile)
  } else {
    (high_mile, stretch.low_mile)
  }

  @turns.push("{odometer.reading(stretch.driven)},Road {stretch.road},{first},{last}")
  if stretch.doubles_back {
    @turns.push(
      "{odometer.reading(stretch.driven + stretch.length)},Road {stretch.road},{last},{first}"
    )
  }
}

// Adds a road's homes, some of them up lanes.
fn MadeUp.add_homes(edit self, edit rng: random.Rng, stretch: Stretch) {
  per_mile = F64(@numbering.per_mile)
  longest_step = @numbering.per_mile * 4 / 10
  road = stretch.road
  var number =
    (stretch.low_mile * per_mile).to_int_clamped(0, 999_999) + rng.between(1, longest_step)
  while F64(number) / per_mile < stretch.low_mile + stretch.length {
    is_lane = rng.chance(0.2)
    home_count = if is_lane { 3 } else { 1 }
    for _ in 0..home_count {
      @homes.push(TrueHome {
        number: if is_lane { @homes.size } else { number },
        street: if is_lane { "Back Ln" } else { "Road {road}" },
        surname: families[rng.below(families.size)],
        lane_end: if is_lane { "{number} Road {road}" } else { "" },
        entrance: Entrance { road, number, mile: F64(number) / per_mile },
      })
    }

    number += rng.between(1, longest_step)
  }
}

// A home on her left is usually served on the way back, if there is one. One box in ten stands on
// her left, and one in ten has no name.
fn MadeUp.box_for(
  self,
  edit rng: random.Rng,
  home: Size,
  stretch: Stretch,
  odometer: Odometer,
) -> TrueBox {
  entrance = @homes[home].entrance
  above_low = entrance.mile - stretch.low_mile
  along = if stretch.is_rising { above_low } else { stretch.length - above_low }
  is_left_when_rising = (entrance.number % 2 == 1) == (@numbering.odd_side == :left)
  is_left_going_out = is_left_when_rising == stretch.is_rising
  is_coming_back = stretch.doubles_back and is_left_going_out and rng.chance(0.8)
  miles_driven = stretch.driven + if is_coming_back { 2.0 * stretch.length - along } else { along }
  is_on_left = rng.chance(0.1)

  TrueBox {
    home,
    miles_driven,
    reading: odometer.reading(miles_driven),
    surname: if rng.chance(0.9) { @homes[home].surname } else { "" },
    is_on_left,
    is_across: is_on_left != (is_left_going_out != is_coming_back),
    is_near_a_turn: min(along, stretch.length - along) < 0.15,
  }
}

// A tenth of the boxes have a misspelled surname, a twentieth have another family's, and a tenth
// have their address written.
fn TrueBox.mess_up(edit self, edit rng: random.Rng) {
  @is_written = rng.chance(0.1)
  if rng.chance(0.05) {
    @surname = families[rng.below(families.size)]
    @has_new_surname = true
  } else if not @surname.is_empty() and rng.chance(0.1) {
    @surname = misspelled(edit rng, @surname)
  }
}

// Drops, doubles or changes a letter, or swaps it with the one before. Olsen may become Olson.
fn misspelled(edit rng: random.Rng, surname: Str) -> Text {
  var letters = copy surname.bytes
  at = rng.between(1, letters.size - 1)
  match rng.below(4) {
    0 => _ = letters.remove(at)
    1 => letters.insert(at, surname[at])
    2 => letters[at] = if letters[at] == 'o' { 'e' } else { 'o' }
    else => letters.swap(at - 1, at)
  }

  letters.utf8_lossy()
}

// Leaves the miles blank on about this share of the legs.
pub fn MadeUp.blank_legs(edit self, seed: Int, share: F64) {
  var rng = random.new(seed)
  for edit turn in @turns[..@turns.size - 1] {
    if rng.chance(share) { turn = "{turn.split(',').list()[..2].join(",")},," }
  }
}

// Leaves the road off each written address, unless the home is up a lane, or the box is read at a
// turn and another home has its number.
pub fn MadeUp.leave_off_roads(edit self) {
  for edit box in @boxes {
    home = @homes[box.home]
    is_in_doubt = @turns.any(turn => turn.cut(',').0 == box.reading)
      and @homes.count(other => other.number == home.number) > 1
    box.is_bare = box.is_written and home.lane_end.is_empty() and not is_in_doubt
  }
}

// Gives a third of the roadside homes a lane's end somewhere on the route. Their boxes stay at
// their own addresses, as on a lane that she drives.
pub fn MadeUp.add_lane_ends(edit self, seed: Int) {
  var rng = random.new(seed)
  entrances = @homes.map(home => home.entrance)
  for edit home in @homes {
    end = entrances[rng.below(entrances.size)]
    if home.lane_end.is_empty() and rng.below(3) == 0 {
      home.lane_end = "{end.number} Road {end.road}"
    }
  }
}

// She and the county each write a family as they please.
pub fn MadeUp.add_first_names(edit self, seed: Int) {
  var rng = random.new(seed)
  for edit home in @homes { home.surname = with_first_name(edit rng, home.surname) }
  for edit box in @boxes { box.surname = with_first_name(edit rng, box.surname) }
}

fn with_first_name(edit rng: random.Rng, surname: Str) -> Text {
  styles = ["_", "John _", "J. _", "Amos _ Jr", "Mary Ann _", `"_, Eli"`]
  if surname.is_empty() { "" } else { styles[rng.below(styles.size)].replace("_", surname) }
}

pub fn MadeUp.is_written(self, home: Size) -> Bool {
  @boxes.any(box => box.is_written and box.home == home)
}

pub fn TrueHome.address(self) -> Text { "{@number} {@street}" }

fn MadeUp.book_rows(self) -> List<Text> {
  List.filled_by(@boxes.size, index => {
    box = @boxes[index]
    side = if box.is_on_left { "L" } else { "" }
    home = @homes[box.home]
    in_full = if box.is_written { home.address().upper_ascii() } else { "" }
    written = if box.is_bare { "{home.number}" } else { in_full }
    "{index + 1},{box.reading},{box.surname},{side},{written}"
  })
}

fn MadeUp.county_rows(self) -> List<Text> {
  @homes.map(home => "{home.number},{home.street},{home.surname},{home.lane_end}")
}

pub fn MadeUp.laid_out(self) -> Survey {
  boxes = @book_rows()
  homes = @county_rows()
  survey_of(
    @turns.join("\n"),
    boxes.map(row => row[..]),
    homes.map(row => row[..]),
    @numbering,
    @tolerance,
  )
}

fn MadeUp.files(self) -> Files {
  boxes = @book_rows()
  homes = @county_rows()
  files_of(@turns.map(row => row[..]), boxes.map(row => row[..]), homes.map(row => row[..]))
}

// What the command prints for this route, which it has to accept. Any other turns that are given
// are a whole file, and take the place of its own.
pub fn MadeUp.output(self, format_option: Str = "", other_turns: Str? = none) -> Text {
  var files = @files()
  if other_turns is some(text) { files.turns = text }
  numbering = "--numbers-per-mile {@numbering.per_mile} --odd-side {@numbering.odd_side.name}"
  ran = files.run("{numbering} --tolerance {@tolerance} {format_option}")
  expect ran.exit_code == 0
  ran.stdout
}
