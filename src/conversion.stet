// The conversion list: each box with its home, and what the carrier should look at.
import ./address { Address, Numbering }
import ./book { Mailbox }
import ./county { Home }
import ./miles { Miles }
import ./pairing
import ./readings
import ./route { Leg, Route }
import ./survey { Survey, Tolerance }
import ./ways { Way }

pub type Doubt =
  | alike_surname
  | no_surname
  | different_surname
  | far(Miles)
  | namesake(home: Size)                      // it has a box in writing, and may have this one too
  | contested(box: Size)                      // a box with no home may belong to this one
  | family_elsewhere(home: Size, gap: Miles)  // a home with the surname and no box, out of reach
  | off_route
  | out_of_order
  | implausible_leg
  | unplaced_leg

pub data Stop {
  mailbox: Mailbox,
  home: Size?,
  choices: List<Size>,  // the homes that a box with none might belong to
  doubts: List<Doubt>,
}

pub type Status = confirmed | matched | check | settle | unmatched

pub fn Stop.status(self) -> Status {
  claim (result == :confirmed) == (@mailbox.written_home is not none)
  claim if result is :matched | :check { @home is not none }

  if @mailbox.written_home is not none { return :confirmed }
  if @home is none {
    return if @choices.is_empty() { :unmatched } else { :settle }
  }

  if @doubts.is_empty() { :matched } else { :check }
}

pub fn convert(survey: Survey) -> List<Stop> {
  // Every box is listed once, in the book's order, with the home that it was paired with.
  claim result.size == survey.boxes.size
  claim every box in 0..result.size {
    result[box].mailbox == survey.boxes[box].mailbox
      and result[box].home == pairing.pair(survey)[box]
  }

  // No guess goes unmarked.
  claim every box in 0..result.size {
    if result[box].status() == :matched {
      result[box].home is some(home) and is_beyond_doubt(survey, box, home)
    }
  }

  // Nor does a choice between namesakes that distance can't separate, whatever's written beside the
  // other boxes.
  claim every box in 0..result.size {
    if result[box].status() == :matched and result[box].home is some(home) {
      has_no_close_namesake(survey, box, home)
    }
  }

  // So a box that stands at a home with a surname like its own never goes elsewhere unmarked.
  claim every box in 0..result.size {
    every true_home in 0..survey.homes.size {
      if result[box].status() == :matched
          and survey.names_match(box, true_home)
          and survey.is_within_by_shortest_way(box, true_home, survey.tolerance) {
        result[box].home == true_home
      }
    }
  }

  // Nothing is guessed on a leg whose miles aren't known.
  claim every box in 0..result.size {
    if survey.unplaced_leg(box) is not none {
      result[box].home == survey.boxes[box].mailbox.written_home
    }
  }

  // A bad reading is marked too.
  claim every box in 0..result.size {
    if result[box].status() == :matched { has_sound_reading(survey, box) }
  }

  // A box with no home is offered every one in reach that has its surname, and none of those homes
  // goes unmarked to another box.
  claim every box in 0..result.size {
    every home in 0..survey.homes.size {
      if result[box].home is none and is_family_home(survey, box, home) {
        result[box].choices.has(home)
          and every stop in result { stop.home != home or stop.status() != :matched }
      }
    }
  }

  // On an unplaced leg, those are just the homes on its road that have the box's surname.
  claim every box in 0..result.size {
    every home in 0..survey.homes.size {
      if survey.unplaced_leg(box) is not none {
        result[box].choices.has(home) == is_offered_unplaced(survey, box, home)
      }
    }
  }

  claim every box in 0..result.size {
    every home in 0..survey.homes.size {
      if is_offered_unplaced(survey, box, home) {
        every stop in result { stop.home != home or stop.status() != :matched }
      }
    }
  }

  // Marking every stop would keep those rules, so this says when it may not.
  claim every box in 0..result.size {
    every home in 0..survey.homes.size {
      if pairing.is_clear_case(survey, box, home)
          and survey.is_within_along_route(box, home, survey.tolerance)
          and has_no_close_namesake(survey, box, home)
          and has_sound_reading(survey, box)
          and every other in 0..result.size { not is_offered_unplaced(survey, other, home) } {
        result[box].home == home and result[box].status() == :matched
      }
    }
  }

  home_of = pairing.pair(survey)
  has_box = List.filled_by(survey.homes.size, home => home_of.has(home))
  choices = List.filled_by(home_of.size, box => {
    if home_of[box] is not none { return List<Size>() }
    leg = survey.unplaced_leg(box) else return choices_for(survey, box, has_box)
    choices_along(survey, box, survey.route.legs[leg])
  })

  List.filled_by(home_of.size, box => Stop {
    mailbox: survey.boxes[box].mailbox,
    home: home_of[box],
    choices: choices[box],
    doubts: doubts_about(survey, box, home_of[box], choices, has_box),
  })
}

// The harm of an unplaced leg would be an address that rests on miles that nobody knows. This
// starts from the turns and the book, and so doesn't depend on how a box's leg is found.
pub proof fn no_address_without_miles(
  driven: Route,
  boxes: [Mailbox],
  homes: [Home],
  numbering: Numbering,
  tolerance: Tolerance,
  box: Size,
) {
  require box < boxes.size and boxes[box].written_home is none
  require every leg in driven.legs {
    leg.span is none or not (leg.odometer_start <= boxes[box].odometer <= leg.odometer_end)
  }

  claim if Survey(driven, boxes, homes, numbering, tolerance) returns laid_out
      and convert(laid_out) returns stops {
    stops[box].home is none
  }
}

// The harm of a route that comes back on itself would be a namesake who's near the box, but far
// along the route. This starts from the turns, and holds for every way that their roads allow.
pub proof fn no_match_beside_a_namesake(
  driven: Route,
  boxes: [Mailbox],
  homes: [Home],
  numbering: Numbering,
  tolerance: Tolerance,
  box: Size,
  rival: Size,
  entrance: Address,
  way: Way,
) {
  require box < boxes.size and rival < homes.size
  require entrance == homes[rival].address or entrance == homes[rival].lane_end

  claim if Survey(driven, boxes, homes, numbering, tolerance) returns laid_out
      and convert(laid_out) returns stops
      and stops[box].status() == :matched
      and stops[box].home is some(home)
      and rival != home
      and laid_out.gap_along_route(box, rival) returns _
      and pairing.is_namesake(laid_out, box, home, rival)
      and driven.locate(boxes[box].odometer) is some(place)
      and ways.length_to(driven, place, way, numbering.spot(entrance)) is some(length) {
    laid_out.gap_along_route(box, home) is some(gap) and length > gap + tolerance
  }

  survey.no_way_is_overlooked(driven, boxes, homes, numbering, tolerance, box, rival, entrance, way)
}

spec fn is_beyond_doubt(survey: Survey, box: Size, home: Size) -> Bool {
  box < survey.boxes.size
    and home < survey.homes.size
    and survey.boxes[box].mailbox.surnames.is_same_as(survey.homes[home].home.surnames)
    and survey.gap_along_route(box, home) is some(gap)
    and gap <= survey.tolerance
}

spec fn has_no_close_namesake(survey: Survey, box: Size, home: Size) -> Bool {
  box < survey.boxes.size
    and home < survey.homes.size
    and survey.gap_along_route(box, home) is some(gap)
    and every other in 0..survey.homes.size {
      other == home
        or not survey.is_within_by_shortest_way(box, other, gap + survey.tolerance)
        or not pairing.is_namesake(survey, box, home, other)
    }
}

spec fn is_family_home(survey: Survey, box: Size, home: Size) -> Bool {
  survey.is_in_reach(box, home) and survey.names_match(box, home)
}

spec fn is_offered_unplaced(survey: Survey, box: Size, home: Size) -> Bool {
  survey.names_match(box, home)
    and survey.boxes[box].mailbox.written_home is none
    and survey.unplaced_leg(box) is some(leg)
    and survey.homes[home].is_along(survey.route.legs[leg])
}

// The reading is on a leg with miles, it's in order, and its leg's two lengths differ by no more
// than a tenth plus 0.2 mile.
spec fn has_sound_reading(survey: Survey, box: Size) -> Bool {
  if box >= survey.boxes.size { return false }

  place = survey.boxes[box].place else return false
  leg = survey.route.legs.get(place.leg) else return false
  span = leg.span else return false
  by_county = miles.between(span.from_mile, span.to_mile)
  by_odometer = leg.odometer_end - leg.odometer_start
  (miles.between(by_county, by_odometer) - 0.2) * 10 <= by_county and is_in_order(survey, box)
}

// The box is in order with every other, unless a different reading comes between the two.
spec fn is_in_order(survey: Survey, box: Size) -> Bool {
  if box >= survey.boxes.size { return false }

  reading = survey.boxes[box].mailbox.odometer
  every other in 0..survey.boxes.size {
    other_reading = survey.boxes[other].mailbox.odometer
    (if other < box { other_reading <= reading } else { reading <= other_reading })
      or any between in min(box, other) + 1..max(box, other) {
        survey.boxes[between].mailbox.odometer != reading
      }
  }
}

// Lists the homes that have the box's surname. If they all have boxes, it adds the others nearby
// that don't, and only as a last resort the strangers' homes that do.
fn choices_for(survey: Survey, box: Size, has_box: [Bool]) -> List<Size> {
  claim every home in 0..survey.homes.size {
    if is_family_home(survey, box, home) { result.has(home) }
  }

  claim every home in result {
    if survey.names_match(box, home) { pairing.competes_for(survey, box, home) }
  }

  candidates = survey.candidates(box)
  is_family_free = candidates.any(found => found.likeness.is_match and not has_box[found.home])
  likely = candidates.filter(found => {
    found.likeness.is_match or (not is_family_free and not has_box[found.home])
  })

  if likely.is_empty() { return candidates.map(found => found.home) }

  // A namesake that kept the box from being paired may itself be out of reach.
  var homes = likely.map(found => found.home)
  for home in 0..survey.homes.size {
    gap = survey.gap_by_shortest_way(box, home) else continue
    if gap > survey.reach(:same) + survey.tolerance or homes.has(home) { continue }
    if likely.any(found => pairing.is_close_namesake(survey, box, found.home, found.gap, home)) {
      homes.push(home)
    }
  }

  homes
}

// With no distance to go by, any home on the road that has the box's surname may be its own.
fn choices_along(survey: Survey, box: Size, unplaced_leg: Leg) -> List<Size> {
  claim every home in 0..survey.homes.size {
    result.has(home)
      == (survey.homes[home].is_along(unplaced_leg) and survey.names_match(box, home))
  }

  var homes = List<Size>()
  for home, placed in survey.homes {
    if placed.is_along(unplaced_leg) and survey.likeness(box, home).is_match { homes.push(home) }
  }

  homes
}

fn doubts_about(
  survey: Survey,
  box: Size,
  home: Size?,
  choices: [List<Size>],
  has_box: [Bool],
) -> List<Doubt> {
  claim if survey.boxes[box].mailbox.written_home is none and home is some(paired) {
    result.is_empty()
      == (is_beyond_doubt(survey, box, paired)
        and has_no_close_namesake(survey, box, paired)
        and is_uncontested(survey, paired, choices)
        and has_sound_reading(survey, box))
  }

  if survey.boxes[box].mailbox.written_home is not none { return [] }

  var doubts = List<Doubt>()
  if home is some(paired) { doubts.append(pairing_doubts(survey, box, paired, choices)) }
  if family_elsewhere(survey, box, has_box) is some(doubt) { doubts.push(doubt) }
  doubts + reading_doubts(survey, box)
}

fn pairing_doubts(survey: Survey, box: Size, home: Size, choices: [List<Size>]) -> List<Doubt> {
  claim result.is_empty()
    == (is_beyond_doubt(survey, box, home)
      and has_no_close_namesake(survey, box, home)
      and is_uncontested(survey, home, choices))

  var doubts = List<Doubt>()
  match survey.likeness(box, home) {
    :same => {}
    :alike => doubts.push(:alike_surname)
    :unknown => doubts.push(:no_surname)
    :different => doubts.push(:different_surname)
  }

  gap = survey.gap_along_route(box, home)
    else panic("a box is only paired with a home that's within reach")
  if gap > survey.tolerance { doubts.push(:far(gap)) }

  for other in 0..survey.homes.size {
    if pairing.is_close_namesake(survey, box, home, gap, other) { doubts.push(:namesake(other)) }
  }

  for other, homes in choices {
    if homes.has(home) and survey.likeness(other, home).is_match { doubts.push(:contested(other)) }
  }

  doubts
}

spec fn is_uncontested(survey: Survey, home: Size, choices: [List<Size>]) -> Bool {
  every other, homes in choices { not (homes.has(home) and survey.names_match(other, home)) }
}

// For a box whose surname is on no home nearby, finds the nearest home that has it and lacks a box.
// That's the likely one if the reading is wrong, or the family lives past where the route turns.
fn family_elsewhere(survey: Survey, box: Size, has_box: [Bool]) -> Doubt? {
  claim every home in 0..survey.homes.size {
    if is_family_home(survey, box, home) { result is none }
  }

  if survey.candidates(box).any(found => found.likeness.is_match) { return none }

  names = survey.boxes[box].mailbox.surnames
  var found = List<(Miles, Size)>()
  for home, placed in survey.homes {
    gap = survey.gap_along_route(box, home) else continue
    if not has_box[home] and names.is_same_as(placed.home.surnames) { found.push((gap, home)) }
  }

  (gap, home) = try found.min()
  :family_elsewhere(home, gap)
}

fn reading_doubts(survey: Survey, box: Size) -> List<Doubt> {
  claim result.is_empty() == has_sound_reading(survey, box)

  if survey.unplaced_leg(box) is not none { return [:unplaced_leg] }
  place = survey.boxes[box].place else return [:off_route]

  // When two readings run backward there's no telling which is wrong, so both are marked.
  var doubts = List<Doubt>()
  if readings.around(survey.odometers, box).run_backward() { doubts.push(:out_of_order) }
  if not survey.route.legs[place.leg].is_plausible() { doubts.push(:implausible_leg) }
  doubts
}
