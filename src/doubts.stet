// The reasons to mark a stop for the carrier.
import ./choices { is_family_home }
import ./miles { Miles }
import ./pairing { has_no_close_namesake }
import ./readings
import ./survey { Survey }
import ./unplaced

pub type Doubt =
  | alike_surname
  | no_surname
  | different_surname
  | far(Miles)
  | namesake(home: Size)                      // it has a box in writing, and may have this one too
  | contested(box: Size)                      // a box with no home may belong to this one
  | family_elsewhere(home: Size, gap: Miles)  // a home with the surname and no box, out of reach
  | off_route
  | out_of_order
  | implausible_leg
  | unplaced_leg

pub fn doubts_about(
  survey: Survey,
  box: Size,
  home: Size?,
  choices: [List<Size>],
  has_box: [Bool],
) -> List<Doubt> {
  claim if survey.boxes[box].mailbox.written_home is none and home is some(paired) {
    result.is_empty()
      == (is_beyond_doubt(survey, box, paired)
        and has_no_close_namesake(survey, box, paired)
        and is_uncontested(survey, paired, choices)
        and has_sound_reading(survey, box))
  }

  if survey.boxes[box].mailbox.written_home is not none { return [] }

  var doubts = List<Doubt>()
  if home is some(paired) { doubts.append(pairing_doubts(survey, box, paired, choices)) }

  // Most boxes have found their family, which saves a search of the county.
  is_with_family = home is some(paired) and survey.likeness(box, paired).is_match
  if not is_with_family and family_elsewhere(survey, box, has_box) is some(doubt) {
    doubts.push(doubt)
  }

  doubts + reading_doubts(survey, box)
}

fn pairing_doubts(survey: Survey, box: Size, home: Size, choices: [List<Size>]) -> List<Doubt> {
  claim result.is_empty()
    == (is_beyond_doubt(survey, box, home)
      and has_no_close_namesake(survey, box, home)
      and is_uncontested(survey, home, choices))

  var doubts = List<Doubt>()
  match survey.likeness(box, home) {
    :same => {}
    :alike => doubts.push(:alike_surname)
    :unknown => doubts.push(:no_surname)
    :different => doubts.push(:different_surname)
  }

  gap = survey.gap_along_route(box, home)
    else panic("a box is only paired with a home that's within reach")
  if gap > survey.tolerance { doubts.push(:far(gap)) }

  for other in 0..survey.homes.size {
    if pairing.is_close_namesake(survey, box, home, gap, other) { doubts.push(:namesake(other)) }
  }

  for other, homes in choices {
    if homes.has(home) and survey.likeness(other, home).is_match { doubts.push(:contested(other)) }
  }

  doubts
}

pub spec fn is_beyond_doubt(survey: Survey, box: Size, home: Size) -> Bool {
  box < survey.boxes.size
    and home < survey.homes.size
    and survey.boxes[box].mailbox.surnames.is_same_as(survey.homes[home].home.surnames)
    and survey.gap_along_route(box, home) is some(gap)
    and gap <= survey.tolerance
}

spec fn is_uncontested(survey: Survey, home: Size, choices: [List<Size>]) -> Bool {
  every other, homes in choices { not (homes.has(home) and survey.names_match(other, home)) }
}

// For a box whose surname is on no home nearby, finds the nearest home that has it and lacks a box.
// That's the likely one if the reading is wrong, or the family lives past where the route turns.
fn family_elsewhere(survey: Survey, box: Size, has_box: [Bool]) -> Doubt? {
  claim every home in 0..survey.homes.size {
    if is_family_home(survey, box, home) { result is none }
  }

  if survey.candidates(box).any(found => found.likeness.is_match) { return none }

  names = survey.boxes[box].mailbox.surnames
  var found = List<(Miles, Size)>()
  for home, placed in survey.homes {
    gap = survey.gap_along_route(box, home) else continue
    if not has_box[home] and names.is_same_as(placed.home.surnames) { found.push((gap, home)) }
  }

  (gap, home) = try found.min()
  :family_elsewhere(home, gap)
}

fn reading_doubts(survey: Survey, box: Size) -> List<Doubt> {
  claim result.is_empty() == has_sound_reading(survey, box)

  if unplaced.leg_of(survey, box) is not none { return [:unplaced_leg] }
  place = survey.boxes[box].place else return [:off_route]

  // When two readings run backward there's no telling which is wrong, so both are marked.
  var doubts = List<Doubt>()
  if readings.around(survey.odometers, box).run_backward() { doubts.push(:out_of_order) }
  if not survey.route.legs[place.leg].is_plausible() { doubts.push(:implausible_leg) }
  doubts
}

// The reading is on a leg with miles, it's in order, and its leg's two lengths differ by no more
// than a tenth plus 0.2 mile.
pub spec fn has_sound_reading(survey: Survey, box: Size) -> Bool {
  if box >= survey.boxes.size { return false }

  place = survey.boxes[box].place else return false
  leg = survey.route.legs.get(place.leg) else return false
  span = leg.span else return false
  by_county = miles.between(span.from_mile, span.to_mile)
  by_odometer = leg.odometer_end - leg.odometer_start
  (miles.between(by_county, by_odometer) - 0.2) * 10 <= by_county and is_in_order(survey, box)
}

// The box is in order with every other, unless a different reading comes between the two.
spec fn is_in_order(survey: Survey, box: Size) -> Bool {
  if box >= survey.boxes.size { return false }

  reading = survey.boxes[box].mailbox.odometer
  every other in 0..survey.boxes.size {
    other_reading = survey.boxes[other].mailbox.odometer
    (if other < box { other_reading <= reading } else { reading <= other_reading })
      or any between in min(box, other) + 1..max(box, other) {
        survey.boxes[between].mailbox.odometer != reading
      }
  }
}
