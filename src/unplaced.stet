// The rules for a box on a leg whose miles aren't known. It has no distance to any home, so it's
// never paired, and the carrier is offered the homes on its road that have its surname.
import ./stops { Stop }
import ./survey { Survey }

// The leg that a box was read on, if no leg with miles has its reading.
pub fn leg_of(survey: Survey, box: Size) -> Size? {
  if survey.boxes[box].place is not none { return none }
  survey.route.legs.find_where(leg => leg.has(survey.boxes[box].mailbox.odometer))
}

// With no distance to go by, any home on the road that has the box's surname may be its own.
pub fn choices_for(survey: Survey, box: Size, leg: Size) -> List<Size> {
  claim every home in 0..survey.homes.size {
    result.has(home)
      == (survey.homes[home].is_along(survey.route.legs[leg]) and survey.names_match(box, home))
  }

  driven = survey.route.legs[leg]
  var homes = List<Size>()
  for home, placed in survey.homes {
    if placed.is_along(driven) and survey.likeness(box, home).is_match { homes.push(home) }
  }

  homes
}

// Whether a home should be shown to the carrier as a choice for a box on an unplaced leg.
pub spec fn is_offered(survey: Survey, box: Size, home: Size) -> Bool {
  survey.names_match(box, home)
    and survey.boxes[box].mailbox.written_home is none
    and leg_of(survey, box) is some(leg)
    and survey.homes[home].is_along(survey.route.legs[leg])
}

// Such a box has only the address that the carrier wrote, if she wrote one.
pub spec fn guesses_nothing(survey: Survey, list: [Stop]) -> Bool {
  list.size == survey.boxes.size and every box, stop in list {
    if leg_of(survey, box) is not none { stop.home == survey.boxes[box].mailbox.written_home }
  }
}

pub spec fn offers_just_family_homes(survey: Survey, list: [Stop]) -> Bool {
  list.size == survey.boxes.size and every box, stop in list {
    every home in 0..survey.homes.size {
      if leg_of(survey, box) is not none { stop.choices.has(home) == is_offered(survey, box, home) }
    }
  }
}

// None of those homes goes unmarked to another box.
pub spec fn matches_no_offered_home(survey: Survey, list: [Stop]) -> Bool {
  every box in 0..list.size {
    every home in 0..survey.homes.size {
      if is_offered(survey, box, home) {
        every stop in list { stop.home != home or stop.status() != :matched }
      }
    }
  }
}
