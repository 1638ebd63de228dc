// The rules that the conversion list keeps, and two harms that the whole program never does.
part of conversion

spec fn marks_every_guess(survey: Survey, list: [Stop]) -> Bool {
  every box, stop in list {
    if stop.status() == :matched {
      stop.home is some(home) and is_beyond_doubt(survey, box, home)
    }
  }
}

// A choice between namesakes that distance can't separate is marked, whatever's written beside the
// other boxes.
spec fn marks_close_namesakes(survey: Survey, list: [Stop]) -> Bool {
  every box, stop in list {
    if stop.status() == :matched and stop.home is some(home) {
      has_no_close_namesake(survey, box, home)
    }
  }
}

// So a box that stands at a home with a surname like its own never goes elsewhere unmarked.
spec fn never_matches_past_a_likely_home(survey: Survey, list: [Stop]) -> Bool {
  every box, stop in list {
    every true_home in 0..survey.homes.size {
      if stop.status() == :matched
          and survey.names_match(box, true_home)
          and survey.is_within_by_shortest_way(box, true_home, survey.tolerance) {
        stop.home == true_home
      }
    }
  }
}

spec fn marks_bad_readings(survey: Survey, list: [Stop]) -> Bool {
  every box, stop in list {
    if stop.status() == :matched { has_sound_reading(survey, box) }
  }
}

// A box with no home is offered every one in reach that has its surname, and none of those homes
// goes unmarked to another box.
spec fn offers_family_homes(survey: Survey, list: [Stop]) -> Bool {
  every box, stop in list {
    every home in 0..survey.homes.size {
      if stop.home is none and is_family_home(survey, box, home) {
        stop.choices.has(home)
          and every other in list { other.home != home or other.status() != :matched }
      }
    }
  }
}

spec fn matches_clear_cases(survey: Survey, list: [Stop]) -> Bool {
  every box, stop in list {
    every home in 0..survey.homes.size {
      if pairing.is_clear_case(survey, box, home)
          and survey.is_within_along_route(box, home, survey.tolerance)
          and has_no_close_namesake(survey, box, home)
          and has_sound_reading(survey, box)
          and every other in 0..list.size { not unplaced.is_offered(survey, other, home) } {
        stop.home == home and stop.status() == :matched
      }
    }
  }
}

// The harm of an unplaced leg would be an address that rests on miles that nobody knows. This
// starts from the turns and the book, and so doesn't depend on how a box's leg is found.
pub proof fn no_address_without_miles(
  driven: Route,
  boxes: [Mailbox],
  homes: [Home],
  numbering: Numbering,
  tolerance: Tolerance,
  box: Size,
) {
  require box < boxes.size and boxes[box].written_home is none
  require every leg in driven.legs {
    leg.span is none or not (leg.odometer_start <= boxes[box].odometer <= leg.odometer_end)
  }

  claim if Survey(driven, boxes, homes, numbering, tolerance) returns laid_out
      and convert(laid_out) returns stops {
    stops[box].home is none
  }
}

// The harm of a route that comes back on itself would be a namesake who's near the box, but far
// along the route. This starts from the turns, and holds for every way that their roads allow.
pub proof fn no_match_beside_a_namesake(
  driven: Route,
  boxes: [Mailbox],
  homes: [Home],
  numbering: Numbering,
  tolerance: Tolerance,
  box: Size,
  rival: Size,
  entrance: Address,
  way: Way,
) {
  require box < boxes.size and rival < homes.size
  require entrance == homes[rival].address or entrance == homes[rival].lane_end

  claim if Survey(driven, boxes, homes, numbering, tolerance) returns laid_out
      and convert(laid_out) returns stops
      and stops[box].status() == :matched
      and stops[box].home is some(home)
      and rival != home
      and laid_out.gap_along_route(box, rival) returns _
      and pairing.is_namesake(laid_out, box, home, rival)
      and driven.locate(boxes[box].odometer) is some(place)
      and ways.length_to(driven, place, way, numbering.spot(entrance)) is some(length) {
    laid_out.gap_along_route(box, home) is some(gap) and length > gap + tolerance
  }

  survey.no_way_is_overlooked(driven, boxes, homes, numbering, tolerance, box, rival, entrance, way)
}
