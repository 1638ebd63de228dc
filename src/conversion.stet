// Makes the conversion list, which has a stop for each box.
import ./address { Address, Numbering }
import ./book { Mailbox }
import ./choices { choices_for, is_family_home }
import ./county { Home }
import ./doubts { doubts_about, has_sound_reading, is_beyond_doubt }
import ./pairing { has_no_close_namesake }
import ./route { Leg, Route }
import ./stops { Stop }
import ./survey { Survey, Tolerance }
import ./ways { Way }

pub fn convert(survey: Survey) -> List<Stop> {
  // Every box is listed once, in the book's order, with the home that it was paired with.
  claim result.size == survey.boxes.size
  claim every box in 0..result.size {
    result[box].mailbox == survey.boxes[box].mailbox
      and result[box].home == pairing.pair(survey)[box]
  }

  // No guess goes unmarked.
  claim every box in 0..result.size {
    if result[box].status() == :matched {
      result[box].home is some(home) and is_beyond_doubt(survey, box, home)
    }
  }

  // Nor does a choice between namesakes that distance can't separate, whatever's written beside the
  // other boxes.
  claim every box in 0..result.size {
    if result[box].status() == :matched and result[box].home is some(home) {
      has_no_close_namesake(survey, box, home)
    }
  }

  // So a box that stands at a home with a surname like its own never goes elsewhere unmarked.
  claim every box in 0..result.size {
    every true_home in 0..survey.homes.size {
      if result[box].status() == :matched
          and survey.names_match(box, true_home)
          and survey.is_within_by_shortest_way(box, true_home, survey.tolerance) {
        result[box].home == true_home
      }
    }
  }

  // Nothing is guessed on a leg whose miles aren't known.
  claim every box in 0..result.size {
    if survey.unplaced_leg(box) is not none {
      result[box].home == survey.boxes[box].mailbox.written_home
    }
  }

  // A bad reading is marked too.
  claim every box in 0..result.size {
    if result[box].status() == :matched { has_sound_reading(survey, box) }
  }

  // A box with no home is offered every one in reach that has its surname, and none of those homes
  // goes unmarked to another box.
  claim every box in 0..result.size {
    every home in 0..survey.homes.size {
      if result[box].home is none and is_family_home(survey, box, home) {
        result[box].choices.has(home)
          and every stop in result { stop.home != home or stop.status() != :matched }
      }
    }
  }

  // On an unplaced leg, those are just the homes on its road that have the box's surname.
  claim every box in 0..result.size {
    every home in 0..survey.homes.size {
      if survey.unplaced_leg(box) is not none {
        result[box].choices.has(home) == is_offered_unplaced(survey, box, home)
      }
    }
  }

  claim every box in 0..result.size {
    every home in 0..survey.homes.size {
      if is_offered_unplaced(survey, box, home) {
        every stop in result { stop.home != home or stop.status() != :matched }
      }
    }
  }

  // Marking every stop would keep those rules, so this says when it may not.
  claim every box in 0..result.size {
    every home in 0..survey.homes.size {
      if pairing.is_clear_case(survey, box, home)
          and survey.is_within_along_route(box, home, survey.tolerance)
          and has_no_close_namesake(survey, box, home)
          and has_sound_reading(survey, box)
          and every other in 0..result.size { not is_offered_unplaced(survey, other, home) } {
        result[box].home == home and result[box].status() == :matched
      }
    }
  }

  home_of = pairing.pair(survey)
  has_box = List.filled_by(survey.homes.size, home => home_of.has(home))
  choices = List.filled_by(home_of.size, box => {
    if home_of[box] is not none { return List<Size>() }
    leg = survey.unplaced_leg(box) else return choices_for(survey, box, has_box)
    choices_along(survey, box, survey.route.legs[leg])
  })

  List.filled_by(home_of.size, box => Stop {
    mailbox: survey.boxes[box].mailbox,
    home: home_of[box],
    choices: choices[box],
    doubts: doubts_about(survey, box, home_of[box], choices, has_box),
  })
}

// The harm of an unplaced leg would be an address that rests on miles that nobody knows. This
// starts from the turns and the book, and so doesn't depend on how a box's leg is found.
pub proof fn no_address_without_miles(
  driven: Route,
  boxes: [Mailbox],
  homes: [Home],
  numbering: Numbering,
  tolerance: Tolerance,
  box: Size,
) {
  require box < boxes.size and boxes[box].written_home is none
  require every leg in driven.legs {
    leg.span is none or not (leg.odometer_start <= boxes[box].odometer <= leg.odometer_end)
  }

  claim if Survey(driven, boxes, homes, numbering, tolerance) returns laid_out
      and convert(laid_out) returns stops {
    stops[box].home is none
  }
}

// The harm of a route that comes back on itself would be a namesake who's near the box, but far
// along the route. This starts from the turns, and holds for every way that their roads allow.
pub proof fn no_match_beside_a_namesake(
  driven: Route,
  boxes: [Mailbox],
  homes: [Home],
  numbering: Numbering,
  tolerance: Tolerance,
  box: Size,
  rival: Size,
  entrance: Address,
  way: Way,
) {
  require box < boxes.size and rival < homes.size
  require entrance == homes[rival].address or entrance == homes[rival].lane_end

  claim if Survey(driven, boxes, homes, numbering, tolerance) returns laid_out
      and convert(laid_out) returns stops
      and stops[box].status() == :matched
      and stops[box].home is some(home)
      and rival != home
      and laid_out.gap_along_route(box, rival) returns _
      and pairing.is_namesake(laid_out, box, home, rival)
      and driven.locate(boxes[box].odometer) is some(place)
      and ways.length_to(driven, place, way, numbering.spot(entrance)) is some(length) {
    laid_out.gap_along_route(box, home) is some(gap) and length > gap + tolerance
  }

  survey.no_way_is_overlooked(driven, boxes, homes, numbering, tolerance, box, rival, entrance, way)
}

spec fn is_offered_unplaced(survey: Survey, box: Size, home: Size) -> Bool {
  survey.names_match(box, home)
    and survey.boxes[box].mailbox.written_home is none
    and survey.unplaced_leg(box) is some(leg)
    and survey.homes[home].is_along(survey.route.legs[leg])
}

// With no distance to go by, any home on the road that has the box's surname may be its own.
fn choices_along(survey: Survey, box: Size, unplaced_leg: Leg) -> List<Size> {
  claim every home in 0..survey.homes.size {
    result.has(home)
      == (survey.homes[home].is_along(unplaced_leg) and survey.names_match(box, home))
  }

  var homes = List<Size>()
  for home, placed in survey.homes {
    if placed.is_along(unplaced_leg) and survey.likeness(box, home).is_match { homes.push(home) }
  }

  homes
}
