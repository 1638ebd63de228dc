// Makes the conversion list, which has a stop for each box.
part proofs/conversion

import ./address { Address, Numbering }
import ./book { Mailbox }
import ./choices { choices_for, is_family_home }
import ./county { Home }
import ./doubts { doubts_about, has_sound_reading, is_beyond_doubt }
import ./pairing { has_no_close_namesake }
import ./route { Route }
import ./stops { Stop }
import ./survey { Survey, Tolerance }
import ./unplaced
import ./ways { Way }

pub fn convert(survey: Survey) -> List<Stop> {
  // Every box is listed once, in the book's order, with the home that it was paired with.
  claim result.size == survey.boxes.size
  claim every box in 0..result.size {
    result[box].mailbox == survey.boxes[box].mailbox
      and result[box].home == pairing.pair(survey)[box]
  }

  claim marks_every_guess(survey, result)
  claim marks_close_namesakes(survey, result)
  claim never_matches_past_a_likely_home(survey, result)
  claim marks_bad_readings(survey, result)
  claim offers_family_homes(survey, result)

  claim unplaced.guesses_nothing(survey, result)
  claim unplaced.offers_just_family_homes(survey, result)
  claim unplaced.matches_no_offered_home(survey, result)

  // Marking every stop would keep those rules, so this says when it may not.
  claim matches_clear_cases(survey, result)

  home_of = pairing.pair(survey)
  has_box = List.filled_by(survey.homes.size, home => home_of.has(home))
  choices = List.filled_by(home_of.size, box => {
    if home_of[box] is not none { return List<Size>() }
    leg = unplaced.leg_of(survey, box) else return choices_for(survey, box, has_box)
    unplaced.choices_for(survey, box, leg)
  })

  List.filled_by(home_of.size, box => Stop {
    mailbox: survey.boxes[box].mailbox,
    home: home_of[box],
    choices: choices[box],
    doubts: doubts_about(survey, box, home_of[box], choices, has_box),
  })
}
