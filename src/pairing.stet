// Decides which home each box belongs to.
//
// The strongest evidence is taken first, so each pairing narrows the choices for weaker ones. It
// doesn't look for the most pairs, since one more pair isn't worth moving a box off its best home.
// Nor does it use the order of the boxes, which in a cluster has nothing to do with their homes.
import ./miles { Miles }
import ./survey { Candidate, Survey }

// Returns the home of each box, or none for a box that's left to the carrier.
pub fn pair(survey: Survey) -> List<Size?> {
  claim result.size == survey.boxes.size
  claim keeps_written_addresses(survey, result)
  claim shares_only_on_evidence(survey, result)
  claim leaves_namesakes_open(survey, result)
  claim passes_over_no_likely_home(survey, result)
  claim chooses_within_reach(survey, result)

  // Leaving every box to the carrier would keep those rules, so this says when it may not.
  claim every box in 0..result.size {
    every home in 0..survey.homes.size {
      if is_clear_case(survey, box, home) { result[box] == home }
    }
  }

  var home_of = survey.boxes.map(box => box.mailbox.written_home)
  var is_decided = home_of.map(home => home is not none)
  is_written = written_homes(survey)

  // A home is spoken for once it has a box, or is one of the choices that are left to the carrier.
  var is_spoken_for = copy is_written
  ranked = strongest_first(survey)
  for at, candidate in ranked {
    // Neither half of a pair can be taken again.
    invariant every box in 0..home_of.size {
      if home_of[box] is some(home) {
        is_decided[box] and (home >= is_spoken_for.size or is_spoken_for[home])
      }
    }

    invariant every home in 0..is_written.size {
      if is_written[home] { is_spoken_for[home] }
    }

    // Nothing that comes before a clear case takes its box or its home.
    invariant every box in 0..home_of.size {
      every home in 0..survey.homes.size {
        if is_clear_case(survey, box, home) and home_of[box] != home {
          not is_decided[box] and not is_spoken_for[home] and any later in at..ranked.size {
            ranked[later].box == box and ranked[later].home == home
          }
        }
      }
    }

    if is_decided[candidate.box] or is_spoken_for[candidate.home] { continue }

    others = rivals(survey, candidate, is_written, is_spoken_for)
    prove if is_clear_case(survey, candidate.box, candidate.home) { others.is_empty() }

    if others.is_empty() { home_of[candidate.box] = candidate.home }
    is_decided[candidate.box] = true
    is_spoken_for[candidate.home] = true
    for home in others { is_spoken_for[home] = true }
  }

  home_of
}

// An address that the carrier wrote beside a box is the one that it gets.
pub spec fn keeps_written_addresses(survey: Survey, home_of: [Size?]) -> Bool {
  home_of.size == survey.boxes.size and every box in 0..home_of.size {
    written = survey.boxes[box].mailbox.written_home
    written is none or home_of[box] == written
  }
}

// Two boxes have one home only if she wrote its address beside both.
pub spec fn shares_only_on_evidence(survey: Survey, home_of: [Size?]) -> Bool {
  home_of.size == survey.boxes.size and every box in 0..home_of.size {
    every other in 0..home_of.size {
      if box != other and home_of[box] is not none and home_of[box] == home_of[other] {
        survey.boxes[box].mailbox.written_home == home_of[box]
      }
    }
  }
}

// Where the program chose the home, distance separates it from every namesake that isn't written.
pub spec fn leaves_namesakes_open(survey: Survey, home_of: [Size?]) -> Bool {
  home_of.size == survey.boxes.size and every box in 0..home_of.size {
    if survey.boxes[box].mailbox.written_home is none and home_of[box] is some(home) {
      has_no_unwritten_close_namesake(survey, box, home)
    }
  }
}

// Distance separates a home from all of its namesakes. A `matched` stop needs this.
pub spec fn has_no_close_namesake(survey: Survey, box: Size, home: Size) -> Bool {
  has_gap(survey, box, home)
    and every other in 0..survey.homes.size { not is_inseparable(survey, box, home, other) }
}

// The same, but for namesakes that the carrier has written beside a box. That's enough for the home
// to be chosen, with a mark.
spec fn has_no_unwritten_close_namesake(survey: Survey, box: Size, home: Size) -> Bool {
  has_gap(survey, box, home) and every other in 0..survey.homes.size {
    not is_inseparable(survey, box, home, other) or is_written_in_book(survey, other)
  }
}

spec fn has_gap(survey: Survey, box: Size, home: Size) -> Bool {
  box < survey.boxes.size
    and home < survey.homes.size
    and survey.gap_along_route(box, home) is not none
}

// The other home is a namesake, and by the shortest way it's at most the tolerance farther from the
// box than this home is along the route.
spec fn is_inseparable(survey: Survey, box: Size, home: Size, other: Size) -> Bool {
  other != home
    and survey.gap_along_route(box, home) is some(gap)
    and survey.is_within_by_shortest_way(box, other, gap + survey.tolerance)
    and is_namesake(survey, box, home, other)
}

pub spec fn is_namesake(survey: Survey, box: Size, home: Size, other: Size) -> Bool {
  survey.homes[other].home.surnames.likeness(survey.homes[home].home.surnames) is :same | :alike
    or survey.names_match(box, other)
}

pub spec fn is_written_in_book(survey: Survey, home: Size) -> Bool {
  any box in survey.boxes { box.mailbox.written_home == home }
}

// The harm that the rule is there to prevent. If a box stands within the tolerance of its true
// home, and the two surnames are at least alike, its mail never goes to a neighbor on the program's
// say.
pub spec fn passes_over_no_likely_home(survey: Survey, home_of: [Size?]) -> Bool {
  home_of.size == survey.boxes.size and every box in 0..home_of.size {
    every true_home in 0..survey.homes.size {
      if survey.boxes[box].mailbox.written_home is none
          and home_of[box] is some(home)
          and not is_written_in_book(survey, true_home)
          and survey.names_match(box, true_home)
          and survey.is_within_by_shortest_way(box, true_home, survey.tolerance) {
        home == true_home
      }
    }
  }
}

// The program only chooses a home that's within reach, and a stranger's only as a last resort.
pub spec fn chooses_within_reach(survey: Survey, home_of: [Size?]) -> Bool {
  home_of.size == survey.boxes.size and every box in 0..home_of.size {
    if survey.boxes[box].mailbox.written_home is none and home_of[box] is some(home) {
      is_eligible(survey, box, home)
    }
  }
}

// A box with a matching surname in reach may only be given such a home.
spec fn is_eligible(survey: Survey, box: Size, home: Size) -> Bool {
  survey.is_in_reach(box, home) and every other in 0..survey.homes.size {
    if survey.is_in_reach(box, other) and survey.names_match(box, other) {
      survey.names_match(box, home)
    }
  }
}

// A box and a home within its reach have the same surname, the carrier has written nothing about
// either, and neither has a competitor.
pub spec fn is_clear_case(survey: Survey, box: Size, home: Size) -> Bool {
  survey.is_in_reach(box, home)
    and survey.likeness(box, home) == :same
    and survey.boxes[box].mailbox.written_home is none
    and not is_written_in_book(survey, home)
    and has_no_unwritten_close_namesake(survey, box, home)
    and every other in 0..survey.boxes.size {
      other == box or not competes_for(survey, other, home)
    }
}

// Whether a box might take a home or hold it open. That starts from a home in the box's reach, and
// takes in namesakes up to one tolerance farther, by the shortest way.
pub spec fn competes_for(survey: Survey, box: Size, home: Size) -> Bool {
  // A stranger's home is in reach within one tolerance, so a home with the box's own surname can
  // be its close namesake within two.
  if survey.names_match(box, home)
      and survey.is_within_by_shortest_way(box, home, survey.tolerance * 2) {
    return true
  }

  // A home with the box's surname is in reach within three tolerances, so its close namesakes are
  // within four.
  survey.is_within_by_shortest_way(box, home, survey.tolerance * 4)
    and any near in 0..survey.homes.size {
      survey.is_in_reach(box, near)
        and survey.names_match(box, near)
        and is_namesake(survey, box, near, home)
    }
}

// Says of each home whether the carrier wrote its address beside a box.
fn written_homes(survey: Survey) -> List<Bool> {
  claim result.size == survey.homes.size
  claim every home in 0..result.size { result[home] == is_written_in_book(survey, home) }

  List.filled_by(survey.homes.size, home => {
    survey.boxes.any(box => box.mailbox.written_home == home)
  })
}

// A box with a surname that matches a home nearby is never eligible for a stranger's. If it loses
// that home, it's more likely to be the family's second box.
fn strongest_first(survey: Survey) -> List<Candidate> {
  claim every candidate in result {
    survey.is_measured(candidate) and is_eligible(survey, candidate.box, candidate.home)
  }

  // Every home in reach with the box's own surname is listed, ahead of the rest and nearest first.
  claim every box in 0..survey.boxes.size {
    every home in 0..survey.homes.size {
      if survey.is_in_reach(box, home) and survey.likeness(box, home) == :same {
        any candidate in result { candidate.box == box and candidate.home == home }
      }
    }
  }

  claim every later in 0..result.size {
    every earlier in 0..later {
      if result[later].likeness == :same {
        result[earlier].likeness == :same and result[earlier].cost <= result[later].cost
      }
    }
  }

  var eligible = List<Candidate>()
  for box in 0..survey.boxes.size {
    found = survey.candidates(box)
    has_match = found.any(candidate => candidate.likeness.is_match)
    eligible.append(found.filter(candidate => candidate.likeness.is_match == has_match))
  }

  eligible.sorted_by(candidate => candidate.rank())
}

// Returns the other homes that the evidence can't rule out in favor of the best one.
fn rivals(
  survey: Survey,
  best: Candidate,
  is_written: [Bool],
  is_spoken_for: [Bool],
) -> List<Size> {
  proved require survey.is_measured(best) and is_written.size == survey.homes.size
  proved require is_spoken_for.size == survey.homes.size
  proved require every home in 0..is_written.size {
    is_written[home] == is_written_in_book(survey, home)
      and (is_spoken_for[home] or not is_written[home])
  }

  claim if result.is_empty() { has_no_unwritten_close_namesake(survey, best.box, best.home) }

  // A home with the box's own surname has no rivals but its close namesakes.
  claim if best.likeness == :same { are_close_namesakes(survey, best, result) }

  var found = List<Size>()
  for home in 0..survey.homes.size {
    // Only the carrier's word rules out a namesake. One of our own pairings might be wrong.
    if not is_written[home] and is_close_namesake(survey, best.box, best.home, best.gap, home) {
      found.push(home)
    }
  }

  for other in survey.candidates(best.box) {
    is_tied = other.likeness == best.likeness and other.cost < best.cost + survey.roadside_penalty()
    if other.home != best.home and not is_spoken_for[other.home] and is_tied {
      found.push(other.home)
    }
  }

  found
}

// Whether another home's surname matches this one's or the box's, and distance can't separate the
// two. The roadside has no say, since either home's box may be across the road. The gap is this
// home's along the route, which a caller finds once for all the others.
pub fn is_close_namesake(survey: Survey, box: Size, home: Size, gap: Miles, other: Size) -> Bool {
  claim if survey.gap_along_route(box, home) == gap {
    result
      == (other != home
        and survey.is_within_by_shortest_way(box, other, gap + survey.tolerance)
        and is_namesake(survey, box, home, other))
  }

  other_gap = survey.gap_by_shortest_way(box, other) else return false
  if other == home or other_gap > gap + survey.tolerance { return false }

  names = survey.homes[other].home.surnames
  names.likeness(survey.homes[home].home.surnames).is_match or survey.likeness(box, other).is_match
}

spec fn are_close_namesakes(survey: Survey, best: Candidate, homes: [Size]) -> Bool {
  every home in homes {
    home != best.home
      and survey.is_within_by_shortest_way(best.box, home, best.gap + survey.tolerance)
      and is_namesake(survey, best.box, best.home, home)
      and not is_written_in_book(survey, home)
  }
}
