// Decides which home each box belongs to.
//
// The strongest evidence is taken first, so each pairing narrows the choices for weaker ones. It
// doesn't look for the most pairs, since one more pair isn't worth moving a box off its best home.
// Nor does it use the order of the boxes, which in a cluster has nothing to do with their homes.
import ./survey { Candidate, Survey }

// Returns the home of each box, or none for a box that's left to the carrier.
pub fn pair(survey: Survey) -> List<Size?> {
  var home_of = survey.boxes.map(box => box.mailbox.written_home)
  var is_decided = home_of.map(home => home is not none)
  is_written = written_homes(survey)

  // A home is spoken for once it has a box, or is one of the choices that are left to the carrier.
  var is_spoken_for = copy is_written
  for candidate in strongest_first(survey) {
    if is_decided[candidate.box] or is_spoken_for[candidate.home] { continue }

    others = rivals(survey, candidate, is_written, is_spoken_for)
    if others.is_empty() { home_of[candidate.box] = candidate.home }
    is_decided[candidate.box] = true
    is_spoken_for[candidate.home] = true
    for home in others { is_spoken_for[home] = true }
  }

  home_of
}

// Says of each home whether the carrier wrote its address beside a box.
fn written_homes(survey: Survey) -> List<Bool> {
  List.filled_by(survey.homes.size, home => {
    survey.boxes.any(box => box.mailbox.written_home == home)
  })
}

// A box with a surname that matches a home nearby is never offered a stranger's. If it loses that
// home, it's more likely to be the family's second box.
fn strongest_first(survey: Survey) -> List<Candidate> {
  var offered = List<Candidate>()
  for box in 0..survey.boxes.size {
    found = survey.candidates(box)
    has_match = found.any(candidate => candidate.likeness.is_match)
    offered.append(found.filter(candidate => candidate.likeness.is_match == has_match))
  }

  offered.sorted_by(candidate => candidate.rank())
}

// Returns the other homes that the evidence can't rule out in favor of the best one.
fn rivals(
  survey: Survey,
  best: Candidate,
  is_written: [Bool],
  is_spoken_for: [Bool],
) -> List<Size> {
  var found = List<Size>()
  for home in 0..survey.homes.size {
    // Only the carrier's word rules out a namesake. One of our own pairings might be wrong.
    if home != best.home and not is_written[home] and is_close_namesake(survey, best, home) {
      found.push(home)
    }
  }

  for other in survey.candidates(best.box) {
    is_tied = other.likeness == best.likeness and other.cost < best.cost + survey.roadside_penalty()
    if other.home != best.home and not is_spoken_for[other.home] and is_tied {
      found.push(other.home)
    }
  }

  found
}

// Whether another home has the surname of the best one or of the box, and distance can't separate
// the two. The roadside has no say, since either home's box may be across the road.
pub fn is_close_namesake(survey: Survey, best: Candidate, other: Size) -> Bool {
  gap = survey.gap(best.box, other) else return false
  if gap > best.gap + survey.tolerance { return false }

  names = survey.homes[other].home.surnames
  names.shares_one_with(survey.homes[best.home].home.surnames)
    or survey.likeness(best.box, other).is_match
}
