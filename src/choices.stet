// The homes that are offered to the carrier for a box that's left open, on a leg with miles.
import ./pairing
import ./survey { Survey }

// Lists the homes that have the box's surname. If they all have boxes, it adds the others nearby
// that don't, and only as a last resort the strangers' homes that do.
pub fn choices_for(survey: Survey, box: Size, has_box: [Bool]) -> List<Size> {
  claim every home in 0..survey.homes.size {
    if is_family_home(survey, box, home) { result.has(home) }
  }

  claim every home in result {
    if survey.names_match(box, home) { pairing.competes_for(survey, box, home) }
  }

  candidates = survey.candidates(box)
  is_family_free = candidates.any(found => found.likeness.is_match and not has_box[found.home])
  likely = candidates.filter(found => {
    found.likeness.is_match or (not is_family_free and not has_box[found.home])
  })

  if likely.is_empty() { return candidates.map(found => found.home) }

  // A namesake that kept the box from being paired may itself be out of reach.
  var homes = likely.map(found => found.home)
  for home in 0..survey.homes.size {
    gap = survey.gap_by_shortest_way(box, home) else continue
    if gap > survey.reach(:same) + survey.tolerance or homes.has(home) { continue }
    if likely.any(found => pairing.is_close_namesake(survey, box, found.home, found.gap, home)) {
      homes.push(home)
    }
  }

  homes
}

pub spec fn is_family_home(survey: Survey, box: Size, home: Size) -> Bool {
  survey.is_in_reach(box, home) and survey.names_match(box, home)
}
