// Works out the county's miles for the legs that the carrier left blank.
//
// Each leg is placed from its own landmarks alone. So writing in one leg's miles, as she does by
// giving back what --miles printed, changes nothing about the others.
import ./address { Numbering }
import ./book { Mailbox }
import ./county { Home }
import ./landmarks { Landmark }
import ./miles { Miles, Reading }
import ./route { Leg, Route, Span }
import ./survey { Tolerance }

// Miles for a leg, and how well its landmarks agree with them.
pub data Proposal {
  span: Span,
  fit_count: Size,
  landmark_count: Size,
  distance: Miles,  // the total from those that fit to their homes
}

// The route with what could be filled in, and for each leg the proposal that filled it, if one did.
pub data Placing { route: Route, proposals: List<Proposal?> }

pub fn place(
  written: Route,
  boxes: [Mailbox],
  homes: [Home],
  numbering: Numbering,
  tolerance: Tolerance,
) -> Placing {
  claim fills_only_blanks(written, result.route)

  // A blank leg is only given miles that its own landmarks support, and its tally is true.
  claim result.proposals.size == written.legs.size
  claim every index, leg in written.legs {
    if result.proposals[index] is some(proposal) {
      leg.span is none
        and result.route.legs[index].span == proposal.span
        and is_supported(proposal, leg, landmarks.along(leg, boxes, homes, numbering), tolerance)
    } else {
      result.route.legs[index] == leg
    }
  }

  proposals = written.legs.map(leg => work_out(leg, boxes, homes, numbering, tolerance))
  legs = List.filled_by(proposals.size, index => {
    leg = written.legs[index]
    Leg { ..leg, span: proposals[index]?.span else leg.span }
  })

  Placing { route: Route { legs }, proposals }
}

// Every leg keeps its road, its readings and any miles that she wrote.
pub spec fn fills_only_blanks(written: Route, filled: Route) -> Bool {
  filled.legs.size == written.legs.size and every index, leg in written.legs {
    span = if leg.span is none { filled.legs[index].span } else { leg.span }
    filled.legs[index] == Leg { ..leg, span }
  }
}

// The miles agree with the odometer, and more than half of the landmarks fit them, including three,
// or two that are written.
spec fn is_supported(
  proposal: Proposal,
  leg: Leg,
  marks: [Landmark],
  tolerance: Tolerance,
) -> Bool {
  span = proposal.span
  by_county = miles.between(span.from_mile, span.to_mile)
  by_odometer = leg.odometer_end - leg.odometer_start
  (miles.between(by_county, by_odometer) - 0.2) * 10 <= by_county
    and proposal.landmark_count == marks.size
    and proposal.fit_count == marks.count(mark => fits(mark, leg, span, tolerance))
    and proposal.fit_count * 2 > marks.size
    and (proposal.fit_count >= 3
      or marks.count(mark => mark.is_written and fits(mark, leg, span, tolerance)) >= 2)
}

spec fn fits(mark: Landmark, leg: Leg, span: Span, tolerance: Tolerance) -> Bool {
  if not (leg.odometer_start <= mark.odometer <= leg.odometer_end) { return false }

  along = Leg { ..leg, span }.corrected(mark.odometer)
  mile = if span.from_mile < span.to_mile { span.from_mile + along } else { span.from_mile - along }
  miles.between(mile, mark.mile) <= tolerance
}

// A route that's been filled in comes back as it is, so it gives the same list.
pub proof fn placing_again_changes_nothing(
  written: Route,
  boxes: [Mailbox],
  homes: [Home],
  numbering: Numbering,
  tolerance: Tolerance,
) {
  claim if place(written, boxes, homes, numbering, tolerance) returns once
      and place(once.route, boxes, homes, numbering, tolerance) returns twice {
    twice.route == once.route
  }
}

fn work_out(
  leg: Leg,
  boxes: [Mailbox],
  homes: [Home],
  numbering: Numbering,
  tolerance: Tolerance,
) -> Proposal? {
  if leg.span is not none { return none }
  best_proposal(leg, landmarks.along(leg, boxes, homes, numbering), tolerance)
}

// Of two that are equally good, the one from the earlier boxes is kept.
fn best_proposal(leg: Leg, marks: [Landmark], tolerance: Tolerance) -> Proposal? {
  claim if result is some(proposal) { is_supported(proposal, leg, marks, tolerance) }

  var best: Proposal? = none, tried = Set<Span>()
  for at, first in marks {
    for second in marks[at + 1..] {
      if (second.odometer - first.odometer).abs() < tolerance * 3 { continue }
      span = span_through(leg, first, second) else continue
      if not tried.add(span) { continue }  // On a crowded leg, most pairs repeat another's miles.

      proposal = weigh(leg, span, marks, tolerance) else continue
      if best is some(rival) and rival.rank() <= proposal.rank() { continue }
      best = proposal
    }
  }

  best
}

// Lower is better.
fn Proposal.rank(self) -> (Int, Miles) { (-@fit_count, @distance) }

// Returns none if she couldn't have written these miles.
fn span_through(leg: Leg, first: Landmark, second: Landmark) -> Span? {
  from_mile = try Reading.of(mile_at(leg.odometer_start, first, second))
  to_mile = try Reading.of(mile_at(leg.odometer_end, first, second))
  if from_mile == to_mile { none } else { Span { from_mile, to_mile } }
}

// The mile of a reading, at the steady rate that puts both landmarks at their homes.
fn mile_at(odometer: Reading, first: Landmark, second: Landmark) -> Miles {
  weighted = first.mile.units * (second.odometer - odometer).units
    + second.mile.units * (odometer - first.odometer).units
  mile = Miles.units(weighted).mul_div(1, (second.odometer - first.odometer).units, :half_up)
    else panic("the landmarks are read apart")
  max(mile, 0)
}

// Returns none if the miles disagree with the odometer, or too few landmarks fit them.
fn weigh(leg: Leg, span: Span, marks: [Landmark], tolerance: Tolerance) -> Proposal? {
  claim if result is some(proposal) { is_supported(proposal, leg, marks, tolerance) }

  proposed = Leg { ..leg, span }
  if not proposed.is_plausible() { return none }

  var fit_count = 0, written_count = 0, distance: Miles = 0
  for mark in marks {
    gap = (span.mile_after(proposed.corrected(mark.odometer)) - mark.mile).abs()
    if gap > tolerance { continue }
    fit_count += 1
    if mark.is_written { written_count += 1 }
    distance += gap
  }

  if fit_count * 2 <= marks.size or (fit_count < 3 and written_count < 2) { return none }
  Proposal { span, fit_count, landmark_count: marks.size, distance }
}
