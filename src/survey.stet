// The boxes and the homes laid out along the route, and which homes each box could belong to.
import ./address { Numbering, Spot }
import ./book { Mailbox }
import ./county { Home }
import ./miles { Miles, Reading }
import ./route { Pass, Place, Route }
import ./surnames { Likeness }

// The place is none if the box's reading isn't on the route.
pub data PlacedBox { mailbox: Mailbox, place: Place? }

// Each box looks at the passes of every home in the county, so the rest of a home is kept out of
// the way, behind a pointer.
pub data PlacedHome { home: Frozen<Home>, passes: List<Pass> }

// How far a corrected reading may be from the truth.
pub type Tolerance = Reading where it > 0

// An odometer shows tenths, so a box's reading and a turn's may each be off by half of one.
pub const default_tolerance: Tolerance = 0.1

// Boxes and homes are referred to by their indexes in these lists.
pub data Survey {
  route: Route,
  boxes: List<PlacedBox>,
  homes: List<PlacedHome>,
  tolerance: Tolerance,
}

pub fn Survey.new(
  take driven: Route,
  boxes: [Mailbox],
  homes: [Home],
  numbering: Numbering = Numbering {},
  tolerance: Tolerance = default_tolerance,
) -> Survey {
  claim result.route == driven and result.tolerance == tolerance

  // Every box and home keeps its index, which is how a written address refers to its home.
  claim result.boxes.size == boxes.size and result.homes.size == homes.size
  claim every index, box in result.boxes {
    box.mailbox == boxes[index] and box.place == driven.locate(boxes[index].odometer)
  }

  claim every index, placed in result.homes { placed.home == homes[index] }

  // A home up a lane is looked for at the lane's end, and any other at its own address.
  claim every placed in result.homes {
    placed.passes == driven.passes(numbering.spot(placed.home.lane_end else placed.home.address))
  }

  // A box that stands at a home is found to be there, whatever else the county says of the home.
  claim every box in 0..boxes.size {
    every index, home in homes {
      result.finds_at(box, index, numbering.spot(home.address))
        and if home.lane_end is some(lane_end) {
          result.finds_at(box, index, numbering.spot(lane_end))
        }
    }
  }

  placed_boxes = boxes.map(mailbox => PlacedBox { mailbox, place: driven.locate(mailbox.odometer) })
  placed_homes = homes.map(home => {
    PlacedHome { home: Frozen.of(home), passes: driven.passes(numbering.spot(home.entrance())) }
  })

  Survey { route: driven, boxes: placed_boxes, homes: placed_homes, tolerance }
}

// A box on the spot's road is never taken to be farther from the home than the county's miles put
// it from the spot.
spec fn Survey.finds_at(self, box: Size, home: Size, spot: Spot) -> Bool {
  if @boxes.get(box)?.place is some(place)
      and @route.legs.get(place.leg)?.road_key == spot.road_key {
    @is_within(box, home, miles.between(place.mile, spot.mile))
  }
}

// The distance by road from a box to the nearest pass of a home. It's none if either is off the
// route.
pub fn Survey.gap(self, box: Size, home: Size) -> Miles? {
  claim (result is none) == (@boxes[box].place is none or @homes[home].passes.is_empty())
  claim if result is some(gap) { gap >= 0 }
  claim if result is some(gap) and @boxes[box].place is some(place) {
    @homes[home].passes.any(pass => pass.gap(place.position) == gap)
      and @homes[home].passes.all(pass => pass.gap(place.position) >= gap)
  }

  place = try @boxes[box].place
  nearest = try @homes[home].passes.min_by(pass => pass.gap(place.position))
  nearest.gap(place.position)
}

// A box is never taken to be farther from a home on its road than the county's miles put it. With
// `Leg.corrected`, a box that stands at its home is no distance from it, whatever the steady drift.
pub proof fn gap_is_at_most_the_miles_between(survey: Survey, box: Size, home: Size, spot: Spot) {
  require box < survey.boxes.size and home < survey.homes.size

  // This is how `Survey.new` lays them out.
  require survey.boxes[box].place == survey.route.locate(survey.boxes[box].mailbox.odometer)
  require survey.homes[home].passes == survey.route.passes(spot)

  claim if survey.gap(box, home) returns found
      and survey.boxes[box].place is some(place)
      and survey.route.legs[place.leg].road_key == spot.road_key {
    found is some(gap) and 0 <= gap <= miles.between(place.mile, spot.mile)
  }
}

pub fn Survey.likeness(self, box: Size, home: Size) -> Likeness {
  @boxes[box].mailbox.surnames.likeness(@homes[home].home.surnames)
}

// At a turnaround both passes are nearest, and a box there isn't across from either side.
pub fn Survey.is_across(self, box: Size, home: Size) -> Bool {
  place = @boxes[box].place else return false
  gap = @gap(box, home) else return false
  side = @boxes[box].mailbox.side
  not @homes[home].passes.any(pass => pass.side == side and pass.gap(place.position) == gap)
}

// A home that's near enough to a box to be its own.
pub data Candidate {
  box: Size,
  home: Size,
  likeness: Likeness,
  gap: Miles,
  cost: Miles,  // the gap, and a penalty if the box is on the wrong side
}

// Lower is better. A surname outweighs any distance that's within reach.
pub fn Candidate.rank(self) -> (Int, Miles) { (Int(@likeness), @cost) }

// A matching surname makes up for a box that stands some way from its home.
pub fn Survey.reach(self, likeness: Likeness) -> Miles {
  if likeness.is_match { @tolerance * 3 } else { @tolerance }
}

pub fn Survey.roadside_penalty(self) -> Miles { @tolerance.div(2, :up) }

pub spec fn Survey.is_within(self, box: Size, home: Size, distance: Miles) -> Bool {
  box < @boxes.size and home < @homes.size and @gap(box, home) is some(gap) and gap <= distance
}

pub spec fn Survey.names_match(self, box: Size, home: Size) -> Bool {
  box < @boxes.size and home < @homes.size and @likeness(box, home) is :same | :alike
}

pub spec fn Survey.is_in_reach(self, box: Size, home: Size) -> Bool {
  @is_within(box, home, if @names_match(box, home) { @tolerance * 3 } else { @tolerance })
}

// The wrong side of the road adds half the tolerance at most, rounded up to a thousandth.
pub spec fn Survey.is_measured(self, candidate: Candidate) -> Bool {
  @is_in_reach(candidate.box, candidate.home)
    and @gap(candidate.box, candidate.home) == candidate.gap
    and @likeness(candidate.box, candidate.home) == candidate.likeness
    and 0 <= (candidate.cost - candidate.gap) * 2 <= @tolerance + 0.001
}

// Returns the best first.
pub fn Survey.candidates(self, box: Size) -> List<Candidate> {
  // They're all the homes within reach of the box, and no others.
  claim every candidate in result { candidate.box == box and @is_measured(candidate) }
  claim every home in 0..@homes.size {
    if @is_in_reach(box, home) {
      any candidate in result { candidate.home == home }
    }
  }

  var found = List<Candidate>()
  for home, placed in @homes {
    gap = @gap(box, home) else continue
    if gap > @reach(:same) { continue }  // This saves comparing names with most of the county.
    likeness = @likeness(box, home)
    if gap > @reach(likeness) { continue }

    // If the carrier never has a home on her right, its box has to be across the road, so the side
    // says nothing against it.
    is_wrong_side = @is_across(box, home) and placed.is_passed_on_the_right()
    cost = if is_wrong_side { gap + @roadside_penalty() } else { gap }
    found.push(Candidate { box, home, likeness, gap, cost })
  }

  found.sorted_by(candidate => candidate.rank())
}

fn PlacedHome.is_passed_on_the_right(self) -> Bool {
  @passes.any(pass => pass.shortfall == 0 and pass.side == :right)
}
