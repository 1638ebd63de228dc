// The boxes and the homes laid out along the route, and which homes each box could belong to.
//
// There are two distances from a box to a home. The gap along the route is the one that a home is
// chosen by. The gap by the shortest way is never longer, and is only for a namesake, who may be
// around a corner that the route comes back to much later.
import ./address { Address, Numbering }
import ./book { Mailbox }
import ./county { Home }
import ./miles { Miles, Reading }
import ./readings { Readings }
import ./route { Corner, Leg, Pass, Place, Route }
import ./surnames { Likeness }
import ./ways { RoadMap, Way }

pub data PlacedBox {
  mailbox: Mailbox,
  place: Place?,          // none if its reading isn't on a leg with miles
  to_turns: List<Miles>,  // the shortest way from its place, if it has one, to each turn
}

// Each box looks at every home in the county, so this is kept as small as two pointers.
pub data PlacedHome {
  home: Frozen<Home>,
  site: Frozen<Site>?,  // none if neither of its places is on one of the route's roads
}

// Where a home stands in relation to the route.
pub data Site {
  at_address: List<Pass>,
  at_lane_end: List<Pass>,  // empty if it has no lane
  corners: List<Corner>,    // those of both places
}

// How far a corrected reading may be from the truth.
pub type Tolerance = Reading where it > 0

// An odometer shows tenths, so a box's reading and a turn's may each be off by half of one.
pub const default_tolerance: Tolerance = 0.1

// Boxes and homes are referred to by their indexes in these lists.
pub data Survey {
  route: Route,
  boxes: List<PlacedBox>,
  odometers: Readings,  // those of the boxes
  homes: List<PlacedHome>,
  tolerance: Tolerance,
}
  where odometers.size == boxes.size,
    every index, box in boxes { odometers[index] == box.mailbox.odometer },
    every box in boxes {
      if box.place is some(place) {
        place.leg < route.legs.size and route.legs[place.leg].span is not none
      }
    }

pub fn Survey.new(
  take driven: Route,
  boxes: [Mailbox],
  homes: [Home],
  numbering: Numbering = Numbering {},
  tolerance: Tolerance = default_tolerance,
) -> Survey {
  claim result.route == driven and result.tolerance == tolerance

  // Every box and home keeps its index, which is how a written address refers to its home.
  claim result.boxes.size == boxes.size and result.homes.size == homes.size
  claim every index, box in result.boxes {
    box.mailbox == boxes[index] and box.place == driven.locate(boxes[index].odometer)
  }

  claim every box in result.boxes {
    if box.place is some(place) { ways.are_shortest(driven, place, box.to_turns) }
  }

  claim every index, placed in result.homes { placed.home == homes[index] }

  // A home is looked for at its own address, at its lane's end if it has one, and nowhere else.
  claim every placed in result.homes {
    placed.at_address() == driven.passes(numbering.spot(placed.home.address))
      and if placed.home.lane_end is some(lane_end) {
        placed.at_lane_end() == driven.passes(numbering.spot(lane_end))
      } else {
        placed.at_lane_end().is_empty()
      }
  }

  // It has the corners of both places, and no others.
  claim every placed in result.homes {
    every corner: Corner {
      placed.corners().has(corner)
        == (driven.is_corner(corner, numbering.spot(placed.home.address))
          or (placed.home.lane_end is some(lane_end)
            and driven.is_corner(corner, numbering.spot(lane_end))))
    }
  }

  // It's along a leg just when one of those places is on the leg's road.
  claim every placed in result.homes {
    every leg in driven.legs {
      placed.is_along(leg)
        == (placed.home.address.road_key == leg.road_key
          or (placed.home.lane_end is some(lane_end) and lane_end.road_key == leg.road_key))
    }
  }

  roads = RoadMap(driven)
  placed_boxes = boxes.map(mailbox => PlacedBox(mailbox, driven, roads))
  placed_homes = homes.map(home => PlacedHome(home, driven, numbering))
  odometers = book.readings_of(boxes)
  Survey { route: driven, boxes: placed_boxes, odometers, homes: placed_homes, tolerance }
}

fn PlacedBox.new(mailbox: Mailbox, driven: Route, roads: RoadMap) -> PlacedBox {
  place = driven.locate(mailbox.odometer)
    else return PlacedBox { mailbox, place: none, to_turns: [] }
  PlacedBox { mailbox, place, to_turns: roads.to_turns(place) }
}

fn PlacedHome.new(home: Home, driven: Route, numbering: Numbering) -> PlacedHome {
  if not driven.legs.any(leg => home.is_on(leg.road_key)) {
    return PlacedHome { home: Frozen.of(home), site: none }
  }

  own = numbering.spot(home.address)
  var site = Site { at_address: driven.passes(own), at_lane_end: [], corners: driven.corners(own) }
  if home.lane_end is some(lane_end) {
    site.at_lane_end = driven.passes(numbering.spot(lane_end))
    site.corners.append(driven.corners(numbering.spot(lane_end)))
  }

  PlacedHome { home: Frozen.of(home), site: Frozen.of(site) }
}

// Whether either of a home's places is on a leg's road. Asking for a site first saves comparing
// roads with most of the county.
pub fn PlacedHome.is_along(self, leg: Leg) -> Bool {
  @site is not none and @home.is_on(leg.road_key)
}

// Whether a leg with miles drives right by either of a home's places.
pub fn PlacedHome.is_driven_by(self) -> Bool {
  @at_address().any(pass => pass.shortfall == 0) or @at_lane_end().any(pass => pass.shortfall == 0)
}

fn PlacedHome.at_address(self) -> [Pass] {
  site = @site else return []
  site.at_address
}

fn PlacedHome.at_lane_end(self) -> [Pass] {
  site = @site else return []
  site.at_lane_end
}

spec fn PlacedHome.passes(self) -> [Pass] { @at_address() + @at_lane_end() }

spec fn PlacedHome.corners(self) -> [Corner] {
  site = @site else return []
  site.corners
}

// The distance from a box to the nearest pass of a home, as the route goes. It's none if either is
// off the legs that have miles.
pub fn Survey.gap_along_route(self, box: Size, home: Size) -> Miles? {
  claim (result is none) == (@boxes[box].place is none or @homes[home].passes().is_empty())
  claim if result is some(gap) { gap >= 0 }
  claim if result is some(gap) and @boxes[box].place is some(place) {
    @homes[home].passes().any(pass => pass.gap(place.position) == gap)
      and @homes[home].passes().all(pass => pass.gap(place.position) >= gap)
  }

  place = try @boxes[box].place
  site = try @homes[home].site
  to_address = nearest_gap(site.at_address, place)
  to_lane_end = nearest_gap(site.at_lane_end, place) else return to_address
  min(to_lane_end, to_address else to_lane_end)
}

fn nearest_gap(passes: [Pass], place: Place) -> Miles? {
  claim (result is none) == passes.is_empty()
  claim if result is some(gap) {
    passes.any(pass => pass.gap(place.position) == gap)
      and passes.all(pass => pass.gap(place.position) >= gap)
  }

  var least = (try passes.first()).gap(place.position)
  for pass in passes[1..] { least = min(least, pass.gap(place.position)) }
  least
}

// A box is never taken to be farther from a home than the county's miles put it from the home's
// address or its lane's end, whichever is on its road. With `Leg.corrected`, a box that stands at
// either is no distance from the home, whatever the steady drift.
pub proof fn gap_is_at_most_the_miles_between(
  driven: Route,
  boxes: [Mailbox],
  homes: [Home],
  numbering: Numbering,
  tolerance: Tolerance,
  box: Size,
  home: Size,
  entrance: Address,
) {
  require box < boxes.size and home < homes.size
  require entrance == homes[home].address or entrance == homes[home].lane_end

  claim if Survey(driven, boxes, homes, numbering, tolerance) returns survey
      and survey.gap_along_route(box, home) returns found
      and driven.locate(boxes[box].odometer) is some(place)
      and driven.legs[place.leg].road_key == entrance.road_key {
    found is some(gap) and 0 <= gap <= miles.between(place.mile, numbering.spot(entrance).mile)
  }
}

// Whatever way there is from a box to a home's address or its lane's end, the home is taken to be
// at least that near, as a rival.
pub proof fn no_way_is_overlooked(
  driven: Route,
  boxes: [Mailbox],
  homes: [Home],
  numbering: Numbering,
  tolerance: Tolerance,
  box: Size,
  home: Size,
  entrance: Address,
  way: Way,
) {
  require box < boxes.size and home < homes.size
  require entrance == homes[home].address or entrance == homes[home].lane_end

  claim if Survey(driven, boxes, homes, numbering, tolerance) returns survey
      and survey.gap_along_route(box, home) returns _
      and driven.locate(boxes[box].odometer) is some(place)
      and ways.length_to(driven, place, way, numbering.spot(entrance)) is some(length) {
    survey.is_within_by_shortest_way(box, home, length)
  }

  gap_is_at_most_the_miles_between(driven, boxes, homes, numbering, tolerance, box, home, entrance)
  if way.ends.last() is some(end) {
    spot = numbering.spot(entrance)
    corner = Corner { end, distance: miles.between(driven.mile_at(end) else spot.mile, spot.mile) }
    prove if Survey(driven, boxes, homes, numbering, tolerance) returns survey
        and driven.is_corner(corner, spot) {
      survey.homes[home].corners().has(corner)
    }
  }
}

// The shortest way either stays on the box's road, which the gap along the route covers, or goes to
// a turn on the home's road and along that. Those turns are the home's corners.
pub fn Survey.gap_by_shortest_way(self, box: Size, home: Size) -> Miles? {
  claim every distance: Miles {
    @is_within_by_shortest_way(box, home, distance) == (result is some(least) and least <= distance)
  }

  site = try @homes[home].site
  if @boxes[box].place is none { return none }
  var least = @gap_along_route(box, home)
  for corner in site.corners {
    by_corner = @boxes[box].to_turns[corner.end.turn] + corner.distance
    least = min(by_corner, least else by_corner)
  }

  least
}

pub fn Survey.likeness(self, box: Size, home: Size) -> Likeness {
  @boxes[box].mailbox.surnames.likeness(@homes[home].home.surnames)
}

// Whether a box is taken to stand at the end of a home's lane. It is unless the home's own address
// is measured, and is the nearer.
pub fn Survey.is_at_lane_end(self, box: Size, home: Size) -> Bool {
  claim if result { @homes[home].home.lane_end is not none }

  if @homes[home].home.lane_end is none { return false }
  place = @boxes[box].place else return true
  gap = @gap_along_route(box, home) else return true
  nearest_gap(@homes[home].at_lane_end(), place) == gap
}

// The passes of whichever of a home's two places the box is measured to.
fn Survey.nearer_passes(self, box: Size, home: Size) -> [Pass] {
  if @is_at_lane_end(box, home) { @homes[home].at_lane_end() } else { @homes[home].at_address() }
}

// At a turnaround both passes are nearest, and a box there isn't across from either side.
pub fn Survey.is_across(self, box: Size, home: Size) -> Bool {
  place = @boxes[box].place else return false
  gap = @gap_along_route(box, home) else return false
  side = @boxes[box].mailbox.side
  not @nearer_passes(box, home).any(pass => pass.side == side and pass.gap(place.position) == gap)
}

// A home that's near enough to a box to be its own.
pub data Candidate {
  box: Size,
  home: Size,
  likeness: Likeness,
  gap: Miles,   // along the route
  cost: Miles,  // the gap, and a penalty if the box is on the wrong side
}

// Lower is better. A surname outweighs any distance that's within reach.
pub fn Candidate.rank(self) -> (Int, Miles) { (Int(@likeness), @cost) }

// A matching surname makes up for a box that stands some way from its home.
pub fn Survey.reach(self, likeness: Likeness) -> Miles {
  if likeness.is_match { @tolerance * 3 } else { @tolerance }
}

pub fn Survey.roadside_penalty(self) -> Miles { @tolerance.div(2, :up) }

pub spec fn Survey.is_within_along_route(self, box: Size, home: Size, distance: Miles) -> Bool {
  box < @boxes.size
    and home < @homes.size
    and @gap_along_route(box, home) is some(gap)
    and gap <= distance
}

pub spec fn Survey.is_within_by_shortest_way(self, box: Size, home: Size, distance: Miles) -> Bool {
  if box >= @boxes.size or home >= @homes.size or @boxes[box].place is none { return false }

  @is_within_along_route(box, home, distance) or any corner in @homes[home].corners() {
    @boxes[box].to_turns.get(corner.end.turn) is some(to_turn)
      and to_turn + corner.distance <= distance
  }
}

pub spec fn Survey.names_match(self, box: Size, home: Size) -> Bool {
  box < @boxes.size and home < @homes.size and @likeness(box, home) is :same | :alike
}

pub spec fn Survey.is_in_reach(self, box: Size, home: Size) -> Bool {
  reach = if @names_match(box, home) { @tolerance * 3 } else { @tolerance }
  @is_within_along_route(box, home, reach)
}

// The wrong side of the road adds half the tolerance at most, rounded up to a thousandth.
pub spec fn Survey.is_measured(self, candidate: Candidate) -> Bool {
  @is_in_reach(candidate.box, candidate.home)
    and @gap_along_route(candidate.box, candidate.home) == candidate.gap
    and @likeness(candidate.box, candidate.home) == candidate.likeness
    and 0 <= (candidate.cost - candidate.gap) * 2 <= @tolerance + 0.001
}

// Returns the best first.
pub fn Survey.candidates(self, box: Size) -> List<Candidate> {
  // They're all the homes within reach of the box, and no others.
  claim every candidate in result { candidate.box == box and @is_measured(candidate) }
  claim every home in 0..@homes.size {
    if @is_in_reach(box, home) {
      any candidate in result { candidate.home == home }
    }
  }

  var found = List<Candidate>()
  for home in 0..@homes.size {
    gap = @gap_along_route(box, home) else continue
    if gap > @reach(:same) { continue }  // This saves comparing names with most of the county.
    likeness = @likeness(box, home)
    if gap > @reach(likeness) { continue }

    // If the carrier never has a home on her right, its box has to be across the road, so the side
    // says nothing against it.
    is_wrong_side = @is_across(box, home) and @is_passed_on_the_right(box, home)
    cost = if is_wrong_side { gap + @roadside_penalty() } else { gap }
    found.push(Candidate { box, home, likeness, gap, cost })
  }

  found.sorted_by(candidate => candidate.rank())
}

fn Survey.is_passed_on_the_right(self, box: Size, home: Size) -> Bool {
  @nearer_passes(box, home).any(pass => pass.shortfall == 0 and pass.side == :right)
}
