// Finds the shortest way from a box to each of the route's turns.
//
// A way goes along the road of any leg with miles, in either direction and beyond what's driven. It
// may change roads at any turn, and may cross an unplaced leg from end to end.
part proofs/ways

import ./address { Spot }
import ./miles { Miles, Reading }
import ./route { End, Place, Route }

// A way from a place, as the legs' ends that it goes by.
pub spec data Way { ends: [End] }

// Returns none if the roads don't go that way.
pub spec fn length_of(driven: Route, place: Place, ends: [End]) -> Miles? {
  last = try ends.last()
  before = ends[..ends.size - 1]
  previous = before.last() else return first_step(driven, place, last)
  (try length_of(driven, place, before)) + (try step(driven, previous, last))
}

// The length of a way that goes on along one road to a spot, or none if it can't. A spot on an
// unplaced leg's road stands at both ends of that leg.
pub spec fn length_to(driven: Route, place: Place, way: Way, spot: Spot) -> Miles? {
  leg = try driven.legs.get(way.ends.last()?.leg else place.leg)
  if leg.road_key != spot.road_key { return none }

  last = way.ends.last() else return miles.between(place.mile, spot.mile)
  (try length_of(driven, place, way.ends))
    + miles.between(driven.mile_at(last) else spot.mile, spot.mile)
}

spec fn first_step(driven: Route, place: Place, end: End) -> Miles? {
  if not are_joined(driven, place.leg, end.leg) { return none }
  miles.between(place.mile, mark(driven, end))
}

spec fn step(driven: Route, from: End, to: End) -> Miles? {
  if from.leg >= driven.legs.size or to.leg >= driven.legs.size { return none }
  if from.turn == to.turn { return 0 }
  if not are_joined(driven, from.leg, to.leg) { return none }
  miles.between(mark(driven, from), mark(driven, to))
}

// They're one leg, or both have miles on one road.
spec fn are_joined(driven: Route, first: Size, second: Size) -> Bool {
  first < driven.legs.size
    and second < driven.legs.size
    and (first == second
      or (driven.legs[first].span is not none
        and driven.legs[second].span is not none
        and driven.legs[first].road_key == driven.legs[second].road_key))
}

// The county's mile at an end, or the odometer's if its leg is unplaced.
spec fn mark(driven: Route, end: End) -> Miles {
  leg = driven.legs.get(end.leg) else return 0
  driven.mile_at(end) else if end.turn == end.leg { leg.odometer_start } else { leg.odometer_end }
}

// Some way of this length leads to the turn.
pub spec fn leads_to(driven: Route, place: Place, turn: Size, length: Miles) -> Bool {
  any way: Way {
    way.ends.last() is some(last)
      and last.turn == turn
      and length_of(driven, place, way.ends) == length
  }
}

// There's a length for each turn, which some way has, and no way to that turn is shorter.
pub spec fn are_shortest(driven: Route, place: Place, lengths: [Miles]) -> Bool {
  lengths.size == driven.legs.size + 1
    and (every turn in 0..lengths.size { leads_to(driven, place, turn, lengths[turn]) })
    and every way: Way {
      if way.ends.last() is some(last) and length_of(driven, place, way.ends) is some(length) {
        last.turn < lengths.size and lengths[last.turn] <= length
      }
    }
}

// Where a leg ends on its road. An unplaced leg is like a road of its own, marked by the odometer.
data Post { road: Size, mile: Reading, end: End }

pub type RoadMap { pub readonly route: Route, posts: List<Post> }
  claim has_just_its_posts(@route, @posts)
  claim is_in_order(@posts)

pub fn RoadMap.new(driven: Route) -> RoadMap {
  claim result.route == driven

  posts = posts_of(driven).sorted_by(post => (post.road, post.mile))
  RoadMap { route: driven, posts }
}

fn posts_of(driven: Route) -> List<Post> {
  claim has_just_its_posts(driven, result)

  var posts = List<Post>()
  for index, leg in driven.legs {
    road = road_of(driven, index)
    first = leg.span?.from_mile else leg.odometer_start
    last = leg.span?.to_mile else leg.odometer_end
    posts.push(Post { road, mile: first, end: End { leg: index, turn: index } })
    posts.push(Post { road, mile: last, end: End { leg: index, turn: index + 1 } })
  }

  posts
}

// A road is known by its first leg with miles.
fn road_of(driven: Route, leg: Size) -> Size {
  claim is_road_of(driven, leg, result)

  own = driven.legs[leg]
  if own.span is none { return leg }
  driven.legs.find_where(other => other.span is not none and other.road_key == own.road_key)
    else panic("the leg is on its own road")
}

// Returns the length of the shortest way to each turn.
pub fn RoadMap.to_turns(self, place: Place) -> List<Miles> {
  claim are_shortest(@route, place, result)

  var found = @along_own_road(place)
  while @sweep(edit found) {
    // A sweep only swaps a length for that of a shorter way, so this goes on until none is left.
    invariant are_real(@route, place, found)
  }

  lengths = found.map(length => length else panic("the route itself leads to every turn"))
  proof settled_is_shortest(@route, @posts, place, found, lengths)
  lengths
}

fn RoadMap.along_own_road(self, place: Place) -> List<Miles?> {
  claim result.size == @route.legs.size + 1
  claim are_real(@route, place, result)
  claim covers_own_road(@route, place, result)

  var found: List<Miles?> = List.filled(@route.legs.size + 1, none)
  road = road_of(@route, place.leg)
  for at, post in @posts {
    invariant every done in @posts[..at] {
      if done.road == road {
        is_at_most(found, done.end.turn, miles.between(place.mile, done.mile))
      }
    }

    if post.road != road { continue }
    length = (post.mile - place.mile).abs()
    proof first_step_leads(@route, place, post.end, length)
    _ = shorten(edit found[post.end.turn], length)
  }

  found
}

// Goes up each road and back down, and returns whether that found a shorter way to any turn.
fn RoadMap.sweep(self, edit found: [Miles?]) -> Bool {
  claim is_improved(@route, old found, found)
  claim if not result { is_settled(@posts, found) }

  var has_changed = false
  for at in 1..@posts.size {
    invariant has_changed
      or (found == old found
        and every done in 1..at { is_followed(old found, @posts[done - 1], @posts[done]) })

    if @follow(edit found, at - 1, at) { has_changed = true }
  }

  for at in reverse 1..@posts.size {
    invariant has_changed
      or (found == old found
        and every done in 1..@posts.size { is_followed(old found, @posts[done - 1], @posts[done]) })
    invariant has_changed
      or every done in at..@posts.size { is_followed(old found, @posts[done], @posts[done - 1]) }

    if @follow(edit found, at, at - 1) { has_changed = true }
  }

  has_changed
}

fn RoadMap.follow(self, edit found: [Miles?], from_post: Size, to_post: Size) -> Bool {
  claim is_improved(@route, old found, found)
  claim result or (found == old found and is_followed(found, @posts[from_post], @posts[to_post]))

  (from, to) = (@posts[from_post], @posts[to_post])
  if from.road != to.road { return false }
  so_far = found[from.end.turn] else return false
  length = so_far + (to.mile - from.mile).abs()
  prove every place: Place {
    if from.end.turn != to.end.turn and leads_to(@route, place, from.end.turn, so_far) {
      leads_to(@route, place, to.end.turn, length)
    }
  } by {
    step_leads(@route, place, from.end, to.end, so_far, length)
  }

  shorten(edit found[to.end.turn], length)
}

fn shorten(edit best: Miles?, length: Miles) -> Bool {
  if best is some(shortest) and shortest <= length { return false }
  best = length
  true
}
