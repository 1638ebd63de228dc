// Finds the shortest way from a box to each of the route's turns.
//
// A way goes along the road of any leg with miles, in either direction and beyond what's driven. It
// may change roads at any turn, and may cross an unplaced leg from end to end.
import ./miles { Miles, Reading }
import ./route { End, Place, Route }

// Where a leg ends on its road. An unplaced leg is like a road of its own, marked by the odometer.
data Post { road: Size, mile: Reading, end: End }

// A stretch of road from one turn to the next one along it, whenever she makes them.
data Link { from_turn: Size, to_turn: Size, length: Miles }

pub type RoadMap { route: Route, posts: List<Post>, links: List<Link> }

pub fn RoadMap.new(driven: Route) -> RoadMap {
  posts = posts_of(driven).sorted_by(post => (post.road, post.mile))
  RoadMap { route: driven, posts, links: links_between(posts) }
}

fn posts_of(driven: Route) -> List<Post> {
  var posts = List<Post>()
  for index, leg in driven.legs {
    road = road_of(driven, index)
    first = leg.span?.from_mile else leg.odometer_start
    last = leg.span?.to_mile else leg.odometer_end
    posts.push(Post { road, mile: first, end: End { leg: index, turn: index } })
    posts.push(Post { road, mile: last, end: End { leg: index, turn: index + 1 } })
  }

  posts
}

// A road is known by its first leg with miles.
fn road_of(driven: Route, leg: Size) -> Size {
  own = driven.legs[leg]
  if own.span is none { return leg }
  driven.legs.find_where(other => other.span is not none and other.road_key == own.road_key)
    else panic("the leg is on its own road")
}

// The links go up each road in order and then back down, so that one sweep follows a whole road.
fn links_between(posts: [Post]) -> List<Link> {
  var up = List<Link>(), down = List<Link>()
  for at in 1..posts.size {
    (low, high) = (posts[at - 1], posts[at])
    if low.road != high.road { continue }
    length = high.mile - low.mile
    up.push(Link { from_turn: low.end.turn, to_turn: high.end.turn, length })
    down.push(Link { from_turn: high.end.turn, to_turn: low.end.turn, length })
  }

  up + down.reversed()
}

// Returns the length of the shortest way to each turn.
pub fn RoadMap.to_turns(self, place: Place) -> List<Miles> {
  var found: List<Miles?> = List.filled(@route.legs.size + 1, none)
  road = road_of(@route, place.leg)
  for post in @posts {
    if post.road == road {
      _ = shorten(edit found[post.end.turn], (post.mile - place.mile).abs())
    }
  }

  while sweep(edit found, @links) {}
  found.map(length => length else panic("the route itself leads to every turn"))
}

// Follows each link once, and returns whether that found a shorter way to any turn.
fn sweep(edit found: [Miles?], links: [Link]) -> Bool {
  var has_changed = false
  for link in links {
    so_far = found[link.from_turn] else continue
    if shorten(edit found[link.to_turn], so_far + link.length) { has_changed = true }
  }

  has_changed
}

fn shorten(edit best: Miles?, length: Miles) -> Bool {
  if best is some(shortest) and shortest <= length { return false }
  best = length
  true
}
