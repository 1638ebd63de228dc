// Why the sweeps find the shortest ways. Each length that they hold is that of a real way, and once
// a sweep changes nothing, no step along a road can beat them.
part of ways

spec fn has_just_its_posts(driven: Route, posts: [Post]) -> Bool {
  (every post in posts {
    is_road_of(driven, post.end.leg, post.road) and post.mile == mark(driven, post.end)
  })
    and every end: End {
      if end.leg < driven.legs.size {
        any post in posts { post.end == end }
      }
    }
}

spec fn is_road_of(driven: Route, leg: Size, road: Size) -> Bool {
  are_joined(driven, leg, road)
    and every earlier in 0..road { not are_joined(driven, leg, earlier) }
}

spec fn is_in_order(posts: [Post]) -> Bool {
  every later in 0..posts.size {
    every earlier in 0..later {
      posts[earlier].road < posts[later].road
        or (posts[earlier].road == posts[later].road and posts[earlier].mile <= posts[later].mile)
    }
  }
}

spec fn are_real(driven: Route, place: Place, found: [Miles?]) -> Bool {
  every turn in 0..found.size {
    if found[turn] is some(length) { leads_to(driven, place, turn, length) }
  }
}

spec fn is_at_most(found: [Miles?], turn: Size, limit: Miles) -> Bool {
  turn < found.size and found[turn] is some(length) and length <= limit
}

spec fn covers_own_road(driven: Route, place: Place, found: [Miles?]) -> Bool {
  every end: End {
    if first_step(driven, place, end) is some(length) { is_at_most(found, end.turn, length) }
  }
}

spec fn is_improved(driven: Route, before: [Miles?], found: [Miles?]) -> Bool {
  found.size == before.size
    and (every turn in 0..found.size {
      if before[turn] is some(length) { is_at_most(found, turn, length) }
    })
    and every place: Place {
      if are_real(driven, place, before) { are_real(driven, place, found) }
    }
}

spec fn is_settled(posts: [Post], found: [Miles?]) -> Bool {
  every at in 1..posts.size {
    is_followed(found, posts[at - 1], posts[at]) and is_followed(found, posts[at], posts[at - 1])
  }
}

spec fn is_followed(found: [Miles?], from: Post, to: Post) -> Bool {
  if from.road == to.road and from.end.turn < found.size and found[from.end.turn] is some(so_far) {
    is_at_most(found, to.end.turn, so_far + miles.between(from.mile, to.mile))
  } else {
    true
  }
}

proof fn way_leads(driven: Route, place: Place, way: Way, turn: Size, length: Miles) {
  require way.ends.last() is some(last)
    and last.turn == turn
    and length_of(driven, place, way.ends) == length
  claim leads_to(driven, place, turn, length)
}

proof fn first_step_leads(driven: Route, place: Place, end: End, length: Miles) {
  require first_step(driven, place, end) == length
  claim leads_to(driven, place, end.turn, length)

  way_leads(driven, place, Way { ends: [end] }, end.turn, length)
}

proof fn step_leads(driven: Route, place: Place, from: End, to: End, so_far: Miles, length: Miles) {
  require leads_to(driven, place, from.turn, so_far) and are_joined(driven, from.leg, to.leg)
  require from.turn != to.turn
  require length == so_far + miles.between(mark(driven, from), mark(driven, to))
  claim leads_to(driven, place, to.turn, length)

  prove every way: Way {
    if way.ends.last() is some(last)
        and last.turn == from.turn
        and length_of(driven, place, way.ends) == so_far {
      leads_to(driven, place, to.turn, length)
    }
  } by {
    prove length_of(driven, place, way.ends + [from]) == so_far
    way_leads(driven, place, Way { ends: way.ends + [from] + [to] }, to.turn, length)
  }
}

proof fn settled_is_shortest(
  driven: Route,
  posts: [Post],
  place: Place,
  found: [Miles?],
  lengths: [Miles],
) {
  require has_just_its_posts(driven, posts) and is_in_order(posts)
  require found.size == driven.legs.size + 1 and lengths.size == found.size
  require every turn in 0..found.size { found[turn] == lengths[turn] }
  require are_real(driven, place, found)
    and covers_own_road(driven, place, found)
    and is_settled(posts, found)
  claim are_shortest(driven, place, lengths)

  prove every way: Way {
    if way.ends.last() is some(last) and length_of(driven, place, way.ends) is some(length) {
      is_at_most(found, last.turn, length)
    }
  } by {
    no_way_is_shorter(driven, posts, place, found, way)
  }
}

proof fn no_way_is_shorter(driven: Route, posts: [Post], place: Place, found: [Miles?], way: Way) {
  require has_just_its_posts(driven, posts) and is_in_order(posts)
  require covers_own_road(driven, place, found) and is_settled(posts, found)
  claim if way.ends.last() is some(last) and length_of(driven, place, way.ends) is some(length) {
    is_at_most(found, last.turn, length)
  }

  decreases way.ends.size

  ends = way.ends
  if ends.size < 2 { return }
  no_way_is_shorter(driven, posts, place, found, Way { ends: ends[..ends.size - 1] })
  (previous, last) = (ends[ends.size - 2], ends[ends.size - 1])
  if posts.find_where(post => post.end == previous) is some(from)
      and posts.find_where(post => post.end == last) is some(to) {
    whole_road_is_followed(posts, found, min(from, to), max(from, to))
  }
}

// What holds between each post and the next holds between any two on a road.
proof fn whole_road_is_followed(posts: [Post], found: [Miles?], low: Size, high: Size) {
  require is_in_order(posts) and is_settled(posts, found) and low <= high < posts.size
  claim is_followed(found, posts[low], posts[high]) and is_followed(found, posts[high], posts[low])
  decreases high

  if low < high { whole_road_is_followed(posts, found, low, high - 1) }
}
