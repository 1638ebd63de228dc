// Makes up short routes that keep coming back to the same few roads, and measures them with a slow
// model, which steps along the roads a tenth of a mile at a time.
import random
import ./conversion
import ./miles { Miles }
import ./samples { book_of, county_of, route_of }
import ./survey { Survey }

const road_count = 4
const tenths_per_road = 12

data Point { road: Size, tenth: Size }

// The program isn't told a blank leg's miles. The odometer is exact.
data Drive { road: Size, from: Size, to: Size, is_blank: Bool }

data TangledBox { leg: Size, along: Size, surname: Text }
data House { address: Point, lane_end: Point?, surname: Text }
data Tangle { legs: List<Drive>, boxes: List<TangledBox>, homes: List<House> }

fn Drive.length(self) -> Size { (@to - @from).abs() }

fn any_point(edit rng: random.Rng) -> Point {
  Point { road: rng.below(road_count), tenth: rng.below(tenths_per_road) }
}

// A leg may turn around or carry on where the last one ended, or start anywhere on any road.
fn tangle(seed: Int) -> Tangle {
  surnames = ["Lee", "Ng", "Ito", "Reed"]
  var rng = random.new(seed), made = Tangle { legs: [], boxes: [], homes: [] }
  var at = any_point(edit rng)
  for leg in 0..rng.between(1, 9) {
    if rng.chance(0.7) { at = any_point(edit rng) }
    to = (at.tenth + rng.between(1, tenths_per_road - 1)) % tenths_per_road
    drive = Drive { road: at.road, from: at.tenth, to, is_blank: rng.chance(0.25) }
    made.legs.push(drive)
    at.tenth = to
    if not drive.is_blank {
      along = rng.between(0, drive.length())
      made.boxes.push(TangledBox { leg, along, surname: surnames[rng.below(surnames.size)] })
    }
  }

  for _ in 0..10 {
    address = any_point(edit rng)
    if made.homes.any(home => home.address == address) { continue }
    lane_end: Point? = if rng.chance(0.2) { any_point(edit rng) } else { none }
    made.homes.push(House { address, lane_end, surname: surnames[rng.below(surnames.size)] })
  }

  made
}

fn in_miles(tenths: Int) -> Miles { Miles.units(tenths * 100) }

fn Tangle.reading(self, leg: Size, along: Size) -> Miles {
  in_miles(@legs[..leg].sum(drive => drive.length()) + along)
}

// No miles are worked out, so every blank leg is unplaced.
fn Tangle.laid_out(self) -> Survey {
  var turns = ""
  for leg, drive in @legs {
    span = if drive.is_blank { "," } else { "{in_miles(drive.from)},{in_miles(drive.to)}" }
    turns.add("{@reading(leg, 0)},Road {drive.road},{span}\n")
  }

  boxes = @boxes.map(box => "1,{@reading(box.leg, box.along)},{box.surname}")
  homes = @homes.map(home => {
    lane_end = if home.lane_end is some(end) { "{end.tenth * 100} Road {end.road}" } else { "" }
    "{home.address.tenth * 100},Road {home.address.road},{home.surname},{lane_end}"
  })

  driven = route_of("{turns}{@reading(@legs.size, 0)}")
  listed = county_of(homes.map(row => row[..]))
  Survey(driven, book_of(boxes.map(row => row[..]), listed, driven), listed.homes)
}

// The model numbers the roads' points, and then the turns.
fn Point.node(self) -> Size { @road * tenths_per_road + @tenth }

fn turn_node(turn: Size) -> Size { road_count * tenths_per_road + turn }

// Every two nodes that are next to each other, with the tenths between them.
fn Tangle.neighbors(self) -> List<(Size, Size, Int)> {
  var found = List<(Size, Size, Int)>()
  for leg, drive in @legs {
    if drive.is_blank {
      found.push((turn_node(leg), turn_node(leg + 1), drive.length()))
      continue
    }

    start = Point { road: drive.road, tenth: 0 }.node()
    for tenth in 1..tenths_per_road { found.push((start + tenth - 1, start + tenth, 1)) }
    found.push((turn_node(leg), start + drive.from, 0))
    found.push((turn_node(leg + 1), start + drive.to, 0))
  }

  found
}

// Floods outward from a box, and returns the tenths to each node that it reaches.
fn Tangle.flood(self, box: TangledBox) -> Map<Size, Int> {
  drive = @legs[box.leg]
  tenth = if drive.from < drive.to { drive.from + box.along } else { drive.from - box.along }
  neighbors = @neighbors()
  var reached = Map<Size, Int>()
  var edge: List<(Int, Size)> = [(0, Point { road: drive.road, tenth }.node())]
  while edge.min() is some((tenths, node)) {
    reached[node] = tenths
    for (first, second, length) in neighbors {
      if first == node { edge.push((tenths + length, second)) }
      if second == node { edge.push((tenths + length, first)) }
    }

    edge.retain(((_, next)) => not reached.has(next))
  }

  reached
}

fn Tangle.shortest_way(self, reached: Map<Size, Int>, home: House) -> Miles? {
  var nodes = List<Size>()
  for point in [home.address, home.lane_end else home.address] {
    nodes.push(point.node())
    for leg, drive in @legs {
      if drive.is_blank and drive.road == point.road {
        nodes.extend([turn_node(leg), turn_node(leg + 1)])
      }
    }
  }

  in_miles(try nodes.filter_map(node => reached.get(node)).min())
}

test "a rival is measured by the shortest way" (seed: Int) {
  made = tangle(seed)
  laid_out = made.laid_out()
  for box, placed in made.boxes {
    reached = made.flood(placed)
    for home, house in made.homes {
      expect laid_out.gap_by_shortest_way(box, home) == made.shortest_way(reached, house)
    }
  }
}

test "no box is matched with a namesake at most the tolerance farther, by any way" {
  var matched_count = 0
  for seed in 0..1000 {
    made = tangle(seed)
    laid_out = made.laid_out()
    for box, stop in conversion.convert(laid_out) {
      if stop.status() != :matched { continue }
      matched_count += 1
      home = stop.home else panic("a matched box has a home")
      gap = laid_out.gap_along_route(box, home) else panic("a matched home is on the route")
      reached = made.flood(made.boxes[box])
      for other, house in made.homes {
        if other == home or house.surname != made.boxes[box].surname { continue }
        if made.shortest_way(reached, house) is some(way) { expect way > gap + laid_out.tolerance }
      }
    }
  }

  expect matched_count >= 200
}
