// The county's list of addresses.
import ./address { Address }
import ./route { Route }
import ./sheet { Row }
import ./spelling
import ./surnames { Surnames }

pub data Home {
  address: Address,
  surnames: Surnames,
  lane_end: Address?,  // where the home's lane meets the road, if it has one
}

// The home's place on a road, which is its lane's end if its own address is there too.
pub fn Home.entrance_on(self, road_key: Str) -> read Address? {
  if @lane_end is some(lane_end) and lane_end.road_key == road_key { return lane_end }
  if @address.road_key == road_key { @address } else { none }
}

pub fn Home.is_on(self, road_key: Str) -> Bool { @entrance_on(road_key) is not none }

pub type County {
  pub readonly homes: List<Home>,
  pub readonly known_roads: Set<Text>,  // the keys of those in the road column or the route
  index_by_key: Map<Text, Size>,
}
  // Each address leads to its own home, so no two homes have one address.
  claim every index, home in @homes { @index_by_key.get(home.address.key()) == index }
  claim every key, index in @index_by_key {
    index < @homes.size and @homes[index].address.key() == key
  }

// Returns the index of the home with this address.
pub fn County.find(self, wanted: Address) -> Size? {
  claim if result is some(index) { index < @homes.size }
  claim every index, home in @homes { (result == index) == (home.address.key() == wanted.key()) }

  @index_by_key.get(wanted.key())
}

const heading_aliases: [(Str, Str)] = [
  ("lane end", "lane_end"),
  ("lane-end", "lane_end"),
  ("laneend", "lane_end"),
]

pub fn read(text: Str, driven: Route) -> County {
  rows = sheet.rows(text, ["number", "road", "surname"], heading_aliases)
  var known_roads = Set.of(driven.legs.map(leg => leg.road_key))
  known_roads.extend(rows.filter_map(row => spelling.road_key(try row.get("road"))))

  var homes = List<Home>(), index_by_key = Map<Text, Size>()
  for row in rows {
    home = read_home(row, known_roads)

    // A home that was listed twice could be given two boxes.
    key = home.address.key()
    if index_by_key.has(key) { fail row.mistake("{home.address.text()} is listed twice") }
    index_by_key[key] = homes.size
    homes.push(home)
  }

  County { homes, known_roads, index_by_key }
}

fn read_home(row: Row, known_roads: Set<Text>) -> Home {
  home_address = address.parse_apart(row.text("number"), row.text("road"))
    else fail row.mistake("number and road should be like 1200 or 1200A, and Mill Rd")

  Home {
    address: home_address,
    surnames: Surnames(row.get("surname") else ""),
    lane_end: address.read(row, "lane_end", known_roads),
  }
}
