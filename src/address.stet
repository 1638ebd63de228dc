// Street addresses, and what a house number says about where a home is.
import ./miles { Miles, Reading }
import ./spelling

pub type HouseNumber = Int where 0 <= it <= 999_999

pub data Address {
  text: Text,  // as it was written, such as "1200A Mill Road"
  number: HouseNumber,
  suffix: Text,
  road_key: Text,
}

// Reads a number, which may have letters after it, and then a road.
pub fn parse(text: Str) -> Address? {
  (first_word, some(road)) = text.cut(' ') else return none
  number = try parse_bare(first_word)
  road_key = spelling.road_key(road)
  if road_key.is_empty() { return none }

  number.on(road, road_key)
}

// A house number with no road.
pub data BareNumber {
  text: Text,  // as it was written, such as "1200A"
  number: HouseNumber,
  suffix: Text,
}

// Reads a number with nothing after it but its letters.
pub fn parse_bare(text: Str) -> BareNumber? {
  // So a full address is never taken for one.
  claim if text.has(' ') { result is none }

  digits_end = text.skip(0, digits)
  number = try HouseNumber.of(try text[..digits_end].to_int())
  suffix = text[digits_end..].lower_ascii()
  if not suffix.bytes.all(byte => byte.is_letter()) { return none }

  BareNumber { text, number, suffix }
}

pub fn BareNumber.on(self, road: Str, road_key: Str) -> Address {
  claim result.number == @number and result.suffix == @suffix and result.road_key == road_key

  Address { text: "{@text} {road}", number: @number, suffix: @suffix, road_key }
}

const digits = ascii_set("0123456789")

// Two spellings of one address have the same key.
pub fn Address.key(self) -> Text { "{@number}{@suffix} {@road_key}" }

pub type Side = left | right

pub table opposite(side: Side) -> Side {
  :left  => :right
  :right => :left
}

pub type NumbersPerMile = Int where 1 <= it <= 999_999

// The county's scheme. Its sides are as seen by someone who faces the higher numbers.
pub data Numbering { per_mile: NumbersPerMile = 1000, odd_side: Side = :left }

// A point on one side of a road.
pub data Spot { road_key: Text, mile: Reading, side: Side }

pub fn Numbering.spot(self, address: Address) -> Spot {
  claim result.road_key == address.road_key

  // The mile is the number's, to within a thousandth.
  claim result.mile.units * @per_mile <= address.number * 1000 < (result.mile.units + 1) * @per_mile
  claim (result.side == @odd_side) == (address.number % 2 != 0)

  Spot {
    road_key: address.road_key,
    mile: Miles.units(address.number * 1000 / @per_mile),
    side: if address.number % 2 == 1 { @odd_side } else { opposite(@odd_side) },
  }
}
