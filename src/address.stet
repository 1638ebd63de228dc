// Street addresses, and what a house number says about where a home is.
import ./miles { Miles, Reading }
import ./sheet { Row }
import ./spelling

pub type NumberValue = Int where 0 <= it <= 999_999

pub data HouseNumber {
  text: Text,  // as it was written, such as "1200A"
  value: NumberValue,
  suffix: Text,  // its letters, in lower case
}

pub data Address { number: HouseNumber, road: Text, road_key: Text }

// As it was written, such as "1200A Mill Road".
pub fn Address.text(self) -> Text { "{@number.text} {@road}" }

// Two spellings of one address have the same key.
pub fn Address.key(self) -> Text { "{@number.value}{@number.suffix} {@road_key}" }

// Reads a number, which may have letters after it, and then a road. Only the keys of the known
// roads can tell 200 N Mill Rd from 200N Mill Rd.
pub fn parse(text: Str, known_roads: Set<Text>) -> Address? {
  (number, some(rest)) = text.cut(' ') else return none

  // All that follows the number is the road if that's a known one, however it begins.
  rest_key = spelling.road_key(rest)
  if known_roads.has(rest_key) { return assemble(number, rest, rest_key) }

  // Otherwise a lone letter before a known road belongs to the number.
  (letter, after_letter) = cut_lone_letter(rest)
  if letter is some(suffix) {
    road_key = spelling.road_key(after_letter)
    if known_roads.has(road_key) { return assemble("{number}{suffix}", after_letter, road_key) }
  }

  // Otherwise it's taken for a road that's in neither file, but it may begin with something else.
  assemble(number, rest, rest_key, unexplained: after_letter)
}

// Splits "A. Mill Rd" into A and Mill Rd. Text that has no such letter is left whole.
fn cut_lone_letter(text: Str) -> (Str?, Str) {
  (word, some(rest)) = text.cut(' ') else return (none, text)
  letter = word.trim_suffix(".")
  if letter.size == 1 and letter[0].is_letter() { (letter, rest) } else { (none, text) }
}

// Reads a number and a road that are already apart. A space may come before the number's letters.
pub fn parse_apart(number: Str, road: Str) -> Address? {
  // Without their spaces, "12 3" would be read as 123, and "12 Bldg C" as 12BldgC.
  after_space = number.cut(' ').1 else ""
  if after_space.bytes.any(byte => byte.is_digit() or byte == ' ') { return none }

  assemble(number.replace(" ", ""), road, spelling.road_key(road), unexplained: after_space)
}

// Every address that's read comes through here. It's refused if a fraction or a unit begins the
// unexplained text, which is whatever follows the number that no known road accounts for.
fn assemble(number: Str, road: Str, road_key: Str, unexplained: Str = "") -> Address? {
  if road_key.is_empty() or starts_with_fraction_or_unit(unexplained) { return none }
  (try parse_bare(number)).on(road, road_key)
}

// README.md lists these for the carrier.
const unit_words: [Str] = ["apartment", "apt", "lot", "rear", "suite", "unit"]

fn starts_with_fraction_or_unit(text: Str) -> Bool {
  word = text.cut(' ').0
  after_digits = word[word.skip(0, digits)..]
  after_digits.char_list() is ['/' | '\u{2044}' | '¼'..='¾' | '⅐'..='⅟' | '#', ..]
    or unit_words.has(word.cut('.').0.lower_ascii())
}

const digits = ascii_set("0123456789")

// Reads a number with nothing after it but its letters.
pub fn parse_bare(text: Str) -> HouseNumber? {
  // So a full address is never taken for one.
  claim if text.has(' ') { result is none }

  digits_end = text.skip(0, digits)
  value = try NumberValue.of(try text[..digits_end].to_int())
  suffix = text[digits_end..].lower_ascii()
  if not suffix.bytes.all(byte => byte.is_letter()) { return none }

  HouseNumber { text, value, suffix }
}

pub fn HouseNumber.on(self, road: Str, road_key: Str) -> Address {
  claim result.number == self and result.road_key == road_key

  Address { number: self, road, road_key }
}

// Reads the address in a cell, or returns none if the cell is blank.
pub fn read(row: Row, column: Str, known_roads: Set<Text>) -> Address? {
  parse(try row.get(column), known_roads)
    else fail row.mistake("{column} should be like 1200 Mill Rd")
}

pub type Side = left | right

pub table opposite(side: Side) -> Side {
  :left  => :right
  :right => :left
}

pub type NumbersPerMile = Int where 1 <= it <= 999_999

// The county's scheme. Its sides are as seen by someone who faces the higher numbers.
pub data Numbering { per_mile: NumbersPerMile = 1000, odd_side: Side = :left }

// A point on one side of a road.
pub data Spot { road_key: Text, mile: Reading, side: Side }

pub fn Numbering.spot(self, address: Address) -> Spot {
  claim result.road_key == address.road_key

  // The mile is the number's, to within a thousandth.
  claim result.mile.units * @per_mile
    <= address.number.value * 1000
    < (result.mile.units + 1) * @per_mile
  claim (result.side == @odd_side) == (address.number.value % 2 != 0)

  Spot {
    road_key: address.road_key,
    mile: Miles.units(address.number.value * 1000 / @per_mile),
    side: if address.number.value % 2 == 1 { @odd_side } else { opposite(@odd_side) },
  }
}
