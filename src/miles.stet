// Distances, to a thousandth of a mile, which is about five feet.

pub type Miles = Decimal(3)

pub type Distance = Miles where it >= 0

// What an odometer or a milepost shows. Six whole digits are all that an odometer has.
pub type Reading = Miles where 0 <= it < 1_000_000

pub const highest_reading: Reading = 999_999.999

pub fn parse_reading(text: Str) -> Reading? { Reading.of(try Miles.read(text)) }

pub spec fn between(first: Miles, second: Miles) -> Miles { max(first - second, second - first) }

// Rounds to hundredths, since no reading is better than that.
pub fn rounded(distance: Miles) -> Text {
  hundredths = Hundredths.from_decimal(distance, :half_up) else panic("fewer places always fit")
  "{hundredths}"
}

type Hundredths = Decimal(2)

expect parse_reading("48211.3") == 48211.3
expect parse_reading(each("", "-0.1", "1000000", "1.2345", "1,5", "far")) is none
expect rounded(1.235) == "1.24" and rounded(2) == "2.00"
