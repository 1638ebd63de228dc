// Keys for comparing names that two people wrote down separately.
import text_search
import unicode

// Ignores case, accents, periods, extra spaces and the usual abbreviations.
pub fn road_key(road: Str) -> Text {
  folded = text_search.fold(road).replace(".", " ")
  unicode.words(folded).map(word => Text(abbreviated(word))).join(" ")
}

table abbreviated(word: Str) -> Str {
  "avenue"  => "ave"
  "county"  => "co"
  "court"   => "ct"
  "drive"   => "dr"
  "highway" => "hwy"
  "lane"    => "ln"
  "road"    => "rd"
  "street"  => "st"
  "trail"   => "trl"
  "north"   => "n"
  "south"   => "s"
  "east"    => "e"
  "west"    => "w"
  else      => word
}

expect road_key(each("North Mill Road", " n.  MILL rd.", "N.Mill Rd")) == "n mill rd"
expect road_key("Mill Rd") != road_key("Mill Ln")
expect road_key("Cañon Rd") == "canon rd"

expect road_key("Avenue County Court Drive Highway Lane Street Trail South East West")
  == "ave co ct dr hwy ln st trl s e w"
