// Keys for comparing names that two people wrote down separately.
import text_search
import unicode

// Ignores case, accents, periods, extra spaces and the usual abbreviations.
pub fn road_key(road: Str) -> Text {
  folded = text_search.fold(road).replace(".", " ")
  var key = "", follows_initial = false
  for written in unicode.words(folded) {
    word = abbreviated(written)

    // Initials run together, so that U.S. is US.
    is_initial = word.size == 1 and word[0].is_letter()
    if not key.is_empty() and not (follows_initial and is_initial) { key.push(' ') }
    key.add(word)
    follows_initial = is_initial
  }

  key
}

// README.md lists these for the carrier.
table abbreviated(word: Str) -> Str {
  "avenue"         => "ave"
  "boulevard"      => "blvd"
  "circle"         => "cir"
  "county"         => "co"
  "court"          => "ct"
  "crossing"       => "xing"
  "drive"          => "dr"
  "extension"      => "ext"
  "highway"        => "hwy"
  "lane"           => "ln"
  "parkway"        => "pkwy"
  "place"          => "pl"
  "road"           => "rd"
  "route" or "rte" => "rt"
  "street"         => "st"
  "terrace"        => "ter"
  "trail"          => "trl"
  "turnpike"       => "tpke"
  "north"          => "n"
  "south"          => "s"
  "east"           => "e"
  "west"           => "w"
  "northeast"      => "ne"
  "northwest"      => "nw"
  "southeast"      => "se"
  "southwest"      => "sw"
  else             => word
}

expect road_key(each("North Mill Road", " n.  MILL rd.", "N.Mill Rd")) == "n mill rd"
expect road_key(each("Mill Rd Northeast", "Mill Rd North East", "Mill Rd N.E.")) == "mill rd ne"
expect road_key("Mill Rd") != road_key("Mill Ln")
expect road_key("Cañon Rd") == "canon rd"

expect road_key("South Avenue County Court East Drive Highway Lane Street Trail West")
  == "s ave co ct e dr hwy ln st trl w"

// Each _ is where an abbreviation ends and another word begins, and each ~ is between initials.
test "a road is the same however its abbreviations are punctuated" {
  road = each("U~S_12", "C~R_4", "N~W_Mill Rd", "St_Mary Rd_S~E", "Old U~S_Hwy_6", "J~F~K_Dr")
  punctuated = road.replace("~", each("", ".", ". ", " ")).replace("_", each(" ", ".", ". "))
  expect road_key(punctuated + each("", ".")) == road_key(road.replace("~", "").replace("_", " "))
}

test "a space still tells two roads apart" {
  (first, second) = each(("S Park Rd", "Spark Rd"), ("Rd 1.2", "Rd 12"), ("Ave A 1", "Ave A1"))
  expect road_key(first) != road_key(second)
}
