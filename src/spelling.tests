const readme: [u8] = embed "../README.md"

// The spellings of each word in README.md's list, which looks like "> Road (Rd), Route (Rt, Rte)".
// The list is the rest of the paragraph that begins with a comment about this file.
fn promised_spellings() -> List<List<Text>> {
  page = readme.utf8_lossy()
  (_, some(rest)) = page.cut_text("<!-- src/spelling.tests") else panic("the comment is missing")
  paragraph = rest.cut_text("\n\n").0
  listed = paragraph.lines().filter_map(line => line.strip_prefix("> ")).join(" ")
  entries = listed.split(')').filter(entry => not entry.is_empty())
  entries.map(entry => entry.replace("(", " ").replace(",", " ").words().map(word => Text(word)))
}

test "two spellings are one road just when README.md lists them together" {
  road = each("Oak _", "_ 9", "Old _ Spur", "OAK _.")
  words = promised_spellings()
  expect words.size == 26
  for first, first_spellings in words {
    for second, second_spellings in words {
      for mine in first_spellings {
        for theirs in second_spellings {
          is_same = road_key(road.replace("_", mine)) == road_key(road.replace("_", theirs))
          expect is_same == (first == second)
        }
      }
    }
  }
}
