import random

test "headings may be in any case, and cells are tidied" {
  found = rows("\u{feff}Box , Surname,Extra\r\n\r\n 7 ,\" Van \t Dyke\"\r\n,,\r\n8\r\n", ["box"])
  expect found.map(row => (row.line, row.get("box") else "-", row.get("surname") else "-"))
    == [(3, "7", "Van Dyke"), (5, "8", "-")]
}

test "a file that isn't a table is refused, with the line" {
  expect rows(each("", "a,b\n"), ["box"]) fails Mistake {
    line: 1,
    message: "there's no column headed box",
  }

  expect rows("box,BOX\n", []) fails Mistake { line: 1, message: "two columns are headed box" }
  expect rows("box\n1\n2,3\n", []) fails Mistake {
    line: 3,
    message: "there are more cells than headings",
  }

  expect rows("box\n\"1\n", []) fails Mistake { line: 2, .. }
}

test "a reading has to be there, and be miles" {
  found = rows("box,odometer\n1,12.5\n2,\n3,-1\n", [])
  expect found[0].reading("odometer") == 12.5
  expect found[1].reading("odometer") fails Mistake { line: 3, message: "odometer is blank" }
  expect found[2].reading("odometer") fails Mistake {
    line: 4,
    message: "odometer should be miles, from 0 to 999999.999",
  }
}

// Puts up to three ditto marks in any cells of a table, along with cells that are properly quoted.
test "each line is a row, or the file is refused at its first stray quote mark" (seed: Int) {
  var rng = random.new(seed)
  var cells = List.filled_by(6, line => ["a{line}", "b{line}", "c{line}"].map(cell => Text(cell)))
  for _ in 0..rng.below(4) { cells[rng.between(1, 5)][rng.below(3)] = `"Lee, ""Al"""` }

  dittoed = rng.sample([0, 1, 2, 3, 4, 5], rng.below(4))
  for line in dittoed {
    // A later quote on the same line would close the cell there.
    cells[line] = ["a{line}", "b{line}", "c{line}"]
    cells[line][rng.below(3)] = `"`
  }

  // Each line is followed by a blank one.
  ending = if rng.chance(0.5) { "\n" } else { "\r\n" }
  text = cells.map(line => line.join(",")).join(ending.repeat(2)) + ending.repeat(rng.below(2))
  found = rows(text, []) catch mistake {
    first = dittoed.min() else panic("a table with no stray mark was refused")
    expect mistake.line == 2 * first + 1 and mistake.message.contains("quote mark")
    return
  }

  expect dittoed.is_empty() and found.map(row => row.line) == [3, 5, 7, 9, 11]
}

test "a cell may not hold a line break of any kind" {
  cell = "\"Van{each("\n", "\r\n", "\r")}Dyke\""
  expect rows("box,surname\n1,Lee\n2,{cell}\n", []) fails Mistake { line: 3, .. }
  expect rows("box,{cell}\n1,Lee\n", []) fails Mistake { line: 1, .. }
}
