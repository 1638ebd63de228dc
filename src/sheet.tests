test "headings may be in any case, and cells are tidied" {
  found = rows("\u{feff}Box , Surname,Extra\r\n\r\n 7 ,\" Van \n Dyke\"\r\n,,\r\n8\r\n", ["box"])
  expect found.map(row => (row.line, row.get("box") else "-", row.get("surname") else "-"))
    == [(3, "7", "Van Dyke"), (6, "8", "-")]
}

test "a file that isn't a table is refused, with the line" {
  expect rows(each("", "a,b\n"), ["box"]) fails Mistake {
    line: 1,
    message: "there's no column headed box",
  }

  expect rows("box,BOX\n", []) fails Mistake { line: 1, message: "two columns are headed box" }
  expect rows("box\n1\n2,3\n", []) fails Mistake {
    line: 3,
    message: "there are more cells than headings",
  }

  expect rows("box\n\"1\n", []) fails Mistake { line: 2, .. }
}

test "a reading has to be there, and be miles" {
  found = rows("box,odometer\n1,12.5\n2,\n3,-1\n", [])
  expect found[0].reading("odometer") == 12.5
  expect found[1].reading("odometer") fails Mistake { line: 3, message: "odometer is blank" }
  expect found[2].reading("odometer") fails Mistake {
    line: 4,
    message: "odometer should be miles, from 0 to 999999.999",
  }
}
