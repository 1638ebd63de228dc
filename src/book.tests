import ./sheet { Mistake }

fn read_rows(rows: Str) -> List<Mailbox> {
  listed = county.read("number,road,surname\n10,Mill Rd,Lee\n20,Mill Rd,Ng\n")
  read("box,odometer,surname,side,address\n{rows}", listed)
}

test "boxes keep the book's order, whatever their numbers and readings" {
  boxes = read_rows("9,2.5,Lee\n2A,1,,l\n9,3,Ng,Right,20 mill road\n")
  expect boxes.map(box => (box.label, box.odometer, box.side, box.written_home))
    == [("9", 2.5, :right, none), ("2A", 1, :left, none), ("9", 3, :right, 1)]
}

test "a book ignores columns for a lane's end, however many it has" {
  listed = county.read("number,road,surname")
  expect read("box,odometer,surname,lane_end,lane end\n1,1,Lee,a,b", listed) == read_rows("1,1,Lee")
}

test "a box that can't be understood is refused, and not skipped" {
  expect read_rows(",1,Lee") fails Mistake { line: 2, message: "box is blank" }
  expect read_rows(",,Lee") fails Mistake { line: 2, message: "box is blank" }
  expect read_rows("1,1,Lee,north") fails Mistake {
    line: 2,
    message: "side should be L, R or blank",
  }

  expect read_rows("1,1,Lee,,30 Mill Rd") fails Mistake {
    line: 2,
    message: "30 Mill Rd isn't in the county's list",
  }
}
