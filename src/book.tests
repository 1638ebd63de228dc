import ./samples { one_way, route_of }
import ./sheet { Mistake }

fn read_rows(rows: Str) -> List<Mailbox> {
  listed = county.read("number,road,surname\n10,Mill Rd,Lee\n20,Mill Rd,Ng\n")
  read("box,odometer,surname,side,address\n{rows}", listed, route_of(one_way))
}

test "boxes keep the book's order, whatever their numbers and readings" {
  boxes = read_rows("9,2.5,Lee\n2A,1,,l\n9,3,Ng,Right,20 mill road\n")
  expect boxes.map(box => (box.label, box.odometer, box.side, box.written_home))
    == [("9", 2.5, :right, none), ("2A", 1, :left, none), ("9", 3, :right, 1)]
}

test "a book ignores columns for a lane's end, however many it has" {
  listed = county.read("number,road,surname")
  expect read("box,odometer,surname,lane_end,lane end\n1,1,Lee,a,b", listed, route_of(one_way))
    == read_rows("1,1,Lee")
}

test "a box that can't be understood is refused, and not skipped" {
  expect read_rows(",1,Lee") fails Mistake { line: 2, message: "box is blank" }
  expect read_rows(",,Lee") fails Mistake { line: 2, message: "box is blank" }
  expect read_rows("1,1,Lee,north") fails Mistake {
    line: 2,
    message: "side should be L, R or blank",
  }

  expect read_rows("1,1,Lee,,30 Mill Rd") fails Mistake {
    line: 2,
    message: "30 Mill Rd isn't in the county's list",
  }
}

expect read_rows("1,1,Lee,,{each("20", "020", " 20 ")}") == read_rows("1,1,Lee,,20 Mill Rd")

test "a number with anything but letters after it isn't a bare one" {
  expect read_rows("1,1,Lee,,20 A") fails Mistake {
    line: 2,
    message: "20 A isn't in the county's list",
  }

  expect read_rows("1,1,Lee,,{each("20.", "20-A", "1000000")}") fails Mistake {
    line: 2,
    message: "address should be like 1200 Mill Rd",
  }
}
