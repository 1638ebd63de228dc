// Headings, and stray quote marks.
import server/scenarios
import ./command { Files, along_mill_road, csv_of, files_of, refusal_of, run_on }

const open_quote =
  `a quote isn't closed on its line, so look for a stray quote mark ("), such as a ditto`

test "a column headed Lane End is read" with scenarios {
  listed = "number,road,surname,Lane End\n420,Fox Ln,Reed,2000 Mill Rd\n2040,Mill Rd,Reed\n"
  files = Files { ..files_of(along_mill_road, ["1,2.0,Reed"], []), county: listed }
  expect files.run("--csv")
    == csv_of(["1,Reed,,settle,could be 420 Fox Ln (Reed) or 2040 Mill Rd (Reed)"])
}

test "a list with two columns for the lane's end is refused" with scenarios {
  listed = "number,road,surname,lane_end,lane-end\n420,Fox Ln,Reed,2000 Mill Rd,1000 Mill Rd\n"
  files = Files { ..files_of(along_mill_road, ["1,2.0,Reed"], []), county: listed }
  expect files.run("--csv") == refusal_of("county, line 1: two columns are headed lane_end")
}

test "ditto marks in the book are refused, and lose no boxes" with scenarios {
  boxes = ["1,0.2,Miller", `2,0.4,"`, "3,0.6,Lee", "4,0.8,Ng", `5,1.2,"`, "6,1.4,Ito"]
  homes = [
    "200,Mill Rd,Miller",
    "400,Mill Rd,Miller",
    "600,Mill Rd,Lee",
    "800,Mill Rd,Ng",
    "1200,Mill Rd,Ng",
    "1400,Mill Rd,Ito",
  ]
  expect run_on(along_mill_road, boxes, homes) == refusal_of("book, line 3: {open_quote}")
}

test "ditto marks in the county's list are refused, even in an ignored column" with scenarios {
  lines = [
    "number,road,surname,town",
    "200,Mill Rd,Miller,Ashby",
    "680,Mill Rd,Lee,Ashby",
    `400,Mill Rd,Ng,"`,
    `600,Mill Rd,Lee,"`,
  ]
  files = Files { ..files_of(along_mill_road, ["1,0.6,Lee"], []), county: lines.join("\n") }
  expect files.run("--csv") == refusal_of("county, line 4: {open_quote}")
}

test "ditto marks in the turns are refused" with scenarios {
  route = ["0,Mill Rd,0,1", `1,",1,0`, "2,Oak Rd,0,1", `3,",1,0`, "4"]
  expect run_on(route, ["1,0.6,Lee"], []) == refusal_of("turns, line 3: {open_quote}")
}

test "a book needs no side column, and a county's list no lane_end" with scenarios {
  files = Files {
    turns: "odometer,road,from,to\n0,Mill Rd,0,1\n1,Oak Rd,0,1\n2\n",
    book: """
      box,odometer,surname,address
      1,0.2,Lee/N/A,
      2,0.4,c/o Ng,
      3,0.6,Ito & Cole,
      4,0.8,Tran,800 B. Mill Rd
      5,1.0,Reed,40
      """,
    county: """
      number,road,surname
      200,Mill Rd,Lee
      400,Mill Rd,Ng
      600,Mill Rd,Cole
      800B,Mill Rd,Tran
      40,Oak Rd,Reed
      """,
  }

  expect files.run("--csv") == csv_of([
    "1,Lee/N/A,200 Mill Rd,matched,",
    "2,c/o Ng,400 Mill Rd,check,the county writes Ng",
    "3,Ito & Cole,600 Mill Rd,check,the county writes Cole",
    "4,Tran,800B Mill Rd,confirmed,",
    "5,Reed,40 Oak Rd,confirmed,",
  ])
}
