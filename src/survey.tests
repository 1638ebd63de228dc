import ./samples { one_way, out_and_back, survey_of }

fn ranked_homes(sample: Survey) -> List<Size> { sample.candidates(0).map(found => found.home) }

test "a gap is measured to the nearest pass" {
  sample = survey_of(out_and_back, ["1,0.6", "2,3.3", "3,4.1"], ["500,Mill Rd", "500,Oak Rd"])
  expect sample.gap_along_route(0, 0) == 0.1 and sample.gap_along_route(1, 0) == 0.2
  expect sample.gap_along_route(2, 0) is none and sample.gap_along_route(0, 1) is none
}

test "a gap goes around a corner, and stops at a lane's end" {
  sample =
    survey_of("0,Mill Rd,0,1\n1,Oak Rd,3,2\n2", ["1,1"], ["2960,Oak Rd", "900,Fox Ln,,990 Mill Rd"])
  expect sample.gap_along_route(0, 0) == 0.04 and sample.gap_along_route(0, 1) == 0.01
}

test "which side is across depends on the direction of travel" {
  sample = survey_of(out_and_back, ["1,1", "2,3", "3,3,,L"], ["1000,Mill Rd"])
  expect not sample.is_across(0, 0) and sample.is_across(1, 0) and not sample.is_across(2, 0)
}

test "a matching surname reaches three times as far, and ranks first" {
  homes = [
    "1000,Mill Rd,Ng",
    "1100,Mill Rd,",
    "1102,Mill Rd,Ng",
    "1200,Mill Rd,Millar",
    "1300,Mill Rd,Miller",
    "1302,Mill Rd,Miller",
  ]
  expect ranked_homes(survey_of(one_way, ["1,1,Miller"], homes)) == [4, 3, 1, 0]
}

test "the roadside counts only against a home that she passes on her right" {
  homes = ["1001,Mill Rd", "1020,Mill Rd"]
  expect ranked_homes(survey_of(out_and_back, ["1,1"], homes)) == [1, 0]
  expect ranked_homes(survey_of(one_way, ["1,1"], homes)) == [0, 1]
}

test "a leg that stops short of a home doesn't pass it on her right" {
  sample =
    survey_of("0,Mill Rd,0,2\n2,Mill Rd,2,1.5\n2.5", ["1,1"], ["1001,Mill Rd", "1020,Mill Rd"])
  expect ranked_homes(sample) == [0, 1]
}

test "a home's distance and roadside are its nearer place's, or its lane's end's in a tie" {
  // She passes the lane's end on her right, and the home on her left. The first box is halfway.
  route = "0,Mill Rd,0,1\n1,Fox Ln,0.001,1.001\n2"
  sample = survey_of(route, ["1,1.45", "2,1.451", "3,1.9"], ["901,Fox Ln,,1000 Mill Rd"])
  expect sample.gap_along_route(0, 0) == 0.45 and not sample.is_across(0, 0)
  expect sample.gap_along_route(1, 0) == 0.449 and sample.is_across(1, 0)
  expect sample.gap_along_route(2, 0) == 0
}

// The second home has the first one's lane's end for its address, and the third has its address.
test "a home with two places is measured just as a home at the nearer one would be" {
  route = each(
    "0,Mill Rd,0,1\n1,Fox Ln,0,1\n2",
    "0,Mill Rd,0,1\n1,Fox Ln,0,0.5\n1.5,Fox Ln,0.5,0\n2,Mill Rd,1,0\n3",
  )
  number = each(0, 1, 200, 201, 700, 701)
  end = each(800, 801, 999, 1000)
  side = each("L", "R")
  boxes = List.filled_by(31, at => "{at},{Miles.units(at * 100)},Lee,{side}")
  homes = ["{number},Fox Ln,Lee,{end} Mill Rd", "{end},Mill Rd,Lee", "{number}A,Fox Ln,Lee"]
  sample = survey_of(route, boxes.map(row => row[..]), homes.map(row => row[..]))
  for box in 0..boxes.size {
    to_end = sample.gap_along_route(box, 1) else continue
    nearer = if sample.gap_along_route(box, 2) is some(gap) and gap < to_end { 2 } else { 1 }
    expect sample.is_at_lane_end(box, 0) == (nearer == 1)
    expect sample.gap_along_route(box, 0) == sample.gap_along_route(box, nearer)
    expect sample.is_across(box, 0) == sample.is_across(box, nearer)

    found = sample.candidates(box)
    expect found.first_where(candidate => candidate.home == 0)?.cost
      == found.first_where(candidate => candidate.home == nearer)?.cost
  }
}

test "a box is never at the lane's end of a home with no lane, measured or not" {
  sample = survey_of(one_way, ["1,1", "2,9"], ["1000,Mill Rd", "1000,Oak Rd"])
  expect not sample.is_at_lane_end(each(0, 1), each(0, 1))
}
