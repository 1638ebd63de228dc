import ./samples { one_way, out_and_back, survey_of }

fn ranked_homes(sample: Survey) -> List<Size> { sample.candidates(0).map(found => found.home) }

test "a gap is measured to the nearest pass" {
  sample = survey_of(out_and_back, ["1,0.6", "2,3.3", "3,4.1"], ["500,Mill Rd", "500,Oak Rd"])
  expect sample.gap(0, 0) == 0.1 and sample.gap(1, 0) == 0.2
  expect sample.gap(2, 0) is none and sample.gap(0, 1) is none
}

test "a gap goes around a corner, and stops at a lane's end" {
  sample =
    survey_of("0,Mill Rd,0,1\n1,Oak Rd,3,2\n2", ["1,1"], ["2960,Oak Rd", "900,Fox Ln,,990 Mill Rd"])
  expect sample.gap(0, 0) == 0.04 and sample.gap(0, 1) == 0.01
}

test "which side is across depends on the direction of travel" {
  sample = survey_of(out_and_back, ["1,1", "2,3", "3,3,,L"], ["1000,Mill Rd"])
  expect not sample.is_across(0, 0) and sample.is_across(1, 0) and not sample.is_across(2, 0)
}

test "a matching surname reaches three times as far, and ranks first" {
  homes = [
    "1000,Mill Rd,Ng",
    "1100,Mill Rd,",
    "1102,Mill Rd,Ng",
    "1200,Mill Rd,Millar",
    "1300,Mill Rd,Miller",
    "1302,Mill Rd,Miller",
  ]
  expect ranked_homes(survey_of(one_way, ["1,1,Miller"], homes)) == [4, 3, 1, 0]
}

test "the roadside counts only against a home that she passes on her right" {
  homes = ["1001,Mill Rd", "1020,Mill Rd"]
  expect ranked_homes(survey_of(out_and_back, ["1,1"], homes)) == [1, 0]
  expect ranked_homes(survey_of(one_way, ["1,1"], homes)) == [0, 1]
}

test "a leg that stops short of a home doesn't pass it on her right" {
  sample =
    survey_of("0,Mill Rd,0,2\n2,Mill Rd,2,1.5\n2.5", ["1,1"], ["1001,Mill Rd", "1020,Mill Rd"])
  expect ranked_homes(sample) == [0, 1]
}

test "a home up a lane is looked for only at its end, even if the route drives the lane" {
  sample = survey_of("0,Mill Rd,0,1\n1,Fox Ln,0,1\n2", ["1,1.9"], ["900,Fox Ln,,1000 Mill Rd"])
  expect sample.gap(0, 0) == 0.9
}
