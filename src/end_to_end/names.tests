// Surnames, first names and words for nobody.
import server/scenarios
import ./command { along_mill_road, csv_of, run_on }

test "neighbors who share a surname are left to her, whatever their first names" with scenarios {
  homes = [
    "1000,Mill Rd,John Miller",
    "1060,Mill Rd,J. Miller",
    `2000,Mill Rd,"Yoder, Eli"`,
    "2040,Mill Rd,Amos Yoder Jr",
  ]
  expect run_on(along_mill_road, ["1,1.0,J. Miller", `2,2.0,"Yoder, Eli"`], homes) == csv_of([
    "1,J. Miller,,settle,could be 1060 Mill Rd (J. Miller) or 1000 Mill Rd (John Miller)",
    `2,"Yoder, Eli",,settle,"could be 2000 Mill Rd (Yoder, Eli) or 2040 Mill Rd (Amos Yoder Jr)"`,
  ])
}

test "a first name makes no namesakes, and a family name alone is only alike" with scenarios {
  boxes = [
    "1,0.5,John Lee",
    "2,0.5,John Ng",
    "3,1.0,Mary Baker",
    "4,2.0,John Miller",
    "5,2.4,Amos Miller",
  ]
  homes = [
    "500,Mill Rd,John Lee",
    "540,Mill Rd,John Ng",
    "1000,Mill Rd,Tom Baker III",
    "2000,Mill Rd,John Miller",
    "2400,Mill Rd,Amos Miller",
  ]
  expect run_on(along_mill_road, boxes, homes) == csv_of([
    "1,John Lee,500 Mill Rd,matched,",
    "2,John Ng,540 Mill Rd,matched,",
    "3,Mary Baker,1000 Mill Rd,check,the county writes Tom Baker III",
    "4,John Miller,2000 Mill Rd,matched,",
    "5,Amos Miller,2400 Mill Rd,matched,",
  ])
}

test "a word that means nobody counts as a blank, and is printed as written" with scenarios {
  boxes = ["1,1.0,Unknown", "2,2.0,N/A", "3,2.4,Na", "4,2.8,Ng"]
  homes = [
    "1000,Mill Rd,Lee",
    "1080,Mill Rd,Unknown",
    "2000,Mill Rd,n/a",
    "2400,Mill Rd,Na",
    "2800,Mill Rd,CURRENT RESIDENT",
  ]
  expect run_on(along_mill_road, boxes, homes) == csv_of([
    "1,Unknown,1000 Mill Rd,check,no surname to compare",
    "2,N/A,2000 Mill Rd,check,no surname to compare",
    "3,Na,2400 Mill Rd,matched,",
    "4,Ng,2800 Mill Rd,check,no surname to compare",
  ])
}

test "strangers aren't matched by a first name, or by a word for nobody" with scenarios {
  boxes = [
    "1,0.4,Al/Sue Yoder",
    `2,1.0,"Miller, John/Mary"`,
    "3,1.8,Lee/Unknown",
    "4,2.2,Ortiz / Garcia",
    "5,2.6,Van Dyke/Ng",
    "6,2.9,Ito/Unknown",
  ]
  homes = [
    "400,Mill Rd,Al/Bea Clark",
    `1000,Mill Rd,"Baker, Tom/Mary"`,
    `1150,Mill Rd,"Miller, John/Mary"`,
    "1800,Mill Rd,Tran/Unknown",
    "2200,Mill Rd,Garcia",
    "2600,Mill Rd,Ng/Van Dyke",
    "2900,Mill Rd,Ito",
  ]
  expect run_on(along_mill_road, boxes, homes) == csv_of([
    "1,Al/Sue Yoder,400 Mill Rd,check,the county writes Al/Bea Clark",
    `2,"Miller, John/Mary",,settle,"could be 1150 Mill Rd (Miller, John/Mary) `
      + `or 1000 Mill Rd (Baker, Tom/Mary)"`,
    "3,Lee/Unknown,1800 Mill Rd,check,the county lists Tran/Unknown here",
    "4,Ortiz / Garcia,2200 Mill Rd,matched,",
    "5,Van Dyke/Ng,2600 Mill Rd,matched,",
    "6,Ito/Unknown,2900 Mill Rd,matched,",
  ])
}
