#!/bin/sh
# Converts a route far longer than any carrier's: 5,000 boxes on 250 roads that are each driven out
# and back, against a county of 100,000 homes. The odometer runs 5% fast.
set -eu

awk 'BEGIN {
  print "odometer,road,from,to" > "turns.csv"
  print "box,odometer,surname" > "book.csv"
  print "number,road,surname" > "county.csv"
  print "box,new_address,status" > "expected"

  for (road = 0; road < 5000; road++) {
    for (home = 0; home < 20; home++) {
      printf "%d,Road %d,Family%s\n", number(home), road, family(road, home) > "county.csv"
    }
  }

  for (road = 0; road < 250; road++) {
    printf "%.1f,Road %d,0,2\n", 1.05 * 4 * road, road > "turns.csv"
    printf "%.1f,Road %d,2,0\n", 1.05 * (4 * road + 2), road > "turns.csv"
    for (home = 0; home < 20; home += 2) add_box(road, home, number(home) / 1000)
    for (home = 19; home > 0; home -= 2) add_box(road, home, 4 - number(home) / 1000)
  }
  printf "%.1f\n", 1.05 * 4 * 250 > "turns.csv"
}

function number(home) { return 40 + 99 * home }

# No two neighbors have surnames that are the same or alike. All the roads meet at mile 0, so the
# first few homes on each are neighbors of those on every other.
function family(road, home) {
  if (home < 4) return (4 * road + home) "x" (4 * road + home)
  return 1111 * (home + 20 * (road % 2))
}

function add_box(road, home, miles) {
  printf "%d,%.1f,Family%s\n", ++box, 1.05 * (4 * road + miles), family(road, home) > "book.csv"
  printf "%d,%d Road %d,matched\n", box, number(home), road > "expected"
}'

"$PROGRAM" turns.csv book.csv county.csv --csv > out
cut -d, -f1,3,4 out | diff expected -

# With every leg left blank, the miles are worked out well enough to give the same addresses.
sed '2,$s/,[02],[02]$/,,/' turns.csv > blank.csv
"$PROGRAM" blank.csv book.csv county.csv --miles > filled.csv
test "$(grep -c 'landmarks fit$' filled.csv)" = 500
"$PROGRAM" blank.csv book.csv county.csv --csv > out
cut -d, -f1,3,4 out | diff expected -

# Every road has the same numbers, so a bare one is right only if its road is. A box that's read at
# a corner keeps its road.
awk -F, -v OFS=, '
  FILENAME == "turns.csv" { if ($3 == "0") is_corner[$1] = 1; next }
  FILENAME == "expected" { address[$1] = $2; next }
  FNR == 1 { print $0, "address"; next }
  { print $0, ($2 in is_corner) ? address[$1] : address[$1] + 0 }
' turns.csv expected book.csv > bare.csv
test "$(grep -vc Road bare.csv)" -gt 4500
"$PROGRAM" blank.csv bare.csv county.csv --csv > out
tr -d '"' < out | cut -d, -f1,3,4 > got
sed 's/matched$/confirmed/' expected | diff - got
