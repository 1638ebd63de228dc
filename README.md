# readdress

Pairs a rural carrier's old box numbers with the county's new street addresses. It corrects her
odometer's drift, matches boxes to homes by distance, surname and roadside, and prints the list in
delivery order with a `?` on each stop that she should look at.

    stet build -o tmp/readdress
    tmp/readdress example/turns.csv example/book.csv example/county.csv

```
   Box  Surname    New address      Status     Note
   1    Abbott     280 Mill Road    matched
   2    Muñoz      811 Mill Road    matched    across the road
   3    Reed       420 Fox Lane     matched    up the lane at 1360 Mill Road
   3A   Okafor     150 Fox Lane     matched    up the lane at 1360 Mill Road
?  4    Schmit     1830 Mill Road   check      the county writes Schmidt
?  5    Lindqvist  380 Hollow Road  check      box 9 could also be this home's
?  6    Miller                      settle     could be 940 Hollow Road (Miller) or 900 Hollow Road (Miller)
?  7    Miller                      settle     could be 940 Hollow Road (Miller) or 900 Hollow Road (Miller)
   8    O'Brien    655 Hollow Road  matched
?  9    Lindqvist                   settle     could be 380 Hollow Road (Lindqvist), which has box 5
?  10              2370 Mill Road   check      no surname to compare
?  11   Tran                        unmatched  no home is listed near mile 2.82 of Mill Rd

Homes on the route with no box:
  2600 Mill Road  Baker

12 boxes, with 7 marked ? for the carrier.
The odometer ran 5.90 mi over 5.40 mi of county road.
```

| Status | Meaning |
|-|-|
| matched | The surname is the same, and the distance is within the tolerance. |
| confirmed | The carrier wrote this address in her book. |
| check | This is the likely address, and the note says why it's in doubt. |
| settle | The program won't choose. The note lists the homes. |
| unmatched | No home is near the box. |

To settle a stop, write its address in the book's `address` column and run the command again. That
often settles a neighbor too. If a home really has two boxes, write its address beside both.

## The three files
Each is CSV in UTF-8, with a row of headings. Other columns are ignored. Take the turns' and the
book's odometer readings on the same drive.

**Turns** has a row for the start and for each turn, including where she turns around. It gives the
`odometer` there, the `road` that she takes, and the county's miles along that road that she drives
`from` and `to`. A last row has only the odometer at the end.

**The book** has a row for each box, in delivery order: `box`, `odometer` and `surname`, which may be
blank, or `Miller/Garcia` for a household with two. It may also have `side`, which is `L` for a box
that stands on her left, and `address`.

**The county's list** has a row for each home: `number`, `road` and `surname`. It may also have
`lane_end`, for a home whose box stands where its lane meets the route, as in `1360 Mill Road`.

## Options
| Option | Default | |
|-|-|-|
| `--numbers-per-mile N` | 1000 | Number 1360 is at mile 1.36 of its road. |
| `--odd-side left` or `right` | left | The side with odd numbers, facing the higher ones. |
| `--tolerance MILES` | 0.1 | How far off a corrected reading may be. Lower it for finer readings. |
| `--csv` | | Prints only the list, as CSV. |

It exits with 0 when it prints a list, even one with marks, 1 for a mistake in a file, 2 for a wrong
option or a file that can't be read, and 3 if the output couldn't be written.

## What's proved, and what's only tested
These are proved, for every route that has been read in:
- The list has one line for each box, in the book's order.
- Two boxes get one home only if the carrier wrote its address beside both, and a box with a written
  address gets that home.
- When the program chooses a home, every other home with that surname is farther from the box by
  more than the tolerance, apart from those off the route or already written in the book.
- A `matched` stop shares a surname with its home, and is within the tolerance of it.
- A corrected reading stays between its two turns, and depends on no other leg. Drift at a steady
  rate is undone exactly, if the readings are exact.

These are only tested: reading the files, deciding that two spellings are one surname or one
address, placing boxes and homes along the route to measure between them, the notes, and laying the
lines out as a table or CSV. So is that the program pairs boxes at all, and pairs them rightly. On
100 made-up routes with drift, lanes, doubling back and common surnames, four stops in five needed
no mark, and none of those was wrong.
