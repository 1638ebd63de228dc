# readdress

When a county replaces rural box numbers with street addresses, the mail carrier has to work out
which box belongs to which new address. This program does most of that for her. It corrects her
odometer's drift, and pairs each box with a home by distance, surname and side of the road. Then it
prints the list in delivery order, with a `?` on each stop that she should look at.

## The three files
<!-- src/main.tests checks that this page shows the example's files and list just as they are. -->
You give the program three CSV files, which any spreadsheet can save. Each needs a row of headings,
and has to be in UTF-8. The ones below are in the folder example/.

**Your turns** describe the route. Write a row at the start and at each turn, including where you
turn around. It gives the odometer there, the road that you take, and the county's miles along that
road that you drive `from` and `to`. The last row has only the odometer at the end.

```
odometer,road,from,to
100.0,Mill Rd,0,2
102.2,Hollow Rd,0,1.2
103.5,Hollow Rd,1.2,0
104.8,Mill Rd,2,3
105.9
```

**Your book** has a row for each box, in delivery order. Take its readings on the same drive as the
turns'. A surname may be blank, may have first names with it, or may be `Miller/Garcia` for a
household with two. The last two columns are optional. Put `L` under `side` for a box that stands on
your left, and use `address` for an address that you already know.

```
box,odometer,surname,side,address
1,100.3,Abbott
2,100.9,Muñoz
3,101.5,Reed
3A,101.5,Okafor
4,102.0,Schmit
5,102.6,Lindqvist
6,103.2,Miller
7,103.2,Miller
8,104.1,O'Brien
9,104.4,Lindqvist
10,105.2,
11,105.7,Tran
```

**The county's list** has a row for each home. The optional `lane_end` is for a home whose box may
stand where its lane meets your route. The program looks for that home both there and at its own
address.

```
number,road,surname,lane_end
280,Mill Road,Abbott
811,Mill Road,Munoz
1830,Mill Road,Schmidt
2370,Mill Road,Whitfield
2600,Mill Road,Baker
150,Fox Lane,Okafor,1360 Mill Road
420,Fox Lane,Reed,1360 Mill Road
380,Hollow Road,Lindqvist
655,Hollow Road,OBrien
900,Hollow Road,Miller
940,Hollow Road,Miller
```

## Making the list
Build the program once, and then run it on the three files:

    stet build -o tmp/readdress
    tmp/readdress example/turns.csv example/book.csv example/county.csv

```
   Box  Surname    New address      Status     Note
   1    Abbott     280 Mill Road    matched
   2    Muñoz      811 Mill Road    matched    across the road
   3    Reed       420 Fox Lane     matched    up the lane at 1360 Mill Road
   3A   Okafor     150 Fox Lane     matched    up the lane at 1360 Mill Road
?  4    Schmit     1830 Mill Road   check      the county writes Schmidt
?  5    Lindqvist  380 Hollow Road  check      box 9 could also be this home's
?  6    Miller                      settle     could be 940 Hollow Road (Miller) or 900 Hollow Road (Miller)
?  7    Miller                      settle     could be 940 Hollow Road (Miller) or 900 Hollow Road (Miller)
   8    O'Brien    655 Hollow Road  matched
?  9    Lindqvist                   settle     could be 380 Hollow Road (Lindqvist), which has box 5
?  10              2370 Mill Road   check      no surname to compare
?  11   Tran                        unmatched  no home is listed near mile 2.82 of Mill Rd

Homes on the route with no box:
  2600 Mill Road  Baker

12 boxes, with 7 marked ? for the carrier.
The odometer ran 5.90 mi over 5.40 mi of county road.
```

| Status | Meaning |
|-|-|
| matched | The surname is the same, and the distance is within the tolerance. |
| confirmed | You wrote this address in your book, so it's never marked. |
| check | This is the likely address, and the note says why it's in doubt. |
| settle | The program won't choose, and the note lists the homes. |
| unmatched | The program found no home to offer. |

**To settle a stop,** write its address in the book's `address` column and run the command again.
That often narrows a neighbor's choices too. If a home really has two boxes, write its address
beside both.

A bare number, such as `940`, stands for that number on the road that you're driving at the box.
Write the road too if the home is on any other, such as a lane that you don't drive. The program
asks for the road if the reading is outside the route, or leaves two roads possible.

**If you don't know a leg's miles,** leave both `from` and `to` blank. (A leg is the drive from one
turn to the next.) The program works them out from the leg's *landmarks*, which are the boxes with a
written address, or with a surname that only one home on that road has. More than half of them have
to fit the miles, including three, or two with written addresses. Otherwise the leg is *unplaced*,
and its unwritten boxes are only offered the homes on that road with the same or a like surname. Two
addresses near the leg's ends will usually place it. `--miles` prints the turns with what was worked
out, and you can save them under a new name and use them as your own.

    tmp/readdress example/blank_turns.csv example/book.csv example/county.csv --miles

| Option | What it does |
|-|-|
| `--numbers-per-mile N` | Says how many house numbers make a mile. The default is 1000, so number 1360 is at mile 1.36. |
| `--odd-side right` | Says that odd numbers are on the right as you face the higher ones. The default is `left`. |
| `--tolerance MILES` | Says how far off a corrected reading may be. The default is 0.1, and finer readings need less. |
| `--csv` | Prints only the list, as CSV. Open it in Excel by Data > From Text/CSV, as UTF-8, or accents may be garbled. |
| `--miles` | Prints the turns as CSV in place of the list, with or without `--csv`. |

The program exits with 0 when it prints, even if stops are marked. It exits with 1 for a mistake in
a file, 2 for a wrong option or a file that can't be read, 3 if the output couldn't be written, and
141 if its pipe was closed.

## Writing roads, numbers and names
A road's name may have any of these abbreviations, with or without periods. Spell any other word as
the county does.

<!-- src/spelling.tests checks the program against the list below, and needs its form kept. -->
> Avenue (Ave), Boulevard (Blvd), Circle (Cir), County (Co), Court (Ct), Crossing (Xing),
> Drive (Dr), Extension (Ext), Highway (Hwy), Lane (Ln), Parkway (Pkwy), Place (Pl), Road (Rd),
> Route (Rt, Rte), Street (St), Terrace (Ter), Trail (Trl), Turnpike (Tpke), North (N), South (S),
> East (E), West (W), Northeast (NE), Northwest (NW), Southeast (SE), Southwest (SW)

A house number may have letters, as in `12A` or `12 A`, but a fraction or a unit is refused. A unit
is `#`, Apt, Apartment, Lot, Rear, Suite or Unit right after the number, or any two words after the
county's `number`.

Unknown, N/A, None, Vacant, Occupant, Resident and Current Resident count as a blank surname. Write
a word again in place of a ditto mark (`"`), which is refused. [NOTES.md](NOTES.md) has the finer
rules.

## What's proved, and what's only tested
These rules are proved for every run that prints a list. They take names and addresses as the
program reads them, and measure along the route unless they say otherwise. A *namesake* is another
home whose surname is the same as or like the box's, or that of the box's home.

- The list has one line for each box in your book, in the book's order.
- A box gets the address that you wrote beside it. A bare number gets the only home that has it on a
  road that you're driving at the box's reading.
- Two boxes get one home only if you wrote its address beside both.
- A corrected reading stays between its two turns. Steady drift is undone exactly, if the readings
  and the leg's miles are exact.
- A `matched` box shares a surname with its home, and is within the tolerance of it. Its reading is
  in order with its neighbors', and on a leg whose length drift can explain.
- When the program chooses a home, every namesake on the route's roads is more than the tolerance
  farther from the box, even by the shortest way. The one exception is a namesake that you wrote
  beside another box, and then the box isn't `matched`.
- A box gets a home with its surname within three times the tolerance, if you wrote nothing about
  either, distance separates the home from its namesakes, and no other box nearby competes for it.
- A box that's left open is offered every home within three times the tolerance that has the same or
  a like surname, and none of those is `matched` with another box.
- Miles that you wrote are never changed. Miles that were worked out agree with the odometer and
  with more than half of the landmarks that were found. An unwritten box gets no address unless it's
  read on a leg with miles.

`stet prove --list-claims` gives these exactly, along with some finer ones. These jobs are only
tested:
- reading the files and the options, with every name, road and number, and passing the options and
  any worked-out miles on to the proved code
- finding the landmarks, and the best miles for a blank leg
- which other roads a bare number might mean where the readings run backward
- guesses, ties and the weight of the roadside
- the notes, the `?` marks, the printed table or CSV, and that what `--miles` prints reads back the
  same

No proof can say that a pairing is right, so that's tested on made-up routes whose true pairing is
known. With readings in tenths of a mile, the results are these:

| 100 routes with | Boxes | Unmarked | Unmarked and wrong | True home shown |
|-|-|-|-|-|
| a tidy book | 8,945 | 79% | none | 99.8% |
| misspelled and changed surnames, written addresses and second boxes | 9,958 | 62% | 6 | 98.6% |
| a tidy book, and every leg's miles left blank | 8,945 | 53% | none | 96.3% |

All six were newcomers with a neighbor's surname.

## Limits
Each of these can give a wrong address with no mark.

**Roads and addresses**
- Roads meet only where you turn. A crossing that you drive straight through isn't known, nor is a
  loop's start known to be its end, and a side trip on unplaced legs counts at its full length.
- A road or a heading that matches nothing isn't reported. A home is overlooked if its road or its
  `lane_end` is misspelled or has an unknown abbreviation. So it is if its `lane_end` is on another
  lane that you don't drive, or has an unusual unit, as in `1360 Bldg C Mill Rd` or
  `1360 Mill Rd Apt 2`.
- Any single word after the county's `number`, other than the units above, is taken for its letters,
  so `1000 Upper` prints as `1000Upper`.
- Initials run together, so write `NE A St` and not `N.E. A St`. `E Street` is taken for
  `East Street`, and two towns' Mill Rds are one road.
- Two ditto marks side by side on one line are read as one cell, which holds a comma.
- A bare number is `confirmed` however far off its home is, and whatever the surname.

**Names**
- `Miller John` isn't a namesake of `Miller Amos`, nor `Tom Smith` of `Mary Smith-Jones`, nor
  `J. Van Dyke` of `John VanDyke`. But `Miller Farm` is like `Baker Farm`.
- `P. Rice` is the same as `Price`, and `John/Mary`, with no surname, is the same as `Tom/Mary`.
- `Owner`, or `Vacant.` with its period, counts as a surname.

**Miles**
- A run of wrong readings is marked only where it turns backward, so look over the stops around such
  a mark too.
- A detour passes for drift if it's within a tenth of its leg, plus 0.2 mile.
- A leg with `from` and `to` swapped can still match a namesake, though its other boxes fit nothing.
- Worked-out miles are trusted far from their landmarks. A cluster counts as several landmarks, so
  with one newcomer it can place a leg backward.
- The last row of the turns is never a leg, even if it names a road.
