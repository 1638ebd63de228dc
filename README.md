# readdress

Pairs a rural carrier's old box numbers with the county's new street addresses. It corrects her
odometer's drift, matches boxes to homes by distance, surname and roadside, and prints the list in
delivery order with a `?` on each stop that she should look at.

    stet build -o tmp/readdress
    tmp/readdress example/turns.csv example/book.csv example/county.csv

```
   Box  Surname    New address      Status     Note
   1    Abbott     280 Mill Road    matched
   2    Muñoz      811 Mill Road    matched    across the road
   3    Reed       420 Fox Lane     matched    up the lane at 1360 Mill Road
   3A   Okafor     150 Fox Lane     matched    up the lane at 1360 Mill Road
?  4    Schmit     1830 Mill Road   check      the county writes Schmidt
?  5    Lindqvist  380 Hollow Road  check      box 9 could also be this home's
?  6    Miller                      settle     could be 940 Hollow Road (Miller) or 900 Hollow Road (Miller)
?  7    Miller                      settle     could be 940 Hollow Road (Miller) or 900 Hollow Road (Miller)
   8    O'Brien    655 Hollow Road  matched
?  9    Lindqvist                   settle     could be 380 Hollow Road (Lindqvist), which has box 5
?  10              2370 Mill Road   check      no surname to compare
?  11   Tran                        unmatched  no home is listed near mile 2.82 of Mill Rd

Homes on the route with no box:
  2600 Mill Road  Baker

12 boxes, with 7 marked ? for the carrier.
The odometer ran 5.90 mi over 5.40 mi of county road.
```

| Status | Meaning |
|-|-|
| matched | The surname is the same, and the distance is within the tolerance. |
| confirmed | The carrier wrote this address in her book. |
| check | This is the likely address, and the note says why it's in doubt. |
| settle | The program won't choose. The note lists the homes. |
| unmatched | No home is near the box, or on an unplaced leg none on its road has a like surname. |

Where the book's readings run backward, the boxes on both sides are marked, along with any in a row
with them that have the same reading. A run of different wrong readings is marked only where it
turns backward, so look over the stops around such a mark too.

To settle a stop, write its address in the book's `address` column and run the command again. That
often narrows a neighbor's choices too. If a home really has two boxes, write its address beside
both.

The house number alone will usually do, as in `940` or `12A` with no space. It stands for that
number on the road that you're driving at the box's reading, whether or not you wrote that leg's
miles, and counts just as the full address does. A book may mix the two forms:

```
box,odometer,surname,address
3,101.5,Reed,420 Fox Lane
6,103.2,Miller,940
```

**Write the road too** when:
- the home is up a lane that you don't drive, or on any other road than the box's. A bare number is
  the home's own, never its lane's end, and isn't tried on another road.
- the reading is outside the route.
- the reading is at a turn, and more than one of the roads that meet there has that number. Turning
  around on one road is fine.
- the readings run backward at the box, and another road that you drive between the readings around
  it has that number too.

The program refuses the book in the last three cases, and gives the line. In the first it refuses
only if the box's road has no such number, so take care there. The county's `lane_end` always needs
its road.

## The three files
Each is CSV in UTF-8, with a row of headings, no two the same. Other columns are ignored, so check
the spelling of the optional ones. Take the turns' and the book's odometer readings on the same
drive. A cell may not run over more than one line, so a ditto mark (`"`) is refused. Write the word
again instead.

**Turns** has a row for the start and for each turn, including where she turns around. It gives the
`odometer` there, the `road` that she takes, and the county's miles along that road that she drives
`from` and `to`. Those two may both be blank, but not just one. A last row has only the odometer at
the end.

**The book** has a row for each box, in delivery order: `box`, `odometer` and `surname`, which may be
blank, or `Miller/Garcia` for a household with two. It may also have `side`, which is `L` for a box
that stands on her left, and `address`.

**The county's list** has a row for each home: `number`, `road` and `surname`. It may also have
`lane_end`, for a home whose box may stand where its lane meets the route, as in `1360 Mill Road`.
Such a home is looked for both there and at its own address. That column may also be headed
`lane end`, `lane-end` or `laneend`, in capitals or not, but a list may have only one.

**A house number** may have a letter, as in `12A` or `12 A`, but a fraction or a unit is refused. In
a full address, all that follows the number is the road if your turns or the county's `road` column
have it. So `200 N Mill Rd` is on N Mill Rd if there is one, and is otherwise 200N Mill Rd.

**A road's name** may have any of the abbreviations below, with or without periods. Any other has to
be spelled as the county spells it.

> Avenue (Ave), Boulevard (Blvd), Circle (Cir), County (Co), Court (Ct), Crossing (Xing),
> Drive (Dr), Extension (Ext), Highway (Hwy), Lane (Ln), Parkway (Pkwy), Place (Pl), Road (Rd),
> Route (Rt, Rte), Street (St), Terrace (Ter), Trail (Trl), Turnpike (Tpke), North (N), South (S),
> East (E), West (W), Northeast (NE), Northwest (NW), Southeast (SE), Southwest (SW)

**A surname** may have first names with it, as in `John Miller Jr` or `Miller, John`. Each name's
family name is its last word before any comma, leaving out lone letters and Jr, Sr, II, III and IV.
Names with one family name are at least alike, so such neighbors are left to the carrier unless
distance separates them. The rule is a simple one: `Miller John` without a comma isn't understood,
and `Miller Farm` is like `Baker Farm`.

A surname that's wholly `Unknown`, `N/A`, `None`, `Vacant`, `Occupant`, `Resident` or
`Current Resident`, in capitals or not, counts as blank. It's still printed as it was written. Beside
a `/` it's left out, so `Lee/Unknown` is just `Lee`.

`Miller / Garcia` is the same as `Garcia`. But a name with a `/` and a space or a comma inside any
part may have first names, as `John/Sue Yoder` does. It's the same only as a name with just those
parts, in any order. Sharing some of them makes two names alike, so the stop is marked.

**Namesakes** are measured by the shortest way, along the roads of your legs with miles, in either
direction, and changing roads at any of your turns. So a side trip doesn't hide a neighbor around
the corner. That only makes a rival nearer. A box's own home still has to be near it along the route.

## If you don't know the county's miles
Leave `from` and `to` blank on any leg, and the program works them out from the leg's *landmarks*.
A landmark is a box with an address on that road written beside it, or one whose surname is the same
as one home's on that road and like no other's. A box where the readings run backward is never one.
`--miles` shows what came of it:

    tmp/readdress example/blank_turns.csv example/book.csv example/county.csv --miles

```
odometer,road,from,to,note
100.000,Mill Rd,0.010,1.990,4 of 4 landmarks fit
102.200,Hollow Rd,0.000,1.200,
103.500,Hollow Rd,1.200,0.000,
104.800,Mill Rd,,,unplaced
105.900,,,,
```

The first leg was worked out, and now acts just as if you'd written those miles. The next two are
your own. You can save this under a new name, fill in more, and use it as your turns. Unchanged, it
gives the very same list.

**A leg with few landmarks needs its miles, or two addresses, from you.** More than half of its
landmarks have to fit one steady rate, to within the tolerance. Those have to include three, or two
with written addresses, and the rate comes from two that are read at least three tolerances apart.
So write addresses near the two ends of the leg.

Until then the leg is *unplaced*, and counts at its odometer length. Its boxes get only the
addresses that you wrote. The rest are offered the homes on that road with the same or a like
surname, with the note "this leg's miles aren't known". A box near either end of the leg is left to
you too, if it has a namesake anywhere on that road.

## Options
| Option | Default | |
|-|-|-|
| `--numbers-per-mile N` | 1000 | Number 1360 is at mile 1.36 of its road. |
| `--odd-side left` or `right` | left | The side with odd numbers, facing the higher ones. |
| `--tolerance MILES` | 0.1 | How far off a corrected reading may be. Lower it for finer readings. |
| `--csv` | | Prints only the list, as CSV. |
| `--miles` | | Prints the turns as CSV in place of the list, with or without `--csv`. |

The CSV is UTF-8 with no byte-order mark, so Excel may garble a name such as Muñoz if you
double-click the file. Open it by Data > From Text/CSV instead, and set File Origin to
"65001: Unicode (UTF-8)".

It exits with 0 when it prints the turns or a list, even one with marks, 1 for a mistake in a file,
2 for a wrong option or a file that can't be read, and 3 if the output couldn't be written. A closed
pipe, as with `| head`, ends it quietly with 141.

## Limits
Each of these can still give a wrong address with no mark.

**Roads and addresses**
- Roads meet only where you turn. A crossing that you drive straight through isn't known, nor is a
  loop's start known to be its end, and a side trip on unplaced legs counts at its full length.
- A road or a heading that matches nothing isn't reported. A home is overlooked if its road or its
  `lane_end` is misspelled or has an unknown abbreviation. So it is if its `lane_end` is on another
  lane that you don't drive, or has an unusual unit, as in `1360 Bldg C Mill Rd` or
  `1360 Mill Rd Apt 2`.
- Initials run together, so write `NE A St` and not `N.E. A St`. `E Street` is taken for
  `East Street`, and two towns' Mill Rds are one road.
- Two ditto marks side by side on one line are read as one cell, which holds a comma.
- A bare number is `confirmed` however far off its home is, and whatever the surname.

**Names**
- `Miller John` isn't a namesake of `Miller Amos`, nor `Tom Smith` of `Mary Smith-Jones`, nor
  `J. Van Dyke` of `John VanDyke`.
- `P. Rice` is the same as `Price`, and `John/Mary`, with no surname, is the same as `Tom/Mary`.
- `Owner`, or `Vacant.` with its period, counts as a surname.

**Miles**
- A run of wrong readings is marked only where it turns backward.
- A detour passes for drift if it's within a tenth of its leg, plus 0.2 mile.
- A leg with `from` and `to` swapped can still match a namesake, though its other boxes fit nothing.
- Worked-out miles are trusted far from their landmarks. A cluster counts as several landmarks, so
  with one newcomer it can place a leg backward.
- The last row of the turns is never a leg, even if it names a road.

## What's proved, and what's only tested
The rules below are proved for every run that prints a list. In them:
- A *like* surname is one that's the same or alike.
- A box's *reach* is the tolerance, or three times that for a home with a like surname.
- A *namesake* is another home with a surname like the box's, or like that of the box's home. It's
  measured by the shortest way, and the box's own home is measured along the route.

**The rules take names and addresses as the program reads them, and that reading is only tested.** It
can be wrong with no mark, as the limits above say.

**The list**
- It has one line for each row of the book, in the book's order, with that row's box number.
- A box with a written address gets the county's home with that address, and no two of the county's
  homes have one address.
- A box with a bare number gets the home with that number on a road that's driven at its reading,
  and no other home has that number on such a road.
- If there's such a home, the number is accepted unless it's also on another road where the box may
  really be. Working out where the box may be, from the readings around it, is only tested.
- Two boxes get one home only if the carrier wrote its address beside both.

**Blank legs**
- Filling in blanks never changes miles that the carrier wrote, or a leg's road and readings.
- Miles that were worked out agree with the odometer. More than half of the landmarks that were found
  fit them, including three, or two with written addresses. That doesn't make them right far from
  those landmarks. Finding the landmarks, and finding the best such miles or any at all, are only
  tested.
- Working out a route that's already been filled in changes nothing. That `--miles` prints that
  route, and that it reads back the same, are only tested.
- An unwritten box gets no address unless a leg with miles has its reading.
- An unwritten box on an unplaced leg is offered just the homes on that road with a like surname, and
  none of those is `matched` with another box. Finding which unplaced leg a box is on is only tested.

**Distance**, on the legs with miles, whether written or worked out
- A corrected reading stays between its two turns, and no other leg's readings move it. Drift at a
  steady rate is undone exactly, if the readings and the leg's miles are exact.
- A home is looked for at the mile and on the side that its number gives, at those of its lane's end
  if it has one, and nowhere else.
- A box's distance from a home is in the county's miles along the route, to the nearest pass of
  either place. An unplaced leg counts at its odometer length.
- If a box is on the same road as one of those places, that distance is never more than the
  difference between their miles.
- A namesake's distance is the least by any way along the roads of those legs, changing roads at any
  turn. An unplaced leg counts at its odometer length there too, and its road's homes stand at both
  of its ends.

**Choosing a home**
- When the program chooses a home, every namesake is farther from the box by more than the
  tolerance, apart from those off the route or already written in the book.
- So a box is never given a neighbor's home while its own is within the tolerance, has a like
  surname, and isn't written beside another box.
- The chosen home is within reach, and is a stranger's only if none in reach has a like surname.
- A box always gets a home in reach with the same surname if all of these hold:
  - The carrier wrote no address beside the box, and didn't write the home's beside another.
  - Every namesake is farther by more than the tolerance, or is off the route or written in the book.
  - No other box near the home has a surname like the home's, or like that of any home whose surname
    is like it. Near means within four times the tolerance of the home, by the shortest way.

**Marks**
- A `matched` stop shares a surname with its home, and is within the tolerance of it. Its reading is
  on the route, in order with the nearest different reading on each side, and on a leg whose length
  drift can explain.
- Every namesake on the route is farther from a `matched` box by more than the tolerance, even one
  that's written in the book. So a box never goes elsewhere unmarked while a home with a like
  surname is within the tolerance.
- A box that's left open is offered every home in reach with a like surname, and none of those is
  `matched` with another box.
- A box that always gets its home, as above, is `matched` if it meets the first two of these rules,
  unless that home is offered to a box on an unplaced leg.

**These are only tested**, along with the parts named above:
- splitting the files into rows, so that each line is a row or the file is refused
- reading the turns, the county's rows, and a box's reading, surname and side
- reading the options, and passing them and the worked-out miles on to the proved code
- what's chosen when those rules leave a choice, such as guesses, ties and the weight of the roadside
- which of a home's two places gives its roadside
- that turns with no blank leg give the answers that they gave before blanks were allowed
- that a bare number gives the same output as its full address, and the words of a refusal
- the order and the rest of an open box's choices, the notes, and the table or CSV with its `?`
  marks

No proof can say that a pairing is right, so that's tested on made-up routes. They have drift, lanes,
doubling back, roads driven either way, boxes on the left, common surnames and several numberings.
With readings in tenths:

| 100 routes with | Boxes | Unmarked | Unmarked and wrong | True home shown |
|-|-|-|-|-|
| a tidy book | 8,945 | 79% | none | 99.8% |
| misspelled and changed surnames, written addresses and second boxes | 9,958 | 62% | 6 | 98.6% |
| a tidy book, and every leg's miles left blank | 8,945 | 53% | none | 96.3% |

All six were newcomers with a neighbor's surname.
