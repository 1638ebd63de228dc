# Notes

## Open questions
- How should a unit be recognized? Units are meant to be refused, but I gave no rule for them. For
  now it's a `#`, Apt, Apartment, Lot, Rear, Suite or Unit right after the number. In the county's
  `number` column, it's also any two words after it.

## Rules that must always hold
1. Every box in my book is on the list once, in the order that I deliver it, or else the book is
   refused.
2. No home gets two boxes unless I wrote its address beside both, even when it's looked for in two
   places.
3. The program never chooses between neighbors who share a surname or a family name when distance
   can't tell them apart. It leaves them to me. Once I've written all but one, it suggests that one,
   with a mark. No box is `matched` if a namesake, by the shortest way, is at most the tolerance
   farther than its home.
4. An address that I wrote beside a box is the one that it gets.
5. A stop without a mark has the right surname at the right distance. Any guess is marked.
6. An odometer that runs steadily fast or slow doesn't move a box, and its error isn't carried past
   the next turn.
7. A box on a leg with miles that plainly belongs to one home gets it, and isn't marked unless its
   distance or its reading is in doubt, or the home is offered to a box on an unplaced leg.
8. Miles that I wrote are never changed, and the rules for blank legs change nothing if my turns
   have none.
9. The turns that `--miles` prints, given back with the same book, county list and options, give
   the very same list.
10. No unwritten box on an unplaced leg gets an address.
11. A bare number that's accepted gives the very same output as the full address that it stands for,
    and the rules for bare numbers change nothing if my book has none.
12. A bare number is never looked for on a road that I'm not driving at its box's reading, and the
    program never chooses between two addresses that it could mean.

## Other rules
- Only a written address is evidence of a second box. A matching surname on both passes of a road
  isn't enough.
- Distance separates two neighbors when the box is nearer to one by more than the tolerance. The
  side of the road never separates namesakes, since either box may stand across the road.
- Settling one namesake leaves the next box marked, since it may be the first home's second box.
- Homes are numbered from the start of each road. The numbers to the mile and the odd side can be
  set, but only for the whole county.
- The miles may jump between one leg and the next, even on one road, since a road can loop back on
  itself. The jump is taken for a corner.
- A home is considered for a box within the tolerance, or three times that if their surnames are the
  same or alike. That distance is along the route, so it goes around corners.
- Only for separating namesakes, the rival is measured by the shortest way. That's along the roads of
  my legs with miles, either way and beyond what I drive, changing roads at any of my turns, whenever
  I make it. An unplaced leg counts at its odometer length. This never makes a nearer choice.
- A home with a `lane_end` has the distance and the roadside of whichever of its two places is
  nearer to the box, or of the lane's end in a tie. The note says "up the lane at" only when that
  place is the lane's end, or neither can be measured.
- Surnames ignore case, accents, spaces and punctuation. They're alike if one is a word of the
  other or several in a row, as in Van Dyke Jr, or if they're one slip apart and the longer has five
  letters or more.
- Two names are also alike if their family names are the same, or one slip apart by that rule. That
  never makes them the same.
- Any mark sets off a word, even a hyphen. So the family name of Mary Smith-Jones is Jones. She's a
  namesake of Tom Jones and of a bare Smith, but not of Tom Smith.
- A name's parts are what's between its slashes. One that would be blank by itself, such as Unknown
  or N/A, is left out first. If there's still a `/`, and a space or a comma inside any part, another
  name is the same only if it has just the same parts, in any order. Sharing some is only alike.
- A name with a `/` after a lone letter, as in c/o or J/M Miller, is the same only as a whole, in
  its own order. Names that share only what's beside such a `/`, or beside an `&`, are just alike.
- Neighbors whose surnames are alike, such as Olsen and Olson, count as sharing one. So do those
  whose surnames are both the same as or like a box's.
- Road names ignore case, accents and periods, and the abbreviations that README.md lists.
  Initials run together, so U.S. 12 is US 12. A road that's named for a letter can't be told from a
  direction, so E Street is taken for East Street, and Road E East for Road EE.
- The better surname wins, then the shorter distance. A box across the road counts as half the
  tolerance farther, but only if the carrier also passes that home on her right.
- A box with no matching surname nearby gets the nearest free home as a guess, unless another is
  within half the tolerance of being as good. A box with a matching surname nearby never does.
- The choices for an open box are the homes in reach with its surname. If those all have boxes, the
  other homes in reach that don't are added. Each brings any namesake that distance can't separate
  from it, even one that's out of reach. Failing all that, they're the strangers' homes in reach.
- When two boxes with a home's surname want it, the better one gets it, or the earlier in a tie, and
  both are marked.
- A box is marked, and never dropped, if its reading is outside the route, or on a leg whose two
  lengths differ by more than a tenth plus 0.2 mile, or if the readings run backward into or out of
  its row of equal readings. A reading outside the route gets only that note.
- A written address is never marked, however far it is from the box. One that the county doesn't
  list is refused, and so is a county list that has an address twice.
- A house number may have letters after it, as in 12A or 12 A, and is printed without the space. One
  with a fraction or a unit after it is refused.
- In a full address, all that follows the number is the road if a leg of my turns or the county's
  `road` column has that road. Otherwise a lone letter before such a road belongs to the number,
  with or without a period, and a fraction or a unit after the number is refused.
- A cell that runs over more than one line is refused, in any column of any file, with the line where
  it begins. A lone CR inside quotes counts as a line's end.
- A control character in a file is printed as �, in the list's table and in its CSV.
- The same box number may appear twice in the book, and counts as two boxes.
- Miles have at most three decimal places and six whole digits, and house numbers have at most six
  digits. An odometer that rolls over has to be written as if it hadn't.

## Bare house numbers
- A bare number is a house number and any letters, with no space, in the book's `address` column.
  It's a home's own number, and never a lane's end.
- Its road comes from the odometer alone, so a leg's miles make no difference, whether they're
  written, worked out or unknown. For this, a reading at a turn is on every leg that meets there.
- At a turn, it's accepted if just one of the roads there has that number.
- If none of those roads has the number, the message names each as my turns first spell it there.
- Where the readings run backward, the box may really be anywhere between its own reading and the
  nearest different one on each side, or the route's start or end if there's none. The number still
  has to be on the road at its own reading, and on no other road that I drive in that stretch.

## Legs with blank miles
- A leg may leave both `from` and `to` blank, but not just one. The last row is never a leg, even if
  it names a road.
- A home is on a leg's road if its lane's end or its address is. If both are, its mile is the lane
  end's. That mile is cut to a thousandth, as it is everywhere.
- A box read on a blank leg, counting both turns, is a landmark for such a home if I wrote that
  address beside it. If I wrote none, it's one if their surnames are the same, and no other home on
  that road has a surname the same as or like the box's. A box where the readings run backward is
  never one. Two boxes of one home are two landmarks.
- Each two landmarks read at least three tolerances apart propose the turns' miles, at the steady
  rate that puts both boxes at their homes. Those are rounded to the nearest thousandth, halves up,
  and a negative one is raised to 0. A proposal is dropped if it would be refused in the turns, or
  if its length and the odometer's differ by more than a tenth plus 0.2 mile.
- A landmark fits a proposal if its corrected mile is within the tolerance of its home's. More than
  half of the leg's landmarks have to fit, including at least three, or two with written addresses.
  The proposal with the most fits wins, then the least total distance for those fits, then the
  earliest first box in the book, then the earliest second.
- The leg then works as if I'd written those miles. Being a landmark doesn't give a box its home.
- A leg with no such proposal is unplaced. It counts at its odometer length, in the summary too, and
  no home is looked for along it, or listed as having no box.
- For measuring, a reading at a turn belongs to the first leg with miles that has it, or else to the
  first that has it.
- An unwritten box on an unplaced leg is offered every home on that road with the same or a like
  surname, in the county's order, and none of those is `matched` with another box. Its only other
  note is "this leg's miles aren't known". A written one has the notes of any written box whose
  distance can't be measured.
- Only for separating namesakes, every home on an unplaced leg's road also counts as standing at
  both ends of the leg. That makes it a nearer rival, and never a nearer choice.
- `--miles` prints each road as the turns have it, with no ' before a formula and no � for a control
  character, since either could make it another road when it's given back.
