# Notes

## Open questions
- **Is a hyphenated surname one word or two?** The program takes any mark to set off a word, for
  family names as elsewhere. So the family name of Mary Smith-Jones is Jones. She's a namesake of
  Tom Jones and of a bare Smith, but not of Tom Smith.

## Rules that must always hold
1. Every box in my book is on the list once, in the order that I deliver it.
2. No home gets two boxes unless I wrote its address beside both, even when it's looked for in two
   places.
3. The program never chooses between neighbors who share a surname or a family name when distance
   can't tell them apart. It leaves them to me. Once I've written all but one, it suggests that one,
   with a mark.
4. An address that I wrote beside a box is the one that it gets.
5. A stop without a mark has the right surname at the right distance. Any guess is marked.
6. An odometer that runs steadily fast or slow doesn't move a box, and its error isn't carried past
   the next turn.
7. A box that plainly belongs to one home gets it, and isn't marked unless its distance or its
   reading is in doubt.

## Other rules
- Only a written address is evidence of a second box. A matching surname on both passes of a road
  isn't enough.
- Distance separates two neighbors when the box is nearer to one by more than the tolerance. The
  side of the road never separates namesakes, since either box may stand across the road.
- Settling one namesake leaves the next box marked, since it may be the first home's second box.
- Homes are numbered from the start of each road. The numbers to the mile and the odd side can be
  set, but only for the whole county.
- The miles may jump between one leg and the next, even on one road, since a road can loop back on
  itself. The jump is taken for a corner.
- A home is considered for a box within the tolerance, or three times that if their surnames are the
  same or alike. Distance is along the route, so it goes around corners.
- A home with a `lane_end` has the distance and the roadside of whichever of its two places is
  nearer to the box, or of the lane's end in a tie. The note says "up the lane at" only when that
  place is the lane's end, or neither can be measured.
- Surnames ignore case, accents, spaces and punctuation. They're alike if one is a word of the
  other or several in a row, as in Van Dyke Jr, or if they're one slip apart and the longer has five
  letters or more.
- Two names are also alike if their family names are the same, or one slip apart by that rule. That
  never makes them the same.
- Names that share only what's beside an `&`, or beside a `/` that follows a lone letter, are just
  alike, since that may be no surname, as in Miller & Sons or c/o.
- Neighbors whose surnames are alike, such as Olsen and Olson, count as sharing one. So do those
  whose surnames are both the same as or like a box's.
- Road names ignore case, accents and periods, and the common abbreviations such as Rd, Ln and N.
  Initials run together, so U.S. 12 is US 12. A road that's named for a letter can't be told from a
  direction, so E Street is taken for East Street, and Road E East for Road EE.
- The better surname wins, then the shorter distance. A box across the road counts as half the
  tolerance farther, but only if the carrier also passes that home on her right.
- A box with no matching surname nearby gets the nearest free home as a guess, unless another is
  within half the tolerance of being as good. A box with a matching surname nearby never does.
- The choices for an open box are the homes in reach with its surname. If those all have boxes, the
  other homes in reach that don't are added. Each brings any namesake that distance can't separate
  from it, even one that's out of reach. Failing all that, they're the strangers' homes in reach.
- When two boxes with a home's surname want it, the better one gets it, or the earlier in a tie, and
  both are marked.
- A box is marked, and never dropped, if its reading is outside the route, or on a leg whose two
  lengths differ by more than a tenth plus 0.2 mile, or if the readings run backward into or out of
  its row of equal readings. A reading outside the route gets only that note.
- A written address is never marked, however far it is from the box. One that the county doesn't
  list is refused, and so is a county list that has an address twice.
- A house number may have letters after it, as in 12A or 12 A. One with a fraction or a unit number
  after it is refused.
- A control character in a file is printed as �, in the table and in the CSV.
- The same box number may appear twice in the book, and counts as two boxes.
- Miles have at most three decimal places and six whole digits, and house numbers have at most six
  digits. An odometer that rolls over has to be written as if it hadn't.
