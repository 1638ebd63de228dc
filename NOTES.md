# Notes

## Rules that must always hold
1. Every box in my book is on the list once, in the order that I deliver it, or else the book is
   refused.
2. No home gets two boxes unless I wrote its address beside both, even when it's looked for in two
   places, or a box has its surname on both passes of a road.
3. The program never chooses between neighbors who share a surname or a family name when distance
   can't separate them. For that, the rival has to be more than the tolerance farther from the box,
   by the shortest way, than the box's home is along the route. The roadside has no say, since
   either box may stand across the road. Once I've written all but one, the program suggests that
   one with a mark, since the box may be a written home's second.
4. An address that I wrote beside a box is the one that it gets.
5. A stop without a mark has the right surname at the right distance. Any guess is marked.
6. An odometer that runs steadily fast or slow doesn't move a box, and its error isn't carried past
   the next turn.
7. A box on a leg with miles that plainly belongs to one home gets it, and isn't marked unless its
   distance or its reading is in doubt, or the home is offered to a box on an unplaced leg.
8. Miles that I wrote are never changed.
9. The turns that `--miles` prints, given back with the same book, county list and options, give
   the very same list.
10. No unwritten box on an unplaced leg gets an address.
11. A bare number is only looked for on a road that I'm driving at its box's reading. It gives the
    very same output as the full address that it stands for, and the program never chooses between
    two addresses that it could mean.

## Other rules

### Files
- Columns that the program doesn't use are ignored, but no two may have the same heading. `lane_end`
  may also be headed `lane end`, `lane-end` or `laneend`, in capitals or not, and always needs a
  road.
- A cell that runs over more than one line is refused, in any column of any file, with the line
  where it begins. A lone CR inside quotes counts as a line's end.
- The same box number may appear twice in the book, and counts as two boxes.
- Miles have at most three decimal places and six whole digits, and house numbers have at most six
  digits. An odometer that rolls over has to be written as if it hadn't.
- A leg with just one of `from` and `to` blank is refused.
- The CSV has no byte-order mark.
- A control character is printed as �, in the list's table and in its CSV. But `--miles` prints each
  road as the turns have it, with no � and no ' before a formula, since either could make it another
  road when it's given back.

### Addresses
- A number's letters are printed without a space. In a full address, all that follows the number is
  the road if a leg of my turns or the county's `road` column has that road. Otherwise a lone letter
  before such a road belongs to the number, with or without a period, and a fraction or a unit after
  the number or its lone letter is refused. So 200 N Mill Rd is on N Mill Rd if there is one.
- Road names ignore case and accents. Initials run together, so U.S. 12 is US 12, and Road E East is
  taken for Road EE.
- A written address that the county doesn't list is refused, and so is a county list that has an
  address twice.
- A bare number may have letters, with no space, and is a home's own number and never a lane's end.
  Its road comes from the odometer alone, whether or not the leg's miles are known, and a reading at
  a turn is on every leg that meets there. Just one of those roads has to have the number, and if
  none does, the message names each as my turns first spell it there. Where the readings run
  backward, the number also may not be on another road that I drive where the box may really be.
  That's between its own reading and the nearest different one on each side, or the route's start or
  end if there's none.

### Surnames
- Surnames ignore case, accents, spaces and punctuation. Two are alike if one is a word of the other
  or several in a row, as in Van Dyke Jr, or if they're one slip apart and the longer has five
  letters or more. They're also alike if their family names are the same, or one slip apart by that
  rule.
- A family name is the last word before any comma, leaving out lone letters and Jr, Sr, II, III and
  IV. Any mark sets off a word, even a hyphen. So Mary Smith-Jones is like Tom Jones and a bare
  Smith.
- A name's parts are what's between its slashes, leaving out any that would be blank by itself, such
  as Unknown or N/A. Two names that share a part are the same, with two exceptions, in which sharing
  is only alike. If there are several parts and one has a space or a comma inside, as in John/Sue
  Yoder, the other name needs just the same parts, in any order. If a slash follows a word that's
  one digit or one letter from A to Z, accents aside, as in c/o or 2/Lee, the name is the same only
  as a whole, in its own order. Sharing what's beside an `&` is only alike too.
- A word for nobody counts as blank in capitals or not, and is still printed as it was written.

### Distance
- Homes are numbered from the start of each road. The numbers to the mile and the odd side can be
  set only for the whole county. A home's mile is cut to a thousandth.
- The miles may jump between one leg and the next, even on one road, since a road can loop back on
  itself. The jump is taken for a corner.
- A reading at a turn is measured on the first leg with miles that has it, or else on the first that
  has it.
- A home is in a box's reach within the tolerance, or three times that if their surnames are the
  same or alike. That distance is along the route, so it goes around corners.
- A home with a `lane_end` has the distance and the roadside of whichever of its two places is
  nearer to the box, or of the lane's end in a tie. The note says "up the lane at" only when that
  place is the lane's end, or neither can be measured.
- A namesake is another home whose surname is the same as or like the box's, or its home's. It alone
  is measured by the shortest way, which makes a nearer rival and never a nearer choice. That way
  goes along the roads of my legs with miles, in either direction and beyond what I drive, and
  changes roads at any of my turns, whenever I make it. It crosses an unplaced leg at its odometer
  length, and every home on that leg's road stands at both of its ends.

### Choosing and marking
- The better surname wins, then the shorter distance. A box across the road counts as half the
  tolerance farther, but only if I also pass that home on my right.
- A box with no matching surname in reach gets the nearest free home as a guess, unless another is
  within half the tolerance of being as good. A box with a matching surname in reach never does.
- When two boxes with a home's surname want it, the better one gets it, or the earlier in a tie, and
  both are marked.
- The choices for an open box are the homes in reach with its surname. If those all have boxes, the
  other homes in reach that don't are added. Each brings any namesake that distance can't separate
  from it, even one that's out of reach. Failing all that, they're the strangers' homes in reach.
- A box is marked, and never dropped, if its reading is outside the route, or on a leg whose two
  lengths differ by more than a tenth plus 0.2 mile, or if the readings run backward into or out of
  its row of equal readings. A reading outside the route gets only that note.

### Legs with blank miles
- A home is on a leg's road if its lane's end or its address is. If both are, its mile is the lane
  end's.
- A box read on a blank leg, counting both turns, is a landmark for such a home if I wrote that
  address beside it. If I wrote none, it's one if their surnames are the same, and no other home on
  that road has a surname the same as or like the box's. A box where the readings run backward is
  never one. Two boxes of one home are two landmarks.
- Each two landmarks read at least three tolerances apart propose the turns' miles, at the steady
  rate that puts both boxes at their homes. Those are rounded to the nearest thousandth, halves up,
  and a negative one is raised to 0. A proposal is dropped if it would be refused in the turns, or
  if its length and the odometer's differ by more than a tenth plus 0.2 mile.
- A landmark fits a proposal if its corrected mile is within the tolerance of its home's. Of the
  proposals that enough landmarks fit, the one with the most fits wins, then the least total
  distance for those fits, then the earliest first box in the book, then the earliest second.
- The leg then works as if I'd written those miles. Being a landmark doesn't give a box its home.
- An unplaced leg counts at its odometer length, in the summary too, and no home is looked for along
  it, or listed as having no box.
- An unwritten box on an unplaced leg has its choices in the county's order, and none of those is
  `matched` with another box. Its only other note is "this leg's miles aren't known". A written one
  has the notes of any written box whose distance can't be measured.
