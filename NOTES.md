# Notes

## Open questions
SPEC.md is a short brief. These are the readings that the program takes, for the owner to confirm.

- **What is "explicit evidence" that a home has two boxes?** Only that the carrier wrote the same
  address beside both in her book. A matching surname on both passes of a road isn't enough.
- **When can distance separate two neighbors?** When the box is nearer to one by more than the
  tolerance, which is 0.1 mile unless it's set. The side of the road never separates neighbors who
  share a surname, since either box may stand across the road.
- **How does the county number its homes?** 1,000 numbers to the mile from the start of each road,
  with odd numbers on the left as the numbers rise. Both can be set, but only for the whole county.
- **Who knows where a turn or a lane is?** The list of turns has to give the county's mile at each
  end of a leg, and the county's list has to say where a home's lane meets the road.

## Rules that must always hold
1. Every box in my book is on the list once, in the order that I deliver it.
2. No home gets two boxes, unless I wrote its address beside both.
3. The program never chooses between neighbors who share a surname when distance can't tell them
   apart. It leaves them to me.
4. An address that I wrote beside a box is the one that it gets.
5. A stop without a mark has the right surname at the right distance. Any guess is marked.
6. An odometer that runs steadily fast or slow doesn't move a box, and its error isn't carried past
   the next turn.
