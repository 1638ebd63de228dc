# Reviews

## 2027-01-09, after bare house numbers

**Tried**, on the built program: odd names, roads, numbers, options and encodings; empty files; bare
numbers at turns, at lane ends and where readings run backward; and the gaps that README.md and
NOTES.md name. On about 20,000 random routes there was no panic, no box lost or moved, and no home
shared unless it was written twice. On all of them `--miles` read back to the same list, and accepted
bare numbers gave what full addresses did. A blank leg with 1,500 landmarks took a second, and 600
boxes with three surnames at one lane's end took 13 s.

Below, a case that gives no turns has `0,Mill Rd,0,3` and then `3`. The columns are
`box,odometer,surname,address` in the book, and `number,road,surname,lane_end` in the county's list.

### Bugs, worst first

**1. A first name beside a `/` is taken for a surname, so a stranger's home is `matched`.**

    book:    1,1.0,"Miller, John/Mary"
    county:  1000,Mill Rd,"Baker, Tom/Mary"
             1150,Mill Rd,"Miller, John/Mary"

- Right: the box is marked, and isn't matched to the Bakers. README.md allows first names and a `/`,
  and says that `matched` means the same surname. So does rule 5 in NOTES.md.
- Got: `1000 Mill Rd`, `matched`, with no note. The Millers' home is listed as having no box.
- A box is also `matched` to the only home near it for `John/Sue Yoder` and `John/Ann Clark`,
  `Mr/Mrs Miller` and `Mr/Mrs Baker`, and `Lee/Unknown` and `Baker/Unknown`.

**2. A number such as `1360 A` or `1360 1/2` is misread in a full address. In `lane_end`, that
hides the home, and its box is `matched` to a namesake.**

    book:    1,1.4,Reed
    county:  420,Fox Ln,Reed,1360 A Mill Rd
             1440,Mill Rd,Reed

- Right: `settle`, with both homes, as `1360A Mill Rd` gives. NOTES.md says that a number may be
  written `12A` or `12 A`. It says that a fraction is refused, so `1360 1/2 Mill Rd` should exit 1.
- Got, for both: `1440 Mill Rd`, `matched`, and exit 0. Nothing mentions 420 Fox Ln.
- In the book, `1,1.0,Lee,1000 A Mill Rd` against the county's `1000 A,Mill Rd,Lee` should be
  `confirmed`. It's refused with "1000 A Mill Rd isn't in the county's list", which isn't so.

**3. Common abbreviations such as Cir and Blvd aren't known, which hides a namesake too.**

    turns:   0,Mill Rd,0,1
             1,Oak Cir,0,1
             2
    book:    1,1.0,Lee
    county:  920,Mill Rd,Lee
             10,Oak Circle,Lee

- Right: `settle`, since the homes are 0.08 and 0.01 mile from the box (rule 3). NOTES.md says that
  road names ignore "the common abbreviations", and no page lists them.
- Got: `920 Mill Rd`, `matched`. Nothing mentions 10 Oak Circle.
- Blvd and Boulevard, Pl and Place, Rt and Route, and NE and Northeast are different roads too. A
  box along such a road is at least marked, as `unmatched`.

### For the owner to decide
These follow the rules as written, but each gave a wrong address with no mark, or lost a box.

1. **Should worked-out miles be trusted far from their landmarks?** The turns are `0,Mill Rd,,` and
   `6`, and the odometer is true. Boxes read 0.2, 0.4 and 0.7 are landmarks for 240, 420 and 700.
   The leg becomes 0.056 to 5.576, with "3 of 3 landmarks fit". A Miller box read 5.0, at the
   Millers' of 5000, is `matched` to the Millers of 4650.
2. **Should a bare number be questioned when its home is far away and has another surname?** The
   turns are `100,Mill Rd,0,2`, `102,Hollow Rd,0,1.2` and `103.2`. Each of these is `confirmed`:
   - `1,101.4,Reed,420`, meant for the Reeds' 420 Fox Ln, gets the Abbotts' 420 Mill Rd, a mile back.
   - `1,102.0,Miller,940`, a slip for 40 Hollow Rd, gets the Abbotts' 940 Mill Rd. This is the open
     question in NOTES.md.
   - With readings of 100.3, 102.9, 103.0 and 101.2, where the middle two are 2 miles too high, `940`
     beside the second gets 940 Hollow Rd and not 940 Mill Rd.
3. **Should a run of wrong readings be marked all along?** With readings of 0.5, 2.0, 2.1 and 1.2,
   where she meant 1.0 and 1.1, the Miller box at 1000 is `matched` to the Millers of 2000.
4. **Should a road or heading that matches nothing be reported?** Bug 2's box is also `matched` to
   1440 if the `lane_end` is `1360 Mil Rd`. A book's column headed `adress` is ignored, so a box with
   `1200 Mill Rd` beside it was `matched` to a namesake at 1000.
5. **Should a cell that spans lines be refused?** Two ditto marks (`"`) typed as surnames make one
   quoted cell of the rows between them, and it exits with 0. In the book, three of six boxes lost
   their lines, though the box before them was marked. In the county's list, two homes were lost,
   and a box was `matched` to a namesake.
6. **Are these limits on names acceptable?** The box is at 1.0, and so is the home at 1000.
   - `Miller John` is `matched` to `Miller John` at 1060, though `Miller Amos` is at 1000.
   - `Tom Smith` is `matched` to `Tom Smith` at 1060, though `Mary Smith-Jones` is at 1000.
   - `P. Rice` is `matched` to `Price` at 1000, though `Paul Rice` is at 1150.
   - `Owner`, or `Vacant.` with its period, is a surname, so a box and a home with it are `matched`.

## 2027-01-09, a second look at the same program

The code hasn't changed, so all of the above still stands. Cases are written as they are there.

**Tried**, on the built program: crossroads, loops, detours and lanes off lanes; unit numbers;
letters such as Đ, Ø and ß; line numbers after blank lines and CR LF; a file cut short, a link, a
pipe and a full disk; `--miles` piped back in; and formulas in the CSV. On 12,000 random routes,
shuffling the county's list, adding homes off the route and shifting the odometer changed no address,
status or set of choices. Worked-out miles, open choices and `unmatched` agreed with a separate model
written from NOTES.md, though only 150 of those routes had a leg worked out. Up to 2,000 boxes against
50,000 homes took under 3 s, even on one blank leg or with a tolerance of 100 miles.

### Bugs, worst first

**4. Driving out and back from a corner hides a namesake around that corner.** Here Mill Rd, Hollow
Rd and Oak Rd meet at one point, as the turns show.

    turns:   0,Mill Rd,0,2
             2,Hollow Rd,0,1
             3,Hollow Rd,1,0
             4,Oak Rd,0,1
             5
    book:    1,2.0,Lee
    county:  1920,Mill Rd,Lee
             10,Oak Rd,Lee

- Right: `settle`, as it is without the trip up Hollow Rd. The homes are 0.08 and 0.01 mile from the
  box, and SPEC.md leaves such neighbors to the carrier, on a route that doubles back.
- Got: `1920 Mill Rd`, `matched`, with no note. The nearer home is listed as having no box.
- A side road that she takes on the way back does the same. With the turns `0,Mill Rd,0,3`,
  `3,Mill Rd,3,1.4`, `4.6,Fox Ln,0,1` and `5.6`, the box `1,1.4,Reed` is `matched` to the Reeds of 1480
  Mill Rd, though the Reeds of 10 Fox Ln are nearer.
- NOTES.md and README.md do say that distance is along the route, so this keeps their words and
  breaks SPEC.md's. Neither warns of it.

**5. A number with a lettered unit is run together, into an address that the county doesn't have.**

    book:    1,1.0,Lee
    county:  1000 Apt B,Mill Rd,Lee

- Right: exit 1, as for `1000 Apt 2`, since NOTES.md refuses a number with a unit after it. If it's
  to be allowed, the list should print it as the county wrote it.
- Got: `1000AptB Mill Rd`, `matched`, and exit 0. `Lot C`, `Unit A` and `Rear` go the same way.

### For the owner to decide
These follow the rules as written, but each gave a wrong address with no mark.

7. **Should a surname's spaces be ignored beside a first name too?** A `J. Van Dyke` box at 1.0 is
   `matched` to `J. Van Dyke` at 1060, though `John VanDyke` is at 1000. It's `settle` if he's written
   `John Van Dyke`. `John Mc Coy` misses `Mary McCoy` too, and `John O'Day` misses `Mary ODay`.
8. **Is a tenth of a long leg too much to put down to drift?** The turns are `0,Mill Rd,0,6` and
   `6.6`. The odometer is true, and the extra 0.6 is a trip up a lane near the end. `1,4.0,Miller`, at
   the Millers' of 4000, is `matched` to the Millers of 3640.
9. **Should a match be marked when nothing else on its leg fits?** She writes `0,Mill Rd,3,0` for
   `0,Mill Rd,0,3`. Three of four boxes are `unmatched`, but `2,1.0,Miller`, at the Millers' of 1000,
   is `matched` to the Millers of 2000.
10. **Should a cluster count as one landmark?** Two boxes at one lane's end and any one other box make
    three, with nothing to check them. The turns are `0,Mill Rd,,` and `2`, and she drives from mile 1
    to 3. Reed and Okafor read 1.0, with a `lane_end` of `2000 Mill Rd`. A newcomer, Lee, reads 1.5, at
    the Bakers' old home of 2500. The leg is placed backward, from 3 to 1, with "3 of 3 landmarks
    fit", and Lee is `matched` to the Lees of 1500. With her own miles, that stop is `check`.
11. **Should a `lane_end` on another lane be followed, or reported?** The county has
    `420,Fox Ln,Okafor,1360 Mill Rd` and `50,Deer Trl,Reed,200 Fox Ln`. `1,1.4,Reed` is `matched` to
    the Reeds of 1440 Mill Rd, and nothing mentions Deer Trl.
12. **Does the county have two roads that the program takes for one?** On `E Street`, a bare `940` is
    `confirmed` as 940 East Street. A list with number 100 on both is refused as "listed twice", even
    if she drives neither. Two towns' Mill Rds are one road too, since a `town` column is ignored.
13. **Should a last row that names a road be refused?** Turns that stop after `0,Mill Rd,,` and
    `2,Hollow Rd,,` lose Hollow Rd, and exit 0. Boxes past the turn are marked, but `1,2.0,Lee,40`,
    meant for the Lees' 40 Hollow Rd, is `confirmed` as the Abbotts' 40 Mill Rd.

## Since then
Bugs 1 to 5 are fixed, and a cell that spans lines is refused (question 5). The owner decided that
the other questions change nothing, so README.md gives them as limits.
