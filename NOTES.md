# Notes

## Rules that must always hold
1. A warning starts far enough back for the train to stop, at the highest speed and on the steepest
   fall that any part of the train meets on the way.
2. Going faster, or more steeply downhill, never shortens a stopping distance.
3. A speed or a gradient outside the braking table is refused, and never guessed at.
4. A block counts as free only once the leading train's tail has cleared the overlap past its end.
   That's the overlap of the signal there, or `--overlap` if it has none or the line ends there.
5. A train that makes the same journey at the line's headway never sights a warning signal. One that
   stands at a signal hasn't passed it, and sights it only for the sighting time before it leaves.
6. Nothing is rounded toward a shorter distance, a shorter time or more trains an hour.
7. Adding blocks at either end of a line, with or without stations in them, changes no signal's
   headway, and moves no warning from the signal named for it, unless that figure was marked
   provisional. This covers only signals' headways: the line's can grow even if it's unmarked.
8. Every row of the braking table is used, however many there are.
9. Overlaps, rates and stations never change a warning or a stopping distance. Rates and stations also
   never shorten a headway, or change a run or the block that a signal waits for.
10. With the `overlap_m` column, no block is ever read from a row with more or fewer cells than the
    heading's, counting empty ones at the end of both.
11. A report has just the checks that its files call for, and they never change a figure, a mark or the
    exit code.

## Other rules
- A line is refused as too short if none of its signals has a warning within it, since any headway
  would leave the braking out.
- A block whose warning starts before the line holds every signal up to it. That warning is never marked
  as provisional, and signals before the first get no headway.
- Headways that round to the same second tie, and each is marked as longest.
- Provisional headways count toward the line's. One that both ends affect is marked once.
- Rule 9 comes before README.md's limit on rounding with rates. They clash only on many tiny blocks whose
  speeds follow the train's own.
- Blocks of a metre or so have to work, but needn't be fast.
- A number with more than three decimal places is refused rather than rounded, since a longer block is
  safer for timing and a shorter one for braking.
- Lengths, distances, the whole line, a block's speed and the sighting time can be at most a billion
  of their units. That only keeps the arithmetic exact. The sighting time and `--overlap` may be 0.
- A stopping distance of 0 is refused unless its speed is 0.
- A signal's or a station's name can't be empty, have control characters or repeat another of its kind.
  A station may share a signal's name.
- Names are compared as they read, both for repeats and to find a station's signal. Case counts, but
  invisible characters, and how a space or an accent was typed, don't.
- Blank rows and spaces of any kind around a cell are ignored. So are empty cells at the end of a row,
  but for rule 10. A cell under an empty heading has to be empty.
- Headings have to match exactly, so that other units or a swapped column can't slip through.
- Only the first mistake is reported.
