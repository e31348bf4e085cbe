# Notes

## Rules that must always hold
1. A warning starts far enough back for the train to stop, at the highest speed and on the steepest
   fall that any part of the train meets on the way.
2. Going faster, or more steeply downhill, never shortens a stopping distance.
3. A speed or a gradient outside the braking table is refused, and never guessed at.
4. A block counts as free only once the leading train's tail has cleared the overlap past its end.
   That's the overlap of the signal there, or `--overlap` if it has none or the line ends there.
5. A train that makes the same journey at the line's headway never sights a warning signal. One that
   stands at a signal hasn't passed it, and sights it only for the sighting time before it leaves.
6. Nothing is rounded toward a shorter distance, a shorter time or more trains an hour.
7. Adding blocks at either end of a line, with or without stations in them, changes no signal's
   headway, and moves no warning from the signal named for it, unless that figure was marked
   provisional. This covers only signals' headways: the line's can grow even if it's unmarked.
8. Every row of the braking table is used, however many there are.
9. Rates and stations never shorten a headway, and never change a warning, a run or the block that a
   signal waits for.
10. A line without the `overlap_m` column, or whose overlaps are all empty or equal to `--overlap`, gets
    exactly the report that one overlap for the whole line gives.
11. Overlaps never change a warning or a stopping distance.
12. With the `overlap_m` column, no block is ever read from a row with more or fewer cells than the
    heading's, counting empty ones at the end of both.
13. A report has just the checks that its files call for, and they never change a figure, a mark or the
    exit code.

## Other rules
- A block has one speed, its highest, which is used both for braking and for timing.
- Without rates, a change of speed is timed as instant. A train slows as its head enters a slower
  block, and speeds up only when its tail has left.
- With rates, trains make every stop, and otherwise go as fast as the rates and the blocks allow, head
  to tail. A dwell counts if the head stops after the signal, and no later than the run's end.
- The track beyond each end of the line is taken to be free, with the end block's speed and gradient,
  and no stations.
- There's no limit on aspects, so a warning starts as many blocks back as it needs to.
- A signal waits for the block that's freed last, of those that hold it, or the furthest on a tie.
  "Waits for" and "Limiting block" name it.
- Headways that round to the same second tie. Each is marked as longest, and the first of those
  signals names the limiting block.
- Conditions gentler than the braking table are refused too: a speed below its lowest row, or a climb
  steeper than its last column.
- Blocks of a metre or so have to work, but needn't be fast.
- A line is refused as too short if none of its signals has a warning within it, since any headway
  would leave the braking out.
- A block whose warning starts before the line holds every signal up to it. Signals before the first
  aren't rated.
- Provisional headways count toward the line's. One that both ends affect is marked once.
- With rates, a headway is provisional if its signal is nearer the first than a train's length plus
  the distance to reach the line's highest speed from rest, or if its run ends beyond the line's end or
  nearer to it than the distance to slow from that speed to rest.
- A warning that starts "before the line" is never marked.
- Without rates, the running time is rounded up to a millisecond for each stretch at one speed.
- With rates, rounding may add a hundredth of a second for each stretch of accelerating, slowing or
  steady speed, and a run at one steady speed keeps its headway. Rule 9 comes first where they clash,
  which takes many tiny blocks whose speeds follow the train's own.
- With rates, a block above 1,000 km/h is refused.
- A number with more than three decimal places is refused rather than rounded, since a longer block is
  safer for timing and a shorter one for braking.
- Lengths, distances, the whole line, a block's speed and the sighting time can be at most a billion
  of their units. That only keeps the arithmetic exact. The sighting time and any overlap may be 0.
- A stopping distance of 0 is refused unless its speed is 0.
- A signal's name can't be empty, be repeated or have control characters. Names are compared as they
  read: case counts, but invisible characters, and how a space or an accent was typed, don't.
- Stations' names follow the same rules, among themselves, so a station may share a signal's name. A
  station's row finds its signal by how the name reads.
- Blank rows and spaces of any kind around a cell are ignored. So are empty cells at the end of a row,
  but for rule 12. A cell under an empty heading has to be empty.
- Headers have to match exactly, so that other units or a swapped column can't slip through.
- Only the first mistake is reported, and then no results are printed.
- Every report ends with a note that says what a provisional figure is. It then gives the rates and warns
  of a quicker following train, or without them says that time lost slowing, standing or accelerating
  isn't counted.
