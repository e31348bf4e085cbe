# Notes

## Open questions for the owner
- **How fast does a train change speed?** The spec gives no acceleration, so a train is timed as if
  it changed speed at once. It slows as its head enters a slower block, and speeds up only when its
  tail has left. A real train takes longer, so near a change of speed or a station stop the planner
  has to enter the speed that trains really keep, and not the limit.
- **What lies beyond the ends of the line?** The spec doesn't say. The track there is taken to be
  free, with the speed and gradient of the end block. A headway that depends on the track after the
  last block is given, and marked as provisional, rather than left out.
- **Is a gentler condition "outside the braking table"?** It's taken to be. A speed below the lowest
  row, or a climb steeper than the last column, is refused, though the nearest entry would be safe.
- **How many aspects do the signals have?** As many as the warning needs. No limit is checked.

## Rules that must always hold
1. A warning starts far enough back for the train to stop, at the highest speed and on the steepest
   fall that any part of the train meets on the way.
2. Going faster, or more steeply downhill, never shortens a stopping distance.
3. A speed or a gradient outside the braking table is refused, and never guessed at.
4. A block counts as free only once the leading train's tail has cleared the overlap past its end.
5. A train that follows at the line's headway never sights a warning signal.
6. Nothing is rounded toward a shorter distance, a shorter time or more trains an hour.

## Other rules
- A line is refused as too short if none of its signals has a warning within it, since any headway
  would leave the braking out.
- A block whose warning starts before the line holds every signal up to it. Signals before the first
  aren't rated.
- Provisional headways count toward the line's. The line's is marked too if the limiting signal's is.
- The running time is rounded up to a millisecond for each stretch at one speed.
- A number with more than three decimal places is refused rather than rounded, since a longer block is
  safer for timing and a shorter one for braking.
- Lengths, distances, the whole line, a block's speed and the sighting time can be at most a billion
  of their units. That only keeps the arithmetic exact. The sighting time and the overlap may be 0.
- A stopping distance of 0 is refused unless its speed is 0.
- A signal's name can't be empty, be repeated or have control characters. Names are compared as they
  read: case counts, but invisible characters, and how a space or an accent was typed, don't.
- Blank rows, spaces of any kind around a cell and empty cells at the end of a row are ignored.
  Headers have to match exactly, so that other units or a swapped column can't slip through.
- Only the first mistake is reported, and then no results are printed.
