# Notes

## Open questions for the owner
- **How fast does a train change speed?** The spec gives no acceleration, so a train is timed as if
  it changed speed at once. It slows as its head enters a slower block, and speeds up only when its
  tail has left. A real train takes longer, so near a change of speed or a station stop the planner
  has to enter the speed that trains really keep, and not the limit.
- **What lies beyond the ends of the line?** The spec doesn't say. The track there is taken to be
  free, with the speed and gradient of the end block. A headway that depends on the track after the
  last block is given, and marked as provisional, rather than left out.
- **Is a gentler condition "outside the braking table"?** It's taken to be. A speed below the lowest
  row, or a climb steeper than the last column, is refused, though the nearest entry would be safe.
- **How many aspects do the signals have?** As many as the warning needs. No limit is checked.

## Rules that must always hold
1. A warning starts far enough back for the train to stop, at the highest speed and on the steepest
   fall that any part of the train meets on the way.
2. Going faster, or more steeply downhill, never shortens a stopping distance.
3. A speed or a gradient outside the braking table is refused, and never guessed at.
4. A block counts as free only once the leading train's tail has cleared the overlap past its end.
5. A train that follows at the line's headway never sights a warning signal.
6. Nothing is rounded toward a shorter distance, a shorter time or more trains an hour.
