# Notes

## Open questions for the owner
- **Should a block have two speeds?** Its one speed is used both for braking, where the highest is
  safe, and for timing, where the lowest is. So where speed varies, no entry is safe for both. Take
  600 m blocks and the example's train, averaging 80 km/h but reaching 120. It needs two blocks of
  warning and 107 s. Entering 120 gives 74 s, and entering 80 gives 80 s and one block of warning.
  The planner has to enter the highest speed, and add lost time by hand. A second column would do it.
- **How fast does a train change speed?** The spec gives no acceleration, so a train is timed as if
  it changed speed at once. It slows as its head enters a slower block, and speeds up only when its
  tail has left. So a headway there is too short, and the report doesn't say so. Braking alone, from
  160 to 40 km/h by the example's table, loses about 22 s. The alternative is to ask for rates of
  acceleration and braking, and for station stops.
- **What lies beyond the ends of the line?** The spec doesn't say. The track there is taken to be
  free, with the speed and gradient of the end block. The alternative is to ask for that track, or to
  mark every figure that rests on it.
  - A headway that depends on the track after the last block is marked as provisional. The line's is
    marked only if the limiting signal's is, yet the example's unmarked 120 s becomes 169 s if a
    kilometre at 40 km/h comes next.
  - Nothing is marked at the start. With 1,200 m blocks at 120 km/h and a train of 750 m, the first
    signal is given 108 s, but needs 153 s if the track before it is at 40 km/h. A fall there can
    also move the first warning back.
- **How many aspects do the signals have?** As many as the warning needs. No limit is checked, so a
  line of three-aspect signals that needs two blocks of warning is rated, and not refused.
- **Which block limits the line when headways round to the same second?** The first signal's, though
  both rows are marked as longest. The example names S7, at 119.6 s, and S9 takes 119.9 s. The
  alternative is to compare them before rounding, or to name them all.
- **Is a gentler condition "outside the braking table"?** It's taken to be. A speed below the lowest
  row, or a climb steeper than the last column, is refused, though the nearest entry would be safe.
- **Will anyone enter blocks of a metre or so, to imitate moving block?** It's assumed not. They work,
  but slowly: with a train of 750 m, 20 km of them take 30 s, while 500 km of 10 m blocks take 2 s.

## Rules that must always hold
1. A warning starts far enough back for the train to stop, at the highest speed and on the steepest
   fall that any part of the train meets on the way.
2. Going faster, or more steeply downhill, never shortens a stopping distance.
3. A speed or a gradient outside the braking table is refused, and never guessed at.
4. A block counts as free only once the leading train's tail has cleared the overlap past its end.
5. A train that follows at the line's headway never sights a warning signal.
6. Nothing is rounded toward a shorter distance, a shorter time or more trains an hour.

## Other rules
- A line is refused as too short if none of its signals has a warning within it, since any headway
  would leave the braking out.
- A block whose warning starts before the line holds every signal up to it. Signals before the first
  aren't rated.
- Provisional headways count toward the line's. The line's is marked too if the limiting signal's is.
- The running time is rounded up to a millisecond for each stretch at one speed.
- A number with more than three decimal places is refused rather than rounded, since a longer block is
  safer for timing and a shorter one for braking.
- Lengths, distances, the whole line, a block's speed and the sighting time can be at most a billion
  of their units. That only keeps the arithmetic exact. The sighting time and the overlap may be 0.
- A stopping distance of 0 is refused unless its speed is 0.
- A signal's name can't be empty, be repeated or have control characters. Names are compared as they
  read: case counts, but invisible characters, and how a space or an accent was typed, don't.
- Blank rows, spaces of any kind around a cell and empty cells at the end of a row are ignored.
  Headers have to match exactly, so that other units or a swapped column can't slip through.
- Only the first mistake is reported, and then no results are printed.
