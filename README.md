# headway

This is a terminal command for railway signal planners. It works out how closely trains can follow one
another on a line, and which part of the line sets that limit. It always rounds toward safety.

A line is divided into **blocks**, the stretches from one signal to the next. While a train is in a block,
the signal at its start is at danger. The next train needs room to stop, so one or more signals before
that one show a **warning**, which tells its driver to brake. The **sighting time** is how long a driver
needs to read a signal, and the **overlap** is a length of track beyond it that's kept clear as a safety
margin. The **headway** is the shortest time between two trains that lets the second run without meeting
a warning.

**Read the [cautions](#cautions) before you rely on a figure.**

## Running it
You need two CSV files. The line, here examples/line.csv, has a row for each block. Gradients are in metres
per kilometre (‰), in the direction of travel, so **downhill is negative**: a fall of 1 in 100 is -10.

    signal,length_m,gradient_permille,speed_kmh
    S1,1200,0,120
    S3,1100,2.5,120
    S5,1150,-12,120
    S7,900,-4,120
    S9,800,0,80
    S11,1100,5,120
    S13,1200,0,120

The train, here examples/train.csv, has its length and then its braking table. That gives stopping
distances in metres, with a column for each gradient and a row for each speed.

    length_m,200
    speed_kmh,-20,-10,0,10
    40,170,145,125,110
    80,620,530,460,410
    120,1380,1170,1020,900
    160,2450,2070,1790,1580

From the project's folder, build the command and run it. It needs the sighting time in seconds, and the
overlap in metres.

    stet build
    tmp/main examples/line.csv examples/train.csv --sighting 8 --overlap 180

It prints this report:

    Signal  Warning from      Stops by  Stopping distance        Waits for     Run  Headway
    S1      before the line   -         -                        S3         2680 m     89 s  provisional
    S3      S1 (provisional)  S3        1020 m (120 km/h, 0‰)    S7         3530 m    120 s  longest
    S5      S3                S5        1020 m (120 km/h, 0‰)    S9         3230 m    120 s  longest
    S7      S3                S5        1020 m (120 km/h, 0‰)    S11        3180 m    119 s
    S9      S5                S9        1380 m (120 km/h, -20‰)  S11        2280 m     92 s
    S11     S7                S11       1380 m (120 km/h, -20‰)  S13        2680 m     92 s  provisional
    S13     S11               S13       1020 m (120 km/h, 0‰)    S13        1580 m     56 s  provisional

    Line headway: 120 s
    Trains an hour: 30
    Limiting block: S7, which holds signal S3

    A provisional figure depends on the track before the first block or after the last.
    A headway may really be longer, and then so may the line's. A warning may have to start
    further back. Add the neighbouring blocks to settle it.

    Headways hold only for trains that keep to the speeds entered. Time lost slowing,
    standing or accelerating isn't counted.

The first columns are about stopping a train when that row's signal is at danger. They give the signal
where the warning has to start, the one by which a train that brakes there is standing, and the braking
table's entry that says so. "Before the line" means that no signal in the file is far enough back.

The rest are about the signal's headway. "Waits for" is the last block to be freed before the signal can
clear, and "Run" is how far the leading train goes from the signal until then. The line's headway is the
longest, and the limiting block is the one that the first signal with that headway waits for.

The exit code is 1 if a file's contents are refused, and 2 for a wrong option or a file that can't be
read. No report is printed then. It's 3 if the output was lost.

## Rates and stations
To count the time that's lost slowing, standing and accelerating, give the train's two rates in m/s². You
can also give a file of the stations where it calls, here examples/stations.csv:

    station,signal,distance_m,dwell_s
    Ashby,S9,780,45

That train stands with its head 780 m past signal S9, for a dwell of 45 s.

    tmp/main examples/line.csv examples/train.csv --sighting 8 --overlap 180 \
      --acceleration 0.5 --deceleration 0.6 --stations examples/stations.csv

The report then begins:

    Signal  Warning from      Stops by  Stopping distance        Waits for  Calls at     Run  Lost  Headway
    S1      before the line   -         -                        S3         -         2680 m   0 s     89 s  provisional
    S3      S1 (provisional)  S3        1020 m (120 km/h, 0‰)    S7         -         3530 m   3 s    123 s  provisional
    S5      S3                S5        1020 m (120 km/h, 0‰)    S9         Ashby     3230 m  92 s    212 s
    S7      S3                S5        1020 m (120 km/h, 0‰)    S11        Ashby     3180 m  97 s    216 s  longest, provisional
    S9      S5                S9        1380 m (120 km/h, -20‰)  S11        Ashby     2280 m  93 s    185 s  provisional
    S11     S7                S11       1380 m (120 km/h, -20‰)  S13        -         2680 m  22 s    114 s  provisional
    S13     S11               S13       1020 m (120 km/h, 0‰)    S13        -         1580 m   0 s     56 s  provisional

    Line headway: 216 s (provisional)
    Trains an hour: 16 (provisional)
    Limiting block: S11, which holds signal S7

"Lost" is this headway less the one without rates, and "Calls at" lists the stations whose dwells count
toward it. The report ends by giving the rates, and warning of a quicker following train.

A rate can be from 0.01 to 5. Each needs the other, and `--stations` needs both. With rates, a block above
1,000 km/h is refused.

## Cautions
Overlooking any of these can give a headway that's too short, or a warning that starts too late.

### What you enter
- **Give each block's steepest fall and highest speed.** A warning is enough only if trains are never
  faster than the speeds entered, and the braking table's figures are right.
- **Don't enter a lower or an average speed to allow for lost time.** The same speed gives the stopping
  distance, so the warning could then start too late.
- **Enter the gentlest rates that the train manages on the line,** since they're used on every gradient.
- **The deceleration isn't compared with the braking table,** whose distances may include margins. So one
  that's better than the train can manage is accepted, and can give too short a headway.
- **Put a signal's own overlap on that signal's row.** It serves the block in the row before.

### What a headway leaves out
- **Without rates, time spent accelerating, slowing or standing isn't counted.** With them, a headway holds
  only for trains that are nowhere slower than the rates, speeds and dwells entered allow.
- **A lower speed limit on part of a block is never counted,** since a block has just one speed.
- **Both trains have to make the same journey.** A following train that's quicker than the one ahead, or
  stands for less time, may catch it up and sight a warning. It may need a longer headway than either
  train's rates give, so the gentlest rates don't cover a mix of trains.

### The ends of the line
- **Start the file a little before the part that matters, and end it a few blocks after.** The track beyond
  each end is taken to be free, with the end block's speed and gradient, and no signals or stations.
- **A provisional figure rests on that track.** The headway may really be longer, or the warning may have
  to start further back.
- **Even an unmarked line headway can grow** when blocks are added. The line's figures are marked only if
  the limiting signal's headway is.

### Slips in a file
Some slips leave a file that's still valid. The report has a [check](#checks) for a file with no last
line break, and for a block under 10 m, but **these go unnoticed:**
- A row with both a decimal comma and its fifth cell left out, such as `S7,900,-4,5,120` for a gradient
  of -4.5. It has five cells, so it's read as 5 km/h with 120 m of overlap.
- A file that's cut just after a line break.
- A point between thousands in any figure but a block's length, such as an overlap, a stopping distance or
  the train's length. That goes for a block of 10 km or more too, since `12.500` isn't under 10 m.

## More about the files
Numbers are read exactly, and may have three decimal places.

**The line** lists its blocks in the order of travel. A block is named after the signal at its start.

A fifth column, headed exactly `overlap_m`, may give a signal its own overlap. It's the track kept
clear beyond that row's signal, so **it serves the block that ends there, which is the row before.**
Here the 45 m is past the end of block S9:

    signal,length_m,gradient_permille,speed_kmh,overlap_m
    S9,800,0,80,
    S11,1100,5,120,45

It's in metres, with the same limits as `--overlap`, and 0 means no overlap. An empty cell means
`--overlap`, which is also the overlap past the last block. The first signal's figure is checked, but
changes nothing, since no block ends there.

**An empty overlap still needs its comma.** With this column, a block's row is refused unless it has
exactly as many cells as the heading's, counting empty ones at the end of both. That keeps a decimal
comma from pushing the speed into the overlap's cell.

**The train's** gradients and speeds have to be in rising order, and its table can have no gaps. A table is
refused if a distance gets shorter downhill or at a higher speed. A line is refused if any block's speed or
gradient is outside the table, on either side. To cover low speeds, add a row of zeros for speed 0.

**The stations** have a row for each call, each further along than the one before. The distance past the
signal has to be above 0, and at most the block's length. The dwell can be from 0 to 3,600 s. A block may
have several stations, and the file may have none.

## Checks
Where a valid file shows a sign of a slip, the report has a line about it, between the summary and the
note on provisional figures. The figures and marks are those of the files as they stand, and the exit code
is 0.

    Check: the line's file doesn't end in a line break, and may be cut short.
    Check: block S5 is only 1.15 m long.

- Each file whose last character isn't a line feed is named: the line's, the train's and then the
  stations'. Some editors save a whole file that way, but its last figure may have lost some digits.
- The first block that's under 10 m is named, and no others. `1.150` is read as 1.15 m, and not 1150 m.

## The method
- **A stopping distance** is looked up for the highest speed and the steepest fall of any block that the
  train touches, from where its tail is at the warning to the signal that it stops by. Gradients aren't
  averaged. Between entries, the next speed up and the next gradient down are used.
- **A warning** starts at the nearest signal that leaves room for that distance, however many blocks
  back. The driver is taken to brake at that signal.
- **A signal is clear** once its own block is free, and every block that it warns of. A block is free when
  the leading train's tail has cleared the overlap past its end. The signal waits for the one that's freed
  last, or the furthest on a tie. That can be a nearer block, if its overlap reaches past the next one's.
- **A headway** is the time of the run from the signal until it's clear, plus the sighting time, rounded up
  to a second. Trains an hour are rounded down.
- **Without rates,** both trains keep to the lowest speed of the blocks that they're in, head to tail, and
  change speed instantly. Each stretch at one speed is rounded up to a millisecond.
- **With rates,** both trains make every call, and otherwise go as fast as they may. Slowing is finished
  when the head reaches a slower block, and accelerating waits until the tail has left it. Where there's no
  room to reach a block's speed, they accelerate until they must slow. A train may already be slowing at
  the first signal. Rounding adds at most a hundredth of a second for each stretch of accelerating, slowing
  or steady speed, and a run at one steady speed keeps its headway.
- **A dwell** counts if the head stands after the signal, and no later than the run's end. So a train that
  stands at a signal needs it clear only for the sighting time before it leaves.
- **A figure is provisional** if it's the headway of a signal less than a train's length past the first, or
  a warning that starts at such a signal. So is a headway whose run passes the line's end. With rates, a
  headway is also marked unless there's room to reach the line's highest speed from rest before its run,
  with the whole train on the line, and to slow from that speed to rest after it.

## What's proved, and what's only tested
**These are proved** of the figures that are worked out, for every line, train and list of stations. The
proofs take your files as true, so all of the [cautions](#cautions) still apply.
- Each warning within the line leaves room to stop by the braking table, and no nearer signal would. It's
  "before the line" only if no signal will do. More speed or a steeper fall never looks up less distance.
- A second train that makes the same journey, at least the line's headway later, never sights a warning.
  That journey has to be as quick as the speeds entered allow, with any rates and dwells.
- No running time or headway is rounded down, and no more trains are counted than fit in an hour.
- The block that's waited for, the run, the limiting signal and the provisional marks follow the method.
- Overlaps, rates and stations never change a warning or its stopping distance. Rates and stations change
  no run, and give no shorter headway than the one with neither, since the longer of the two is used.
- Adding blocks at either end, even with stations, changes no signal's unmarked headway, and moves no
  unmarked warning from the signal named for it, unless the longer line is refused.
- Once its files are read, a line is refused just if a block is outside the braking table, no signal has
  room for a warning or, with rates, a block is above 1,000 km/h. Working out the headways can't overflow.
- The report is made from the files and options that were given, with every row that's read from the
  braking table, and is printed whole if the command succeeds. Just the checks above are found.

**These are only tested,** by worked examples or on generated files, many of them against a slow model:
- The options and the files' rows and cells are read correctly, and mistakes in them are refused.
- The report's text shows the right figures, marks, stations and checks, and the messages and exit codes
  are right.
- A running time with rates is no longer than it has to be, but for the rounding above.
- One more call, or a longer overlap, never shortens a headway.
- Overlaps that are empty, equal to `--overlap` or at the first signal leave the whole report as it is.

## For programmers
NOTES.md lists the rules that must always hold. `stet prove --thorough` checks the proofs, and
`stet test --thorough --scripts` runs the tests.

The command starts in src/main.stet, and most claims sit on the functions that they're about. src/rules/
only states and proves rules, and src/proofs/ has the longer proofs of running times, so neither adds code
to the command. src/end_to_end/ tests the whole command, with the slow models in src/model.tests and
src/motion.tests. The scripts in test/ run the built program.
