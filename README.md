# headway

Works out how closely trains can follow one another on a line of signalled blocks, always rounding
toward safety. It prints each signal's headway, and the block that limits the line.

    stet build
    tmp/main examples/line.csv examples/train.csv --sighting 8 --overlap 180

The sighting time is in seconds and the overlap in metres. Both are required. That prints:

    Signal  Warning from      Stops by  Stopping distance        Waits for     Run  Headway
    S1      before the line   -         -                        S3         2680 m     89 s  provisional
    S3      S1 (provisional)  S3        1020 m (120 km/h, 0‰)    S7         3530 m    120 s  longest
    S5      S3                S5        1020 m (120 km/h, 0‰)    S9         3230 m    120 s  longest
    S7      S3                S5        1020 m (120 km/h, 0‰)    S11        3180 m    119 s
    S9      S5                S9        1380 m (120 km/h, -20‰)  S11        2280 m     92 s
    S11     S7                S11       1380 m (120 km/h, -20‰)  S13        2680 m     92 s  provisional
    S13     S11               S13       1020 m (120 km/h, 0‰)    S13        1580 m     56 s  provisional

    Line headway: 120 s
    Trains an hour: 30
    Limiting block: S7, which holds signal S3

    A provisional figure depends on the track before the first block or after the last.
    A headway may really be longer, and then so may the line's. A warning may have to start
    further back. Add the neighbouring blocks to settle it.

    Headways hold only for trains that keep to the speeds entered. Time lost slowing,
    standing or accelerating isn't counted.

Each row says two things. The first columns are about stopping a train when this signal is at
danger: where the warning has to start, the signal by which a train that brakes there is standing,
and the table's entry that says so. The rest are about this signal's headway: the block that's
freed last, of those that have to be free for it to be clear, and how far the leading train runs from
the signal until then. The limiting block is the one that the first signal with the longest headway
waits for.

To count the time that's lost slowing, standing and accelerating, give the train's rates, and any
stations:

    tmp/main examples/line.csv examples/train.csv --sighting 8 --overlap 180 \
      --acceleration 0.5 --deceleration 0.6 --stations examples/stations.csv

That report begins:

    Signal  Warning from      Stops by  Stopping distance        Waits for  Calls at     Run  Lost  Headway
    S1      before the line   -         -                        S3         -         2680 m   0 s     89 s  provisional
    S3      S1 (provisional)  S3        1020 m (120 km/h, 0‰)    S7         -         3530 m   3 s    123 s  provisional
    S5      S3                S5        1020 m (120 km/h, 0‰)    S9         Ashby     3230 m  92 s    212 s
    S7      S3                S5        1020 m (120 km/h, 0‰)    S11        Ashby     3180 m  97 s    216 s  longest, provisional
    S9      S5                S9        1380 m (120 km/h, -20‰)  S11        Ashby     2280 m  93 s    185 s  provisional
    S11     S7                S11       1380 m (120 km/h, -20‰)  S13        -         2680 m  22 s    114 s  provisional
    S13     S11               S13       1020 m (120 km/h, 0‰)    S13        -         1580 m   0 s     56 s  provisional

    Line headway: 216 s (provisional)
    Trains an hour: 16 (provisional)
    Limiting block: S11, which holds signal S7

The rates are in m/s², from 0.01 to 5. Each needs the other, and `--stations` needs both. They're
used whatever the gradient, so **enter the gentlest rates that the train manages on the line.** With
rates, a block above 1,000 km/h is refused. "Lost" is this headway less the one without rates, and
"Calls at" lists the stations whose dwells count toward it.

**A following train that's quicker than the one ahead may need a longer headway** than either train's
rates give, so the gentlest rates don't cover a mix of trains. The report's last line warns of that.

**The deceleration isn't compared with the braking table,** whose distances may include margins. So one
that's better than the train can manage is accepted, and can give too short a headway.

The exit code is 1 if a file's contents are refused, 2 for a wrong option or a file that can't be
read, and 3 if the output was lost.

## The files
All are CSV. Numbers are read exactly, and may have three decimal places. Gradients are in metres
per kilometre (‰), in the direction of travel, so **downhill is negative**: a fall of 1 in 100 is -10.

**The line** has a row for each block, in the order of travel. A block is named after the signal at
its start. If its gradient varies, give the steepest fall, and if its speed varies, the highest.

    signal,length_m,gradient_permille,speed_kmh
    S1,1200,0,120
    S3,1100,2.5,120

A fifth column, headed exactly `overlap_m`, may give a signal its own overlap. It's the track kept
clear beyond that row's signal, so **it serves the block that ends there, which is the row before.**
Here the 45 m is past the end of block S9:

    signal,length_m,gradient_permille,speed_kmh,overlap_m
    S9,800,0,80,
    S11,1100,5,120,45

It's in metres, with the same limits as `--overlap`, and 0 means no overlap. An empty cell means
`--overlap`, which is also the overlap past the last block. The first signal's figure is checked, but
changes nothing, since no block ends there.

**An empty overlap still needs its comma.** With this column, a block's row is refused unless it has
exactly as many cells as the heading's, counting empty ones at the end of both. That keeps a decimal
comma from pushing the speed into the overlap's cell.

**The train** has its length, and then its braking table: stopping distances in metres, with a column
for each gradient and a row for each speed, both in rising order and with no gaps.

    length_m,200
    speed_kmh,-20,-10,0,10
    40,170,145,125,110
    80,620,530,460,410

A line is refused if any block's speed or gradient is outside the table, on either side. To cover low
speeds, add a row of zeros for speed 0. A table is refused if a distance gets shorter downhill or at
a higher speed.

**The stations** have a row for each stop, each further along than the one before. The train's head
stops that far past that signal: above 0, and at most the block's length. It stands for the dwell,
from 0 to 3,600 s. A block may have several stops, and the file may have none.

    station,signal,distance_m,dwell_s
    Ashby,S9,780,45

## Checks
Some slips leave a file that's still valid. Where there's a sign of one, the report has a line about it,
between the summary and the note on provisional figures. The figures and marks are those of the files
as they stand, and the exit code is 0.

    Check: the line's file doesn't end in a line break, and may be cut short.
    Check: block S5 is only 1.15 m long.

- Each file whose last character isn't a line feed is named: the line's, the train's and then the
  stations'. Some editors save a whole file that way, but its last figure may have lost some digits.
- The first block that's under 10 m is named, and no others. `1.150` is read as 1.15 m, and not 1150 m.

**These still go unnoticed,** and can give an unsafe figure:
- A row with both a decimal comma and its fifth cell left out, such as `S7,900,-4,5,120` for a gradient
  of -4.5. It has five cells, so it's read as 5 km/h with 120 m of overlap.
- A file that's cut just after a line break.
- A point between thousands in any other figure, such as an overlap, a stopping distance or the train's
  length. That goes for a block of 10 km or more too, since `12.500` isn't under 10 m.

## The method
- **Stopping distance.** It's looked up for the highest speed and the steepest fall of any block that
  the train touches, from where its tail is at the warning to the signal that it stops by. Gradients
  aren't averaged. Between entries, the next speed up and the next gradient down are used.
- **Warning.** It starts at the nearest signal that leaves room for that distance, however many blocks
  back. The driver is taken to brake at that signal.
- **Headway.** A signal is clear once its own block is free, and every block that it warns of. A block
  is free when the leading train's tail has cleared the overlap past its end. The headway is the time
  from the signal to that point, plus the sighting time, rounded up to a second. Trains an hour are
  rounded down.
- **The block that's waited for** is the one that's freed last. That's usually the furthest, but a long
  overlap can reach past the next block and its overlap, and then it's the nearer one.
- **Running time.** Both trains keep to the lowest speed of the blocks that they're in, head to tail.
  **Without rates, time spent accelerating, slowing or standing isn't counted. Don't enter a lower or
  an average speed to allow for it.** The same speed gives the stopping distance, so the warning could
  then start too late.
- **With rates,** both trains make every stop, and otherwise go as fast as they may. Slowing is finished
  when the head reaches a slower block, and accelerating waits until the tail has left it. Where
  there's no room to reach a block's speed, they accelerate until they must slow. A train may already
  be slowing at the first signal. Warnings still come from the braking table alone.
- **Dwells.** One counts if the head stops after the signal, and no later than the run's end. So a train
  that stands at a signal needs it clear only for the sighting time before it leaves.
- **The ends.** The track beyond each end is taken to be free, with the end block's speed and gradient,
  and no stations. So start the file a little before the part that matters, and end it a few blocks
  after. A signal is *near the start* if it's less than a train's length past the first. Its headway is
  marked as provisional, and so is a warning that starts at it. A headway is also marked if its run
  passes the line's end. The line's figures are marked just if the limiting signal's headway is, so
  **even an unmarked line headway can grow** when blocks are added.
- **Room at the ends.** With rates, a headway is also marked unless there's room to reach the line's
  highest speed from rest before its run, with the whole train on the line, and to stop from that
  speed after it.

## What's proved, and what's tested
The proofs are about the figures that are worked out, for every line, train and list of stations.
Reading the files' cells, and putting the figures into the report's text, are only tested.

**Proved of warnings:**
- **Each warning leaves room to stop,** by an entry of the braking table that's at least as fast and as
  steeply downhill as every block that the train touches until it has stopped.
- No nearer signal leaves such room, and a warning is "before the line" only if no signal of the line
  does. "Stops by" is the first signal that will do, and the entry is the mildest that will.
- A higher speed or a steeper fall never looks up a shorter distance.
- **Overlaps, rates and stations never change a warning,** its provisional mark, the signal that a train
  stops by or its stopping distance (src/rules/own_overlaps.stet and src/rules/rates_and_stations.stet).

**Proved of headways:**
- **A following train never sights a warning,** if it makes the same journey as the leading train, at
  least the line's headway later. For the whole of a signal's sighting time, the leading train's tail is
  clear of the overlap past that signal's block, and past every block that it warns of. Each overlap is
  that of the signal at the block's end, or else `--overlap` (src/rules/following_trains.stet).
- Of those blocks, a signal waits for the one that's freed last, or the furthest if they tie. Its run ends
  as that block is freed. If every overlap is empty or equal to `--overlap`, it's always the furthest.
- A signal's headway is the sighting time plus the time of its run, rounded up to a second. The line's
  headway is the longest, and the first signal that has it is the limiting one.
- A run's time is never rounded down. Without rates, each stretch at one speed is timed at the full
  speed that's allowed, and rounded up to a millisecond.
- **A headway with rates and stations is never shorter than the one with neither,** since the longer of
  the two is used. "Lost" is the difference. The run and the block that's waited for stay the same.
- A headway is never turned into more trains than fit in an hour.

**Proved of provisional figures:**
- A signal's headway is provisional just if the signal is near the start, the run passes the line's
  end or, with rates, it lacks room at an end. A warning is provisional just if it starts at a signal
  near the start.
- **Adding blocks at either end changes no signal's unmarked headway,** and moves no unmarked warning from
  the signal named for it. That holds with rates, and with stations in the new blocks, so long as the
  longer line isn't refused. It doesn't cover the line's headway (src/rules/added_blocks.stet).

**Proved of checks:**
- **A file gets a check just if its last character isn't a line feed,** once and in order. A block gets one
  just if it's the first that's under 10 m. They're found from the same texts and line as the figures,
  which are worked out without them.

**Proved of the command:**
- Once its files are read, a line is given headways just if every block is within the braking table, some
  signal has room for a warning and, with rates, no block is above 1,000 km/h.
- Working out the headways always ends, with no overflow or other crash.
- With the overlaps' column, a line is only read if every block's row has as many cells as the heading's.
  Counting a row's cells is only tested.
- Every row that's found in the train's file, after the first two, becomes a row of the braking table, in
  order and however many there are.
- A report is made from the files that were read and the options that were given. It's printed whole if
  the command succeeds, and none of it is printed if they're refused.

**Where the proofs stop:**
- **Both trains have to make the same journey.** A following train that runs faster than the leading one,
  or stands for less time, may catch it up and sight a warning.
- **That journey has to lose no time.** Without rates, it's never slower than the speeds entered, so
  accelerating, slowing and standing aren't covered. With rates, it's nowhere slower than the rates,
  speeds and dwells entered allow (src/journeys.stet). Neither covers a lower limit on part of a block.
- A warning is enough only if trains are never faster than the speeds entered, and the braking table's
  figures are right.
- The proofs know of no signals or stations but those in the files, and take the track beyond the ends to
  be like the end blocks.

**Only tested:**
- Reading the options, splitting the files into rows and reading their cells, and refusing a repeated
  signal or station, or a stop outside its block. Adding a block to the line, a row to the table or a
  stop to the stations is proved to keep it as it's given.
- That a running time with rates is no longer than it has to be: rounding adds at most a hundredth of a
  second for each stretch, and a run at one steady speed keeps its headway.
- That one more stop, or a longer overlap, never shortens a headway.
- That the whole report is the same without the overlaps' column as with one whose cells are all empty
  or equal to `--overlap`, and that the first signal's overlap changes nothing.
- The report's text: that the right results, marks and stations are put in its rows and summary, that
  the checks that were found are printed, its closing note, and the reason that's given for a refusal.
- That a decimal comma in any one figure of an otherwise valid file is refused.
- The exit codes, a line of a million blocks of a kilometre each, with a stop or an overlap in each and
  without, and a table of a million rows.

The tests run the whole command on generated files, with drawn braking tables and overlaps, numbers to a
thousandth, and sighting times that put a headway within a millisecond of a whole second. They compare
every cell of the report with a slow model's, and check the printed headways against exact fractions.
With rates, the model works in floating point, and allows for the rounding above.

**Checked at run time:** overflow and indexes, in reading the files and wording the report.
