# Reviews

## 2027-01-06, at 3c56948
**No bug found.**

### What was tried
- 12,000 drawn lines, with overlaps, rates, stops and many exact ties, against a model written for this
  review. Every warning, run, mark, summary and refusal as too short agreed. No headway was too short, or
  longer than the rounding in NOTES.md allows.
- The 23 given cases, and empty, usual and first-signal overlaps against the report without the column.
- About 45 odd or borderline figures in the overlap's cell, many of them as `--overlap` too. Wrong
  headings, odd names, other encodings and line endings, stops at the edges of a block and of a run, and
  wrong options.
- Files doubled, swapped, cut short, linked and piped, the report fed back in, and a full or closed output.
- A million blocks with an overlap and a stop in each (11 s), and 40,000 blocks of 25 m with a table of
  2.8 million entries (6 s).

### Gaps for the owner to decide
Each follows the rules as they're written, but could hurt a planner. All use the example's line and train,
with `--sighting 8 --overlap 180` and `overlap_m` added to the heading. The worst is first.

1. **A decimal comma can move a warning too late, with no message.** Add the row of zeros for speed 0
   that README.md suggests, and type S7's gradient of -4.5 as `S7,900,-4,5,120`. That's read as 5 km/h
   with 120 m of overlap. S11's warning then starts at S9, for 530 m, where it should start at S7, for
   1380 m. The headway of 876 s hints at it, but a slip can look plausible: with the example's own
   table, `S5,1150,-12,75,120` gives 145 s for 120 s. Under four headings, that row is refused.
   *Should every row need its fifth cell, even if empty?* The ticket lets it be left out.
2. **A file that's cut short in its last overlap is accepted.** A last row of `S13,1200,0,120,1800` gives
   167 s and 21 trains an hour. Cut to end in `,18`, it gives an unmarked 120 s and 30.
   *Should a last row with no line ending be refused, or warned of?* Some editors save files that way.

You've already ruled on these two, so they're here only to show what they can cost:

3. **An unmarked line headway can be far too short.** The example gives an unmarked 120 s. Adding
   `S15,1000,0,40` and `S17,1000,0,40` makes it 259 s. An overlap can now do the same: adding just
   `S15,1000,0,120,2500` makes it 161 s. The report's closing note does warn of this.
4. **Entering a block's highest speed leaves its slower part out of the headway.** If a few metres of S9
   allow 120 km/h and the rest 80, README.md says to enter 120. That gives an unmarked 114 s and 31
   trains an hour, where 80 km/h gives 120 s and 30.

## 2027-01-06, second review, at 1e0d199
**No bug found.** This review looked where the one above didn't.

### What was tried
- 10,000 lines drawn out to the limits: blocks from 1 mm to 100,000 km, trains and overlaps longer than the
  line, and the lowest and highest speeds, rates and dwells. A new model, in exact fractions and 70-digit
  decimals, agreed on 45,504 signals' warnings, runs and headways, within the rounding in NOTES.md, and on
  the 3,184 lines that are too short.
- Each accepted line again with a longer overlap, with blocks cut from its ends and, if it had rates, with
  one more stop. Neither an overlap nor a stop shortened a headway, and no cut changed an unmarked figure.
- 44 spellings of lengths and gradients, such as digit groups, other minus signs, `1:83`, huge exponents
  and stray quotes. Options with units, empty values or shortened names. Names with commas, quotes, `#` or
  other scripts. One file pasted after another, and line numbers after a cell with a line break.
- Each of the three example files cut at every byte.
- Shapes that could be slow: 20,000 blocks of 25 m under a 3 km train, an overlap of 900 blocks, a train
  that can't stop within 20,000 blocks, a table of 100,001 columns, and a million blank rows. None took 2 s.

### Gaps for the owner to decide
Each follows the rules as they're written, and the worst is first. All use the example's train, with
`--sighting 8 --overlap 180`. The first three add `--acceleration 0.5 --deceleration 0.6`. "The longer line"
is the example's, with `S15,1200,0,120` and `S17,1200,0,120` added.

1. **The gentlest rates don't cover a following train that does better.** Take 20 level blocks, B1 to B20,
   of 1,200 m at 120 km/h, with stops `P,B6,600,45` and `Q,B14,600,45`. The line's headway is an unmarked
   198 s, or 188 s with `--acceleration 0.7`, so 198 s looks enough for both kinds of train. But by hand, a
   train at 0.7 behind one at 0.5 gains 9.5 s on leaving P, and reaches B13 before it clears. It needs
   208 s. README.md says that both must make the same journey, but the report, which is passed on alone,
   only gives the rates. *Should its closing note say that a quicker following train needs longer?*
2. **A stations' file that's cut short is accepted too,** as in gap 2 above. The longer line with the
   example's stations gives 216 s and 16 trains an hour. Cut to end in `Ashby,S9,780,4`, it gives an
   unmarked 175 s and 20, and still lists Ashby. Cut after the heading, it gives 126 s and 28.
   *Should the report list each stop's dwell, or a missing last line ending be warned of?*
3. **A deceleration that the braking table contradicts is accepted.** With those same files,
   `--deceleration 1.2` gives an unmarked 205 s and 17 trains an hour. That rate stops the train from
   120 km/h in 463 m, where its table says 1020 m on the level. Warnings aren't affected.
   *Should a rate that beats the table be warned of?*
4. **A point between thousands is read as a decimal point.** On the example line, `S5,1.150,-12,120` is a
   block of 1.15 m. S5's headway is an unmarked 86 s for 120 s, and the line's is 119 s. The report doesn't
   show blocks' lengths, so the clearest hint is a run of 2081.15 m.
   *Should a block of only a few metres be warned of?*
