# Reviews

## 2027-01-06, at 3c56948
**No bug found.**

### What was tried
- 12,000 drawn lines, with overlaps, rates, stops and many exact ties, against a model written for this
  review. Every warning, run, mark, summary and refusal as too short agreed. No headway was too short, or
  longer than the rounding in NOTES.md allows.
- The 23 given cases, and empty, usual and first-signal overlaps against the report without the column.
- About 45 odd or borderline figures in the overlap's cell, many of them as `--overlap` too. Wrong
  headings, odd names, other encodings and line endings, stops at the edges of a block and of a run, and
  wrong options.
- Files doubled, swapped, cut short, linked and piped, the report fed back in, and a full or closed output.
- A million blocks with an overlap and a stop in each (11 s), and 40,000 blocks of 25 m with a table of
  2.8 million entries (6 s).

### Gaps for the owner to decide
Each follows the rules as they're written, but could hurt a planner. All use the example's line and train,
with `--sighting 8 --overlap 180` and `overlap_m` added to the heading. The worst is first.

1. **A decimal comma can move a warning too late, with no message.** Add the row of zeros for speed 0
   that README.md suggests, and type S7's gradient of -4.5 as `S7,900,-4,5,120`. That's read as 5 km/h
   with 120 m of overlap. S11's warning then starts at S9, for 530 m, where it should start at S7, for
   1380 m. The headway of 876 s hints at it, but a slip can look plausible: with the example's own
   table, `S5,1150,-12,75,120` gives 145 s for 120 s. Under four headings, that row is refused.
   *Should every row need its fifth cell, even if empty?* The ticket lets it be left out.
2. **A file that's cut short in its last overlap is accepted.** A last row of `S13,1200,0,120,1800` gives
   167 s and 21 trains an hour. Cut to end in `,18`, it gives an unmarked 120 s and 30.
   *Should a last row with no line ending be refused, or warned of?* Some editors save files that way.

You've already ruled on these two, so they're here only to show what they can cost:

3. **An unmarked line headway can be far too short.** The example gives an unmarked 120 s. Adding
   `S15,1000,0,40` and `S17,1000,0,40` makes it 259 s. An overlap can now do the same: adding just
   `S15,1000,0,120,2500` makes it 161 s. The report's closing note does warn of this.
4. **Entering a block's highest speed leaves its slower part out of the headway.** If a few metres of S9
   allow 120 km/h and the rest 80, README.md says to enter 120. That gives an unmarked 114 s and 31
   trains an hour, where 80 km/h gives 120 s and 30.
