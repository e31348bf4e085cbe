// States what "provisional" is for: that no other figure rests on track that wasn't entered. It
// compares a line with a longer one, and doesn't say what's marked. None of this is built.
part proofs/extending

import ./headways { Margins, Plan }
import ./line { Line }
import ./running { Leg }
import ./train { Train }
import ./units { Distance, Position }
import ./warnings { Stop }

// `long` is meant to be `short` with `added` blocks put before it, and any number after it.
spec data Lines { short: Line, long: Line, added: Size, train: Train }

// Returns how far along the long line the short one starts, in millimetres.
spec fn Lines.shift(self) -> Int { @long.blocks.get(@added)?.start.units else 0 }

spec fn Lines.agree(self) -> Bool {
  @short.blocks.size > 0
    and @added + @short.blocks.size <= @long.blocks.size
    and every index, block in @short.blocks {
      same = @long.blocks[@added + index]
      same.start.units == @shift() + block.start.units
        and same.end.units == @shift() + block.end.units
        and same.gradient == block.gradient
        and same.speed == block.speed
    }
}

pub proof fn more_blocks_change_only_provisional_figures(
  lines: Lines,
  margins: Margins,
  index: Size,
) {
  require lines.agree(), index < lines.short.blocks.size

  claim if headways.plan(lines.short, lines.train, margins) returns short
      and headways.plan(lines.long, lines.train, margins) returns long {
    (before, after) = (short.signals[index], long.signals[lines.added + index])
    (before.is_headway_provisional or after.headway == before.headway)
      and if before.warning is some(stop) and not before.is_warning_provisional {
        after.warning is some(same) and same.from == lines.added + stop.from
      }
  }

  if headways.plan(lines.short, lines.train, margins) returns short
      and headways.plan(lines.long, lines.train, margins) returns long {
    (before, after) = (short.signals[index], long.signals[lines.added + index])
    same_warning(lines, short, long, index)

    // The signal waits for the same block, since that one still holds it and the next still
    // doesn't.
    if not before.is_headway_provisional {
      last = before.waits_for
      prove last + 1 < lines.short.blocks.size
      same_warning(lines, short, long, last)
      same_warning(lines, short, long, last + 1)
      prove long.signals[lines.added + last + 1].warning is some(stop)
        and stop.from > lines.added + index
      prove after.waits_for == lines.added + last

      from = lines.short.blocks[index].start
      long_from = lines.long.blocks[lines.added + index].start
      same_time(lines, from, from + before.run, long_from, long_from + after.run)
    }
  }
}
