// Proves what "provisional" is for: that no other figure rests on track that wasn't entered. It
// compares a line with a longer one, and doesn't say what's marked.
part proofs/added_blocks, proofs/added_blocks_with_rates

import ../course { Course }
import ../driving { Driving, Rates }
import ../headways { Margins, Plan, Signal }
import ../line { Line }
import ../running { Leg }
import ../stations { Station }
import ../train { Train }
import ../units { Distance, Position }
import ../warnings { Warning }

// `long` is meant to be `short` with `added` blocks put before it, and any number after it.
spec data Lines { short: Line, long: Line, added: Size, train: Train }

// Returns how far along the long line the short one starts, in millimetres.
spec fn Lines.shift(self) -> Int { @long.blocks.get(@added)?.start.units else 0 }

spec fn Lines.agree(self) -> Bool {
  @short.blocks.size > 0
    and @added + @short.blocks.size <= @long.blocks.size
    and every index, block in @short.blocks {
      same = @long.blocks[@added + index]
      same.start.units == @shift() + block.start.units
        and same.end.units == @shift() + block.end.units
        and same.gradient == block.gradient
        and same.speed == block.speed
        and same.signal_overlap == block.signal_overlap
    }
}

// Both lines have the same calls within the short one. The long one may have any others.
spec fn Lines.share_calls(self, short: [Station], long: [Station]) -> Bool {
  @short.blocks.last() is some(last)
    and (every station in short {
      any same in long { @is_same_call(station, same) }
    })
    and every same in long {
      if 0 < same.position.units - @shift() <= last.end.units {
        any station in short { @is_same_call(station, same) }
      }
    }
}

spec fn Lines.is_same_call(self, short: Station, long: Station) -> Bool {
  long.position.units == @shift() + short.position.units and long.dwell == short.dwell
}

spec fn Lines.are_driven_alike(self, short: Driving?, long: Driving?) -> Bool {
  if short is some(one) and long is some(other) {
    one.rates == other.rates and @share_calls(one.all_calls(), other.all_calls())
  } else {
    short is none and long is none
  }
}

pub proof fn more_blocks_change_only_provisional_figures(
  lines: Lines,
  margins: Margins,
  short_driving: Driving?,
  long_driving: Driving?,
  index: Size,
) {
  require lines.agree(),
    lines.are_driven_alike(short_driving, long_driving),
    index < lines.short.blocks.size

  claim if headways.plan(lines.short, lines.train, margins, short_driving) returns short
      and headways.plan(lines.long, lines.train, margins, long_driving) returns long {
    (before, after) = (short.signals[index], long.signals[lines.added + index])
    (before.is_headway_provisional or after.headway == before.headway)
      and if before.warning is some(warning) and not before.is_warning_provisional {
        after.warning is some(same) and same.from == lines.added + warning.from
      }
  }

  if headways.plan(lines.short, lines.train, margins, short_driving) returns short
      and headways.plan(lines.long, lines.train, margins, long_driving) returns long {
    (before, after) = (short.signals[index], long.signals[lines.added + index])
    same_warning(lines, short, long, index)

    if not before.is_headway_provisional {
      from = lines.short.blocks[index].start
      to: Position = from + before.run
      prove lines.have_room(from.units, to.units) by {
        if short_driving is some(given) { room_is_within(lines, given.rates, from.units, to.units) }
      }

      // The signal waits for the same block. The short line's last doesn't hold it, so the same
      // blocks do on both lines, and each has the same overlap past it.
      last = lines.short.blocks.size - 1
      prove after.waits_for == lines.added + before.waits_for by {
        prove short.signals[last].warning is some(warning) and warning.from > index
        same_warning(lines, short, long, last)
        prove long.signals[lines.added + last].warning is some(warning)
          and warning.from > lines.added + index
        other = after.waits_for - lines.added
        prove index <= other < last and before.waits_for < last
        same_warning(lines, short, long, before.waits_for)
        same_warning(lines, short, long, other)
        same_overlap(lines, margins, before.waits_for)
        same_overlap(lines, margins, other)
        prove not headways.is_freed_before(lines.short, margins, before.waits_for, other)
        prove not headways.is_freed_before(
          lines.long,
          margins,
          after.waits_for,
          lines.added + before.waits_for,
        )
      }

      // So its run is the same, and takes the same time.
      long_from = lines.long.blocks[lines.added + index].start
      long_to: Position = long_from + after.run
      prove after.run == before.run by { same_overlap(lines, margins, before.waits_for) }
      prove after.headway - after.lost == before.headway - before.lost by {
        same_time(lines, from, to, long_from, long_to)
        needed =
          margins.sighting.units + running.time(lines.short, lines.train.length, from, to).units
        prove 0 <= (before.headway - before.lost) * 1000 - needed < 1000
        prove 0 <= (after.headway - after.lost) * 1000 - needed < 1000
      }

      prove after.lost == before.lost by {
        if short_driving is some(one)
            and long_driving is some(other)
            and Course.new(lines.short, lines.train.length, one) returns short_course
            and Course.new(lines.long, lines.train.length, other) returns long_course {
          courses = Courses { lines, short: short_course, long: long_course }
          same_lost_time(courses, margins, from, to, long_from, long_to, before, after)
        }
      }
    }
  }
}
