// Shows that a warning or a run comes out the same on a longer line, if the whole train is within
// the shorter one throughout.
part of added_blocks

// More blocks never bring a warning nearer, and move it back only if it started near the start.
proof fn same_warning(lines: Lines, short: Plan, long: Plan, index: Size) {
  require lines.agree(), index < short.signals.size, lines.added + index < long.signals.size
  require index < lines.short.blocks.size

  spec before = short.signals[index].warning
  spec after = long.signals[lines.added + index].warning

  require is_warning_for(before, lines.short, lines.train, index)
  require is_warning_for(after, lines.long, lines.train, lines.added + index)

  claim if before is some(warning)
      and lines.short.blocks[warning.from].start >= lines.train.length {
    after is some(same) and same.from == lines.added + warning.from
  }

  claim if after is some(warning) and warning.from >= lines.added {
    before is some(same) and lines.added + same.from >= warning.from
  }

  added = lines.added
  if before is some(warning) {
    equally_safe(lines, warning, Warning {
      ..warning,
      from: warning.from + added,
      to: warning.to + added,
    })
  }

  if after is some(warning) and warning.from >= added {
    equally_safe(
      lines,
      Warning { ..warning, from: warning.from - added, to: warning.to - added },
      warning,
    )
  }
}

spec fn is_warning_for(found: Warning?, line: Line, train: Train, signal: Int) -> Bool {
  warnings.is_nearest(found, line, train, signal)
    and if found is some(warning) { warning.to <= signal and warning.is_safe(line, train) }
}

proof fn equally_safe(lines: Lines, short: Warning, long: Warning) {
  require lines.agree(), short.from < short.to < lines.short.blocks.size, long.entry == short.entry
  require long.from == lines.added + short.from, long.to == lines.added + short.to

  claim if long.is_safe(lines.long, lines.train) { short.is_safe(lines.short, lines.train) }
  claim if short.is_safe(lines.short, lines.train)
      and lines.short.blocks[short.from].start >= lines.train.length {
    long.is_safe(lines.long, lines.train)
  }
}

// Only the overlap past the short line's last block can change.
proof fn same_overlap(lines: Lines, margins: Margins, block: Int) {
  require lines.agree(), 0 <= block < lines.short.blocks.size - 1

  claim headways.overlap_end(lines.long, margins, lines.added + block)
    == lines.shift() + headways.overlap_end(lines.short, margins, block)
}

// Whether the train is all within the short line while its head runs between two points.
spec fn Lines.have_room(self, from: Int, to: Int) -> Bool {
  @train.length.units <= from < to and @short.blocks.last() is some(last) and to <= last.end.units
}

proof fn same_time(
  lines: Lines,
  from: Distance,
  to: Position,
  long_from: Distance,
  long_to: Position,
) {
  require lines.agree(), lines.have_room(from.units, to.units)
  require long_from.units == lines.shift() + from.units, long_to.units == lines.shift() + to.units

  claim running.time(lines.long, lines.train.length, long_from, long_to)
    == running.time(lines.short, lines.train.length, from, to)

  short = running.legs(lines.short, lines.train.length, from, to)
  long = running.legs(lines.long, lines.train.length, long_from, long_to)
  prove is_run(short, lines.short, lines.train, [])
  prove is_run(long, lines.long, lines.train, [])
  prove every index in 0..short.size {
    index < long.size and long[index].milliseconds() == short[index].milliseconds()
  } by {
    same_leg(lines, short, long, [], [], index)
  }

  same_leg(lines, short, long, [], [], short.size - 1)
}

spec fn is_leg(leg: Leg, line: Line, train: Train) -> Bool {
  leg.keeps_to_speeds(line, train.length) and leg.is_at_full_speed(line, train.length)
}

spec fn is_run(legs: [Leg], line: Line, train: Train, calls: [Station]) -> Bool {
  legs.size > 0 and every i, leg in legs {
    is_leg(leg, line, train)
      and legs[0].from <= leg.from
      and leg.to <= legs[legs.size - 1].to
      and (every station in calls { station.position <= leg.from or station.position >= leg.to })
      and (i == 0
        or leg.from == legs[i - 1].to
          and (leg.speed != legs[i - 1].speed
            or any station in calls { station.position == leg.from }))
  }
}

// Two runs over the same track are divided into the same legs.
proof fn same_leg(
  lines: Lines,
  short: [Leg],
  long: [Leg],
  short_calls: [Station],
  long_calls: [Station],
  index: Int,
) {
  require lines.agree(), lines.share_calls(short_calls, long_calls), 0 <= index < short.size
  require is_run(short, lines.short, lines.train, short_calls)
  require is_run(long, lines.long, lines.train, long_calls)
  require lines.have_room(short[0].from.units, short[short.size - 1].to.units)
  require long[0].from.units == lines.shift() + short[0].from.units
  require long[long.size - 1].to.units == lines.shift() + short[short.size - 1].to.units
  decreases index

  claim index < long.size
    and long[index].from.units == lines.shift() + short[index].from.units
    and long[index].to.units == lines.shift() + short[index].to.units
    and long[index].speed == short[index].speed

  if index > 0 {
    same_leg(lines, short, long, short_calls, long_calls, index - 1)
  }

  same_speed(lines, short[index], long[index], short[index].from.units)

  // If either leg ended first, the next one would have the same speed, with no call between them.
  // It never does.
  (short_end, long_end) = (short[index].to.units, long[index].to.units - lines.shift())
  if short_end < long_end { same_speed(lines, short[index + 1], long[index], short_end) }
  if long_end < short_end { same_speed(lines, short[index], long[index + 1], long_end) }
}

// Legs that share a point have the same speed, since the train is then in the same blocks.
proof fn same_speed(lines: Lines, short: Leg, long: Leg, head: Int) {
  require lines.agree(), lines.have_room(head, head + 1)
  require is_leg(short, lines.short, lines.train), is_leg(long, lines.long, lines.train)
  require short.from.units <= head < short.to.units
  require long.from.units <= lines.shift() + head < long.to.units

  claim long.speed == short.speed
}
