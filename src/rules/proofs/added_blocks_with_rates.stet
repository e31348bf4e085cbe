// Shows that a run with rates takes the same time on a longer line, if it has room at both ends.
part of added_blocks

import ../journeys

spec data Courses { lines: Lines, short: Course, long: Course }

spec fn Courses.agree(self) -> Bool {
  @lines.agree()
    and @short.line == @lines.short
    and @long.line == @lines.long
    and @short.train_length == @lines.train.length
    and @long.train_length == @lines.train.length
    and @short.driving.rates == @long.driving.rates
    and @lines.share_calls(@short.driving.all_calls(), @long.driving.all_calls())
}

spec fn Courses.have_room(self, from: Int, to: Int) -> Bool {
  @lines.have_room(from, to)
    and not course.lacks_room(@short.line, @short.train_length, @short.driving.rates, from, to)
}

// A run that has room for the rates is all within the line.
proof fn room_is_within(lines: Lines, rates: Rates, from: Int, to: Int) {
  require lines.agree(), from < to
  require not course.lacks_room(lines.short, lines.train.length, rates, from, to)

  claim lines.have_room(from, to)
}

// Whether two legs cover the same track at the same speed, and that's far enough from the short
// line's ends to reach it from rest, and to slow from it to rest.
spec fn Courses.are_alike(self, short: Leg, long: Leg) -> Bool {
  rates = @short.driving.rates
  own = journeys.squared_speed(short.speed)
  @agree()
    and long.from.units == @lines.shift() + short.from.units
    and long.to.units == @lines.shift() + short.to.units
    and long.speed == short.speed
    and short.speed <= course.max_kmh
    and @lines.have_room(short.from.units, short.to.units)
    and own <= journeys.squared_speed_after(
      0,
      rates.acceleration.units,
      short.from.units - @short.train_length.units,
    )
    and @short.line.blocks.last() is some(last)
    and own
      <= journeys.squared_speed_after(0, rates.deceleration.units, last.end.units - short.to.units)
}

// Nothing that was added behind can hold the train below the leg's own speed.
proof fn same_entry(courses: Courses, short: Leg, long: Leg, short_limit: Int, long_limit: Int) {
  require courses.are_alike(short, long)
  require courses.short.is_entry_limit(short, short_limit),
    courses.long.is_entry_limit(long, long_limit)

  claim long_limit == short_limit

  (lines, rates) = (courses.lines, courses.short.driving.rates)
  short_tail = short.from.units - lines.train.length.units
  long_tail = long.from.units - lines.train.length.units
  prove every i in 0..lines.short.blocks.size - 1 {
    if lines.short.blocks[i].end.units <= short_tail {
      long_limit <= course.reached_from(lines.short.blocks[i], rates, short_tail)
    }
  } by {
    prove long_limit <= course.reached_from(lines.long.blocks[lines.added + i], rates, long_tail)
  }

  // The long line has every limit that the short one has. The rest shows that it has no lower one.
  prove long_limit <= short_limit
  prove every i in 0..lines.long.blocks.size - 1 {
    if lines.long.blocks[i].end.units <= long_tail {
      short_limit <= course.reached_from(lines.long.blocks[i], rates, long_tail)
    }
  } by {
    if i >= lines.added {
      prove short_limit
        <= course.reached_from(lines.short.blocks[i - lines.added], rates, short_tail)
    } else {
      prove lines.long.blocks[i].end.units <= lines.shift()
    }
  }

  prove every station in courses.long.driving.all_calls() {
    if station.position <= long.from {
      short_limit <= course.reached_from_rest(station, rates, long.from.units)
    }
  }
}

proof fn more_room(speed: Int, rate: Int, near: Int, far: Int) {
  require rate > 0, near <= far

  claim journeys.squared_speed_after(0, rate, near)
    <= journeys.squared_speed_after(speed, rate, far)
}

// Nor can anything that was added ahead.
proof fn same_exit(courses: Courses, short: Leg, long: Leg, short_limit: Int, long_limit: Int) {
  require courses.are_alike(short, long)
  require courses.short.is_exit_limit(short, short_limit),
    courses.long.is_exit_limit(long, long_limit)

  claim long_limit == short_limit

  (lines, rates) = (courses.lines, courses.short.driving.rates)
  prove every i, block in lines.short.blocks {
    if block.start >= short.to {
      long_limit <= course.slowed_for(block, rates, short.to.units)
    }
  } by {
    prove long_limit <= course.slowed_for(lines.long.blocks[lines.added + i], rates, long.to.units)
  }

  prove every station in courses.short.driving.all_calls() {
    if station.position >= short.to {
      long_limit <= course.slowed_to_rest(station, rates, short.to.units)
    }
  }

  last = lines.short.blocks.size - 1
  prove every i, block in lines.long.blocks {
    if block.start >= long.to {
      short_limit <= course.slowed_for(block, rates, long.to.units)
    }
  } by {
    if i <= lines.added + last {
      prove short_limit
        <= course.slowed_for(lines.short.blocks[i - lines.added], rates, short.to.units)
    } else {
      room = lines.short.blocks[last].end.units - short.to.units
      more_room(
        journeys.millimetres_per_hour(block.speed),
        rates.deceleration.units,
        room,
        block.start.units - long.to.units,
      )
    }
  }

  prove every station in courses.long.driving.all_calls() {
    if station.position >= long.to {
      short_limit <= course.slowed_to_rest(station, rates, long.to.units)
    }
  }
}

proof fn same_leg_time(courses: Courses, short: Leg, long: Leg) {
  require courses.are_alike(short, long)

  claim courses.long.leg_nanoseconds(long) == courses.short.leg_nanoseconds(short)

  same_entry(courses, short, long, courses.short.entry_limit(short), courses.long.entry_limit(long))
  same_exit(courses, short, long, courses.short.exit_limit(short), courses.long.exit_limit(long))
  prove courses.long.driving.dwell_at(long.to) == courses.short.driving.dwell_at(short.to)
}

// A leg has room if its run has, since its speed is that of one of the line's blocks.
proof fn leg_has_room(courses: Courses, from: Int, to: Int, short: Leg, long: Leg) {
  require courses.agree(),
    courses.have_room(from, to),
    from <= short.from.units,
    short.to.units <= to
  require is_leg(short, courses.lines.short, courses.lines.train), short.speed <= course.max_kmh
  require long.from.units == courses.lines.shift() + short.from.units
  require long.to.units == courses.lines.shift() + short.to.units, long.speed == short.speed

  claim courses.are_alike(short, long)

  prove any index, block in courses.lines.short.blocks {
    journeys.is_in_block(courses.lines.short, courses.lines.train.length, short.from.units, index)
      and block.speed == short.speed
  }
}

proof fn same_nanoseconds(
  courses: Courses,
  from: Distance,
  to: Position,
  long_from: Distance,
  long_to: Position,
) {
  spec lines = courses.lines

  require courses.agree(), courses.have_room(from.units, to.units)
  require long_from.units == lines.shift() + from.units, long_to.units == lines.shift() + to.units

  claim courses.long.nanoseconds(long_from, long_to) == courses.short.nanoseconds(from, to)

  (short, long) = (courses.short.legs(from, to), courses.long.legs(long_from, long_to))
  (short_calls, long_calls) = (courses.short.driving.all_calls(), courses.long.driving.all_calls())
  prove every index in 0..short.size {
    index < long.size
      and courses.long.leg_nanoseconds(long[index]) == courses.short.leg_nanoseconds(short[index])
  } by {
    same_leg(lines, short, long, short_calls, long_calls, index)
    leg_has_room(courses, from.units, to.units, short[index], long[index])
    same_leg_time(courses, short[index], long[index])
  }

  same_leg(lines, short, long, short_calls, long_calls, short.size - 1)
  prove long.size == short.size
}

proof fn same_lost_time(
  courses: Courses,
  margins: Margins,
  from: Distance,
  to: Position,
  long_from: Distance,
  long_to: Position,
  short: Signal,
  long: Signal,
) {
  spec shift = courses.lines.shift()
  spec instant = short.headway - short.lost

  require courses.agree(), courses.have_room(from.units, to.units)
  require long_from.units == shift + from.units, long_to.units == shift + to.units
  require headways.is_lost_time(short.lost, courses.short, margins, from, to, instant)
  require headways.is_lost_time(long.lost, courses.long, margins, long_from, long_to, instant)

  claim long.lost == short.lost

  same_nanoseconds(courses, from, to, long_from, long_to)
}
