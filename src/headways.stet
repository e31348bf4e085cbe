// Works out each signal's headway, and the line's.
part rules/plans

import ./course { Course }
import ./driving { Driving }
import ./rules/journeys { Journey }
import ./line { Line }
import ./running
import ./train { Train }
import ./units { Distance, Metres, Position, Time }
import ./warnings { Warning }

// `overlap` is for the signals that have none of their own, and for the end of the line.
pub data Margins { sighting: Time, overlap: Distance }

// A figure is provisional if it rests on track before the line or after it, which wasn't entered.
pub data Signal {
  warning: Warning?,             // how a train is stopped when this signal is at danger
  is_warning_provisional: Bool,  // whether that starts at a signal near the start
  waits_for: Size,               // the block that's freed last, of those that hold this signal
  run: Metres,                   // how far the leading train runs from here until that one is free
  headway: Int,                  // in seconds, including those that are lost
  lost: Int,                     // how many of those are spent slowing, standing or accelerating
  is_headway_provisional: Bool,  // whether track beyond the line's ends could change that
}

// There's a Signal for each block. `limiting` is the index of the first with the longest headway.
pub data Plan { signals: List<Signal>, limiting: Size }

// No signal has a warning within the line, so any headway would leave the braking out.
pub type TooShort {}

// Whether a train in `block` keeps `signal` at danger or at a warning. If the block's warning
// starts before the line does, that goes for every signal up to the block.
fn holds(block: Size, warning: Warning?, signal: Size) -> Bool {
  claim result
    == (signal <= block and (warning is none or warning is some(given) and given.from <= signal))

  (warning?.from else 0) <= signal <= block
}

// Warnings start in the order of their signals, so the blocks that hold a signal are adjacent.
fn furthest_holder(all_warnings: [Warning?], signal: Size) -> Size {
  proved require signal < all_warnings.size, warnings.are_in_order(all_warnings)

  claim signal <= result < all_warnings.size
  claim every block in signal + 1..result + 1 { holds(block, all_warnings[block], signal) }
  claim every block, warning in all_warnings {
    if holds(block, warning, signal) { block <= result }
  }

  var block = signal
  while block + 1 < all_warnings.size and holds(block + 1, all_warnings[block + 1], signal) {
    block += 1
  }

  block
}

// Whether a train whose head is at `signal` still has its tail on the track before the line.
fn is_near_start(line: Line, train: Train, signal: Size) -> Bool {
  line.blocks[signal].start < train.length
}

// Returns how far the overlap past `block` reaches, in millimetres. It's that of the signal at the
// block's end, which is the next block's.
pub spec fn overlap_end(line: Line, margins: Margins, block: Int) -> Int {
  end = line.blocks.get(block)?.end.units else 0
  if line.blocks.get(block + 1) is some(next) and next.signal_overlap is some(own) {
    end + own.units
  } else {
    end + margins.overlap.units
  }
}

// Returns where the leading train's head is when `block` becomes free.
fn free_at(line: Line, train: Train, margins: Margins, block: Size) -> Position {
  claim result.units - train.length.units == overlap_end(line, margins, block)

  overlap = line.blocks.get(block + 1)?.signal_overlap else margins.overlap
  line.blocks[block].end + overlap + train.length
}

// Whether the tail clears the overlap past `block` before the one past `other`. If it clears both
// at once, the nearer block counts as the first.
pub spec fn is_freed_before(line: Line, margins: Margins, block: Int, other: Int) -> Bool {
  (end, other_end) = (overlap_end(line, margins, block), overlap_end(line, margins, other))
  end < other_end or end == other_end and block < other
}

// Returns the block that's freed last, from `first` to `last`. That needn't be the furthest, since
// a long overlap can reach past the next block and its overlap.
fn last_freed(line: Line, train: Train, margins: Margins, first: Size, last: Size) -> Size {
  proved require first <= last < line.blocks.size

  claim first <= result <= last
  claim every block in first..last + 1 {
    block == result or is_freed_before(line, margins, block, result)
  }

  var latest = first
  for block in first + 1..last + 1 {
    if free_at(line, train, margins, block) >= free_at(line, train, margins, latest) {
      latest = block
    }
  }

  latest
}

// In that many seconds, less the sighting time, any train that loses no time needlessly gets
// from `signal` until its tail has cleared the overlap past `block`.
pub spec fn is_enough(
  seconds: Int,
  line: Line,
  train: Train,
  margins: Margins,
  driving: Driving?,
  signal: Int,
  block: Int,
) -> Bool {
  0 <= signal < line.blocks.size and 0 <= block < line.blocks.size and every journey: Journey {
    from = line.blocks[signal].start.units
    to = overlap_end(line, margins, block) + train.length.units
    if journey.is_prompt(line, train.length, driving) and to < journey.departures.size {
      journey.runs_within(from, to, seconds * 1000 - margins.sighting.units)
    }
  }
}

// Returns the headway without rates, which takes each change of speed as instant. Both trains run
// alike, so the second sights `signal` a headway after the first one did. By then the first has to
// have run from the signal until `block` is free.
fn instant_headway(line: Line, train: Train, margins: Margins, signal: Size, block: Size) -> Int {
  proved require signal <= block < line.blocks.size

  spec start = line.blocks[signal].start
  spec running_time = running.time(line, train.length, start, free_at(line, train, margins, block))
  claim never panics
  claim result * 1000 >= margins.sighting.units + running_time.units
  claim (result - 1) * 1000 < margins.sighting.units + running_time.units
  claim is_enough(result, line, train, margins, none, signal, block)

  from = line.blocks[signal].start
  to = free_at(line, train, margins, block)
  (margins.sighting + running.time(line, train.length, from, to)).to_int(:ceiling)
}

// Whether `lost` is the fewest seconds that make a headway long enough for a run on the course.
pub spec fn is_lost_time(
  lost: Int,
  course: Course,
  margins: Margins,
  from: Distance,
  to: Position,
  instant: Int,
) -> Bool {
  needed = margins.sighting.units * 1_000_000 + course.nanoseconds(from, to)
  lost >= 0
    and (instant + lost) * 1_000_000_000 >= needed
    and (lost == 0 or (instant + lost - 1) * 1_000_000_000 < needed)
}

// Returns the seconds that a run on the course adds to a headway that took its changes of speed as
// instant. That one is rounded more coarsely, so it can be the longer, and then it stands.
fn lost_time(course: Course, margins: Margins, from: Distance, to: Position, instant: Int) -> Int {
  proved require from < to, instant > 0

  claim never panics
  claim is_lost_time(result, course, margins, from, to, instant)

  claim every journey: Journey {
    if journey.is_never_beaten(course.line, course.train_length, course.driving)
        and to.units < journey.departures.size {
      journey.runs_within(from.units, to.units, (instant + result) * 1000 - margins.sighting.units)
    }
  }

  nanoseconds = margins.sighting.units * 1_000_000 + course.nanoseconds(from, to)
  seconds = Int(nanoseconds.div_round(1_000_000_000, :ceiling) else never)
  max(seconds, instant) - instant
}

// Whether track beyond either end of the line could change the time of the run from `signal` to
// `end`. `route` is none without rates.
fn is_headway_provisional(
  line: Line,
  train: Train,
  route: Course?,
  signal: Size,
  end: Position,
) -> Bool {
  if route is some(driven) {
    driven.is_near_an_end(line.blocks[signal].start, end)
  } else {
    is_near_start(line, train, signal) or end > line.length()
  }
}

fn is_warning_provisional(line: Line, train: Train, warning: Warning?) -> Bool {
  warning is some(given) and is_near_start(line, train, given.from)
}

pub fn plan(line: Line, train: Train, margins: Margins, driving: Driving? = none) -> Plan {
  claim never panics
  claim terminates

  // A line is accepted just if it's within the table, has room for a warning, and isn't too fast
  // for rates.
  claim succeeds
    == (warnings.is_within_table(line, train)
      and (any warning: Warning { warning.is_safe(line, train) })
      and (driving is none or every block in line.blocks { block.speed <= 1000 }))
  claim if succeeds { result.signals.size == line.blocks.size }

  // The warnings are safe, and come from the line and the train alone.
  claim if succeeds { result.has_nearest_safe_warnings(line, train) }
  claim if succeeds {
    warnings.find(line, train) returns found
      and every index, signal in result.signals { signal.warning == found[index] }
  }

  // Each run lasts until every block that holds its signal is free.
  claim if succeeds { result.waits_for_last_freed(line, margins) }
  claim if succeeds { result.runs_until_freed(line, train, margins) }

  // Each headway is enough for its run, and is the instant one plus the time that's lost.
  claim if succeeds {
    every index, signal in result.signals {
      instant = instant_headway(line, train, margins, index, signal.waits_for)
      is_enough(signal.headway, line, train, margins, driving, index, signal.waits_for)
        and signal.headway == instant + signal.lost
    }
  }

  // Time is lost only with rates, and then it's that of the signal's own run. `returns _` tells
  // other proofs that the course didn't run out of memory.
  claim if succeeds { result.loses_time_only_with_rates(driving) }
  claim if succeeds and driving is some(given) {
    Course.new(line, train.length, given) returns _
      and Course.new(line, train.length, given) returns route
      and every index, signal in result.signals {
        free = free_at(line, train, margins, signal.waits_for)
        instant = instant_headway(line, train, margins, index, signal.waits_for)
        is_lost_time(signal.lost, route, margins, line.blocks[index].start, free, instant)
      }
  }

  // The line's headway is the longest.
  claim if succeeds { result.is_limited_by_first_longest() }

  // The figures near the line's ends are marked as provisional, and no others are.
  claim if succeeds { result.marks_provisional_warnings(line, train) }
  claim if succeeds { result.marks_provisional_headways(line, train, driving) }

  all_warnings = warnings.find(line, train)
  if all_warnings.all(warning => warning is none) { fail TooShort {} }

  route: Course? = if driving is some(given) { Course.new(line, train.length, given) } else { none }

  var signals = List<Signal>()
  for index, block in line.blocks {
    invariant every i, signal in signals {
      signal.warning == all_warnings[i]
        and signal.waits_for
          == last_freed(line, train, margins, i, furthest_holder(all_warnings, i))
    }

    invariant every i, signal in signals {
      is_enough(signal.headway, line, train, margins, driving, i, signal.waits_for)
    }

    waits_for = last_freed(line, train, margins, index, furthest_holder(all_warnings, index))
    free = free_at(line, train, margins, waits_for)
    instant = instant_headway(line, train, margins, index, waits_for)
    lost = if route is some(driven) {
      lost_time(driven, margins, block.start, free, instant)
    } else {
      0
    }

    signals.push(Signal {
      warning: all_warnings[index],
      is_warning_provisional: is_warning_provisional(line, train, all_warnings[index]),
      waits_for,
      run: free - block.start,
      headway: instant + lost,
      lost,
      is_headway_provisional: is_headway_provisional(line, train, route, index, free),
    })
  }

  limiting = signals.find_max_by(signal => signal.headway) else panic("the line has a warning")
  Plan { signals, limiting }
}

pub fn trains_per_hour(headway_seconds: Int) -> Int {
  require headway_seconds > 0

  // That many trains fit in an hour, and one more wouldn't.
  claim result * headway_seconds <= 3600 < (result + 1) * headway_seconds

  3600 / headway_seconds
}
