// Times a train that accelerates and slows at given rates, and calls at stations. Each leg of its
// run becomes a stage, entered as fast as what's behind allows, and left as fast as what's ahead
// does.
part proofs/course

import ./driving { Driving, Rates }
import ./rules/journeys { Journey, Timed, millimetres_per_hour, squared_speed, squared_speed_after }
import ./line { Block, Line }
import ./running { Leg }
import ./stages { MovingSpeed, SquaredSpeed, Stage, squared_change }
import ./stations { Station }
import ./units { Distance, Length, Position, Speed }

// A slow block can hold a train back a long way off, so that's worked out once for the whole line.
pub type Course {
  pub readonly line: read Line,
  pub readonly train_length: Length,
  pub readonly driving: read Driving,
  top_speed: MovingSpeed,
  leaving: List<SquaredSpeed>,   // what each block and those before it allow, as the tail leaves it
  entering: List<SquaredSpeed>,  // what each block and those after it allow, as the head enters it
}
  claim any block in @line.blocks { millimetres_per_hour(block.speed) == @top_speed }
  claim every block in @line.blocks { millimetres_per_hour(block.speed) <= @top_speed }
  claim @leaving.size == @line.blocks.size
    and every index, limit in @leaving { is_leaving_limit(limit, @line, @driving.rates, index) }
  claim @entering.size == @line.blocks.size
    and every index, limit in @entering { is_entering_limit(limit, @line, @driving.rates, index) }

// The square of the speed that a train can reach, from the block's, by the time its tail is there.
pub spec fn reached_from(block: Block, rates: Rates, tail: Int) -> Int {
  squared_speed_after(
    millimetres_per_hour(block.speed),
    rates.acceleration.units,
    tail - block.end.units,
  )
}

// The square of the speed from which a train whose head is there can slow in time for the block.
pub spec fn slowed_for(block: Block, rates: Rates, head: Int) -> Int {
  squared_speed_after(
    millimetres_per_hour(block.speed),
    rates.deceleration.units,
    block.start.units - head,
  )
}

pub spec fn reached_from_rest(station: Station, rates: Rates, head: Int) -> Int {
  squared_speed_after(0, rates.acceleration.units, head - station.position.units)
}

pub spec fn slowed_to_rest(station: Station, rates: Rates, head: Int) -> Int {
  squared_speed_after(0, rates.deceleration.units, station.position.units - head)
}

spec fn is_leaving_limit(limit: Int, line: Line, rates: Rates, index: Int) -> Bool {
  0 <= index < line.blocks.size
    and (every i in 0..index + 1 {
      limit <= reached_from(line.blocks[i], rates, line.blocks[index].end.units)
    })
    and (any i in 0..index + 1 {
      limit == reached_from(line.blocks[i], rates, line.blocks[index].end.units)
    })
}

spec fn is_entering_limit(limit: Int, line: Line, rates: Rates, index: Int) -> Bool {
  0 <= index < line.blocks.size
    and (every i in index..line.blocks.size {
      limit <= slowed_for(line.blocks[i], rates, line.blocks[index].start.units)
    })
    and (any i in index..line.blocks.size {
      limit == slowed_for(line.blocks[i], rates, line.blocks[index].start.units)
    })
}

pub const max_kmh = 1000
pub data TooFast { block: Block }

const millimetres_per_metre = 1000

// Converts a speed to the stages' unit. Its own units, thousandths of a km/h, are metres an hour.
fn to_millimetres_per_hour(speed: Speed) -> MovingSpeed { speed.units * millimetres_per_metre }

fn squared(speed: Speed) -> SquaredSpeed {
  to_millimetres_per_hour(speed) * to_millimetres_per_hour(speed)
}

// Returns the lower of a limit and what can be reached from another one.
fn lower(limit: SquaredSpeed, other: SquaredSpeed, change: i128) -> SquaredSpeed {
  Int(min(i128(limit), other + change))
}

fn leaving_limits(line: Line, rates: Rates) -> List<SquaredSpeed> {
  proved require every block in line.blocks { block.speed <= max_kmh }

  claim never panics
  claim result.size == line.blocks.size
  claim every index, limit in result { is_leaving_limit(limit, line, rates, index) }

  var limits = List<SquaredSpeed>()
  for done, block in line.blocks {
    invariant limits.size == done
    invariant every index, limit in limits { is_leaving_limit(limit, line, rates, index) }

    own = squared(block.speed)
    gained = squared_change(rates.acceleration, block.length().units)
    limits.push(if limits.last() is some(before) { lower(own, before, gained) } else { own })
  }

  limits
}

fn entering_limits(line: Line, rates: Rates) -> List<SquaredSpeed> {
  proved require not line.blocks.is_empty(), every block in line.blocks { block.speed <= max_kmh }

  claim never panics
  claim result.size == line.blocks.size
  claim every index, limit in result { is_entering_limit(limit, line, rates, index) }

  var limits: List<SquaredSpeed> = line.blocks.map(block => squared(block.speed))
  for index in reverse 0..limits.size - 1 {
    invariant limits.size == line.blocks.size
    invariant every i in 0..index { limits[i] == squared(line.blocks[i].speed) }
    invariant every i in index..limits.size { is_entering_limit(limits[i], line, rates, i) }

    block = line.blocks[index]
    shed = squared_change(rates.deceleration, block.length().units)
    limits[index] = lower(limits[index], limits[index + 1], shed)
  }

  limits
}

pub fn Course.new(line: Line, train_length: Length, driving: Driving) -> Course {
  require not line.blocks.is_empty()

  claim never panics
  claim succeeds == every block in line.blocks { block.speed <= 1000 }
  claim if succeeds {
    result.line == line and result.train_length == train_length and result.driving == driving
  }

  var top_speed = line.blocks[0].speed
  for block in line.blocks {
    if block.speed > max_kmh { fail TooFast { block } }
    top_speed = max(top_speed, block.speed)
  }

  Course {
    line,
    train_length,
    driving,
    top_speed: to_millimetres_per_hour(top_speed),
    leaving: leaving_limits(line, driving.rates),
    entering: entering_limits(line, driving.rates),
  }
}

// Whether `limit` is the lowest that the leg, the blocks behind it and the calls behind it allow.
pub spec fn Course.is_entry_limit(self, leg: Leg, limit: Int) -> Bool {
  (rates, tail) = (@driving.rates, leg.from.units - @train_length.units)
  own = squared_speed(leg.speed)
  limit <= own
    and (every i in 0..@line.blocks.size - 1 {
      if @line.blocks[i].end.units <= tail { limit <= reached_from(@line.blocks[i], rates, tail) }
    })
    and (every station in @driving.all_calls() {
      if station.position <= leg.from { limit <= reached_from_rest(station, rates, leg.from.units) }
    })
    and (limit == own
      or (any i in 0..@line.blocks.size - 1 {
        @line.blocks[i].end.units <= tail and limit == reached_from(@line.blocks[i], rates, tail)
      })
      or (any station in @driving.all_calls() {
        station.position <= leg.from and limit == reached_from_rest(station, rates, leg.from.units)
      }))
}

// Whether `limit` is the lowest that the leg, the blocks ahead of it and the calls ahead allow.
pub spec fn Course.is_exit_limit(self, leg: Leg, limit: Int) -> Bool {
  (rates, head) = (@driving.rates, leg.to.units)
  own = squared_speed(leg.speed)
  limit <= own
    and (every block in @line.blocks {
      if block.start >= leg.to { limit <= slowed_for(block, rates, head) }
    })
    and (every station in @driving.all_calls() {
      if station.position >= leg.to { limit <= slowed_to_rest(station, rates, head) }
    })
    and (limit == own
      or (any block in @line.blocks {
        block.start >= leg.to and limit == slowed_for(block, rates, head)
      })
      or (any station in @driving.all_calls() {
        station.position >= leg.to and limit == slowed_to_rest(station, rates, head)
      }))
}

// Returns the square of the highest speed at which the train can begin the leg.
pub fn Course.entry_limit(self, leg: Leg) -> SquaredSpeed {
  proved require leg.speed <= max_kmh

  claim never panics
  claim @is_entry_limit(leg, result)

  (rate, stations) = (@driving.rates.acceleration, @driving.stations)
  var limit = squared(leg.speed)
  tail = leg.from - @train_length
  tail_block = @line.block_at(tail)
  if tail_block > 0 {
    distance = (tail - @line.blocks[tail_block - 1].end).units
    limit = lower(limit, @leaving[tail_block - 1], squared_change(rate, distance))
  }

  if stations?.last_by(leg.from) is some(last) {
    limit = lower(limit, 0, squared_change(rate, (leg.from - last.position).units))
  }

  limit
}

// Returns the square of the highest speed at which the train may end the leg.
pub fn Course.exit_limit(self, leg: Leg) -> SquaredSpeed {
  proved require leg.speed <= max_kmh

  claim never panics
  claim @is_exit_limit(leg, result)

  (rate, stations) = (@driving.rates.deceleration, @driving.stations)
  var limit = squared(leg.speed)
  next_block = @line.block_at(leg.to - 0.001) + 1
  if next_block < @line.blocks.size {
    distance = (@line.blocks[next_block].start - leg.to).units
    limit = lower(limit, @entering[next_block], squared_change(rate, distance))
  }

  if stations?.first_from(leg.to) is some(next) {
    limit = lower(limit, 0, squared_change(rate, (next.position - leg.to).units))
  }

  limit
}

// Returns the fastest way to drive the leg.
pub fn Course.stage(self, leg: Leg) -> Stage {
  proved require leg.speed <= max_kmh

  claim never panics
  claim result.length == leg.to.units - leg.from.units and result.fits(@driving.rates)
  claim result.peak <= millimetres_per_hour(leg.speed)
  claim result.entry * result.entry <= @entry_limit(leg)
  claim result.exit * result.exit <= @exit_limit(leg)

  limits = Stage {
    length: (leg.to - leg.from).units,
    entry: @entry_limit(leg).isqrt(),
    peak: to_millimetres_per_hour(leg.speed),
    exit: @exit_limit(leg).isqrt(),
  }

  stages.fastest(limits, @driving.rates)
}

// The slowest millimetre is covered from rest to rest at a crawl, and ends in the longest dwell.
const longest_dwell_nanoseconds = 3600 * 1_000_000_000

const most_nanoseconds_per_millimetre =
  2 * stages.crawl_nanoseconds_per_millimetre + longest_dwell_nanoseconds

// Returns the time from leaving the leg's start to leaving its end.
pub fn Course.leg_nanoseconds(self, leg: Leg) -> i128 {
  proved require leg.speed <= max_kmh

  claim never panics
  claim 0 <= result <= (leg.to.units - leg.from.units) * most_nanoseconds_per_millimetre

  dwell = @driving.dwell_at(leg.to)
  @stage(leg).nanoseconds(@driving.rates) + dwell.units * 1_000_000
}

// Whether the legs join up, are as fast as the blocks allow, and end just where they have to.
pub spec fn Course.is_run(self, legs: [Leg]) -> Bool {
  calls = @driving.all_calls()
  every i, leg in legs {
    leg.keeps_to_speeds(@line, @train_length)
      and leg.is_at_full_speed(@line, @train_length)
      and leg.speed <= max_kmh
      and (every station in calls { station.position <= leg.from or station.position >= leg.to })
      and (i == 0
        or leg.from == legs[i - 1].to
          and (leg.speed != legs[i - 1].speed
            or any station in calls { station.position == leg.from }))
  }
}

// Adds the legs as far as the next call, or the run's end.
fn Course.add_legs(self, edit run: List<Leg>, from: Distance, to: Position) {
  proved require from < to, run.size <= from.units, @is_run(run)
  proved require every station in @driving.all_calls() {
    station.position <= from or station.position >= to
  }

  proved require run.is_empty()
    or run[run.size - 1].to == from
      and any station in @driving.all_calls() { station.position == from }

  claim never panics
  claim run.size > 0 and run[run.size - 1].to == to
  claim run[0].from == if (old run).is_empty() { from } else { (old run)[0].from }
  claim run.size <= (old run).size + to.units - from.units
  claim every leg in run { (old run).has(leg) or from <= leg.from and leg.to <= to }
  claim @is_run(run)

  more = running.legs(@line, @train_length, from, to)
  prove every leg in more { leg.speed <= max_kmh } by {
    prove any index, block in @line.blocks {
      journeys.is_in_block(@line, @train_length, leg.from.units, index) and block.speed == leg.speed
    }
  }

  run.append(more)
}

// Divides a run into legs, which end where the speed limit changes and at each call.
pub fn Course.legs(self, from: Distance, to: Position) -> List<Leg> {
  require from < to

  claim never panics
  claim result.size > 0 and result[0].from == from and result[result.size - 1].to == to
  claim every leg in result { from <= leg.from and leg.to <= to }
  claim @is_run(result)

  var run = List<Leg>(), start = from
  calls = @driving.calls_during(from, to)
  for index, station in calls {
    invariant start == if index == 0 { from } else { calls[index - 1].position }
    invariant if index == 0 {
      run.is_empty()
    } else {
      run.size > 0 and run[0].from == from and run[run.size - 1].to == start
    }

    invariant every leg in run { from <= leg.from and leg.to <= to }

    @add_legs(edit run, start, station.position)
    start = station.position
  }

  if start < to { @add_legs(edit run, start, to) }
  run
}

// Returns the time from the train's head leaving one position to its leaving another.
pub fn Course.nanoseconds(self, from: Distance, to: Position) -> i128 {
  require from < to

  claim never panics
  claim 0 <= result <= (to.units - from.units) * most_nanoseconds_per_millimetre
  claim result == @legs(from, to).sum(leg => @leg_nanoseconds(leg))

  // A train that goes as fast as the rules allow never takes longer.
  claim every journey: Journey {
    if journey.is_never_beaten(@line, @train_length, @driving)
        and to.units < journey.departures.size {
      journey.runs_within_nanoseconds(from.units, to.units, result)
    }
  } by {
    legs_take_long_enough(self, journey, @legs(from, to))
  }

  run = @legs(from, to)
  var total: i128 = 0
  for index, leg in run {
    invariant 0
      <= total
      <= if index == 0 {
        0
      } else {
        (run[index - 1].to.units - from.units) * most_nanoseconds_per_millimetre
      }

    total += @leg_nanoseconds(leg)
  }

  total
}

// Whether there's less room than it takes to go between rest and some block's speed, behind the
// tail as a run begins or ahead of the head as it ends.
pub spec fn lacks_room(line: Line, train_length: Length, rates: Rates, from: Int, to: Int) -> Bool {
  line.blocks.last() is some(last) and any block in line.blocks {
    needed = squared_speed(block.speed)
    squared_speed_after(0, rates.acceleration.units, from - train_length.units) < needed
      or squared_speed_after(0, rates.deceleration.units, last.end.units - to) < needed
  }
}

// Whether a call or a slow block beyond either end of the line could hold the train back during a
// run.
pub fn Course.is_near_an_end(self, from: Distance, to: Position) -> Bool {
  claim never panics
  claim result == lacks_room(@line, @train_length, @driving.rates, from.units, to.units)
  claim result or from >= @train_length and to <= @line.length()

  behind = from - @train_length
  ahead = @line.length() - to
  needed = @top_speed * @top_speed
  behind < 0
    or ahead < 0
    or squared_change(@driving.rates.acceleration, behind.units) < needed
    or squared_change(@driving.rates.deceleration, ahead.units) < needed
}
