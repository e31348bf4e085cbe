// Times a train that accelerates and slows at given rates, and stops at stations. Each leg of its
// run becomes a stage, entered as fast as what's behind allows, and left as fast as what's ahead
// does.
import ./driving { Driving, Rates }
import ./line { Block, Line }
import ./running { Leg }
import ./stages { MovingSpeed, SquaredSpeed, Stage, squared_change }
import ./stations { Stations }
import ./units { Distance, Length, Position, Speed }

// A slow block can hold a train back a long way off, so that's worked out once for the whole line.
pub type Course {
  line: read Line,
  train_length: Length,
  rates: Rates,
  stations: read Stations,
  top_speed: MovingSpeed,
  leaving: List<SquaredSpeed>,   // what each block and those before it allow, as the tail leaves it
  entering: List<SquaredSpeed>,  // what each block and those after it allow, as the head enters it
}

pub const max_kmh = 1000
pub data TooFast { block: Block }

fn fine(speed: Speed) -> MovingSpeed { speed.units * 1000 }

fn squared(speed: Speed) -> SquaredSpeed { fine(speed) * fine(speed) }

// Returns the lower of a limit and what can be reached from another one.
fn lower(limit: SquaredSpeed, other: SquaredSpeed, change: i128) -> SquaredSpeed {
  Int(min(i128(limit), other + change))
}

fn leaving_limits(line: Line, rates: Rates) -> List<SquaredSpeed> {
  var limits = List<SquaredSpeed>()
  for block in line.blocks {
    own = squared(block.speed)
    gained = squared_change(rates.acceleration, (block.end - block.start).units)
    limits.push(if limits.last() is some(before) { lower(own, before, gained) } else { own })
  }

  limits
}

fn entering_limits(line: Line, rates: Rates) -> List<SquaredSpeed> {
  var limits: List<SquaredSpeed> = line.blocks.map(block => squared(block.speed))
  for index in reverse 0..limits.size - 1 {
    block = line.blocks[index]
    shed = squared_change(rates.deceleration, (block.end - block.start).units)
    limits[index] = lower(limits[index], limits[index + 1], shed)
  }

  limits
}

pub fn Course.new(line: Line, train_length: Length, driving: Driving) -> Course {
  require not line.blocks.is_empty()

  var top_speed = line.blocks[0].speed
  for block in line.blocks {
    if block.speed > max_kmh { fail TooFast { block } }
    top_speed = max(top_speed, block.speed)
  }

  Course {
    line,
    train_length,
    rates: driving.rates,
    stations: driving.stations,
    top_speed: fine(top_speed),
    leaving: leaving_limits(line, driving.rates),
    entering: entering_limits(line, driving.rates),
  }
}

// Returns the square of the highest speed at which the train can begin the leg.
fn Course.entry_limit(self, leg: Leg) -> SquaredSpeed {
  var limit = squared(leg.speed)
  tail = leg.from - @train_length
  tail_block = @line.block_at(tail)
  if tail_block > 0 {
    distance = (tail - @line.blocks[tail_block - 1].end).units
    limit = lower(limit, @leaving[tail_block - 1], squared_change(@rates.acceleration, distance))
  }

  stops_made = @stations.made_by(leg.from)
  if stops_made > 0 {
    distance = (leg.from - @stations.all[stops_made - 1].position).units
    limit = lower(limit, 0, squared_change(@rates.acceleration, distance))
  }

  limit
}

// Returns the square of the highest speed at which the train may end the leg.
fn Course.exit_limit(self, leg: Leg) -> SquaredSpeed {
  var limit = squared(leg.speed)
  next_block = @line.block_at(leg.to - 0.001) + 1
  if next_block < @line.blocks.size {
    distance = (@line.blocks[next_block].start - leg.to).units
    limit = lower(limit, @entering[next_block], squared_change(@rates.deceleration, distance))
  }

  if @stations.all.get(@stations.made_by(leg.from)) is some(next) {
    distance = (next.position - leg.to).units
    limit = lower(limit, 0, squared_change(@rates.deceleration, distance))
  }

  limit
}

fn Course.stage(self, leg: Leg) -> Stage {
  limits = Stage {
    length: (leg.to - leg.from).units,
    entry: @entry_limit(leg).isqrt(),
    peak: fine(leg.speed),
    exit: @exit_limit(leg).isqrt(),
  }

  stages.fastest(limits, @rates)
}

// Returns the time from leaving the leg's start to leaving its end.
fn Course.leg_nanoseconds(self, leg: Leg) -> i128 {
  moving = @stage(leg).nanoseconds(@rates)
  if @stations.all.get(@stations.made_by(leg.from)) is some(next) and next.position == leg.to {
    moving + next.dwell.units * 1_000_000
  } else {
    moving
  }
}

// Divides a run into legs, which end where the speed limit changes and at each stop.
fn Course.legs(self, from: Distance, to: Position) -> List<Leg> {
  var run = List<Leg>(), start = from
  for station in @stations.during(from, to) {
    run.append(running.legs(@line, @train_length, start, station.position))
    start = station.position
  }

  if start < to { run.append(running.legs(@line, @train_length, start, to)) }
  run
}

// Returns the time from the train's head leaving one position to its leaving another.
pub fn Course.nanoseconds(self, from: Distance, to: Position) -> i128 {
  require from < to

  @legs(from, to).sum(leg => @leg_nanoseconds(leg))
}

// Whether a stop or a slow block beyond either end of the line could hold the train back during a
// run. It can't if there's room between them to go from rest to the line's highest speed, or back.
pub fn Course.is_near_an_end(self, from: Distance, to: Position) -> Bool {
  behind = from - @train_length
  ahead = @line.length() - to
  needed = @top_speed * @top_speed
  behind < 0
    or ahead < 0
    or squared_change(@rates.acceleration, behind.units) < needed
    or squared_change(@rates.deceleration, ahead.units) < needed
}
