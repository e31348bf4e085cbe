// Times a train that accelerates and slows at given rates. Each leg of its run becomes a stage,
// entered as fast as the track behind allows, and left as fast as the track ahead does.
import ./line { Block, Line }
import ./running { Leg }
import ./stages { MovingSpeed, Rates, SquaredSpeed, Stage, squared_change }
import ./units { Distance, Length, Position, Speed }

// A slow block can hold a train back a long way off, so that's worked out once for the whole line.
pub type Course {
  line: read Line,
  train_length: Length,
  rates: Rates,
  top_speed: MovingSpeed,
  leaving: List<SquaredSpeed>,   // what each block and those before it allow, as the tail leaves it
  entering: List<SquaredSpeed>,  // what each block and those after it allow, as the head enters it
}

pub const max_kmh = 1000
pub data TooFast { block: Block }

fn fine(speed: Speed) -> MovingSpeed { speed.units * 1000 }

fn squared(speed: Speed) -> SquaredSpeed { fine(speed) * fine(speed) }

// Returns the lower of a limit and what can be reached from another one.
fn lower(limit: SquaredSpeed, other: SquaredSpeed, change: i128) -> SquaredSpeed {
  Int(min(i128(limit), other + change))
}

fn leaving_limits(line: Line, rates: Rates) -> List<SquaredSpeed> {
  var limits = List<SquaredSpeed>()
  for block in line.blocks {
    own = squared(block.speed)
    gained = squared_change(rates.acceleration, (block.end - block.start).units)
    limits.push(if limits.last() is some(before) { lower(own, before, gained) } else { own })
  }

  limits
}

fn entering_limits(line: Line, rates: Rates) -> List<SquaredSpeed> {
  var limits: List<SquaredSpeed> = line.blocks.map(block => squared(block.speed))
  for index in reverse 0..limits.size - 1 {
    block = line.blocks[index]
    shed = squared_change(rates.deceleration, (block.end - block.start).units)
    limits[index] = lower(limits[index], limits[index + 1], shed)
  }

  limits
}

pub fn Course.new(line: Line, train_length: Length, rates: Rates) -> Course {
  require not line.blocks.is_empty()

  var top_speed = line.blocks[0].speed
  for block in line.blocks {
    if block.speed > max_kmh { fail TooFast { block } }
    top_speed = max(top_speed, block.speed)
  }

  Course {
    line,
    train_length,
    rates,
    top_speed: fine(top_speed),
    leaving: leaving_limits(line, rates),
    entering: entering_limits(line, rates),
  }
}

// Returns the square of the highest speed at which the train can begin the leg.
fn Course.entry_limit(self, leg: Leg) -> SquaredSpeed {
  var limit = squared(leg.speed)
  tail = leg.from - @train_length
  tail_block = @line.block_at(tail)
  if tail_block > 0 {
    distance = (tail - @line.blocks[tail_block - 1].end).units
    limit = lower(limit, @leaving[tail_block - 1], squared_change(@rates.acceleration, distance))
  }

  limit
}

// Returns the square of the highest speed at which the train may end the leg.
fn Course.exit_limit(self, leg: Leg) -> SquaredSpeed {
  var limit = squared(leg.speed)
  next_block = @line.block_at(leg.to - 0.001) + 1
  if next_block < @line.blocks.size {
    distance = (@line.blocks[next_block].start - leg.to).units
    limit = lower(limit, @entering[next_block], squared_change(@rates.deceleration, distance))
  }

  limit
}

fn Course.stage(self, leg: Leg) -> Stage {
  limits = Stage {
    length: (leg.to - leg.from).units,
    entry: @entry_limit(leg).isqrt(),
    peak: fine(leg.speed),
    exit: @exit_limit(leg).isqrt(),
  }

  stages.fastest(limits, @rates)
}

// Returns how long the train's head takes to run from one position to another.
pub fn Course.nanoseconds(self, from: Distance, to: Position) -> i128 {
  require from < to

  running.legs(@line, @train_length, from, to).sum(leg => @stage(leg).nanoseconds(@rates))
}

// Whether a stop or a slow block beyond either end of the line could hold the train back during a
// run. It can't if there's room between them to go from rest to the line's highest speed, or back.
pub fn Course.is_near_an_end(self, from: Distance, to: Position) -> Bool {
  behind = from - @train_length
  ahead = @line.length() - to
  needed = @top_speed * @top_speed
  behind < 0
    or ahead < 0
    or squared_change(@rates.acceleration, behind.units) < needed
    or squared_change(@rates.deceleration, ahead.units) < needed
}
