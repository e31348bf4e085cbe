// Times a train along the line. It keeps to the lowest speed of the blocks that it's in, so it
// slows as its head enters a slower block, and speeds up only when its tail has left.
part proofs/running

import ./rules/journeys { Journey }
import ./line { Line }
import ./units { Distance, Length, Position, Seconds, Speed }

// A part of a run at one speed. The positions are those of the train's head.
pub data Leg { from: Position, to: Position, speed: Speed } where from < to

// At 1 km/h, a metre takes 3,600 milliseconds.
const milliseconds_per_metre = 3600

pub spec fn Leg.milliseconds(self) -> Int {
  ((@to.units - @from.units) * 3600 + @speed.units - 1) / @speed.units
}

pub fn Leg.time(self) -> Seconds {
  claim result.units == @milliseconds()

  // Metres a second are km/h divided by 3.6, and the time is rounded up to a millisecond.
  claim result.units * @speed.units * 10 >= (@to - @from).units * 36_000
  claim (result.units - 1) * @speed.units * 10 < (@to - @from).units * 36_000

  Seconds.units(((@to - @from).units * milliseconds_per_metre).ceil_div(@speed.units))
}

// The leg is no faster than any block that a part of the train touches during it, nor than the last
// block if the train runs past the line's end.
pub spec fn Leg.keeps_to_speeds(self, line: Line, train_length: Length) -> Bool {
  every index, block in line.blocks {
    if block.start < @to and (block.end + train_length > @from or index == line.blocks.size - 1) {
      @speed <= block.speed
    }
  }
}

// At every point of the leg, the train is in a block of just that speed, so it can't go faster.
pub spec fn Leg.is_at_full_speed(self, line: Line, train_length: Length) -> Bool {
  every head in @from.units..@to.units {
    any index, block in line.blocks {
      journeys.is_in_block(line, train_length, head, index) and block.speed == @speed
    }
  }
}

// Returns the leg that starts at `head`, and ends at `limit` or when the train next enters or
// leaves a block.
fn next_leg(line: Line, train_length: Length, head: Position, limit: Position) -> Leg {
  require not line.blocks.is_empty(), 0 <= head < limit

  claim result.from == head and result.to <= limit and result.keeps_to_speeds(line, train_length)
  claim result.is_at_full_speed(line, train_length)

  tail_block = line.block_at(head - train_length)
  head_block = line.block_at(head)
  last_block = line.blocks.size - 1

  var to = limit
  if head_block < last_block { to = min(to, line.blocks[head_block].end) }
  if tail_block < last_block { to = min(to, line.blocks[tail_block].end + train_length) }

  var speed = line.blocks[head_block].speed
  for index in tail_block..head_block { speed = min(speed, line.blocks[index].speed) }

  Leg { from: head, to, speed }
}

// Divides a run into legs. Neighbours at the same speed are joined, so that the time is rounded
// only where the speed changes.
pub fn legs(line: Line, train_length: Length, from: Distance, to: Position) -> List<Leg> {
  require not line.blocks.is_empty(), from < to

  claim result.size > 0 and result[0].from == from and result[result.size - 1].to == to
  claim result.size <= to.units - from.units
  claim every i in 1..result.size { result[i].from == result[i - 1].to }
  claim every leg in result { from <= leg.from and leg.to <= to }
  claim every leg in result { leg.keeps_to_speeds(line, train_length) }
  claim every leg in result { leg.is_at_full_speed(line, train_length) }
  claim every i in 1..result.size { result[i].speed != result[i - 1].speed }

  var finished = List<Leg>(), current = next_leg(line, train_length, from, to)
  while current.to < to {
    invariant finished.size <= current.from.units - from.units

    next = next_leg(line, train_length, current.to, to)
    if next.speed == current.speed {
      current.to = next.to
    } else {
      finished.push(current)
      current = next
    }
  }

  finished.push(current)
  finished
}

// Returns how long the train's head takes to run from one position to another.
pub fn time(line: Line, train_length: Length, from: Distance, to: Position) -> Seconds {
  require not line.blocks.is_empty(), from < to

  claim never panics
  claim 0 < result.units <= (to.units - from.units) * 3600
  claim result.units == legs(line, train_length, from, to).sum(leg => leg.milliseconds())

  // A train that keeps up with the line's speeds never takes longer.
  claim every journey: Journey {
    if journey.keeps_up(line, train_length) and to.units < journey.departures.size {
      journey.runs_within(from.units, to.units, result.units)
    }
  } by {
    legs_take_long_enough(line, train_length, journey, legs(line, train_length, from, to))
  }

  run = legs(line, train_length, from, to)
  prove every n in 1..run.size + 1 {
    0 < run[..n].sum(leg => leg.milliseconds()) <= (run[n - 1].to.units - from.units) * 3600
  } by {
    total_is_bounded(run[..n])
  }

  run.sum(leg => leg.time())
}
