// Describes how a train moves, for the claims about running times and headways. Only the prover
// uses it, and it shares nothing with the code that times a run.
import ../driving { Driving, Rates }
import ../line { Line }
import ../units { Length, Speed }

// `departures[n]` is when the train's head leaves the point n millimetres past the first signal.
// Times are in ticks, and a tick can be as short as it takes for none of them to be rounded.
pub spec data Journey { ticks_per_second: Int, departures: List<Int> }

// Whether a part of the train is in a block while its head covers the millimetre after `head`. The
// last block carries on past the end of the line.
pub spec fn is_in_block(line: Line, train_length: Length, head: Int, index: Int) -> Bool {
  0 <= index < line.blocks.size
    and line.blocks[index].start.units <= head
    and (head - train_length.units < line.blocks[index].end.units or index == line.blocks.size - 1)
}

spec fn Journey.moves_forward(self) -> Bool {
  @ticks_per_second > 0 and every later in 0..@departures.size {
    every earlier in 0..later { @departures[earlier] <= @departures[later] }
  }
}

// The train is never slower than the slowest block that it's in. A speed's units are metres an
// hour, so a millimetre takes 3.6 seconds divided by them.
pub spec fn Journey.keeps_up(self, line: Line, train_length: Length) -> Bool {
  @moves_forward() and every head in 0..@departures.size - 1 {
    ticks = @departures[head + 1] - @departures[head]
    any index, block in line.blocks {
      is_in_block(line, train_length, head, index)
        and ticks * block.speed.units * 10 <= 36 * @ticks_per_second
    }
  }
}

// Whether the head gets from one position to the other within that many milliseconds.
pub spec fn Journey.runs_within(self, from: Int, to: Int, milliseconds: Int) -> Bool {
  0 <= from <= to < @departures.size
    and (@departures[to] - @departures[from]) * 1000 <= milliseconds * @ticks_per_second
}

// The claims about journeys would say nothing if no train could keep up. This shows that one does
// at just the line's speed, as far as any run can go, on a line of one speed.
pub proof fn a_train_at_the_line_speed_keeps_up(line: Line, train_length: Length, speed: Speed) {
  require not line.blocks.is_empty(), every block in line.blocks { block.speed == speed }

  spec departures = range_list(0, 3_000_000_000_001).map(head => head * 36)
  claim Journey { ticks_per_second: speed.units * 10, departures }.keeps_up(line, train_length)
}

// One way to drive between two points: enter at one speed, accelerate to a peak, hold that, slow to
// the exit speed, and stand for `dwell` milliseconds. Speeds are in millimetres an hour.
pub spec data Drive { from: Int, to: Int, entry: Int, peak: Int, exit: Int, dwell: Int }

// A speed's units are thousandths of a km/h, which are metres an hour.
pub spec fn millimetres_per_hour(speed: Speed) -> Int { speed.units * 1000 }

pub spec fn squared_speed(speed: Speed) -> Int {
  millimetres_per_hour(speed) * millimetres_per_hour(speed)
}

// v² = u² + 2as, for speeds in millimetres an hour and a rate in millimetres a second squared.
pub spec fn squared_speed_after(speed: Int, rate: Int, distance: Int) -> Int {
  speed * speed + 2 * 3600 * 3600 * rate * distance
}

// The millimetres that are left for the peak speed, multiplied by 2 × 3600² and by both rates.
pub spec fn Drive.steady_distance(self, rates: Rates) -> Int {
  (acceleration, deceleration) = (rates.acceleration.units, rates.deceleration.units)
  2 * 3600 * 3600 * acceleration * (@to - @from) * deceleration
    - (@peak * @peak - @entry * @entry) * deceleration
    - (@peak * @peak - @exit * @exit) * acceleration
}

// Whether there's room for the drive, and its moving takes no longer than that. Each of the three
// times is in seconds, multiplied by `scale`.
pub spec fn Drive.moves_within(self, rates: Rates, nanoseconds: Int) -> Bool {
  (acceleration, deceleration) = (rates.acceleration.units, rates.deceleration.units)
  scale = 2 * 3600 * acceleration * deceleration * @peak
  accelerating = (@peak - @entry) * 2 * deceleration * @peak
  slowing = (@peak - @exit) * 2 * acceleration * @peak
  steady = @steady_distance(rates)
  0 <= @entry <= @peak
    and 0 <= @exit <= @peak
    and @peak > 0
    and steady >= 0
    and (accelerating + steady + slowing) * 1_000_000_000 <= nanoseconds * scale
}

// The train could have reached the entry speed since its tail left each block behind, can slow in
// time for each block ahead, and is no faster than any block that it's in meanwhile.
pub spec fn Drive.keeps_to_speeds(self, line: Line, train_length: Length, rates: Rates) -> Bool {
  every index, block in line.blocks {
    speed = millimetres_per_hour(block.speed)
    behind = @from - train_length.units - block.end.units
    ahead = block.start.units - @to
    if ahead >= 0 {
      @exit * @exit <= squared_speed_after(speed, rates.deceleration.units, ahead)
    } else if behind >= 0 and index < line.blocks.size - 1 {
      @entry * @entry <= squared_speed_after(speed, rates.acceleration.units, behind)
    } else {
      @peak <= speed
    }
  }
}

// The same goes for each call, at a speed of 0. The drive passes none, and stands at one that it
// ends at.
pub spec fn Drive.makes_calls(self, driving: Driving) -> Bool {
  @dwell >= 0 and every station in driving.all_calls() {
    behind = @from - station.position.units
    ahead = station.position.units - @to
    if behind >= 0 {
      @entry * @entry <= squared_speed_after(0, driving.rates.acceleration.units, behind)
    } else {
      ahead >= 0
        and @exit * @exit <= squared_speed_after(0, driving.rates.deceleration.units, ahead)
        and (ahead > 0 or @dwell >= station.dwell.units)
    }
  }
}

pub spec data Timed { drive: Drive, nanoseconds: Int }

pub spec fn Timed.is_allowed(self, line: Line, train_length: Length, driving: Driving) -> Bool {
  @drive.from < @drive.to
    and @drive.keeps_to_speeds(line, train_length, driving.rates)
    and @drive.makes_calls(driving)
    and @drive.moves_within(driving.rates, @nanoseconds - @drive.dwell * 1_000_000)
}

pub spec fn Journey.runs_within_nanoseconds(self, from: Int, to: Int, nanoseconds: Int) -> Bool {
  0 <= from <= to < @departures.size
    and (@departures[to] - @departures[from]) * 1_000_000_000 <= nanoseconds * @ticks_per_second
}

// The train goes as fast as the rules allow, so no drive that keeps to them beats it anywhere.
pub spec fn Journey.is_never_beaten(
  self,
  line: Line,
  train_length: Length,
  driving: Driving,
) -> Bool {
  @moves_forward() and every rival: Timed {
    (from, to) = (rival.drive.from, rival.drive.to)
    if rival.is_allowed(line, train_length, driving) and 0 <= from and to < @departures.size {
      @runs_within_nanoseconds(from, to, rival.nanoseconds)
    }
  }
}

// Whether the train loses no time that it needn't, with rates or without them.
pub spec fn Journey.is_prompt(self, line: Line, train_length: Length, driving: Driving?) -> Bool {
  if driving is some(given) {
    @is_never_beaten(line, train_length, given)
  } else {
    @keeps_up(line, train_length)
  }
}
