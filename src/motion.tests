// A slow model of a train with rates, which shares no code with the command. It draws every limit
// as a line of squared speed against position, and follows whichever is lowest. Its floats are in
// millimetres and seconds, and are right to far better than `precision`.
import ./worlds { Driven, World }

pub const precision = 0.000_000_1

// Between `from` and `to`, the squared speed is at most `squared`, plus `slope` for each millimetre
// past `origin`.
data Limit { from: F64, to: F64, origin: F64, squared: F64, slope: F64 }

fn Limit.at(self, head: F64) -> F64 { @squared + @slope * (head - @origin) }

// Returns the limits for keeping to a speed between two points: before, during and after.
fn keep_to(speed: F64, from: F64, to: F64, driven: Driven) -> List<Limit> {
  (squared, far) = (speed * speed, F64.infinity())
  [
    Limit { from: -far, to: from, origin: from, squared, slope: F64(-2 * driven.deceleration) },
    Limit { from, to, origin: from, squared, slope: 0.0 },
    Limit { from: to, to: far, origin: to, squared, slope: F64(2 * driven.acceleration) },
  ]
}

fn limits(world: World, driven: Driven) -> List<Limit> {
  var all = List<Limit>()
  for index, section in world.sections {
    is_last = index + 1 == world.sections.size
    left = if is_last { 1e15 } else { F64(world.start(index + 1) + world.train_length) }
    all.extend(keep_to(F64(section.speed) / 3.6, F64(world.start(index)), left, driven))
  }

  for call in driven.calls else [] {
    position = F64(world.position(call))
    all.extend(keep_to(0.0, position, position, driven))
  }

  all
}

// Returns every point of a run at which the lowest limit might change.
fn turning_points(all: [Limit], from: F64, to: F64) -> List<F64> {
  var points: List<F64> = [from, to]
  for one in all {
    points.extend([one.from, one.to])
    for other in all {
      if one.slope <= other.slope { continue }
      crossing = one.origin + (other.at(one.origin) - one.squared) / (one.slope - other.slope)
      if max(one.from, other.from) < crossing < min(one.to, other.to) { points.push(crossing) }
    }
  }

  points.filter(point => from <= point <= to).sorted_by(point => point)
}

// `slopes` has an item for each stretch of accelerating, slowing or steady speed.
pub data Timing { seconds: F64, slopes: List<F64> }

pub fn timing(world: World, driven: Driven, from: Int, to: Int) -> Timing {
  all = limits(world, driven)
  points = turning_points(all, F64(from), F64(to))
  var seconds = 0.0, slopes = List<F64>()
  for index in 1..points.size {
    (before, after) = (points[index - 1], points[index])
    middle = (before + after) / 2.0
    if middle == before or middle == after { continue }

    lowest = all.filter(it => it.from < middle < it.to).min_by(it => it.at(middle))
      else panic("it's on the track")

    // At a constant rate, the mean speed is halfway between the first and the last.
    seconds += 2.0 * (after - before) / (lowest.at(before).sqrt() + lowest.at(after).sqrt())
    if after - before > 0.000_001 and slopes.last() != lowest.slope { slopes.push(lowest.slope) }
  }

  for call in driven.calls else [] {
    if from < world.position(call) <= to { seconds += F64(call.dwell) / 1000.0 }
  }

  Timing { seconds, slopes }
}
