// Shows that the times of a run's legs add up to enough, a millimetre at a time.
part of running

// As far as `head`, the train is at least as fast as the leg.
proof fn keeps_pace(line: Line, train_length: Length, journey: Journey, leg: Leg, head: Int) {
  require journey.keeps_up(line, train_length), leg.keeps_to_speeds(line, train_length)
  require 0 <= leg.from.units <= head <= leg.to.units < journey.departures.size
  decreases head

  claim (journey.departures[head] - journey.departures[leg.from.units]) * leg.speed.units * 10
    <= (head - leg.from.units) * 36 * journey.ticks_per_second

  if head > leg.from.units {
    keeps_pace(line, train_length, journey, leg, head - 1)

    // The train keeps up with some block that it's in, and the leg is no faster than that block.
    ticks = journey.departures[head] - journey.departures[head - 1]
    prove ticks * leg.speed.units * 10 <= 36 * journey.ticks_per_second
  }
}

proof fn leg_takes_long_enough(line: Line, train_length: Length, journey: Journey, leg: Leg) {
  require journey.keeps_up(line, train_length), leg.keeps_to_speeds(line, train_length)
  require 0 <= leg.from, leg.to.units < journey.departures.size

  claim journey.runs_within(leg.from.units, leg.to.units, leg.milliseconds())

  keeps_pace(line, train_length, journey, leg, leg.to.units)
  distance = leg.to.units - leg.from.units
  rate = journey.ticks_per_second
  prove distance * 3600 * rate <= leg.milliseconds() * leg.speed.units * rate
}

proof fn legs_take_long_enough(line: Line, train_length: Length, journey: Journey, run: [Leg]) {
  require journey.keeps_up(line, train_length), run.size > 0
  require 0 <= run[0].from, run[run.size - 1].to.units < journey.departures.size
  require every i in 1..run.size { run[i].from == run[i - 1].to }
  require every leg in run { leg.keeps_to_speeds(line, train_length) }

  spec last = run[run.size - 1]
  claim journey.runs_within(run[0].from.units, last.to.units, run.sum(leg => leg.milliseconds()))

  if run.size > 1 {
    legs_take_long_enough(line, train_length, journey, run[..run.size - 1])
  }

  leg_takes_long_enough(line, train_length, journey, last)
}

// No speed is below a metre an hour, which takes 3,600 milliseconds for a millimetre.
proof fn total_is_bounded(run: [Leg]) {
  require run.size > 0, every i in 1..run.size { run[i].from == run[i - 1].to }

  spec last = run[run.size - 1]
  claim 0 < run.sum(leg => leg.milliseconds()) <= (last.to.units - run[0].from.units) * 3600

  if run.size > 1 { total_is_bounded(run[..run.size - 1]) }
}
