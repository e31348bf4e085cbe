// Proves what a headway is for: that the second of two trains is never checked by the first. It
// watches both at each moment, and doesn't say how a headway is worked out.
import ../driving { Driving }
import ../headways { Margins, Plan }
import ./journeys { Journey }
import ../line { Block, Line }
import ../train { Train }

// The second train makes the same journey as the first, `gap` ticks later.
spec data Traffic {
  line: Line,
  train: Train,
  margins: Margins,
  driving: Driving?,
  journey: Journey,
  gap: Int,
}

// Returns when the first train's head leaves a position, in ticks. The journey goes on for as long
// as the train can affect a signal.
spec fn Traffic.departure(self, millimetres: Int) -> Int {
  @journey.departures.get(millimetres) else 0
}

// Returns the overlap of the signal that stands at the block's end, in millimetres.
spec fn Traffic.overlap_past(self, block: Block) -> Int {
  own = @line.blocks.first_where(next => next.start == block.end)?.signal_overlap
  (own else @margins.overlap).units
}

spec fn Traffic.runs_through(self) -> Bool {
  @journey.is_prompt(@line, @train.length, @driving) and every block in @line.blocks {
    block.end.units + @overlap_past(block) + @train.length.units < @journey.departures.size
  }
}

// Whether the first train's tail has cleared the overlap past the end of the block.
spec fn Traffic.is_free(self, block: Block, now: Int) -> Bool {
  tail = block.end.units + @overlap_past(block)
  @departure(tail + @train.length.units) <= now
}

// Whether the second train is within the sighting time of the block's signal.
spec fn Traffic.is_sighting(self, block: Block, now: Int) -> Bool {
  ticks_left = @departure(block.start.units) + @gap - now
  0 <= ticks_left * 1000 <= @margins.sighting.units * @journey.ticks_per_second
}

// A signal is clear if its own block is free, and so is every later one, unless the warning for
// that starts after this signal.
spec fn Traffic.is_clear(self, plan: Plan, signal: Int, now: Int) -> Bool {
  every index, block in @line.blocks {
    index < signal
      or @is_free(block, now)
      or plan.signals.get(index)?.warning is some(warning) and warning.from > signal
  }
}

pub proof fn a_following_train_never_sights_a_warning(traffic: Traffic, now: Int) {
  require traffic.runs_through()

  claim if headways.plan(
    traffic.line, traffic.train, traffic.margins, traffic.driving,
  ) returns plan {
    line_headway = plan.signals[plan.limiting].headway
    if traffic.gap >= line_headway * traffic.journey.ticks_per_second {
      every signal, block in traffic.line.blocks {
        if traffic.is_sighting(block, now) { traffic.is_clear(plan, signal, now) }
      }
    }
  }

  // The proof takes each signal in turn. Its own headway is enough, and the line's is no shorter.
  if headways.plan(traffic.line, traffic.train, traffic.margins, traffic.driving) returns plan {
    line_headway = plan.signals[plan.limiting].headway
    prove every signal, block in traffic.line.blocks {
      if traffic.gap >= line_headway * traffic.journey.ticks_per_second
          and traffic.is_sighting(block, now) {
        traffic.is_clear(plan, signal, now)
      }
    } by {
      own = plan.signals[signal]
      prove own.headway <= line_headway
      free_when_sighted(traffic, signal, own.waits_for, own.headway, now)
    }
  }
}

// By the time that a signal is sighted, the block that it waits for is free, and so is every block
// that's freed before that one.
proof fn free_when_sighted(traffic: Traffic, signal: Int, waits_for: Int, headway: Int, now: Int) {
  require traffic.runs_through()
  require headways.is_enough(
    headway, traffic.line, traffic.train, traffic.margins, traffic.driving, signal, waits_for,
  )
  require traffic.gap >= headway * traffic.journey.ticks_per_second
  require traffic.is_sighting(traffic.line.blocks[signal], now)

  claim every index, block in traffic.line.blocks {
    if index == waits_for
        or headways.is_freed_before(traffic.line, traffic.margins, index, waits_for) {
      traffic.is_free(block, now)
    }
  }

  // The train only moves forward, so it has cleared the other overlaps if it has cleared the last.
  prove traffic.is_free(traffic.line.blocks[waits_for], now)
}
