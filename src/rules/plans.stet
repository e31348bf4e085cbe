// Spells out what `headways.plan` claims of a plan's warnings, runs, times and marks.
part of headways

// Each signal's warning leaves room to stop by it, and none that starts nearer would.
pub spec fn Plan.has_nearest_safe_warnings(self, line: Line, train: Train) -> Bool {
  every index, signal in @signals {
    warnings.is_nearest(signal.warning, line, train, index)
      and if signal.warning is some(warning) {
        warning.to <= index and warning.is_safe(line, train)
      }
  }
}

// No signal is clear while a block that holds it is occupied, and it waits for no other.
pub spec fn Plan.waits_for_last_freed(self, line: Line, margins: Margins) -> Bool {
  every index, signal in @signals {
    signal.waits_for < @signals.size
      and holds(signal.waits_for, @signals[signal.waits_for].warning, index)
      and every block, ahead in @signals {
        if holds(block, ahead.warning, index) and block != signal.waits_for {
          is_freed_before(line, margins, block, signal.waits_for)
        }
      }
  }
}

// A run ends as the tail clears the overlap past the block that's waited for.
pub spec fn Plan.runs_until_freed(self, line: Line, train: Train, margins: Margins) -> Bool {
  @signals.size == line.blocks.size and every index, signal in @signals {
    head = line.blocks[index].start.units + signal.run.units
    head - train.length.units == overlap_end(line, margins, signal.waits_for)
  }
}

pub spec fn Plan.loses_time_only_with_rates(self, driving: Driving?) -> Bool {
  every signal in @signals {
    signal.lost >= 0 and (signal.lost == 0 or driving is not none)
  }
}

// The line's headway is enough for every signal, and no signal before the limiting one needs it.
pub spec fn Plan.is_limited_by_first_longest(self) -> Bool {
  @limiting < @signals.size
    and (every signal in @signals { 0 < signal.headway <= @signals[@limiting].headway })
    and (every signal in @signals[..@limiting] { signal.headway < @signals[@limiting].headway })
}

// A warning is provisional just if the tail is before the line as the train starts to brake.
pub spec fn Plan.marks_provisional_warnings(self, line: Line, train: Train) -> Bool {
  every signal in @signals {
    signal.is_warning_provisional
      == (signal.warning is some(warning)
        and line.blocks.get(warning.from) is some(block)
        and block.start - train.length < 0)
  }
}

// A headway is provisional just if the tail begins its run before the line, or the head ends it
// after the line. With rates, the run needs room at both ends as well.
pub spec fn Plan.marks_provisional_headways(
  self,
  line: Line,
  train: Train,
  driving: Driving?,
) -> Bool {
  @signals.size == line.blocks.size and every index, signal in @signals {
    from = line.blocks[index].start.units
    to = from + signal.run.units
    signal.is_headway_provisional
      == if driving is some(given) {
        course.lacks_room(line, train.length, given.rates, from, to)
      } else {
        from - train.length.units < 0 or every block in line.blocks { block.end.units < to }
      }
  }
}
