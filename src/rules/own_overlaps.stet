// Proves what a signal's own overlap leaves alone. It doesn't say how a plan is worked out.
import ../driving { Driving }
import ../headways { Margins }
import ../line { Line }
import ../train { Train }
import ../warnings { Warning }

spec fn differ_only_in_overlaps(one: Line, other: Line) -> Bool {
  one.blocks.size == other.blocks.size and every index, block in one.blocks {
    same = other.blocks[index]
    same.start == block.start
      and same.end == block.end
      and same.gradient == block.gradient
      and same.speed == block.speed
  }
}

// This covers where it starts, the signal that the train stops by, and the stopping distance.
pub proof fn overlaps_never_change_a_warning(
  line: Line,
  margins: Margins,
  other_line: Line,
  other_margins: Margins,
  train: Train,
  driving: Driving?,
  index: Size,
) {
  require differ_only_in_overlaps(line, other_line), index < line.blocks.size

  claim if headways.plan(line, train, margins, driving) returns one
      and headways.plan(other_line, train, other_margins, driving) returns other {
    (before, after) = (one.signals[index], other.signals[index])
    after.warning == before.warning
      and after.is_warning_provisional == before.is_warning_provisional
  }

  // The same warnings are safe on both lines, and a signal has the best of those.
  prove every warning: Warning {
    warning.is_safe(line, train) == warning.is_safe(other_line, train)
  }
}

// If the signals after the first all have the usual overlap, each signal waits for the furthest
// block that holds it, and its run ends that overlap and a train's length past the block.
pub proof fn usual_overlaps_change_no_run(
  line: Line,
  train: Train,
  margins: Margins,
  driving: Driving?,
  index: Size,
) {
  require index < line.blocks.size
  require every i in 1..line.blocks.size {
    line.blocks[i].signal_overlap is none or line.blocks[i].signal_overlap == margins.overlap
  }

  claim if headways.plan(line, train, margins, driving) returns plan {
    signal = plan.signals[index]
    tail = line.blocks[index].start + signal.run - train.length
    tail == line.blocks[signal.waits_for].end + margins.overlap
      and every block in signal.waits_for + 1..plan.signals.size {
        plan.signals[block].warning is some(warning) and warning.from > index
      }
  }
}
