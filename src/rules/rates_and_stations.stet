// Proves that rates and stations can only add time. It compares two plans, and doesn't say how
// either is worked out.
import ../driving { Driving }
import ../headways { Margins }
import ../line { Line }
import ../train { Train }

pub proof fn rates_and_stations_only_add_time(
  line: Line,
  train: Train,
  margins: Margins,
  driving: Driving,
  index: Size,
) {
  require index < line.blocks.size

  claim if headways.plan(line, train, margins) returns instant
      and headways.plan(line, train, margins, driving) returns driven {
    (before, after) = (instant.signals[index], driven.signals[index])
    after.headway >= before.headway
      and after.lost == after.headway - before.headway
      and after.warning == before.warning
      and after.is_warning_provisional == before.is_warning_provisional
      and after.waits_for == before.waits_for
      and after.run == before.run
  }

  // The signal waits for the same block, so both headways start from the same instant one.
  if headways.plan(line, train, margins) returns instant
      and headways.plan(line, train, margins, driving) returns driven {
    prove every i, signal in instant.signals { driven.signals[i].warning == signal.warning }
    prove driven.signals[index].waits_for == instant.signals[index].waits_for
  }
}
