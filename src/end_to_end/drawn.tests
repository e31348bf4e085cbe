// Runs the command on generated files, and checks its reports against the slow model and each
// other.
import server/scenarios { CommandResult, run_command, write_file }
import ../main { with_example }
import ../model
import ../worlds { AnyWorld, Driven, Endings, Shrunk, World }
import ./printed { SignalRow, number_after, signal_rows, single_spaced }
import ./setup { failed }

type FewShrunk = List<(u8, Shrunk)> where 1 <= it.size <= 4

fn write_world(world: World) {
  write_file("line.csv", world.line_file())
  write_file("train.csv", world.train_file())
  write_file("stations.csv", world.stations_file())
}

fn run_world(world: World) -> CommandResult {
  write_world(world)
  run_command("line.csv train.csv {world.options()}")
}

// Returns what the report says of each signal, or nothing if the line is refused.
fn rows_for(world: World) -> List<SignalRow> { signal_rows(run_world(world).stdout) }

fn check_against_model(drawn: World, pick: u8) {
  if model.refusal(drawn) is some(message) {
    expect run_world(drawn) == failed(1, message)
    return
  }

  for world in model.with_close_calls(drawn, pick) {
    outcome = run_world(world)
    expect outcome.exit_code == 0
    headways = signal_rows(outcome.stdout).map(row => row.headway)
    expect single_spaced(outcome.stdout)[1..] == model.expected_lines(world, headways)
  }
}

// This takes the report at its word, and knows nothing of how times are meant to be rounded.
fn check_following(drawn: World, pick: u8) {
  if model.refusal(drawn) is not none { return }

  for world in model.with_close_calls(drawn, pick) {
    report = run_world(world).stdout
    line_headway = number_after(report, "Line headway:")
    expect number_after(report, "Trains an hour:") * line_headway <= 3600

    rows = signal_rows(report)
    expect rows.size == world.sections.size
    for signal, row in rows {
      expect row.headway <= line_headway
      for block in signal..rows.size {
        if rows[block].warning.from is some(from) and from > signal { continue }
        expect model.is_freed_within(world, signal, block, row.headway * 1000 - world.sighting)
      }
    }
  }
}

// This too takes the report at its word, and knows nothing of which figures are meant to be marked.
fn check_cuts(world: World) {
  if model.refusal(world) is not none { return }

  whole = rows_for(world)
  expect whole.size == world.sections.size
  for end in 1..=world.sections.size {
    for first in 0..end {
      for index, part in rows_for(world.cut(first, end)) {
        if not part.is_headway_marked { expect whole[first + index].headway == part.headway }
        if part.warning.from is some(from) and not part.warning.is_marked {
          expect whole[first + index].warning.from == first + from
        }
      }
    }
  }
}

test "the report matches a slow model" (drawn: AnyWorld, pick: u8) with scenarios {
  with_example(() => check_against_model(drawn.world(), pick))
}

test "with rates and stations, the report matches a slow model" (
  drawn: AnyWorld,
  seed: u64,
  pick: u8,
) with scenarios {
  with_example(() => check_against_model(drawn.world().with_driving(seed), pick))
}

test "with blocks of a few metres, the report matches a slow model" (
  drawn: AnyWorld,
  shrunk: FewShrunk,
  seed: u64,
  pick: u8,
) with scenarios {
  with_example(() => {
    world = drawn.world().with_shrunk(shrunk)
    check_against_model(world, pick)
    check_against_model(world.with_driving(seed), pick)
  })
}

test "trains that follow as the report allows never sight a warning" (drawn: AnyWorld, pick: u8)
    with scenarios {
  with_example(() => check_following(drawn.world(), pick))
}

test "trains with rates and calls never sight a warning" (drawn: AnyWorld, seed: u64, pick: u8)
    with scenarios {
  with_example(() => check_following(drawn.world().with_driving(seed), pick))
}

test "more blocks at either end change only what's marked as provisional" (drawn: AnyWorld)
    with scenarios {
  with_example(() => check_cuts(drawn.world()))
}

test "with rates, more blocks and stations change only what's provisional" (
  drawn: AnyWorld,
  seed: u64,
) with scenarios {
  with_example(() => check_cuts(drawn.world().with_driving(seed)))
}

test "rates and each further call never shorten a headway, or change a warning or a run" (
  drawn: AnyWorld,
  seed: u64,
  pick: u8,
) with scenarios {
  with_example(() => {
    if model.refusal(drawn.world()) is not none { return }

    // The sighting times put a headway without rates just on a second, and just over it.
    for world in model.with_close_calls(drawn.world(), pick) {
      driven = world.with_driving(seed).driven else panic("it has rates")
      calls = driven.calls else []
      var before = rows_for(world)
      for count in 0..=calls.size {
        more = World { ..world, driven: Driven { ..driven, calls: copy calls[..count] } }
        after = rows_for(more)
        expect after.map(row => row.signal) == before.map(row => row.signal)
        for signal, row in after {
          expect row.warning == before[signal].warning
          expect row.waits_for == before[signal].waits_for
          expect row.run == before[signal].run
          expect row.headway >= before[signal].headway
        }

        before = after
      }
    }
  })
}

test "overlaps that are empty or the usual one give the report of a line without them" (
  drawn: AnyWorld,
  seed: u64?,
  is_filled: [Bool; 12],
) with scenarios {
  with_example(() => {
    plain = drawn.world().with_overlaps(none)
    var world = if seed is some(given) { plain.with_driving(given) } else { plain }
    expected = run_world(world)
    for index in 0..world.sections.size {
      if is_filled[index] { world.sections[index].overlap = world.overlap }
    }

    expect run_world(world) == expected
  })
}

test "overlaps never change a warning or a stopping distance" (drawn: AnyWorld) with scenarios {
  with_example(() => {
    world = drawn.world()
    expected = rows_for(world.with_overlaps(none)).map(row => (row.signal, row.warning))
    for other in [world, world.with_overlaps(0), world.with_overlaps(5_000_000)] {
      expect rows_for(other).map(row => (row.signal, row.warning)) == expected
    }
  })
}

test "a longer overlap never shortens a headway" (drawn: AnyWorld, seed: u64?, pick: u8, more: u16)
    with scenarios {
  with_example(() => {
    var world = if seed is some(given) { drawn.world().with_driving(given) } else { drawn.world() }
    before = rows_for(world)
    signal = Int(pick) % world.sections.size
    overlap = world.sections[signal].overlap else world.overlap
    world.sections[signal].overlap = overlap + Int(more) * 20
    for index, after in rows_for(world) { expect after.headway >= before[index].headway }
  })
}

test "a file that's cut anywhere but after a line break is refused, or gets a check" (
  drawn: AnyWorld,
  seed: u64,
  pick: u16,
) with scenarios {
  with_example(() => {
    world = World { ..drawn.world().with_driving(seed), endings: Endings {} }
    var files: List<(Str, Str, Text)> = [
      ("line.csv", "line's", world.line_file()),
      ("train.csv", "train's", world.train_file()),
    ]
    if world.driven?.calls is not none {
      files.push(("stations.csv", "stations'", world.stations_file()))
    }

    for (name, owner, whole) in files {
      part = whole[..whole.size - 1 - Int(pick) % whole.size]
      write_world(world)
      write_file(name, part)
      outcome = run_command("line.csv train.csv {world.options()}")
      if outcome.exit_code == 1 { continue }

      expect outcome.exit_code == 0
      expect outcome.stdout.contains("Check: the {owner} file") == not part.ends_with("\n")
    }
  })
}
