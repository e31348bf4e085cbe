// Finds where the warning has to start for each signal at danger.
import ./braking { Entry }
import ./line { Block, Line }
import ./train { Train }

// A train that's warned at the signal `from`, and brakes there, stands by the signal `to`, going by
// `entry`. Signals are given by the index of their block.
pub data Warning { from: Size, to: Size, entry: Entry }

pub type OutsideTable = speed(Block) | gradient(Block)

// The table's entry fits between the two signals, and it's for conditions at least as bad as in
// every block that the train touches, from where its tail is as it starts to brake.
pub spec fn Warning.is_safe(self, line: Line, train: Train) -> Bool {
  @from < @to < line.blocks.size
    and train.braking.lists(@entry)
    and line.blocks[@from].start + @entry.distance <= line.blocks[@to].start
    and every block in line.blocks {
      if block.end + train.length > line.blocks[@from].start
          and block.start < line.blocks[@to].start {
        block.speed <= @entry.speed and block.gradient >= @entry.gradient
      }
    }
}

// No safe warning from the same signal ends sooner, or goes by a milder entry.
pub spec fn Warning.is_shortest(self, line: Line, train: Train) -> Bool {
  every other: Warning {
    if other.from == @from and other.is_safe(line, train) {
      @to <= other.to
        and @entry.speed <= other.entry.speed
        and @entry.gradient >= other.entry.gradient
        and @entry.distance <= other.entry.distance
    }
  }
}

pub spec fn is_within_table(line: Line, train: Train) -> Bool {
  every block in line.blocks {
    train.braking.covers_speed(block.speed) and train.braking.covers_gradient(block.gradient)
  }
}

// No train can safely stop by `signal` from a later start than the warning's, nor from anywhere if
// there's no warning.
pub spec fn is_nearest(found: Warning?, line: Line, train: Train, signal: Int) -> Bool {
  every other: Warning {
    if other.to <= signal and other.is_safe(line, train) {
      found is some(warning) and warning.from >= other.from
    }
  }
}

// A later signal's warning never starts further back than an earlier signal's.
pub spec fn are_in_order(warnings: [Warning?]) -> Bool {
  every i in 0..warnings.size {
    every j in 0..i {
      if warnings[j] is some(earlier) { warnings[i] is some(later) and later.from >= earlier.from }
    }
  }
}

// Returns none if the train is still moving at the line's last signal.
fn warning_from(line: Line, train: Train, from: Size) -> Warning? {
  proved require from < line.blocks.size, is_within_table(line, train)

  claim if result is some(warning) { warning.from == from and warning.is_safe(line, train) }
  claim if result is some(warning) { warning.is_shortest(line, train) }
  claim every other: Warning {
    if other.from == from and other.is_safe(line, train) {
      result is some(warning) and warning.to <= other.to
    }
  }

  start = line.blocks[from].start
  tail_block = line.block_at(start - train.length)
  var speed = line.blocks[tail_block].speed, gradient = line.blocks[tail_block].gradient
  for index in tail_block..line.blocks.size - 1 {
    invariant every block in line.blocks[tail_block..index] {
      block.speed <= speed and block.gradient >= gradient
    }

    invariant train.braking.covers_speed(speed) and train.braking.covers_gradient(gradient)
    invariant every other: Warning {
      if other.from == from and other.is_safe(line, train) {
        other.to > index and speed <= other.entry.speed and gradient >= other.entry.gradient
      }
    }

    block = line.blocks[index]
    speed = max(speed, block.speed)
    gradient = min(gradient, block.gradient)
    if index < from { continue }

    entry = train.braking.look_up(speed, gradient) else panic("every block is within the table")
    if start + entry.distance <= block.end { return Warning { from, to: index + 1, entry } }
  }

  none
}

// Returns, for each signal, the safe warning that starts nearest to it.
// That's none if no signal of the line is far enough back.
pub fn find(line: Line, train: Train) -> List<Warning?> {
  claim succeeds == is_within_table(line, train)
  claim if succeeds {
    result.size == line.blocks.size and every signal, found in result {
      if found is some(warning) { warning.to <= signal and warning.is_safe(line, train) }
    }
  }

  claim if succeeds { are_in_order(result) }
  claim if succeeds {
    every signal, found in result { is_nearest(found, line, train, signal) }
  }

  claim if succeeds {
    every found in result {
      if found is some(warning) { warning.is_shortest(line, train) }
    }
  }

  for block in line.blocks {
    if not train.braking.covers_speed(block.speed) { fail OutsideTable.speed(block) }
    if not train.braking.covers_gradient(block.gradient) { fail OutsideTable.gradient(block) }
  }

  // Of the warnings that end at the same signal, the one that starts nearest to it is written last.
  var warnings: List<Warning?> = List.filled(line.blocks.size, none)
  for from in 0..line.blocks.size {
    invariant every other: Warning {
      if other.from < from and other.is_safe(line, train) {
        any to in 0..other.to + 1 { warnings[to] is some(warning) and warning.from >= other.from }
      }
    }

    if warning_from(line, train, from) is some(warning) { warnings[warning.to] = warning }
  }

  // A train that stands by one signal also stands by the next, so that can use the same warning.
  for signal in 1..warnings.size {
    invariant are_in_order(warnings.first_items(signal))
    invariant every other: Warning {
      if other.is_safe(line, train) {
        any to in 0..other.to + 1 { warnings[to] is some(warning) and warning.from >= other.from }
      }
    }

    earlier = warnings[signal - 1] else continue
    if warnings[signal] is some(own) and own.from > earlier.from { continue }
    warnings[signal] = earlier
  }

  warnings
}
