// The braking table, which turns a speed and a gradient into a stopping distance.
import ./units { Distance, Gradient, Kmh }

// A row has one distance for each of the table's gradients.
pub data Row { speed: Kmh, distances: List<Distance> }

// One cell of the table, with its row's speed and its column's gradient.
pub data Entry { speed: Kmh, gradient: Gradient, distance: Distance }

pub type Table { pub readonly gradients: List<Gradient>, pub readonly rows: List<Row> }
  claim @gradients.size > 0 and @gradients.is_sorted()
  claim every row in @rows { row.distances.size == @gradients.size }
  claim every row in @rows { is_longest_downhill(row.distances) }
  claim every i in 0..@rows.size {
    every j in 0..i { is_below(@rows[j], @rows[i]) }
  }

pub table Flaw      | message: Str {
  no_gradients      | "the braking table has no gradients"
  gradient_order    | "the gradients have to rise from left to right, with no repeats"
  speed_order       | "the speeds have to rise from row to row, with no repeats"
  wrong_width       | "there has to be one stopping distance for each gradient"
  shorter_downhill  | "a stopping distance gets shorter downhill (downhill gradients are negative)"
  shorter_when_fast | "a stopping distance is shorter than the one above it, at a lower speed"
}

spec fn is_longest_downhill(distances: [Distance]) -> Bool {
  every i in 0..distances.size {
    every j in 0..i { distances[j] >= distances[i] }
  }
}

spec fn is_below(slower: Row, faster: Row) -> Bool {
  slower.speed < faster.speed
    and slower.distances.size == faster.distances.size
    and every i in 0..slower.distances.size { slower.distances[i] <= faster.distances[i] }
}

pub fn Table.new(take gradients: List<Gradient>) -> Table {
  claim succeeds
    == (gradients.size > 0 and every i in 1..gradients.size { gradients[i - 1] < gradients[i] })
  claim if succeeds { result.gradients == old gradients and result.rows.is_empty() }

  if gradients.is_empty() { fail Flaw.no_gradients }
  for i in 1..gradients.size {
    if gradients[i - 1] >= gradients[i] { fail Flaw.gradient_order }
  }

  Table { gradients, rows: [] }
}

// Rounding to a neighbouring entry is only safe if worse conditions never have a shorter distance,
// so a row that says otherwise is refused. That also catches gradients with the opposite sign.
pub fn Table.add(edit self, take row: Row) {
  claim succeeds
    == (row.distances.size == @gradients.size
      and is_longest_downhill(row.distances)
      and every slower in old @rows { is_below(slower, row) })
  claim @gradients == old @gradients
  claim @rows == if succeeds { old @rows + [old row] } else { old @rows }

  if row.distances.size != @gradients.size { fail Flaw.wrong_width }
  for i in 1..row.distances.size {
    if row.distances[i - 1] < row.distances[i] { fail Flaw.shorter_downhill }
  }

  if @rows.last() is some(slower) {
    if row.speed <= slower.speed { fail Flaw.speed_order }
    for i, distance in row.distances {
      if distance < slower.distances[i] { fail Flaw.shorter_when_fast }
    }
  }

  @rows.push(row)
}

pub fn Table.covers_speed(self, speed: Kmh) -> Bool {
  claim result == (@rows.any(row => row.speed <= speed) and @rows.any(row => row.speed >= speed))

  not @rows.is_empty() and @rows[0].speed <= speed <= @rows[@rows.size - 1].speed
}

pub fn Table.covers_gradient(self, gradient: Gradient) -> Bool {
  claim result == (@gradients.any(it => it <= gradient) and @gradients.any(it => it >= gradient))

  @gradients[0] <= gradient <= @gradients[@gradients.size - 1]
}

pub spec fn Table.lists(self, entry: Entry) -> Bool {
  any row in @rows {
    row.speed == entry.speed and any i in 0..@gradients.size {
      @gradients[i] == entry.gradient and row.distances.get(i) == entry.distance
    }
  }
}

// Returns the entry at the next speed up and the next gradient down, or none outside the table. It
// doesn't interpolate, since nothing says how the distance behaves between two entries.
pub fn Table.look_up(self, speed: Kmh, gradient: Gradient) -> Entry? {
  claim (result is not none) == (@covers_speed(speed) and @covers_gradient(gradient))
  claim if result is some(entry) {
    @lists(entry) and entry.speed >= speed and entry.gradient <= gradient
  }

  claim if result is some(entry) {
    not @rows.any(row => speed <= row.speed < entry.speed)
      and not @gradients.any(it => entry.gradient < it <= gradient)
  }

  // No entry for conditions that are at least as bad has a shorter distance.
  claim if result is some(entry) {
    every other: Entry {
      if @lists(other) and other.speed >= speed and other.gradient <= gradient {
        other.distance >= entry.distance
      }
    }
  }

  if not @covers_speed(speed) or not @covers_gradient(gradient) { return none }
  row = @rows[try @rows.find_where(row => row.speed >= speed)]
  column = try @gradients.find_last_where(it => it <= gradient)
  Entry { speed: row.speed, gradient: @gradients[column], distance: row.distances[column] }
}

pub proof fn worse_conditions_never_stop_sooner(
  braking: Table,
  speed: Kmh,
  gradient: Gradient,
  faster: Kmh,
  steeper: Gradient,
) {
  require faster >= speed, steeper <= gradient

  claim if braking.look_up(speed, gradient) is some(easier)
      and braking.look_up(faster, steeper) is some(harder) {
    harder.distance >= easier.distance
  }
}
