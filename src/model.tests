// A slow model of the whole command, which shares no code with it. It moves a train along the line
// a step at a time, and tries each headway until the next train sees no warning.
import big { Nat }
import ./worlds { Cell, Section, World, decimal }

fn start(world: World, signal: Int) -> Int { world.sections[..signal].sum(it => it.length) }

// Returns where the leading train's head is when a block becomes free.
fn freed_at(world: World, block: Int) -> Int {
  start(world, block + 1) + world.overlap + world.train_length
}

// Returns the sections that the train touches as its head runs between two points.
fn touched(world: World, from: Int, to: Int) -> List<Section> {
  var met = List<Section>()
  for index, section in world.sections {
    is_left =
      index + 1 < world.sections.size and start(world, index + 1) <= from - world.train_length
    if start(world, index) < to and not is_left { met.push(section) }
  }

  met
}

// Returns the mildest cell of the table for conditions no better than any that are met.
fn cell_between(world: World, from: Int, to: Int) -> Cell {
  met = touched(world, start(world, from), start(world, to))
  world.cells
      .filter(cell => met.all(it => it.speed <= cell.speed and it.gradient >= cell.gradient))
      .min_by(cell => (cell.distance, cell.speed, -cell.gradient))
    else panic("the table covers every section")
}

// Returns the nearest signal from which a train stops at or before `signal`, and where it stops.
fn warning(world: World, signal: Int) -> (Int, Int)? {
  for from in reverse 0..signal {
    for to in from + 1..=signal {
      room = start(world, to) - start(world, from)
      if cell_between(world, from, to).distance <= room { return (from, to) }
    }
  }

  none
}

data Step { length: Int, speed: Int }

// Returns the run from a signal until a block is free. A step ends as either end of the train
// passes a signal.
fn steps(world: World, signal: Int, block: Int) -> List<Step> {
  from = start(world, signal)
  to = freed_at(world, block)
  var marks: List<Int> = [from, to]
  for index in 0..world.sections.size {
    marks.extend([start(world, index), start(world, index) + world.train_length])
  }

  marks.retain(mark => from <= mark <= to)
  marks.sort()
  marks.dedup()
  List.filled_by(marks.size - 1, i => Step {
    length: marks[i + 1] - marks[i],
    speed: touched(world, marks[i], marks[i + 1]).map(it => it.speed).min()
      else panic("it's on the track"),
  })
}

// Returns that run's time, with each stretch at one speed rounded up to a millisecond.
fn milliseconds(world: World, signal: Int, block: Int) -> Int {
  var total = 0
  for stretch in steps(world, signal, block).chunks_by(step => step.speed) {
    total += (stretch.sum(step => step.length) * 3600).ceil_div(stretch[0].speed)
  }

  total
}

// Whether that run takes no longer than `limit` milliseconds. Its time is added up as a fraction,
// so nothing is rounded.
pub fn is_freed_within(world: World, signal: Int, block: Int, limit: Int) -> Bool {
  var numerator = Nat.zero(), denominator = nat(1)
  for step in steps(world, signal, block) {
    numerator = numerator.mul(nat(step.speed)).add(denominator.mul(nat(step.length * 3600)))
    denominator = denominator.mul(nat(step.speed))
  }

  limit >= 0 and numerator.compare(denominator.mul(nat(limit))) <= 0
}

fn nat(number: Int) -> Nat { Nat.from_u64(u64(number)) }

// Returns the blocks that have to be free for a signal to be clear.
fn watched(warnings: [(Int, Int)?], signal: Int) -> List<Int> {
  var blocks = List<Int>()
  for block in signal..warnings.size {
    if (warnings[block]?.0 else 0) <= signal { blocks.push(block) }
  }

  blocks
}

fn all_warnings(world: World) -> List<(Int, Int)?> {
  List.filled_by(world.sections.size, signal => warning(world, signal))
}

// Returns the message that refuses the world, if there is one.
pub fn refusal(world: World) -> Text? {
  speeds = world.cells.map(it => it.speed).sorted()
  gradients = world.cells.map(it => it.gradient).sorted()
  for index, section in world.sections {
    problem = outside("speed", section.speed, speeds, " km/h")
      else outside("gradient", section.gradient, gradients, "‰")
    if problem is some(message) { return "block S{index}: {message}" }
  }

  if all_warnings(world).any(it => it is not none) { return none }
  "the line is too short: no signal is far enough back to warn of a later one"
}

fn outside(what: Str, value: Int, listed: [Int], unit: Str) -> Text? {
  (lowest, highest) = (listed[0], listed[listed.size - 1])
  if lowest <= value <= highest { return none }
  covered = "{decimal(lowest)} to {decimal(highest)}{unit}"
  "the {what} of {decimal(value)}{unit} is outside the braking table ({covered})"
}

// A millisecond seldom shows in a whole number of seconds. So this returns the world, and two like
// it whose sighting times put a signal's headway just on a second and just over it.
pub fn with_close_calls(world: World, pick: u8) -> List<World> {
  signal = Int(pick) % world.sections.size
  block = watched(all_warnings(world), signal).max() else panic("it watches its own")
  sighting = (-milliseconds(world, signal, block)).floor_mod(1000)
  [world, World { ..world, sighting }, World { ..world, sighting: sighting + 1 }]
}

const provisional_note = """
  A provisional figure depends on the track before the first block or after the last.
  A headway may really be longer, and then so may the line's. A warning may have to start
  further back. Add the neighbouring blocks to settle it.
  """

pub const closing_note = """
  {provisional_note}

  Headways hold only for trains that keep to the speeds entered. Time lost slowing,
  standing or accelerating isn't counted.
  """

pub fn closing_note_with(acceleration: Str, deceleration: Str) -> Text {
  """
    {provisional_note}

    Headways hold only for trains that keep to the speeds and stops entered,
    accelerating at {acceleration} m/s² and slowing at {deceleration} m/s².
    """
}

// Returns all of the report after its headings, with one space between words.
pub fn expected_lines(world: World) -> List<Text> {
  count = world.sections.size
  warnings = all_warnings(world)
  var headways = List<Int>(), last_blocks = List<Int>()
  for signal in 0..count {
    blocks = watched(warnings, signal)
    freed = blocks.map(block => milliseconds(world, signal, block))
    var seconds = 0
    while freed.any(time => time > seconds * 1000 - world.sighting) { seconds += 1 }
    headways.push(seconds)
    last_blocks.push(blocks[blocks.size - 1])
  }

  longest = headways.max() else panic("there's a block")
  is_near_start = List.filled_by(count, signal => start(world, signal) < world.train_length)
  is_provisional = List.filled_by(count, signal => {
    is_near_start[signal] or freed_at(world, last_blocks[signal]) > start(world, count)
  })

  var lines = List<Text>()
  for signal, block in last_blocks {
    stop = if warnings[signal] is some((from, to)) {
      cell = cell_between(world, from, to)
      conditions = "{decimal(cell.speed)} km/h, {decimal(cell.gradient)}‰"
      mark = if is_near_start[from] { " (provisional)" } else { "" }
      "S{from}{mark} S{to} {decimal(cell.distance)} m ({conditions})"
    } else {
      "before the line - -"
    }

    run = decimal(freed_at(world, block) - start(world, signal))
    notes = match (headways[signal] == longest, is_provisional[signal]) {
      (true, true) => " longest, provisional"
      (true, false) => " longest"
      (false, true) => " provisional"
      (false, false) => ""
    }

    lines.push("S{signal} {stop} S{block} {run} m {headways[signal]} s{notes}")
  }

  limiting = headways.find(longest) else panic("it's one of them")
  caveat = if is_provisional[limiting] { " (provisional)" } else { "" }
  lines
    + [
      "",
      "Line headway: {longest} s{caveat}",
      "Trains an hour: {3600 / longest}{caveat}",
      "Limiting block: S{last_blocks[limiting]}, which holds signal S{limiting}",
      "",
    ]
    + closing_note.lines().map(it => Text(it))
}
