// A slow model of the whole command, which shares no code with it. It moves a train along the line
// a step at a time, and tries each headway until the next train sees no warning.
import big { Nat }
import ./motion { Timing }
import ./worlds { Cell, Driven, Section, World, decimal }

// Returns where the leading train's head is when a block becomes free.
fn freed_at(world: World, block: Int) -> Int {
  var overlap = world.overlap
  for signal, section in world.sections {
    if signal == block + 1 and section.overlap is some(own) { overlap = own }
  }

  world.start(block + 1) + overlap + world.train_length
}

// Returns the sections that the train touches as its head runs between two points.
fn touched(world: World, from: Int, to: Int) -> List<Section> {
  var met = List<Section>()
  for index, section in world.sections {
    is_left =
      index + 1 < world.sections.size and world.start(index + 1) <= from - world.train_length
    if world.start(index) < to and not is_left { met.push(section) }
  }

  met
}

// Returns the mildest cell of the table for conditions no better than any that are met.
fn cell_between(world: World, from: Int, to: Int) -> Cell {
  met = touched(world, world.start(from), world.start(to))
  world.cells
      .filter(cell => met.all(it => it.speed <= cell.speed and it.gradient >= cell.gradient))
      .min_by(cell => (cell.distance, cell.speed, -cell.gradient))
    else panic("the table covers every section")
}

// Returns the nearest signal from which a train stops at or before `signal`, and where it stops.
fn warning(world: World, signal: Int) -> (Int, Int)? {
  for from in reverse 0..signal {
    for to in from + 1..=signal {
      room = world.start(to) - world.start(from)
      if cell_between(world, from, to).distance <= room { return (from, to) }
    }
  }

  none
}

data Step { length: Int, speed: Int }

// Returns the run from a signal until a block is free. A step ends as either end of the train
// passes a signal.
fn steps(world: World, signal: Int, block: Int) -> List<Step> {
  from = world.start(signal)
  to = freed_at(world, block)
  var marks: List<Int> = [from, to]
  for index in 0..world.sections.size {
    marks.extend([world.start(index), world.start(index) + world.train_length])
  }

  marks.retain(mark => from <= mark <= to)
  marks.sort()
  marks.dedup()
  List.filled_by(marks.size - 1, i => Step {
    length: marks[i + 1] - marks[i],
    speed: touched(world, marks[i], marks[i + 1]).map(it => it.speed).min()
      else panic("it's on the track"),
  })
}

// Returns that run's time, with each stretch at one speed rounded up to a millisecond.
fn milliseconds(world: World, signal: Int, block: Int) -> Int {
  var total = 0
  for stretch in steps(world, signal, block).chunks_by(step => step.speed) {
    total += (stretch.sum(step => step.length) * 3600).ceil_div(stretch[0].speed)
  }

  total
}

fn timing(world: World, driven: Driven, signal: Int, block: Int) -> Timing {
  motion.timing(world, driven, world.start(signal), freed_at(world, block))
}

// Returns the least and the most whole milliseconds that the run may be taken as, with rates.
fn allowed_milliseconds(world: World, driven: Driven, signal: Int, block: Int) -> (Int, Int) {
  exact = timing(world, driven, signal, block)
  if exact.slopes == [0.0] {
    return (milliseconds(world, signal, block), milliseconds(world, signal, block))
  }

  least = ((exact.seconds - motion.precision) * 1000.0).ceil().to_int() else panic("it's finite")
  (least, least + 10 * exact.slopes.size)
}

// Whether that run takes no longer than `limit` milliseconds. Without rates, its time is added up
// as a fraction, so nothing is rounded.
pub fn is_freed_within(world: World, signal: Int, block: Int, limit: Int) -> Bool {
  if world.driven is some(driven) {
    return timing(world, driven, signal, block).seconds - motion.precision <= F64(limit) / 1000.0
  }

  var numerator = Nat.zero(), denominator = nat(1)
  for step in steps(world, signal, block) {
    numerator = numerator.mul(nat(step.speed)).add(denominator.mul(nat(step.length * 3600)))
    denominator = denominator.mul(nat(step.speed))
  }

  limit >= 0 and numerator.compare(denominator.mul(nat(limit))) <= 0
}

fn nat(number: Int) -> Nat { Nat.from_u64(u64(number)) }

// Returns the blocks that have to be free for a signal to be clear.
fn watched(warnings: [(Int, Int)?], signal: Int) -> List<Int> {
  var blocks = List<Int>()
  for block in signal..warnings.size {
    if (warnings[block]?.0 else 0) <= signal { blocks.push(block) }
  }

  blocks
}

// Returns the one of those that's freed last, and the furthest if several are.
fn awaited(world: World, blocks: [Int]) -> Int {
  blocks.max_by(block => (freed_at(world, block), block)) else panic("a signal watches its own")
}

fn all_warnings(world: World) -> List<(Int, Int)?> {
  List.filled_by(world.sections.size, signal => warning(world, signal))
}

// Returns the message that refuses the world, if there is one.
pub fn refusal(world: World) -> Text? {
  speeds = world.cells.map(it => it.speed).sorted()
  gradients = world.cells.map(it => it.gradient).sorted()
  for index, section in world.sections {
    problem = outside("speed", section.speed, speeds, " km/h")
      else outside("gradient", section.gradient, gradients, "‰")
    if problem is some(message) { return "block S{index}: {message}" }
  }

  if all_warnings(world).any(it => it is not none) { return none }
  "the line is too short: no signal is far enough back to warn of a later one"
}

fn outside(what: Str, value: Int, listed: [Int], unit: Str) -> Text? {
  (lowest, highest) = (listed[0], listed[listed.size - 1])
  if lowest <= value <= highest { return none }
  covered = "{decimal(lowest)} to {decimal(highest)}{unit}"
  "the {what} of {decimal(value)}{unit} is outside the braking table ({covered})"
}

// A millisecond seldom shows in a whole number of seconds. So this returns the world, and two like
// it whose sighting times put a signal's headway just on a second and just over it.
pub fn with_close_calls(world: World, pick: u8) -> List<World> {
  signal = Int(pick) % world.sections.size
  block = awaited(world, watched(all_warnings(world), signal))
  (least, most) = if world.driven is some(driven) {
    allowed_milliseconds(world, driven, signal, block)
  } else {
    (milliseconds(world, signal, block), milliseconds(world, signal, block))
  }

  (just_on, just_over) = ((-most).floor_mod(1000), (-least).floor_mod(1000) + 1)
  [world, World { ..world, sighting: just_on }, World { ..world, sighting: just_over }]
}

const provisional_note = """
  A provisional figure depends on the track before the first block or after the last.
  A headway may really be longer, and then so may the line's. A warning may have to start
  further back. Add the neighbouring blocks to settle it.
  """

pub const closing_note = """
  {provisional_note}

  Headways hold only for trains that keep to the speeds entered. Time lost slowing,
  standing or accelerating isn't counted.
  """

pub fn closing_note_with(acceleration: Str, deceleration: Str) -> Text {
  """
    {provisional_note}

    Headways hold only for trains that keep to the speeds and stops entered,
    accelerating at {acceleration} m/s² and slowing at {deceleration} m/s².
    A following train that's quicker than the one ahead may need a longer headway.
    """
}

// Whether `room` millimetres are too few to get between rest and the line's highest speed.
fn is_too_near(world: World, room: Int, rate: Int) -> Bool {
  highest = world.sections.map(it => it.speed).max() else panic("there's a block")
  room * 2 * rate * 36 * 36 < highest * highest * 10 * 10
}

// Returns the report's cell for the stations of a run, and a space, if it has that column.
fn calls_cell(world: World, signal: Int, block: Int) -> Text {
  all_calls = world.driven?.calls else return ""
  calls = all_calls.filter(it => world.start(signal) < world.position(it) <= freed_at(world, block))
  if calls.is_empty() { "- " } else { "{calls.map(it => it.name).join(", ")} " }
}

// Returns the report's checks, and the blank line after them if there are any.
fn check_lines(world: World) -> List<Text> {
  cut_short = "file doesn't end in a line break, and may be cut short."
  var lines = List<Text>()
  if not world.endings.line.is_line_break { lines.push("Check: the line's {cut_short}") }
  if not world.endings.train.is_line_break { lines.push("Check: the train's {cut_short}") }
  if world.driven?.calls is not none and not world.endings.stations.is_line_break {
    lines.push("Check: the stations' {cut_short}")
  }

  for index, section in world.sections {
    if section.length < 10_000 and world.sections[..index].all(it => it.length >= 10_000) {
      lines.push("Check: block S{index} is only {decimal(section.length)} m long.")
    }
  }

  if not lines.is_empty() { lines.push("") }
  lines
}

// Returns all of the report after its headings, with one space between words. With rates, rounding
// may leave a choice of headways, and then it takes the one that's nearest to the printed one.
pub fn expected_lines(world: World, printed: [Int]) -> List<Text> {
  count = world.sections.size
  warnings = all_warnings(world)
  var headways = List<Int>(), last_blocks = List<Int>()
  for signal in 0..count {
    blocks = watched(warnings, signal)
    freed = blocks.map(block => milliseconds(world, signal, block))
    var seconds = 0
    while freed.any(time => time > seconds * 1000 - world.sighting) { seconds += 1 }
    headways.push(seconds)
    last_blocks.push(awaited(world, blocks))
  }

  instant = copy headways
  if world.driven is some(driven) {
    for signal, block in last_blocks {
      (least, most) = allowed_milliseconds(world, driven, signal, block)
      headways[signal] = printed[signal].clamp(
        (world.sighting + least).ceil_div(1000),
        (world.sighting + most).ceil_div(1000),
      )
    }
  }

  longest = headways.max() else panic("there's a block")
  is_near_start = List.filled_by(count, signal => world.start(signal) < world.train_length)
  is_provisional = List.filled_by(count, signal => {
    room_ahead = world.start(count) - freed_at(world, last_blocks[signal])
    if world.driven is some(driven) {
      is_too_near(world, world.start(signal) - world.train_length, driven.acceleration)
        or is_too_near(world, room_ahead, driven.deceleration)
    } else {
      is_near_start[signal] or room_ahead < 0
    }
  })

  var lines = List<Text>()
  for signal, block in last_blocks {
    warning_cells = if warnings[signal] is some((from, to)) {
      cell = cell_between(world, from, to)
      conditions = "{decimal(cell.speed)} km/h, {decimal(cell.gradient)}‰"
      mark = if is_near_start[from] { " (provisional)" } else { "" }
      "S{from}{mark} S{to} {decimal(cell.distance)} m ({conditions})"
    } else {
      "before the line - -"
    }

    run = decimal(freed_at(world, block) - world.start(signal))
    notes = match (headways[signal] == longest, is_provisional[signal]) {
      (true, true) => " longest, provisional"
      (true, false) => " longest"
      (false, true) => " provisional"
      (false, false) => ""
    }

    calls = calls_cell(world, signal, block)
    lost = if world.driven is none { "" } else { "{headways[signal] - instant[signal]} s " }
    lines.push(
      "S{signal} {warning_cells} S{block} {calls}{run} m {lost}{headways[signal]} s{notes}"
    )
  }

  limiting = headways.find(longest) else panic("it's one of them")
  caveat = if is_provisional[limiting] { " (provisional)" } else { "" }
  note = if world.driven is some(driven) {
    closing_note_with(decimal(driven.acceleration), decimal(driven.deceleration))
  } else {
    Text(closing_note)
  }

  lines
    + [
      "",
      "Line headway: {longest} s{caveat}",
      "Trains an hour: {3600 / longest}{caveat}",
      "Limiting block: S{last_blocks[limiting]}, which holds signal S{limiting}",
      "",
    ]
    + check_lines(world)
    + note.lines().map(it => Text(it))
}
