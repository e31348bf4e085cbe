// Words the results, and the reasons for refusing a line.
import unicode
import ./braking { Entry, Table }
import ./checks { Checks, File }
import ./course { TooFast }
import ./driving { Driving, Rates }
import ./headways { Plan }
import ./line { Line }
import ./stations { Station }
import ./units { number_text }
import ./warnings { OutsideTable }

fn entry_text(entry: Entry) -> Text {
  conditions = "{number_text(entry.speed)} km/h, {number_text(entry.gradient)}‰"
  "{number_text(entry.distance)} m ({conditions})"
}

fn caveat(is_provisional: Bool) -> Str {
  if is_provisional { " (provisional)" } else { "" }
}

fn calls_text(calls: [Station]) -> Text {
  if calls.is_empty() { "-" } else { calls.map(station => station.name).join(", ") }
}

fn signal_row(line: Line, plan: Plan, driving: Driving?, index: Size) -> List<Text> {
  signal = plan.signals[index]
  var row: List<Text> = [line.blocks[index].signal]
  if signal.warning is some(warning) {
    row.push("{line.blocks[warning.from].signal}{caveat(signal.is_warning_provisional)}")
    row.push(line.blocks[warning.to].signal)
    row.push(entry_text(warning.entry))
  } else {
    row.extend(["before the line", "-", "-"])
  }

  var notes = List<Text>()
  if signal.headway == plan.signals[plan.limiting].headway { notes.push("longest") }
  if signal.is_headway_provisional { notes.push("provisional") }

  row.push(line.blocks[signal.waits_for].signal)
  if driving?.stations is some(given) {
    start = line.blocks[index].start
    row.push(calls_text(given.during(start, start + signal.run)))
  }

  row.push("{number_text(signal.run)} m")
  if driving is not none { row.push("{signal.lost} s") }
  row.push("{signal.headway} s")
  if not notes.is_empty() { row.push(notes.join(", ")) }
  row
}

fn summary(line: Line, plan: Plan) -> Text {
  limiting = plan.signals[plan.limiting]
  block = line.blocks[limiting.waits_for].signal
  signal = line.blocks[plan.limiting].signal
  mark = caveat(limiting.is_headway_provisional)
  """
    Line headway: {limiting.headway} s{mark}
    Trains an hour: {headways.trains_per_hour(limiting.headway)}{mark}
    Limiting block: {block}, which holds signal {signal}
    """
}

table possessive(file: File) -> Str {
  :line     => "line's"
  :train    => "train's"
  :stations => "stations'"
}

// Returns a line for each check, and a blank one after them if there are any.
fn checks_text(found: Checks) -> Text {
  var lines = ""
  for file in found.unended {
    whose = possessive(file)
    lines.add("Check: the {whose} file doesn't end in a line break, and may be cut short.\n")
  }

  if found.short_block is some(block) {
    lines.add("Check: block {block.signal} is only {number_text(block.length())} m long.\n")
  }

  if not lines.is_empty() { lines.add("\n") }
  lines
}

const provisional_note = """
  A provisional figure depends on the track before the first block or after the last.
  A headway may really be longer, and then so may the line's. A warning may have to start
  further back. Add the neighbouring blocks to settle it.
  """

fn driving_note(rates: Rates?) -> Text {
  if rates is some(given) {
    acceleration = number_text(given.acceleration)
    deceleration = number_text(given.deceleration)
    """
      Headways hold only for trains that keep to the speeds and stops entered,
      accelerating at {acceleration} m/s² and slowing at {deceleration} m/s².
      A following train that's quicker than the one ahead may need a longer headway.
      """
  } else {
    """
      Headways hold only for trains that keep to the speeds entered. Time lost slowing,
      standing or accelerating isn't counted.
      """
  }
}

pub fn text(line: Line, plan: Plan, driving: Driving?, found: Checks) -> Text {
  var names: List<Text> = ["Signal", "Warning from", "Stops by", "Stopping distance", "Waits for"]
  if driving?.stations is not none { names.push("Calls at") }
  figures: List<Text> = if driving is none {
    ["Run", "Headway"]
  } else {
    ["Run", "Lost", "Headway"]
  }

  var rows: List<List<Text>> = [names + figures]
  for index in 0..plan.signals.size { rows.push(signal_row(line, plan, driving, index)) }

  alignment = names.map(_ => unicode.Align.left) + figures.map(_ => unicode.Align.right)
  signals = unicode.format_table(rows, alignment)
  notes = "{provisional_note}\n\n{driving_note(driving?.rates)}"
  "{signals}\n{summary(line, plan)}\n\n{checks_text(found)}{notes}\n"
}

pub fn outside_table(problem: OutsideTable, braking_table: Table) -> Text {
  match problem {
    :speed(block) => {
      speeds = braking_table.rows.map(row => row.speed)
      outside(block.signal, "speed", block.speed, speeds, " km/h")
    }
    :gradient(block) =>
      outside(block.signal, "gradient", block.gradient, braking_table.gradients, "‰")
  }
}

fn outside<D: Decimal>(block: Str, what: Str, value: D, listed: [D], unit: Str) -> Text {
  covered = "{number_text(listed[0])} to {number_text(listed[listed.size - 1])}{unit}"
  "block {block}: the {what} of {number_text(value)}{unit} is outside the braking table ({covered})"
}

pub fn too_fast(problem: TooFast) -> Text {
  speed = "the speed of {number_text(problem.block.speed)} km/h"
  "block {problem.block.signal}: {speed} is above the {course.max_kmh} km/h that's allowed with rates"
}

pub const too_short = "the line is too short: no signal is far enough back to warn of a later one"
