// Words the results, and the reasons for refusing a line.
import unicode
import ./braking { Entry, Table }
import ./checks { Checks, File }
import ./course { TooFast }
import ./driving { Driving, Rates }
import ./headways { Plan, Signal }
import ./line { Line }
import ./stations { Station }
import ./units { number_text }
import ./warnings { OutsideTable }

fn entry_text(entry: Entry) -> Text {
  (speed, gradient) = (number_text(entry.speed), number_text(entry.gradient))
  "{number_text(entry.distance)} m ({speed} km/h, {gradient}‰)"
}

fn caveat(is_provisional: Bool) -> Str {
  if is_provisional { " (provisional)" } else { "" }
}

fn calls_text(calls: [Station]) -> Text {
  if calls.is_empty() { "-" } else { calls.map(station => station.name).join(", ") }
}

fn warning_start_text(line: Line, signal: Signal) -> Text {
  warning = signal.warning else return "before the line"
  "{line.blocks[warning.from].signal}{caveat(signal.is_warning_provisional)}"
}

table marks_text(is_longest: Bool, is_provisional: Bool) -> Str {
  true  | true  => "longest, provisional"
  true  | false => "longest"
  false | true  => "provisional"
  false | false => ""
}

// The columns that a report can have, from left to right.
table Column        | heading: Str        | alignment: unicode.Align {
  signal            | "Signal"            | :left
  warning_from      | "Warning from"      | :left
  stops_by          | "Stops by"          | :left
  stopping_distance | "Stopping distance" | :left
  waits_for         | "Waits for"         | :left
  calls_at          | "Calls at"          | :left
  run               | "Run"               | :right
  lost              | "Lost"              | :right
  headway           | "Headway"           | :right
  marks             | ""                  | :left
}

fn Column.is_shown(self, driving: Driving?) -> Bool {
  match self {
    :calls_at => driving?.stations is not none
    :lost => driving is not none
    else => true
  }
}

fn Column.cell(self, line: Line, plan: Plan, driving: Driving?, index: Size) -> Text {
  block = line.blocks[index]
  signal = plan.signals[index]
  match self {
    :signal => block.signal
    :warning_from => warning_start_text(line, signal)
    :stops_by => if signal.warning is some(warning) { line.blocks[warning.to].signal } else { "-" }
    :stopping_distance => if signal.warning is some(warning) {
      entry_text(warning.entry)
    } else {
      "-"
    }
    :waits_for => line.blocks[signal.waits_for].signal
    :calls_at => calls_text(driving?.calls_during(block.start, block.start + signal.run) else [])
    :run => "{number_text(signal.run)} m"
    :lost => "{signal.lost} s"
    :headway => "{signal.headway} s"
    :marks => {
      is_longest = signal.headway == plan.signals[plan.limiting].headway
      marks_text(is_longest, signal.is_headway_provisional)
    }
  }
}

fn signal_table(line: Line, plan: Plan, driving: Driving?) -> Text {
  columns = Column.all.filter(column => column.is_shown(driving))
  var rows: List<List<Text>> = [columns.map(column => Text(column.heading))]
  for index in 0..plan.signals.size {
    rows.push(columns.map(column => column.cell(line, plan, driving, index)))
  }

  unicode.format_table(rows, columns.map(column => column.alignment))
}

fn summary(line: Line, plan: Plan) -> Text {
  limiting = plan.signals[plan.limiting]
  block = line.blocks[limiting.waits_for].signal
  signal = line.blocks[plan.limiting].signal
  mark = caveat(limiting.is_headway_provisional)
  """
    Line headway: {limiting.headway} s{mark}
    Trains an hour: {headways.trains_per_hour(limiting.headway)}{mark}
    Limiting block: {block}, which holds signal {signal}
    """
}

table possessive(file: File) -> Str {
  :line     => "line's"
  :train    => "train's"
  :stations => "stations'"
}

// Returns a line for each check, and a blank one after them if there are any.
fn checks_text(found: Checks) -> Text {
  var lines = ""
  for file in found.unended {
    whose = possessive(file)
    lines.add("Check: the {whose} file doesn't end in a line break, and may be cut short.\n")
  }

  if found.short_block is some(block) {
    lines.add("Check: block {block.signal} is only {number_text(block.length())} m long.\n")
  }

  if not lines.is_empty() { lines.add("\n") }
  lines
}

const provisional_note = """
  A provisional figure depends on the track before the first block or after the last.
  A headway may really be longer, and then so may the line's. A warning may have to start
  further back. Add the neighbouring blocks to settle it.
  """

fn driving_note(rates: Rates?) -> Text {
  if rates is some(given) {
    acceleration = number_text(given.acceleration)
    deceleration = number_text(given.deceleration)
    """
      Headways hold only for trains that keep to the speeds and stops entered,
      accelerating at {acceleration} m/s² and slowing at {deceleration} m/s².
      A following train that's quicker than the one ahead may need a longer headway.
      """
  } else {
    """
      Headways hold only for trains that keep to the speeds entered. Time lost slowing,
      standing or accelerating isn't counted.
      """
  }
}

pub fn text(line: Line, plan: Plan, driving: Driving?, found: Checks) -> Text {
  signals = signal_table(line, plan, driving)
  notes = "{provisional_note}\n\n{driving_note(driving?.rates)}"
  "{signals}\n{summary(line, plan)}\n\n{checks_text(found)}{notes}\n"
}

pub fn outside_table(problem: OutsideTable, braking_table: Table) -> Text {
  match problem {
    :speed(block) => {
      speeds = braking_table.rows.map(row => row.speed)
      outside(block.signal, "speed", block.speed, speeds, " km/h")
    }
    :gradient(block) =>
      outside(block.signal, "gradient", block.gradient, braking_table.gradients, "‰")
  }
}

fn outside<D: Decimal>(block: Str, what: Str, value: D, listed: [D], unit: Str) -> Text {
  covered = "{number_text(listed[0])} to {number_text(listed[listed.size - 1])}{unit}"
  "block {block}: the {what} of {number_text(value)}{unit} is outside the braking table ({covered})"
}

pub fn too_fast(problem: TooFast) -> Text {
  speed = "the speed of {number_text(problem.block.speed)} km/h"
  "block {problem.block.signal}: {speed} is above the {course.max_kmh} km/h that's allowed with rates"
}

pub const too_short = "the line is too short: no signal is far enough back to warn of a later one"
