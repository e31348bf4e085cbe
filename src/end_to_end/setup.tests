// Writes the files that the end-to-end tests run on, and builds the outcomes that they expect.
import server/scenarios { CommandResult, run_command, write_file }
import ../model

pub const example_line: Str = embed "../../examples/line.csv"
pub const example_train: Str = embed "../../examples/train.csv"
pub const example_report: Str = embed "../../examples/report.txt"
pub const example_stations: Str = embed "../../examples/stations.csv"
pub const example_report_with_stations: Str = embed "../../examples/report_with_stations.txt"

pub const usual = "line.csv train.csv --sighting 8 --overlap 180"
pub const header = "signal,length_m,gradient_permille,speed_kmh\n"

pub const with_rates = "{usual} --acceleration 0.5 --deceleration 0.6"

// Gives the example's braking table to a train of another length.
pub fn set_train_length(metres: Str) {
  write_file("train.csv", example_train.replace("length_m,200", "length_m,{metres}"))
}

// Gives the example line's signals these cells under a fifth heading.
pub fn set_overlaps(cells: [Str], heading: Str = "overlap_m") {
  rows = example_line.lines()
  var text = "{rows[0]},{heading}\n"
  for index, cell in cells { text.add("{rows[index + 1]},{cell}\n") }
  write_file("line.csv", text)
}

// Sets up a level line at 20 m/s, from which the train stops in 500 m, and returns its options.
pub fn level_line(lengths: [Int]) -> Text {
  set_train_length("100")
  var text = Text(header)
  for index, length in lengths { text.add("{Char(u8('A' + index))},{length},0,72\n") }
  write_file("line.csv", text)
  "line.csv train.csv --sighting 5 --overlap 100 --acceleration 0.5 --deceleration 0.4"
}

// Sets up level blocks of 600 m at 20 m/s, whose signals have these overlaps.
pub fn set_level_overlaps(cells: [Str]) {
  set_train_length("100")
  var text = "{header.trim()},overlap_m\n"
  for index, cell in cells { text.add("{Char(u8('A' + index))},600,0,72,{cell}\n") }
  write_file("line.csv", text)
}

pub fn run_blocks(blocks: Str) -> CommandResult {
  write_file("line.csv", "{header}{blocks}")
  run_command(usual)
}

pub fn run_stations(options: Str, stations: Str) -> CommandResult {
  write_file("stations.csv", "station,signal,distance_m,dwell_s\n{stations}")
  run_command("{options} --stations stations.csv")
}

pub fn reported(figures: Str) -> CommandResult {
  CommandResult { stdout: "{figures}\n\n{model.closing_note}\n" }
}

pub fn reported_with(acceleration: Str, deceleration: Str, figures: Str) -> CommandResult {
  CommandResult { stdout: "{figures}\n\n{model.closing_note_with(acceleration, deceleration)}\n" }
}

pub fn stopped(exit_code: u8, message: Str) -> CommandResult {
  CommandResult { exit_code, stderr: "headway: {message}\n" }
}

pub fn single_spaced(row: Str) -> Text { row.words().list().join(" ") }
