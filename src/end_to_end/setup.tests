// Writes the files that the end-to-end tests run on, and builds the outcomes that they expect.
import server/scenarios { CommandResult, run_command, write_file }
import ../model

pub const example_line: Str = embed "../../examples/line.csv"
pub const example_train: Str = embed "../../examples/train.csv"
pub const example_report: Str = embed "../../examples/report.txt"
pub const example_stations: Str = embed "../../examples/stations.csv"
pub const example_report_with_stations: Str = embed "../../examples/report_with_stations.txt"

pub const header = "signal,length_m,gradient_permille,speed_kmh"
pub const overlap_header = "{header},overlap_m"
pub const stations_header = "station,signal,distance_m,dwell_s"
pub const example_blocks = Text(example_line.trim_prefix("{header}\n"))

// The example's train, with a row of zeros so that its table covers every low speed.
pub const train_from_rest = example_train.replace("\n40,", "\n0,0,0,0,0\n40,")

pub data Rates { acceleration: Text, deceleration: Text }

pub fn Rates.options(self) -> Text {
  "--acceleration {@acceleration} --deceleration {@deceleration}"
}

pub const usual_rates = Rates { acceleration: "0.5", deceleration: "0.6" }
pub const usual = "line.csv train.csv --sighting 8 --overlap 180"
pub const with_rates = "{usual} {usual_rates.options()}"

// Gives the example's braking table to a train of another length.
pub fn set_train_length(metres: Str) {
  write_file("train.csv", example_train.replace("length_m,200", "length_m,{metres}"))
}

// Returns rows for level blocks named A, B and so on. Their speed is 20 m/s, from which the
// example's train stops in 460 m.
pub fn level_blocks(lengths: [Int]) -> Text {
  var rows = ""
  for index, length in lengths { rows.add("{Char(u8('A' + index))},{length},0,72\n") }
  rows
}

pub fn set_blocks(blocks: Str, heading: Str = header) {
  write_file("line.csv", "{heading}\n{blocks}")
}

// Writes a line whose blocks each have one of `overlaps` as their fifth cell.
pub fn set_overlaps(blocks: Str, overlaps: [Str], heading: Str = overlap_header) {
  var rows = ""
  for index, row in blocks.lines() { rows.add("{row},{overlaps[index]}\n") }
  set_blocks(rows, heading)
}

pub fn run_blocks(blocks: Str) -> CommandResult {
  set_blocks(blocks)
  run_command(usual)
}

pub fn run_stations(options: Str, stations: Str) -> CommandResult {
  write_file("stations.csv", "{stations_header}\n{stations}")
  run_command("{options} --stations stations.csv")
}

// Returns the outcome of a run that prints `figures`, and then the closing note for those rates.
pub fn reported(figures: Str, rates: Rates? = none) -> CommandResult {
  note = if rates is some(given) {
    model.closing_note_with(given.acceleration, given.deceleration)
  } else {
    Text(model.closing_note)
  }

  CommandResult { stdout: "{figures}\n\n{note}\n" }
}

pub fn failed(exit_code: u8, message: Str) -> CommandResult {
  CommandResult { exit_code, stderr: "headway: {message}\n" }
}
