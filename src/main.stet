// headway LINE TRAIN --sighting SECONDS --overlap METRES
//   [--acceleration A --deceleration D [--stations FILE]]
import cli
import io
import system
import ./checks
import ./course
import ./driving { Driving, Rates }
import ./headways { Margins }
import ./input
import ./report
import ./stations { Stations }
import ./units { Distance, Rate, Time }
import ./warnings

// Works out how closely trains can follow one another, always rounding toward safety.
data Options {
  line: cli.File,       // CSV with columns signal,length_m,gradient_permille,speed_kmh[,overlap_m]
  train: cli.File,      // CSV with the train's length and its braking table
  sighting: Time,       // how long the driver needs to read a signal
  overlap: Distance,    // how much track is kept clear beyond a signal with no overlap_m
  acceleration: Rate?,  // the train's gentlest acceleration on the line, in m/s²
  deceleration: Rate?,  // its gentlest slowing for a stop or a lower speed, in m/s²
  stations: cli.File?,  // CSV with the columns station,signal,distance_m,dwell_s
}
  where acceleration is none or deceleration is not none, "--acceleration needs --deceleration",
    deceleration is none or acceleration is not none, "--deceleration needs --acceleration",
    stations is none or acceleration is not none,
    "--stations needs --acceleration and --deceleration"

Options is cli.Cli {
  line as "LINE",
  train as "TRAIN",
  sighting as "--sighting SECONDS",
  overlap as "--overlap METRES",
  acceleration as "--acceleration A",
  deceleration as "--deceleration D",
  stations as "--stations FILE"
}

fn Options.driving(self, take stations: Stations?) -> Driving? {
  rates = Rates { acceleration: try @acceleration, deceleration: try @deceleration }
  Driving { rates, stations }
}

// The ways that a run can fail. Each one holds the message for the user.
type Failure = refused(Text) | read_failed(Text) | write_failed(Text)

// A file's text, and what that describes.
data Parsed<T> { text: Text, value: T }

fn read_file<T: Owned>(file: cli.File, parse: fn(Str) -> T fails input.Mistake) -> Parsed<T> {
  text = io.read_text(file.path()) catch e { fail Failure.read_failed(e.unquoted()) }
  value = parse(text) catch mistake {
    place = if mistake.line_number is some(number) {
      "{file.text()}:{number}"
    } else {
      "{file.text()}"
    }

    fail Failure.refused("{place}: {mistake.message}")
  }

  Parsed { text, value }
}

fn run(options: Options) {
  // The report is of a plan for the line, the train and the stations that were read, and the given
  // margins and rates.
  claim before report.text(line, plan, driving, _) {
    any headways.plan(planned_line, train, margins, planned_driving) returned planned {
      planned_line == line
        and planned == plan
        and margins.sighting == options.sighting
        and margins.overlap == options.overlap
        and input.read_line returned line
        and input.read_train returned train
        and planned_driving == driving
        and driving?.rates.acceleration == options.acceleration
        and driving?.rates.deceleration == options.deceleration
        and if driving?.stations is some(given) {
          options.stations is not none and input.read_stations(line: line) returned given
        } else {
          options.stations is none
        }
    }
  }

  // Its checks are of that line, and of the only texts that were read.
  claim input.read_train.calls.size <= 1 and input.read_stations.calls.size <= 1
  claim before report.text(line, _, _, found) {
    any checks.find(line_text, train_text, stations_text, checked_line) returned checked {
      checked == found
        and checked_line == line
        and input.read_line(line_text) returned line
        and input.read_train(train_text) returned _
        and if stations_text is some(text) {
          options.stations is not none and input.read_stations(text, line) returned _
        } else {
          options.stations is none
        }
    }
  }

  // That report is printed whole, and nothing is printed without a plan.
  claim if succeeds {
    any report.text returned text { io.printed() == text.bytes }
  }

  claim before io.with_stdout(_) { headways.plan returned _ }
  claim never uses Stdout except [io.with_stdout]
  claim never uses Console except [io.with_stdout]

  line = read_file(options.line, input.read_line)
  train = read_file(options.train, input.read_train)
  stations: Parsed<Stations>? = if options.stations is some(file) {
    read_file(file, text => input.read_stations(text, line.value))
  } else {
    none
  }

  found = checks.find(line.text, train.text, stations?.text, line.value)
  margins = Margins { sighting: options.sighting, overlap: options.overlap }
  driving = options.driving(stations?.value)
  plan = headways.plan(line.value, train.value, margins, driving) catch e {
    fail Failure.refused(match e {
      warnings.OutsideTable(problem) => report.outside_table(problem, train.value.braking)
      headways.TooShort(_) => report.too_short
      course.TooFast(problem) => report.too_fast(problem)
    })
  }

  io.with_stdout(print => print(report.text(line.value, plan, driving, found))) catch e {
    fail Failure.write_failed("the output is incomplete: {e.text()}")
  }
}

// Prints the message on standard error, with any control characters escaped, and returns the code.
fn report_error(exit_code: u8, message: Str) -> u8 {
  io.report(exit_code, "headway: {system.unquoted_line(message)}")
}

fn main() -> u8 {
  options = cli.read<Options>("headway", reject_repeats: true) catch e { return cli.report(e) }
  run(options) catch failure {
    return match failure {
      :refused(message) => report_error(1, message)
      :read_failed(message) => report_error(2, message)
      :write_failed(message) => report_error(3, message)
    }
  }

  0
}
