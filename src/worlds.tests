// Generated input for the whole command. Each quantity is a round number, so that ties are common,
// which may then be moved by a thousandth or by any odd amount.

pub type Offset = Int where -25_000 <= it <= 25_000
pub type Nudge = exact | just_under | just_over | odd(Offset)

// Returns the moved number, in thousandths.
fn Nudge.apply(self, whole: Int) -> Int {
  whole * 1000 + match self {
    :exact => 0
    :just_under => -1
    :just_over => 1
    :odd(offset) => offset
  }
}

pub table Pace | kmh: Int {
  crawl        | 36
  slow         | 48
  medium       | 72
  brisk        | 90
  fast         | 144
}

pub table Slope | permille: Int {
  steep_fall    | -20
  fall          | -5
  level         | 0
  rise          | 5
  steep_rise    | 10
}

pub type Steps = Int where 1 <= it <= 24
pub type FewSteps = Int where 0 <= it <= 6
pub type Milliseconds = Int where 0 <= it <= 12_000

pub data DrawnSpeed { pace: Pace, nudge: Nudge }
pub data DrawnGradient { slope: Slope, nudge: Nudge }
pub data DrawnLength { steps: Steps, nudge: Nudge }
pub data DrawnGap { steps: FewSteps, nudge: Nudge }

const step_metres = 50

fn DrawnSpeed.value(self) -> Int { @nudge.apply(@pace.kmh) }
fn DrawnGradient.value(self) -> Int { @nudge.apply(@slope.permille) }
fn DrawnLength.value(self) -> Int { @nudge.apply(@steps * step_metres) }
fn DrawnGap.value(self) -> Int { max(@nudge.apply(@steps * step_metres), 0) }

pub data DrawnSection { length: DrawnLength, gradient: DrawnGradient, speed: DrawnSpeed }
pub type DrawnSections = List<DrawnSection> where 1 <= it.size <= 12

pub data DrawnWorld {
  sections: DrawnSections,
  train_length: DrawnLength,
  overlap: DrawnGap,
  sighting: Milliseconds,
}

// All of these numbers are in thousandths of the files' units.
pub data Section { length: Int, gradient: Int, speed: Int }
pub data Cell { speed: Int, gradient: Int, distance: Int }

pub data World {
  sections: List<Section>,
  train_length: Int,
  cells: List<Cell>,  // in the order of the file
  overlap: Int,
  sighting: Int,
}

// Speed, gradient and stopping distance.
const usual_cells: List<(Int, Int, Int)> = [
  (36, -20, 100),
  (36, 0, 60),
  (36, 10, 50),
  (72, -20, 400),
  (72, 0, 250),
  (72, 10, 200),
  (144, -20, 1500),
  (144, 0, 1000),
  (144, 10, 850),
]

pub fn DrawnWorld.world(self) -> World {
  World {
    sections: @sections.map(it => Section {
      length: it.length.value(),
      gradient: it.gradient.value().clamp(-20_000, 10_000),
      speed: it.speed.value().clamp(36_000, 144_000),
    }),
    train_length: @train_length.value(),
    cells: usual_cells.map(it => Cell {
      speed: it.0 * 1000,
      gradient: it.1 * 1000,
      distance: it.2 * 1000,
    }),
    overlap: @overlap.value(),
    sighting: @sighting,
  }
}

// Writes a count of thousandths as a decimal, with no more places than it needs.
pub fn decimal(thousandths: Int) -> Text {
  sign = if thousandths < 0 { "-" } else { "" }
  var fraction = (thousandths.abs() % 1000).zero_pad(3)
  while fraction.ends_with("0") { _ = fraction.pop() }
  point = if fraction.is_empty() { "" } else { "." }
  "{sign}{thousandths.abs() / 1000}{point}{fraction}"
}

pub fn World.line_file(self) -> Text {
  var text = "signal,length_m,gradient_permille,speed_kmh\n"
  for index, it in @sections {
    text.add("S{index},{decimal(it.length)},{decimal(it.gradient)},{decimal(it.speed)}\n")
  }

  text
}

pub fn World.train_file(self) -> Text {
  gradients = @cells.filter(it => it.speed == @cells[0].speed).map(it => decimal(it.gradient))
  var text = "length_m,{decimal(@train_length)}\nspeed_kmh,{gradients.join(",")}\n"
  for row in @cells.chunks(gradients.size) {
    text.add("{decimal(row[0].speed)},{row.map(it => decimal(it.distance)).join(",")}\n")
  }

  text
}

pub fn World.options(self) -> Text {
  "--sighting {decimal(@sighting)} --overlap {decimal(@overlap)}"
}
