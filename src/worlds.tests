// Generated input for the whole command. Each quantity is a round number, so that ties are common,
// which may then be moved by a thousandth or by any odd amount.
import random { Rng }

pub type Offset = Int where -25_000 <= it <= 25_000
pub type Nudge = exact | just_under | just_over | odd(Offset)

// Returns the moved number, in thousandths.
fn Nudge.apply(self, whole: Int) -> Int {
  whole * 1000 + match self {
    :exact => 0
    :just_under => -1
    :just_over => 1
    :odd(offset) => offset
  }
}

pub table Pace | kmh: Int {
  crawl        | 36
  slow         | 48
  medium       | 72
  brisk        | 90
  fast         | 144
}

pub table Slope | permille: Int {
  steep_fall    | -20
  fall          | -5
  level         | 0
  rise          | 5
  steep_rise    | 10
}

pub type Steps = Int where 1 <= it <= 24
pub type FewSteps = Int where 0 <= it <= 6
pub type Milliseconds = Int where 0 <= it <= 12_000

pub data DrawnSpeed { pace: Pace, nudge: Nudge }
pub data DrawnGradient { slope: Slope, nudge: Nudge }
pub data DrawnLength { steps: Steps, nudge: Nudge }
pub data DrawnGap { steps: FewSteps, nudge: Nudge }

const step_metres = 50

fn DrawnSpeed.value(self) -> Int { @nudge.apply(@pace.kmh) }
fn DrawnGradient.value(self) -> Int { @nudge.apply(@slope.permille) }
fn DrawnLength.value(self) -> Int { @nudge.apply(@steps * step_metres) }
fn DrawnGap.value(self) -> Int { max(@nudge.apply(@steps * step_metres), 0) }

pub data DrawnSection { length: DrawnLength, gradient: DrawnGradient, speed: DrawnSpeed }
pub type DrawnSections = List<DrawnSection> where 1 <= it.size <= 12

// A drawn table would seldom cover the line by chance, so its rows or columns are usually added to.
pub type Cover = generous | just_enough | one_beyond_each_end | as_drawn

pub type DrawnSpeeds = List<DrawnSpeed> where 1 <= it.size <= 4
pub type DrawnGradients = List<DrawnGradient> where 1 <= it.size <= 4
pub type DrawnGaps = List<DrawnGap> where 1 <= it.size <= 8

pub data DrawnTable {
  speeds: DrawnSpeeds,
  speed_cover: Cover,
  gradients: DrawnGradients,
  gradient_cover: Cover,
  gaps: DrawnGaps,  // used in turn, for how much longer a cell is than its milder neighbours
}

// A long overlap often reaches past the next block and its overlap.
pub type DrawnOverlap = empty | short(DrawnGap) | long(DrawnLength)

fn DrawnOverlap.value(self) -> Int? {
  match self {
    :empty => none
    :short(gap) => gap.value()
    :long(length) => length.value()
  }
}

// What comes after the last cell of a file.
pub table Ending | text: Str | is_line_break: Bool {
  line_feed      | "\n"      | true
  crlf           | "\r\n"    | true
  blank_row      | "\n,,\n"  | true
  nothing        | ""        | false
  space          | "\n "     | false
  commas         | "\n,,"    | false
}

pub data Endings {
  line: Ending = :line_feed,
  train: Ending = :line_feed,
  stations: Ending = :line_feed,
}

pub data DrawnWorld {
  sections: DrawnSections,
  braking: DrawnTable?,  // none for the usual table
  train_length: DrawnLength,
  overlap: DrawnGap,
  signal_overlaps: List<DrawnOverlap>,  // for as many signals as it lasts
  sighting: Milliseconds,
  endings: Endings,
}

// All of these numbers are in thousandths of the files' units.
pub data Section { length: Int, gradient: Int, speed: Int, overlap: Int? = none }
pub data Cell { speed: Int, gradient: Int, distance: Int }

pub data Call { name: Text, section: Int, distance: Int, dwell: Int }
pub data Driven { acceleration: Int, deceleration: Int, calls: List<Call>? }

pub data World {
  sections: List<Section>,
  train_length: Int,
  cells: List<Cell>,  // in the order of the file
  overlap: Int,
  sighting: Int,
  driven: Driven? = none,
  endings: Endings = Endings {},
}

pub fn World.start(self, section: Int) -> Int { @sections[..section].sum(it => it.length) }

pub fn World.position(self, call: Call) -> Int { @start(call.section) + call.distance }

// Speed, gradient and stopping distance.
const usual_cells: List<(Int, Int, Int)> = [
  (36, -20, 100),
  (36, 0, 60),
  (36, 10, 50),
  (72, -20, 400),
  (72, 0, 250),
  (72, 10, 200),
  (144, -20, 1500),
  (144, 0, 1000),
  (144, 10, 850),
]

// Returns a table's speeds or gradients in order, given those of the line's sections.
fn Cover.axis(self, take drawn: List<Int>, used: [Int], widest: (Int, Int)) -> List<Int> {
  lowest = used.min() else panic("there's a section")
  highest = used.max() else panic("there's a section")
  var axis = drawn
  match self {
    :generous => axis.extend([widest.0, widest.1])
    :just_enough => axis.extend([lowest, highest])
    :one_beyond_each_end => axis.extend([lowest - 1, highest + 1])
    :as_drawn => {}
  }

  axis.sort()
  axis.dedup()
  axis
}

fn DrawnTable.cells(self, sections: [Section]) -> List<Cell> {
  speeds =
    @speed_cover.axis(@speeds.map(it => it.value()), sections.map(it => it.speed), (0, 200_000))
  gradients = @gradient_cover.axis(
    @gradients.map(it => it.value()),
    sections.map(it => it.gradient),
    (-50_000, 50_000),
  )

  var cells = List<Cell>()
  for speed in speeds {
    for gradient in reverse gradients {
      milder = cells.filter(it => it.gradient >= gradient).map(it => it.distance).max() else 0
      gap = @gaps[cells.size % @gaps.size].value()
      cells.push(Cell {
        speed,
        gradient,
        distance: if speed == 0 { 0 } else { max(milder + gap, 1) },
      })
    }
  }

  cells.sorted_by(it => (it.speed, it.gradient))
}

fn DrawnWorld.world(self) -> World {
  var sections = @sections.map(it => Section {
    length: it.length.value(),
    gradient: it.gradient.value(),
    speed: it.speed.value(),
  })

  for index, drawn in @signal_overlaps.first_items(sections.size) {
    sections[index].overlap = drawn.value()
  }

  var cells =
    usual_cells.map(it => Cell { speed: it.0 * 1000, gradient: it.1 * 1000, distance: it.2 * 1000 })

  if @braking is some(drawn) {
    cells = drawn.cells(sections)
  } else {
    for edit section in sections {
      section.gradient = section.gradient.clamp(-20_000, 10_000)
      section.speed = section.speed.clamp(36_000, 144_000)
    }
  }

  World {
    sections,
    train_length: @train_length.value(),
    cells,
    overlap: @overlap.value(),
    sighting: @sighting,
    endings: @endings,
  }
}

// Stet's own draws lean toward short lists and repeated values, and almost never make a large
// table. A seed gives a world whose every part is drawn evenly.
pub type AnyWorld = drawn(DrawnWorld) | seeded(u64)

pub fn AnyWorld.world(self) -> World {
  match self {
    :drawn(drawn) => drawn.world()
    :seeded(seed) => even_world(seed).world()
  }
}

fn even_world(seed: u64) -> DrawnWorld {
  var rng = random.new(seed)
  section_count = 1 + rng.below(12)
  speed_count = 1 + rng.below(4)
  gradient_count = 1 + rng.below(4)
  sections = List.filled_by(section_count, _ => DrawnSection {
    length: even_length(edit rng),
    gradient: even_gradient(edit rng),
    speed: even_speed(edit rng),
  })

  braking = DrawnTable {
    speeds: List.filled_by(speed_count, _ => even_speed(edit rng)),
    speed_cover: Cover.all[rng.below(Cover.all.size)],
    gradients: List.filled_by(gradient_count, _ => even_gradient(edit rng)),
    gradient_cover: Cover.all[rng.below(Cover.all.size)],
    gaps: List.filled_by(8, _ => even_gap(edit rng)),
  }

  train_length = even_length(edit rng)
  overlap = even_gap(edit rng)
  sighting = rng.below(12_001)
  overlap_count = if rng.below(3) == 0 { 0 } else { section_count }
  signal_overlaps = List.filled_by(overlap_count, _ => even_overlap(edit rng))
  endings = Endings {
    line: even_ending(edit rng),
    train: even_ending(edit rng),
    stations: even_ending(edit rng),
  }

  DrawnWorld { sections, braking, train_length, overlap, signal_overlaps, sighting, endings }
}

fn even_ending(edit rng: Rng) -> Ending { Ending.all[rng.below(Ending.all.size)] }

fn even_overlap(edit rng: Rng) -> DrawnOverlap {
  match rng.below(3) {
    0 => :empty
    1 => :short(even_gap(edit rng))
    else => :long(even_length(edit rng))
  }
}

fn even_nudge(edit rng: Rng) -> Nudge {
  match rng.below(4) {
    0 => :exact
    1 => :just_under
    2 => :just_over
    else => :odd(rng.below(50_001) - 25_000)
  }
}

fn even_speed(edit rng: Rng) -> DrawnSpeed {
  DrawnSpeed { pace: Pace.all[rng.below(Pace.all.size)], nudge: even_nudge(edit rng) }
}

fn even_gradient(edit rng: Rng) -> DrawnGradient {
  DrawnGradient { slope: Slope.all[rng.below(Slope.all.size)], nudge: even_nudge(edit rng) }
}

fn even_length(edit rng: Rng) -> DrawnLength {
  DrawnLength { steps: 1 + rng.below(24), nudge: even_nudge(edit rng) }
}

fn even_gap(edit rng: Rng) -> DrawnGap {
  DrawnGap { steps: rng.below(7), nudge: even_nudge(edit rng) }
}

const round_rates: List<Int> = [10, 400, 500, 1000, 2000, 5000]

fn even_rate(edit rng: Rng) -> Int {
  if rng.below(2) == 0 { round_rates[rng.below(round_rates.size)] } else { 10 + rng.below(4991) }
}

// Calls are often at a signal or at the end of a run, or a millimetre from those or each other.
fn World.even_distances(self, section: Section, edit rng: Rng) -> List<Int> {
  var distances = List<Int>()
  for _ in 0..max(rng.below(6) - 2, 0) {
    near = match rng.below(5) {
      0 => 0
      1 => section.length
      2 => (section.overlap else @overlap) + @train_length
      3 => distances.last() else @train_length
      else => rng.below(section.length)
    }

    distances.push(near + rng.below(3) - 1)
  }

  distances.retain(distance => 0 < distance <= section.length)
  distances.sort()
  distances.dedup()
  distances
}

// Returns the world with rates, and usually with a stations' file.
pub fn World.with_driving(self, seed: u64) -> World {
  var rng = random.new(seed), calls = List<Call>()
  for index, section in @sections {
    for distance in @even_distances(section, edit rng) {
      dwell = [0, 30_000, 3_600_000, rng.below(90_000)][rng.below(4)]
      calls.push(Call { name: "P{calls.size}", section: index, distance, dwell })
    }
  }

  driven = Driven {
    acceleration: even_rate(edit rng),
    deceleration: even_rate(edit rng),
    calls: if rng.below(4) == 0 { none } else { calls },
  }

  World { ..self, driven }
}

// Returns the world with only some of its sections, and the calls that are in those.
pub fn World.cut(self, first: Int, end: Int) -> World {
  var part = World { ..self, sections: @sections[first..end] }
  if edit part.driven is some(driven) and edit driven.calls is some(calls) {
    calls.retain(call => first <= call.section < end)
    for edit call in calls { call.section -= first }
  }

  part
}

// Returns the world with the same overlap at every signal, or with none of their own.
pub fn World.with_overlaps(self, overlap: Int?) -> World {
  World { ..self, sections: @sections.map(it => Section { ..it, overlap }) }
}

// A section's length is cut to a few metres, on either side of the least that gets no check.
pub type FewMillimetres = Int where 1 <= it <= 20_000
pub type Shrunk = just_under_ten | ten | just_over_ten | odd(FewMillimetres)

pub fn World.with_shrunk(self, picks: [(u8, Shrunk)]) -> World {
  var sections = @sections
  for (pick, shrunk) in picks {
    sections[Int(pick) % @sections.size].length = match shrunk {
      :just_under_ten => 9_999
      :ten => 10_000
      :just_over_ten => 10_001
      :odd(length) => length
    }
  }

  World { ..self, sections }
}

// Writes a count of thousandths as a decimal, with no more places than it needs.
pub fn decimal(thousandths: Int) -> Text {
  sign = if thousandths < 0 { "-" } else { "" }
  var fraction = (thousandths.abs() % 1000).zero_pad(3)
  while fraction.ends_with("0") { _ = fraction.pop() }
  point = if fraction.is_empty() { "" } else { "." }
  "{sign}{thousandths.abs() / 1000}{point}{fraction}"
}

fn Ending.apply(self, file: Str) -> Text { "{file.trim_suffix("\n")}{@text}" }

pub fn World.line_file(self) -> Text {
  has_overlaps = @sections.any(it => it.overlap is not none)
  heading = if has_overlaps { ",overlap_m" } else { "" }
  var text = "signal,length_m,gradient_permille,speed_kmh{heading}\n"
  for index, it in @sections {
    text.add("S{index},{decimal(it.length)},{decimal(it.gradient)},{decimal(it.speed)}")
    if has_overlaps { text.add(",{it.overlap.map(decimal) else ""}") }
    text.add("\n")
  }

  @endings.line.apply(text)
}

pub fn World.train_file(self) -> Text {
  gradients = @cells.filter(it => it.speed == @cells[0].speed).map(it => decimal(it.gradient))
  var text = "length_m,{decimal(@train_length)}\nspeed_kmh,{gradients.join(",")}\n"
  for row in @cells.chunks(gradients.size) {
    text.add("{decimal(row[0].speed)},{row.map(it => decimal(it.distance)).join(",")}\n")
  }

  @endings.train.apply(text)
}

pub fn World.stations_file(self) -> Text {
  var text = "station,signal,distance_m,dwell_s\n"
  for it in @driven?.calls else [] {
    text.add("{it.name},S{it.section},{decimal(it.distance)},{decimal(it.dwell)}\n")
  }

  @endings.stations.apply(text)
}

pub fn World.options(self) -> Text {
  var text = "--sighting {decimal(@sighting)} --overlap {decimal(@overlap)}"
  if @driven is some(driven) {
    text.add(" --acceleration {decimal(driven.acceleration)}")
    text.add(" --deceleration {decimal(driven.deceleration)}")
    if driven.calls is not none { text.add(" --stations stations.csv") }
  }

  text
}
