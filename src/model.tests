// A slow model of the whole command, which shares no code with it. It moves a train along the line
// a step at a time, and tries each headway until the next train sees no warning.

const step_metres = 50

// Each speed takes a whole number of milliseconds for a metre, so the model never rounds.
pub table Pace | kmh: Int {
  crawl        | 36
  slow         | 48
  medium       | 72
  brisk        | 90
  fast         | 144
}

pub table Slope | permille: Int {
  steep_fall    | -20
  fall          | -5
  level         | 0
  rise          | 5
  steep_rise    | 10
}

pub type Steps = Int where 1 <= it <= 24
pub type Overlap = Int where 0 <= it <= 6
pub type Tenths = Int where 0 <= it <= 120
pub data Section { steps: Steps, slope: Slope, pace: Pace }
pub type Sections = List<Section> where 1 <= it.size <= 12
pub data World { sections: Sections, train_steps: Steps, overlap_steps: Overlap, sighting: Tenths }

// Speed, gradient and stopping distance, in the order of a table's cells.
const cells: List<(Int, Int, Int)> = [
  (36, -20, 100),
  (36, 0, 60),
  (36, 10, 50),
  (72, -20, 400),
  (72, 0, 250),
  (72, 10, 200),
  (144, -20, 1500),
  (144, 0, 1000),
  (144, 10, 850),
]

fn World.start(self, signal: Int) -> Int { @sections[..signal].sum(section => section.steps) }

fn World.section_at(self, step: Int) -> Section {
  for index, section in @sections {
    if step < @start(index + 1) { return section }
  }

  @sections[@sections.size - 1]
}

// Returns the section at each step of track that the train touches as its head runs between two
// points.
fn World.touched(self, from: Int, to: Int) -> List<Section> {
  List.filled_by(to - from + @train_steps, i => @section_at(from - @train_steps + i))
}

// Returns the mildest cell of the table for conditions no better than any that are met.
fn World.cell(self, from: Int, to: Int) -> (Int, Int, Int) {
  met = @touched(@start(from), @start(to))
  cells
      .filter(cell => met.all(it => it.pace.kmh <= cell.0 and it.slope.permille >= cell.1))
      .min_by(cell => (cell.2, cell.0, -cell.1))
    else panic("the table covers every section")
}

// Returns the nearest signal from which a train stops at or before `signal`, and where it stops.
fn World.warning(self, signal: Int) -> (Int, Int)? {
  for from in reverse 0..signal {
    for to in from + 1..=signal {
      room = (@start(to) - @start(from)) * step_metres
      if @cell(from, to).2 <= room { return (from, to) }
    }
  }

  none
}

// Returns when the head reaches each step, in milliseconds.
fn World.timetable(self) -> List<Int> {
  var times: List<Int> = [0]
  for head in 0..@start(@sections.size) + @overlap_steps + @train_steps {
    kmh = @touched(head, head + 1).map(it => it.pace.kmh).min() else panic("it's on the track")
    times.push(times[head] + step_metres * 3600 / kmh)
  }

  times
}

// Returns the report's table and summary, with one space between words, or none for a refusal.
pub fn World.expected_lines(self) -> List<Text>? {
  count = @sections.size
  warnings = List.filled_by(count, signal => @warning(signal))
  if warnings.all(warning => warning is none) { return none }

  times = @timetable()
  freed_at = List.filled_by(count, block => @start(block + 1) + @overlap_steps + @train_steps)
  var headways = List<Int>(), last_blocks = List<Int>()
  for signal in 0..count {
    var watched = List<Int>(), seconds = 0
    for block in signal..count {
      if (warnings[block]?.0 else 0) <= signal { watched.push(block) }
    }

    sighted = times[@start(signal)] - @sighting * 100
    while watched.any(block => times[freed_at[block]] > sighted + seconds * 1000) { seconds += 1 }
    headways.push(seconds)
    last_blocks.push(watched[watched.size - 1])
  }

  longest = headways.max() else panic("there's a block")
  is_provisional = last_blocks.map(block => freed_at[block] > @start(count))
  var lines = List<Text>()
  for signal, block in last_blocks {
    warning = if warnings[signal] is some((from, to)) {
      (kmh, permille, metres) = @cell(from, to)
      "S{from} S{to} {metres} m ({kmh} km/h, {permille}‰)"
    } else {
      "before the line - -"
    }

    run = (freed_at[block] - @start(signal)) * step_metres
    notes = match (headways[signal] == longest, is_provisional[signal]) {
      (true, true) => " longest, provisional"
      (true, false) => " longest"
      (false, true) => " provisional"
      (false, false) => ""
    }

    lines.push("S{signal} {warning} S{block} {run} m {headways[signal]} s{notes}")
  }

  limiting = headways.find(longest) else panic("it's one of them")
  caveat = if is_provisional[limiting] { " (provisional)" } else { "" }
  lines + [
    "",
    "Line headway: {longest} s{caveat}",
    "Trains an hour: {3600 / longest}{caveat}",
    "Limiting block: S{last_blocks[limiting]}, which holds signal S{limiting}",
  ]
}

pub fn World.line_file(self) -> Text {
  var text = "signal,length_m,gradient_permille,speed_kmh\n"
  for index, it in @sections {
    text.add("S{index},{it.steps * step_metres},{it.slope.permille},{it.pace.kmh}\n")
  }

  text
}

pub fn World.train_file(self) -> Text {
  var text = "length_m,{@train_steps * step_metres}\nspeed_kmh,-20,0,10\n"
  for row in cells.chunks(3) { text.add("{row[0].0},{row[0].2},{row[1].2},{row[2].2}\n") }
  text
}

pub fn World.options(self) -> Text {
  "--sighting {@sighting / 10}.{@sighting % 10} --overlap {@overlap_steps * step_metres}"
}
