// Reads the line, the train and the stations from their CSV files. README.md describes the layouts.
import csv
import unicode
import ./braking { Table }
import ./line { Block, Line }
import ./stations { Station, Stations }
import ./train { Train }
import ./units { Distance, Dwell, Gradient, Kmh, Length, Metres, Seconds, Speed, number_text }

// `line_number` is none if the mistake is that something is missing from the file.
pub data Mistake { line_number: Size?, message: Text }

// A row's padding is the empty cells at its end. `cells` leaves those out.
type Row { line_number: Size, cells: List<Text>, width_with_padding: Size } where cells.size > 0

fn Row.width_without_padding(self) -> Size { @cells.size }

fn Row.is_filled(self, column: Size) -> Bool {
  @cells.get(column) is some(cell) and not cell.is_blank()
}

fn Row.mistake(self, take message: Text) -> Mistake {
  Mistake { line_number: @line_number, message }
}

// Spreadsheets pad short rows and blank ones with empty cells, so those are left out.
fn read_rows(text: Str) -> List<Row> {
  var reader = csv.reader(text, ','), rows = List<Row>()
  loop {
    has_row = reader.next() catch e {
      fail Mistake { line_number: e.line, message: "{e.kind.message()}" }
    }

    if not has_row { return rows }

    last = reader.row.find_last_where(cell => not cell.is_blank()) else continue
    cells = reader.row[..last + 1].map(cell => Text(unicode.trim(cell)))
    rows.push(Row { line_number: reader.line, cells, width_with_padding: reader.row.size })
  }
}

fn Row.number<D: Decimal>(self, column: Size, what: Str) -> D {
  cell = @cells[column]
  D.read(cell) else fail @mistake("can't read \"{cell}\" as {what} with at most 3 decimal places")
}

fn Row.length(self, column: Size) -> Length {
  Length.of(@number<Metres>(column, "a length"))
    else fail @mistake("a length has to be above 0, and at most a billion metres")
}

// Returns a name as it reads, however its accents and spaces were typed. Unlike unicode.name_key,
// this drops invisible characters and keeps case, since S1a and S1A can be two signals.
fn visible_name(name: Str) -> Text {
  var visible = ""
  for c in name.chars {
    if not unicode.is_default_ignorable(c) { visible.push_char(c) }
  }

  unicode.nfc(unicode.words(visible).join(" "))
}

// Returns the name in the row's first cell, which mustn't read as one that's already taken.
fn Row.new_name(self, what: Str, edit taken: Set<Text>) -> Text {
  typed = @cells[0]
  name = visible_name(typed)
  if name.is_empty() or typed.chars.any(c => c.is_unsafe_to_print()) {
    fail @mistake("a {what} needs a name, with no control characters")
  }

  if taken.has(name) { fail @mistake("{what} {typed} is listed twice") }
  taken.add(name)
  typed
}

fn check_header(rows: [Row], expected: Str) {
  header = rows.first() else fail Mistake { line_number: none, message: "the file is empty" }
  if header.cells != expected.split(',').map(name => Text(name)) {
    fail header.mistake("the first row has to be {expected}")
  }
}

const block_header = "signal,length_m,gradient_permille,speed_kmh"

// Every block fills in those columns. The overlaps' column, if there is one, comes next.
const block_columns = 4
const overlap_column = block_columns

// `needs` is how a message puts the cells that a block may fill in.
table Layout    | header: Text               | needs: Str {
  plain         | block_header               | "4 cells"
  with_overlaps | "{block_header},overlap_m" | "just its first 4 or 5 cells filled in"
}

fn read_layout(rows: [Row]) -> Layout {
  has_more = rows.first() is some(heading) and heading.width_without_padding() > block_columns
  layout: Layout = if has_more { :with_overlaps } else { :plain }
  check_header(rows, layout.header)
  layout
}

fn Row.check_block_shape(self, layout: Layout, heading: Row) {
  // A decimal comma adds a cell, which would otherwise pass for an overlap.
  if layout is :with_overlaps and @width_with_padding != heading.width_with_padding {
    needed = "{heading.width_with_padding} cells, as the heading has"
    hint = "an empty overlap still needs its comma"
    fail @mistake("a block needs {needed}, but this row has {@width_with_padding} ({hint})")
  }

  if not block_columns <= @width_without_padding() <= heading.width_without_padding() {
    fail @mistake("a block needs {layout.needs}: {layout.header}")
  }
}

fn Row.overlap(self) -> Distance? {
  if not @is_filled(overlap_column) { return none }
  Distance.of(@number<Metres>(overlap_column, "an overlap"))
    else fail @mistake("an overlap has to be from 0 to a billion metres")
}

fn Row.add_block(self, edit line: Line, edit names: Set<Text>) {
  signal = @new_name("signal", edit names)
  length = @length(1)
  gradient = @number<Gradient>(2, "a gradient")
  speed = Speed.of(@number<Kmh>(3, "a speed"))
    else fail @mistake("a block's speed has to be above 0, and at most a billion km/h")
  overlap = @overlap()
  line.add(signal, length, gradient, speed, overlap) catch _ {
    fail @mistake("the line is longer than a billion metres")
  }
}

pub fn read_line(text: Str) -> Line {
  // With the overlaps' column, a line is only read from rows that are as wide as the heading.
  claim if succeeds {
    read_rows(text) returns file_rows
      and result.blocks.size == file_rows.size - 1
      and if file_rows[0].cells.size > 4 {
        every row in file_rows { row.width_with_padding == file_rows[0].width_with_padding }
      }
  }

  rows = read_rows(text)
  layout = read_layout(rows)
  heading = rows[0]

  var line = Line.new(), names = Set<Text>()
  for row in rows[1..] {
    row.check_block_shape(layout, heading)
    row.add_block(edit line, edit names)
  }

  if line.blocks.is_empty() {
    fail Mistake { line_number: none, message: "there are no blocks" }
  }

  line
}

fn Row.braking_row(self) -> braking.Row {
  speed = @number<Kmh>(0, "a speed")
  if speed < 0 { fail @mistake("a speed can't be negative") }

  var distances = List<Distance>()
  for column in 1..@cells.size {
    distance = Distance.of(@number<Metres>(column, "a stopping distance"))
      else fail @mistake("a stopping distance has to be from 0 to a billion metres")
    if distance == 0 and speed > 0 { fail @mistake("a moving train can't stop in 0 metres") }
    distances.push(distance)
  }

  braking.Row { speed, distances }
}

pub fn read_train(text: Str) -> Train {
  // Each row after the first two becomes a row of the table, however many there are.
  claim if succeeds {
    read_rows(text) returns file_rows
      and result.braking.rows.size == file_rows.size - 2
      and every index, row in result.braking.rows {
        file_rows[index + 2].braking_row() returns entries and entries == row
      }
  }

  rows = read_rows(text)
  if rows.size < 3 {
    fail Mistake {
      line_number: none,
      message: "expected a row with the train's length, a row of gradients, and a row for each speed",
    }
  }

  (length_row, header) = (rows[0], rows[1])
  if length_row.cells.size != 2 or length_row.cells[0] != "length_m" {
    fail length_row.mistake("the first row has to be length_m and then the train's length")
  }

  length = length_row.length(1)

  if header.cells[0] != "speed_kmh" {
    fail header.mistake("the second row has to be speed_kmh and then the table's gradients")
  }

  var gradients = List<Gradient>()
  for column in 1..header.cells.size {
    gradients.push(header.number<Gradient>(column, "a gradient"))
  }

  var braking_table = Table.new(gradients) catch flaw { fail header.mistake(flaw.message) }
  for row in rows[2..] {
    entries = row.braking_row()
    braking_table.add(entries) catch flaw { fail row.mistake(flaw.message) }
  }

  Train { length, braking: braking_table }
}

const stations_header = "station,signal,distance_m,dwell_s"

fn Row.station_position(self, block: Block) -> Distance {
  distance = @number<Metres>(2, "a distance")
  if distance <= 0 or distance > block.length() {
    metres = number_text(block.length())
    fail @mistake("the distance has to be above 0, and at most the block's length of {metres} m")
  }

  block.start + distance
}

pub fn read_stations(text: Str, line: Line) -> Stations {
  rows = read_rows(text)
  check_header(rows, stations_header)

  var block_indexes = Map<Text, Size>()
  for index, block in line.blocks { block_indexes[visible_name(block.signal)] = index }

  var stations = Stations.new(), names = Set<Text>()
  for row in rows[1..] {
    if row.cells.size != 4 {
      fail row.mistake("a station needs 4 cells: {stations_header}")
    }

    name = row.new_name("station", edit names)
    index = block_indexes.get(visible_name(row.cells[1]))
      else fail row.mistake("the line has no signal \"{row.cells[1]}\"")
    position = row.station_position(line.blocks[index])
    dwell = Dwell.of(row.number<Seconds>(3, "a dwell"))
      else fail row.mistake("a dwell has to be from 0 to 3600 seconds")
    stations.add(Station { name, position, dwell }) catch _ {
      fail row.mistake("each stop has to be further along than the one before")
    }
  }

  stations
}
