// Reads the line and the train from their CSV files. README.md describes the layouts.
import csv
import ./line { Line }
import ./units { Gradient, Kmh, Length, Metres, Speed }

// `line_number` is none if the mistake is that something is missing from the file.
pub data Mistake { line_number: Size?, message: Text }

type Row { line_number: Size, cells: List<Text> } where cells.size > 0

fn Row.mistake(self, take message: Text) -> Mistake {
  Mistake { line_number: @line_number, message }
}

// Spreadsheets pad short rows and blank ones with empty cells, so those are left out.
fn read_rows(text: Str) -> List<Row> {
  var reader = csv.reader(text, ','), rows = List<Row>()
  loop {
    has_row = reader.next() catch e {
      fail Mistake { line_number: e.line, message: "{e.kind.message()}" }
    }

    if not has_row { return rows }

    last = reader.row.find_last_where(cell => not cell.is_blank()) else continue
    cells = reader.row[..last + 1].map(cell => Text(cell.trim()))
    rows.push(Row { line_number: reader.line, cells })
  }
}

fn Row.number<D: Decimal>(self, column: Size, what: Str) -> D {
  cell = @cells[column]
  D.read(cell) else fail @mistake("can't read \"{cell}\" as {what} with at most 3 decimal places")
}

fn Row.length(self, column: Size) -> Length {
  Length.of(@number<Metres>(column, "a length"))
    else fail @mistake("a length has to be above 0, and at most a billion metres")
}

const line_header = "signal,length_m,gradient_permille,speed_kmh"

pub fn read_line(text: Str) -> Line {
  rows = read_rows(text)
  header = rows.first() else fail Mistake { line_number: none, message: "the file is empty" }
  if header.cells != line_header.split(',').map(name => Text(name)) {
    fail header.mistake("the first row has to be {line_header}")
  }

  var line = Line.new(), signals = Set<Text>()
  for row in rows[1..] {
    if row.cells.size != 4 { fail row.mistake("a block needs 4 cells: {line_header}") }

    signal = row.cells[0]
    if signal.is_empty() or signal.chars.any(c => c.is_unsafe_to_print()) {
      fail row.mistake("a signal needs a name, with no control characters")
    }

    if signals.has(signal) { fail row.mistake("signal {signal} is listed twice") }
    signals.add(signal)

    length = row.length(1)
    gradient = row.number<Gradient>(2, "a gradient")
    speed = Speed.of(row.number<Kmh>(3, "a speed"))
      else fail row.mistake("a block's speed has to be above 0, and at most a billion km/h")
    line.add(signal, length, gradient, speed) catch _ {
      fail row.mistake("the line is longer than a billion metres")
    }
  }

  if line.blocks.is_empty() {
    fail Mistake { line_number: none, message: "there are no blocks" }
  }

  line
}
