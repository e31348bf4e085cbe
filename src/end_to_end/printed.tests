// Reads back what a report says. It finds each cell by its column's heading.

pub data Warning {
  from: Int?,  // the number of the signal where it starts, or none for "before the line"
  is_marked: Bool,
  stops_by: Text,
  stopping_distance: Text,
}

pub data SignalRow {
  signal: Text,
  warning: Warning,
  waits_for: Text,
  run: Text,
  headway: Int,
  is_headway_marked: Bool,
}

// Returns the report's row for each signal, or nothing if the line was refused. The signals have to
// be S0, S1 and so on, as a generated line's are.
pub fn signal_rows(report: Str) -> List<SignalRow> {
  lines = report.cut_text("\n\n").0.lines()
  headings = cells_in(lines.first() else return [])
  lines[1..].map(row => signal_row(headings, row))
}

fn signal_row(headings: [Text], row: Str) -> SignalRow {
  cells = cells_in(row)
  var under = Map<Text, Text>()
  for column, heading in headings { under[heading] = cells[column] }

  // The marks come last, and have no heading.
  marks = cells.get(headings.size) else ""
  SignalRow {
    signal: under["Signal"],
    warning: Warning {
      from: warning_start(under["Warning from"]),
      is_marked: under["Warning from"].ends_with("(provisional)"),
      stops_by: under["Stops by"],
      stopping_distance: under["Stopping distance"],
    },
    waits_for: under["Waits for"],
    run: under["Run"],
    headway: under["Headway"].strip_suffix(" s")?.to_int() else panic("it's in seconds"),
    is_headway_marked: marks.ends_with("provisional"),
  }
}

fn cells_in(row: Str) -> List<Text> {
  row.split_text("  ").map(cell => Text(cell.trim())).filter(cell => not cell.is_empty())
}

fn warning_start(cell: Str) -> Int? {
  if cell == "before the line" { none } else { number_after(cell, "S") }
}

// Returns the whole number that comes after a label, such as one in the report's summary.
pub fn number_after(text: Str, label: Str) -> Int {
  rest = text.cut_text(label).1 else panic("the text has that label")
  rest.words().first()?.to_int() else panic("a number follows it")
}

// Returns the report's lines with one space between words, whatever the widths of its columns.
pub fn single_spaced(report: Str) -> List<Text> {
  report.lines().map(row => row.words().list().join(" "))
}
