import random { Rng }
import ./samples { sample_train }
import ./worlds { AnyWorld }

const header = "signal,length_m,gradient_permille,speed_kmh\n"
const overlap_header = "signal,length_m,gradient_permille,speed_kmh,overlap_m\n"

// Returns the line number and the message with which a file is refused.
fn refusal(read_file: fn() fails Mistake) -> Text {
  read_file() catch e { return "{e.line_number else 0}: {e.message}" }
  "accepted"
}

fn line_refusal(text: Str) -> Text {
  refusal(() => { _ = read_line(text) })
}

test "a line is read exactly" {
  expect read_line("{header}A,1000.125,-2.5,80\nB 2,500,+3,120.7\n").blocks == [
    Block { signal: "A", start: 0, end: 1000.125, gradient: -2.5, speed: 80 },
    Block { signal: "B 2", start: 1000.125, end: 1500.125, gradient: 3, speed: 120.7 },
  ]
}

// The longest of these lines is within the limit on the whole.
type AnyLength = Length where it <= 1_000_000
data AnyBlock { length: AnyLength, gradient: Gradient, speed: Speed, overlap: Distance? }
type AnyBlocks = List<AnyBlock> where 1 <= it.size <= 1000

test "any blocks are read back as they were written" (blocks: AnyBlocks) {
  has_overlaps = blocks.any(it => it.overlap is not none)
  var text = Text(if has_overlaps { overlap_header } else { header })
  for index, it in blocks {
    overlap = if it.overlap is some(own) { ",{own}" } else if has_overlaps { "," } else { "" }
    text.add("S{index},{it.length},{it.gradient},{it.speed}{overlap}\n")
  }

  expect blocks == read_line(text).blocks.map(it => AnyBlock {
    length: it.end - it.start,
    gradient: it.gradient,
    speed: it.speed,
    overlap: it.signal_overlap,
  })
}

test "a spreadsheet's marks and padding are accepted" {
  text = "\u{feff}signal, length_m, gradient_permille, speed_kmh,\r\n,,,,\r\n\r\n\"A,1\", 10 ,0,80,"
  expect read_line(text).blocks
    == [Block { signal: "A,1", start: 0, end: 10, gradient: 0, speed: 80 }]
}

test "a space of any kind around a cell is ignored" {
  space = each("\u{a0}", "\u{202f}", "\u{3000}")  // no-break, narrow no-break and full-width
  expect line_refusal("{header}A,1000,0,80\nA{space},1000,0,80") == "3: signal A is listed twice"
  expect line_refusal("{header}{space},1000,0,80")
    == "2: a signal needs a name, with no control characters"
  expect read_line("{header}{space}A,{space}10{space},0,80").blocks
    == [Block { signal: "A", start: 0, end: 10, gradient: 0, speed: 80 }]
  expect read_train("length_m{space},200\nspeed_kmh,0\n80,500{space}")
    == read_train("length_m,200\nspeed_kmh,0\n80,500")
}

test "a line file needs its header and a block" {
  expect line_refusal("") == "0: the file is empty"
  expect line_refusal(header) == "0: there are no blocks"
  expect line_refusal("signal,length_m,speed_kmh,gradient_permille\nA,1000,80,0")
    == "1: the first row has to be signal,length_m,gradient_permille,speed_kmh"
}

test "a block that can't be read is refused, with its line number" {
  cells = "2: a block needs 4 cells: signal,length_m,gradient_permille,speed_kmh"
  expect line_refusal("{header}A,1000,0") == cells
  expect line_refusal("{header}A,1,000,0,80") == cells
  expect line_refusal("{header}A,1000,,80")
    == `2: can't read "" as a gradient with at most 3 decimal places`
  expect line_refusal("{header}\nA,1000.0001,0,80")
    == `3: can't read "1000.0001" as a length with at most 3 decimal places`
  expect line_refusal("{header}\"A,1000,0,80") == "2: a quote isn't closed"
}

test "a signal needs a printable name of its own" {
  expect line_refusal("{header}{each("", "A\u{1b}B")},1000,0,80")
    == "2: a signal needs a name, with no control characters"
  expect line_refusal("{header}A,1000,0,80\nA,1000,0,80") == "3: signal A is listed twice"
}

test "a name that's only typed differently is a repeat" {
  again = each("Zu\u{308}rich 1", "Zürich\u{a0}1", "Zürich 1\u{200b}", "\u{feff}Zürich 1")
  expect line_refusal("{header}Zürich 1,1000,0,80\n{again},1000,0,80")
    == "3: signal {again} is listed twice"
}

test "a name that can't be seen is refused" {
  expect line_refusal("{header}{each("\u{200b}", "\u{ad}")},1000,0,80")
    == "2: a signal needs a name, with no control characters"
}

// Each letter looks unlike the others, and some can be stored in two ways.
table Letter | usual: Str | other: Str {
  capital_u  | "U"        | "U"
  small_u    | "u"        | "u"
  u_umlaut   | "ü"        | "u\u{308}"
  a_ring     | "Å"        | "\u{212b}"
  hangul     | "한"       | "\u{1112}\u{1161}\u{11ab}"
  two        | "2"        | "2"
  squared    | "²"        | "²"
}

type Word = List<Letter> where 1 <= it.size <= 3
type Name = List<Word> where it.size <= 3

const spaces: List<Text> = [" ", "  ", "\u{a0}", "\u{202f}", "\u{3000}", " \u{200b} "]
const unseen: List<Text> = ["", "", "", "\u{ad}", "\u{200b}", "\u{200d}", "\u{2060}", "\u{feff}"]

// Returns one of the many texts that read as that name.
fn typed(name: Name, edit rng: Rng) -> Text {
  var text = unseen[rng.below(unseen.size)]
  for index, word in name {
    if index > 0 { text.add(spaces[rng.below(spaces.size)]) }
    for letter in word {
      text.add(if rng.below(2) == 0 { letter.usual } else { letter.other })
      text.add(unseen[rng.below(unseen.size)])
    }
  }

  text
}

test "names are kept as typed, unless one reads as nothing or as another" (
  name: Name,
  other: Name,
  seed: u64,
) {
  var rng = random.new(seed)
  for next in [name, other] {
    first = typed(name, edit rng)
    second = typed(next, edit rng)
    text = "{header}{first},1000,0,80\nbetween,1000,0,80\n{second},1000,0,80"
    if name.is_empty() {
      expect line_refusal(text) == "2: a signal needs a name, with no control characters"
    } else if next.is_empty() {
      expect line_refusal(text) == "4: a signal needs a name, with no control characters"
    } else if next == name {
      expect line_refusal(text) == "4: signal {second} is listed twice"
    } else {
      expect read_line(text).blocks.map(it => it.signal) == [first, "between", second]
    }
  }
}

test "a block's numbers have to be in range" {
  bad = each("0", "-1", "1000000000.001")
  expect line_refusal("{header}A,{bad},0,80")
    == "2: a length has to be above 0, and at most a billion metres"
  expect line_refusal("{header}A,1000,0,{bad}")
    == "2: a block's speed has to be above 0, and at most a billion km/h"
  expect line_refusal("{header}A,1e9,0,80\nB,1,0,80")
    == "3: the line is longer than a billion metres"
}

test "an overlap is read exactly, and may be empty" {
  rows = "A,1,0,80,45.125\nB,1,0,80,\nC,1,0,80,\"\"\nD,1,0,80,0\nE,1,0,80, \u{a0}\nF,1,0,80, 1e9 "
  expect read_line("{overlap_header}{rows}").blocks.map(block => block.signal_overlap)
    == [45.125, none, none, 0, none, 1_000_000_000]
}

test "an overlap has to be exact and in range, even the first signal's" {
  (before, line_number) = each(("", 2), ("A,1000,0,80,\n", 3))
  for bad in ["-0.001", "1000000000.001"] {
    expect line_refusal("{overlap_header}{before}B,1000,0,80,{bad}")
      == "{line_number}: an overlap has to be from 0 to a billion metres"
  }

  for bad in ["45.0001", "1e-4", "45 m", "-"] {
    expect line_refusal("{overlap_header}{before}B,1000,0,80,{bad}")
      == "{line_number}: can't read \"{bad}\" as an overlap with at most 3 decimal places"
  }
}

test "a fifth column has to be headed overlap_m, and there's no sixth" {
  (four, five) = (header.trim(), overlap_header.trim())
  expect line_refusal("{four},{each("overlap_yd", "Overlap_m", ",overlap_m", "overlap_m,note")}")
    == "1: the first row has to be {five}"
  expect line_refusal("{four}{each("", ",")}\nA,1000,0,80,45") == "2: a block needs 4 cells: {four}"
  expect line_refusal("{five},\n{each("A,1000,0,,,", "A,1000,0,80,45,1", "A,1000,0,80,,45")}")
    == "2: a block needs just its first 4 or 5 cells filled in: {five}"
}

test "with overlaps, empty cells at the end of a row count, but a quoted comma doesn't" {
  (row, count) = each(
    ("A,1000,0", 3),
    ("A,1000,0,80", 4),
    ("\"A,1\",1000,0,80", 4),
    ("A,1000,0,80,45,1", 6),
    ("A,1000,0,80,,45", 6),
    ("A,1000,0,80,0,,", 7),
  )

  expect line_refusal("{overlap_header}{row}")
    == "2: a block needs 5 cells, as the heading has, but this row has {count}"
      + " (an empty overlap still needs its comma)"
}

test "without overlaps, the heading and each row may have any number of empty cells at the end" {
  expect read_line("{header.trim()}{each("", ",", ",,")}\nA,1,0,80{each("", ",", ",,,")}")
    == read_line("{header}A,1,0,80")
}

type Padding = Int where 0 <= it <= 3
type CellCount = Int where 1 <= it <= 9

// A row is blank, or has as many cells as the heading, or has any number of them.
type AnyRow = blank(CellCount) | regular(Distance?) | any_width(Distance?, CellCount)
type AnyRows = List<AnyRow> where it.size <= 8

test "with overlaps, blocks are read just if each row has as many cells as the heading" (
  padding: Padding,
  rows: AnyRows,
  has_crlf: Bool,
) {
  (width, end) = (5 + padding, if has_crlf { "\r\n" } else { "\n" })
  var text = "{overlap_header.trim()}{",".repeat(padding)}{end}"
  var overlaps = List<Distance?>(), mistakes = List<Text>()
  for index, row in rows {
    (overlap, count) = match row {
      :blank(blanks) => {
        text.add("{",".repeat(blanks - 1)}{end}")
        continue
      }
      :regular(own) => (own, width)
      :any_width(own, drawn) => (own, Int(drawn))
    }

    var cells: List<Text> = ["S{index}", "1000", "0", "80", overlap.map(it => "{it}") else ""]
    cells.grow_to(9, "")
    text.add("{cells[..count].join(",")}{end}")
    overlaps.push(overlap)
    if count != width {
      mistakes.push(
        "{index + 2}: a block needs {width} cells, as the heading has, but this row has {count}"
      )
    }
  }

  if mistakes.first() is some(first) {
    expect line_refusal(text) == "{first} (an empty overlap still needs its comma)"
  } else if overlaps.is_empty() {
    expect line_refusal(text) == "0: there are no blocks"
  } else {
    expect read_line(text).blocks.map(block => block.signal_overlap) == overlaps
  }
}

const train_top = "length_m,200\nspeed_kmh,-10,0\n"

fn train_refusal(text: Str) -> Text {
  refusal(() => { _ = read_train(text) })
}

test "a train is read exactly" {
  text = """
    length_m,200,,,
    speed_kmh, -20, -10, 0, 10
    36, 200, 150, 120, 100
    72, 800, 600, 500, 400
    144, 3000, 2400, 2000, 1700
    """
  expect read_train(text) == sample_train()
}

test "every cell of a large table is read" {
  gradients = List.filled_by(41, column => column * 5 - 100)
  var text = "length_m,750.125\nspeed_kmh,{gradients.map(it => "{it}.001").join(",")}\n"
  for speed in 1..=400 {
    text.add("{speed}.999,{gradients.map(it => "{speed * 30 + 100 - it}.501").join(",")}\n")
  }

  train = read_train(text)
  expect train.length == 750.125
  expect train.braking.gradients.map(it => "{it}") == gradients.map(it => "{it}.001")
  expect train.braking.rows.size == 400
  for index, row in train.braking.rows {
    expect row.speed.units == (index + 1) * 1000 + 999
    expect row.distances.map(it => it.units)
      == gradients.map(it => ((index + 1) * 30 + 100 - it) * 1000 + 501)
  }
}

test "a train file needs its length, its gradients and a speed" {
  expect train_refusal(each("", train_top))
    == "0: expected a row with the train's length, a row of gradients, and a row for each speed"
  expect train_refusal("{each("length_ft,200", "length_m", "length_m,1,200")}\nspeed_kmh,0\n80,500")
    == "1: the first row has to be length_m and then the train's length"
  expect train_refusal("length_m,0\nspeed_kmh,0\n80,500")
    == "1: a length has to be above 0, and at most a billion metres"
  expect train_refusal("length_m,200\nspeed_mph,0\n80,500")
    == "2: the second row has to be speed_kmh and then the table's gradients"
  expect train_refusal("length_m,200\nspeed_kmh\n80") == "2: the braking table has no gradients"
}

test "no number is rounded as it's read" {
  fine = each("10.0001", "10.0009", "1e-4")
  cannot_read = "can't read \"{fine}\" as"
  places = "with at most 3 decimal places"
  expect line_refusal("{header}A,{fine},0,80") == "2: {cannot_read} a length {places}"
  expect line_refusal("{header}A,1000,{fine},80") == "2: {cannot_read} a gradient {places}"
  expect line_refusal("{header}A,1000,0,{fine}") == "2: {cannot_read} a speed {places}"
  expect train_refusal("length_m,{fine}\nspeed_kmh,0\n80,500")
    == "1: {cannot_read} a length {places}"
  expect train_refusal("length_m,200\nspeed_kmh,{fine}\n80,500")
    == "2: {cannot_read} a gradient {places}"
  expect train_refusal("{train_top}{fine},600,500") == "3: {cannot_read} a speed {places}"
  expect train_refusal("{train_top}80,600,{fine}")
    == "3: {cannot_read} a stopping distance {places}"
}

test "a table can't have gaps" {
  expect train_refusal("{train_top}80,600,")
    == "3: there has to be one stopping distance for each gradient"
  expect train_refusal("{train_top}80,,500")
    == `3: can't read "" as a stopping distance with at most 3 decimal places`
}

test "only a standing train stops in no distance" {
  expect train_refusal("{train_top}0,0,0\n80,600,500") == "accepted"
  expect train_refusal("{train_top}80,600,0") == "3: a moving train can't stop in 0 metres"
  expect train_refusal("{train_top}80,600,-1")
    == "3: a stopping distance has to be from 0 to a billion metres"
  expect train_refusal("{train_top}-1,600,500") == "3: a speed can't be negative"
}

test "a table that contradicts itself is refused at the row that does" {
  expect train_refusal("{train_top}40,200,150\n80,500,600")
    == "4: a stopping distance gets shorter downhill (downhill gradients are negative)"
}

const stations_top = "station,signal,distance_m,dwell_s\n"

fn stations_in(text: Str) -> List<Station> {
  read_stations(text, read_line("{header}A,1000,0,80\nZürich 1,500.5,0,80")).all
}

fn stations_refusal(text: Str) -> Text {
  refusal(() => { _ = stations_in(text) })
}

test "stations are read exactly, and a block may have several" {
  rows = "Ashby,A,0.001,0\nA, A ,1000,3600,,\n\n\"Mill, East\",Zürich 1,500.5,20.125"
  expect stations_in("{stations_top}{rows}") == [
    Station { name: "Ashby", position: 0.001, dwell: 0 },
    Station { name: "A", position: 1000, dwell: 3600 },
    Station { name: "Mill, East", position: 1500.5, dwell: 20.125 },
  ]
}

test "a stations' file needs only its header" {
  expect stations_in(stations_top) == []
  expect stations_refusal("") == "0: the file is empty"
  expect stations_refusal("station,signal,dwell_s,distance_m")
    == "1: the first row has to be station,signal,distance_m,dwell_s"
}

test "a station's signal is found by how its name reads" {
  expect stations_in("{stations_top}Ashby,Zu\u{308}rich\u{a0}1\u{200b},1,0")[0].position == 1001
  unknown = each("a", "B", "")
  expect stations_refusal("{stations_top}Ashby,{unknown},1,0")
    == "2: the line has no signal \"{unknown}\""
}

test "a station needs a printable name of its own" {
  expect stations_refusal("{stations_top}{each("", "A\u{1b}B", "\u{200b}")},A,1,0")
    == "2: a station needs a name, with no control characters"
  again = each("Zürich", "Zu\u{308}rich")
  expect stations_refusal("{stations_top}Zürich,A,1,0\n{again},A,2,0")
    == "3: station {again} is listed twice"
}

test "a station's numbers have to be there, exact and in range" {
  expect stations_refusal("{stations_top}Ashby,A,{each("1,", "1,000,45")}")
    == "2: a station needs 4 cells: station,signal,distance_m,dwell_s"
  expect stations_refusal("{stations_top}Ashby,Zürich 1,{each("0", "-1", "500.501", "9e15")},45")
    == "2: the distance has to be above 0, and at most the block's length of 500.5 m"
  expect stations_refusal("{stations_top}Ashby,A,1,{each("-0.001", "3600.001")}")
    == "2: a dwell has to be from 0 to 3600 seconds"
  expect stations_refusal("{stations_top}Ashby,A,1.0001,45")
    == `2: can't read "1.0001" as a distance with at most 3 decimal places`
  expect stations_refusal("{stations_top}Ashby,A,1,45.0001")
    == `2: can't read "45.0001" as a dwell with at most 3 decimal places`
}

test "each stop has to be further along than the one before" {
  next = each("Zürich 1,20", "Zürich 1,19.999", "A,1000")
  expect stations_refusal("{stations_top}Ashby,Zürich 1,20,45\nBrook,{next},45")
    == "3: each stop has to be further along than the one before"
}

// Returns a copy of the file for each of its decimal points, with a comma in that one's place.
fn with_decimal_commas(text: Str) -> List<Text> {
  var slips = List<Text>()
  for at, byte in text.bytes {
    if byte == '.' { slips.push("{text[..at]},{text[at + 1..]}") }
  }

  slips
}

test "a decimal comma in any figure of any file is refused" (drawn: AnyWorld, seed: u64) {
  world = drawn.world().with_driving(seed)
  line = read_line(world.line_file())
  for text in with_decimal_commas(world.line_file()) { expect line_refusal(text) != "accepted" }
  for text in with_decimal_commas(world.train_file()) { expect train_refusal(text) != "accepted" }
  for text in with_decimal_commas(world.stations_file()) {
    expect read_stations(text, line) fails Mistake { .. }
  }
}
