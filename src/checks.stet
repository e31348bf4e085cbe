// Finds signs of a slip in files that were accepted, for the planner to check.
import ./line { Block, Line }
import ./units { Metres }

pub type File = line | train | stations

pub data Checks {
  unended: List<File>,  // the files that don't end in a line break, and so may be cut short
  short_block: Block?,  // the first whose length may have a point between thousands
}

// The limit is the owner's.
const shortest_likely_block: Metres = 10

pub fn find(line_text: Str, train_text: Str, stations_text: Str?, line: Line) -> Checks {
  // A file is listed just if its last character isn't a line feed, and then once and in order.
  claim result.unended.has(:line) == (line_text.bytes.last() != '\n')
  claim result.unended.has(:train) == (train_text.bytes.last() != '\n')
  claim result.unended.has(:stations) == (stations_text is some(text) and text.bytes.last() != '\n')
  claim every i in 1..result.unended.size { Int(result.unended[i - 1]) < Int(result.unended[i]) }

  // A block is named just if any is under 10 m, and it's the first of them.
  claim (result.short_block is none) == every block in line.blocks { block.end - block.start >= 10 }
  claim if result.short_block is some(short) {
    line.blocks.has(short) and short.end - short.start < 10 and every block in line.blocks {
      if block.start < short.start { block.end - block.start >= 10 }
    }
  }

  var unended = List<File>()
  if not line_text.ends_with("\n") { unended.push(:line) }
  if not train_text.ends_with("\n") { unended.push(:train) }
  if stations_text is some(text) and not text.ends_with("\n") { unended.push(:stations) }

  short_block = line.blocks.first_where(block => block.length() < shortest_likely_block)
  Checks { unended, short_block }
}
