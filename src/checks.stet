// Finds signs of a slip in files that were accepted, for the planner to check.

pub type File = line | train | stations

// `unended` has the files that don't end in a line break, and so may be cut short.
pub data Checks { unended: List<File> }

pub fn find(line_text: Str, train_text: Str, stations_text: Str?) -> Checks {
  // A file is listed just if its last character isn't a line feed, and then once and in order.
  claim result.unended.has(:line) == (line_text.bytes.last() != '\n')
  claim result.unended.has(:train) == (train_text.bytes.last() != '\n')
  claim result.unended.has(:stations) == (stations_text is some(text) and text.bytes.last() != '\n')
  claim every i in 1..result.unended.size { Int(result.unended[i - 1]) < Int(result.unended[i]) }

  var unended = List<File>()
  if not line_text.ends_with("\n") { unended.push(:line) }
  if not train_text.ends_with("\n") { unended.push(:train) }
  if stations_text is some(text) and not text.ends_with("\n") { unended.push(:stations) }
  Checks { unended }
}
