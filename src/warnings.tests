import ./samples { line_of, sample_train }
import ./units { Gradient, Length, Speed }

// Returns the index of the signal where the warning for the line's last signal starts.
fn last_warning(blocks: [(Length, Gradient, Speed)]) -> Size? {
  find(line_of(blocks), sample_train())[blocks.size - 1]?.from
}

test "the warning starts as few blocks back as will do" {
  warnings = find(line_of([(200, 0, 72); 5]), sample_train())
  expect warnings.map(warning => warning?.from) == [none, none, none, 0, 1]
}

test "a block of just the stopping distance is enough, and a millimetre less isn't" {
  expect last_warning([(500, 0, 72), (500, 0, 72), (500, 0, 72)]) == 1
  expect last_warning([(500, 0, 72), (499.999, 0, 72), (500, 0, 72)]) == 0
}

test "a fall moves the warning back" {
  expect last_warning([(900, 0, 72), (500, -1, 72), (500, 0, 72)]) == 0
}

test "a climb earns nothing if the train also meets a fall" {
  expect last_warning([(900, 10, 72), (350, 10, 72), (50, 10, 72), (500, 0, 72)]) == 1
  expect last_warning([(900, 10, 72), (350, 10, 72), (50, -1, 72), (500, 0, 72)]) == 0
}

test "a fall counts while the tail is on it" {
  expect last_warning([(900, -20, 72), (200, 0, 72), (500, 0, 72), (500, 0, 72)]) == 2
  expect last_warning([(900, -20, 72), (199.999, 0, 72), (500, 0, 72), (500, 0, 72)]) == 0
}

test "a train may reach the warning at the speed of the block before it" {
  expect last_warning([(2000, 0, 144), (500, 0, 36), (500, 0, 36)]) == 0
}

test "a fall past the signal doesn't count" {
  expect last_warning([(500, 0, 72), (500, -20, 72)]) == 0
}

test "a train that has already stopped doesn't meet a later fall" {
  expect last_warning([(500, 0, 72), (10, -20, 72), (500, 0, 72)]) == 0
}

test "any block outside the table is refused, even the last" {
  expect last_warning([(500, 0, 72), (500, 0, 145)]) fails :speed(Block { signal: "S2", .. })
  expect last_warning([(500, 0, 35), (500, 0, 72)]) fails :speed(Block { signal: "S1", .. })
  expect last_warning([(500, 0, 72), (500, -21, 72)]) fails :gradient(Block { signal: "S2", .. })
  expect last_warning([(500, 11, 72), (500, 0, 72)]) fails :gradient(Block { signal: "S1", .. })
}
