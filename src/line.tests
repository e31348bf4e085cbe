import ./samples { line_of }

test "each block starts where the last one ends" {
  line = line_of([(1000, 0, 72), (250.5, 0, 72), (0.001, 0, 72)])
  expect line.blocks.map(block => block.start) == [0, 1000, 1250.5]
  expect line.length() == 1250.501
}

test "a position is in the block that starts at or before it" {
  line = line_of([(1000, 0, 72), (500, 0, 72), (500, 0, 72)])
  expect line.block_at(0) == 0
  expect line.block_at(999.999) == 0
  expect line.block_at(1000) == 1
  expect line.block_at(1500) == 2
}

test "the end blocks carry on beyond the line" {
  line = line_of([(1000, 0, 72), (500, 0, 72)])
  expect line.block_at(-200) == 0
  expect line.block_at(1500) == 1
  expect line.block_at(9000) == 1
}

test "a line can't outgrow its positions" {
  var line = line_of([(1_000_000_000, 0, 72)])
  expect line.add("B", 0.001, 0, 72) fails TooLong {}
}
