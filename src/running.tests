import ./samples { line_of }

// 36, 72 and 144 km/h are 10, 20 and 40 metres a second.

test "a time is rounded up to a millisecond" {
  expect time(line_of([(5000, 0, 72)]), 200, 0, 1000) == 50
  expect time(line_of([(5000, 0, 72)]), 200, 0, 1000.001) == 50.001
  expect time(line_of([(5000, 0, 108)]), 200, 0, 1000) == 33.334
}

test "blocks at one speed are rounded only once" {
  expect time(line_of([(1000, 0, 108); 3]), 200, 0, 3000) == 100
}

test "a train slows as its head enters a slower block, and speeds up when its tail has left" {
  line = line_of([(1000, 0, 144), (100, 0, 36), (1000, 0, 72)])
  expect legs(line, 200, 0, 2000) == [
    Leg { from: 0, to: 1000, speed: 144 },
    Leg { from: 1000, to: 1300, speed: 36 },
    Leg { from: 1300, to: 2000, speed: 72 },
  ]
  expect time(line, 200, 0, 2000) == 25 + 30 + 35
}

test "a slow block behind the start holds the train back" {
  expect time(line_of([(1000, 0, 36), (1000, 0, 144)]), 200, 1000, 2000) == 20 + 20
}

test "the last block's speed carries on past the end" {
  expect time(line_of([(1000, 0, 36), (100, 0, 72)]), 200, 1000, 3200) == 20 + 100
}
