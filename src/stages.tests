// The train reaches 20 m/s in 40 s and 400 m, and stops from that in 50 s and 500 m.
const rates = Rates { acceleration: 0.5, deceleration: 0.4 }
const metre_a_second = 3_600_000

// Takes metres, and metres a second.
fn stage(length: Int, entry: Int, peak: Int, exit: Int) -> Stage {
  Stage {
    length: length * 1000,
    entry: entry * metre_a_second,
    peak: peak * metre_a_second,
    exit: exit * metre_a_second,
  }
}

test "a stage takes its time accelerating, at its peak and slowing" {
  expect stage(1000, 20, 20, 20).nanoseconds(rates) == 50_000_000_000
  expect stage(1000, 0, 20, 20).nanoseconds(rates) == (40 + 30) * 1_000_000_000
  expect stage(1000, 20, 20, 0).nanoseconds(rates) == (25 + 50) * 1_000_000_000
  expect stage(1000, 0, 20, 0).nanoseconds(rates) == (40 + 5 + 50) * 1_000_000_000
}

test "a time is rounded up to a nanosecond" {
  expect stage(1000, 30, 30, 30).nanoseconds(rates) == 33_333_333_334
}

test "a train reaches the limit if there's just room" {
  expect fastest(stage(900, 0, 20, 0), rates) == stage(900, 0, 20, 0)
  expect fastest(stage(899, 0, 20, 0), rates).peak < 20 * metre_a_second
}

test "with less room, it accelerates until it must slow" {
  expect fastest(stage(225, 0, 20, 0), rates) == stage(225, 0, 10, 0)
  expect fastest(stage(100, 0, 20, 20), rates) == stage(100, 0, 10, 10)
  expect fastest(stage(125, 20, 20, 0), rates) == stage(125, 10, 10, 0)
}

test "a millimetre from rest to rest is timed as closely as any other stage" {
  gentlest = Rates { acceleration: 0.01, deceleration: 0.01 }
  hop = fastest(Stage { length: 1, entry: 0, peak: 1_000_000_000, exit: 0 }, gentlest)

  // It takes the square root of 0.4 seconds, which is 0.632455532.
  expect 632_455_532 < hop.nanoseconds(gentlest) < 632_455_600
}
