import ./samples { driving_of, line_of }
import ./units { Dwell, Gradient }

// 36, 72 and 144 km/h are 10, 20 and 40 metres a second. The train is 200 m long. From 10 m/s it
// reaches 20 m/s in 20 s and 300 m, and it slows again in 25 s and 375 m.
const second = 1_000_000_000

fn time(
  blocks: [(Length, Gradient, Speed)],
  from: Distance,
  to: Position,
  calls: [(Distance, Dwell)] = [],
) -> i128 {
  (line, driving) = (line_of(blocks), driving_of(0.5, 0.4, calls))
  Course.new(line, 200, driving).nanoseconds(from, to)
}

test "slowing ends as the head enters a slower block, and accelerating waits for the tail" {
  blocks: List<(Length, Gradient, Speed)> = [(1000, 0, 72), (100, 0, 36), (1000, 0, 72)]
  expect time(blocks, 25, 625) == 30 * second
  expect time(blocks, 625, 1000) == 25 * second
  expect time(blocks, 1000, 1300) == 30 * second
  expect time(blocks, 1300, 1600) == 20 * second
  expect time(blocks, 25, 2000) == (30 + 25 + 30 + 20 + 20) * second
}

test "a slow block holds the train back beyond its neighbours" {
  expect time([(1000, 0, 36), (50, 0, 144), (50, 0, 108), (2000, 0, 72)], 1325, 1500) == 10 * second
  expect time([(1000, 0, 72), (50, 0, 108), (106.25, 0, 144), (9, 0, 36)], 781.25, 1000)
    == 12_500_000_000
}

test "a train may already be slowing at the first signal" {
  expect time([(375, 0, 144), (1000, 0, 36)], 0, 375) == 25 * second
}

test "with no room to reach a block's speed, the train accelerates until it must slow" {
  expect time([(1000, 0, 36), (875, 0, 144), (1000, 0, 36)], 1200, 1875) == (20 + 25) * second
}

test "rounding doesn't add up over many blocks that the train accelerates through" {
  var blocks: List<(Length, Gradient, Speed)> = [(1000, 0, 36)]
  for step in 0..3000 { blocks.push((0.1, 0, Speed.units(100_000 + step))) }
  expect 20 * second <= time(blocks, 1200, 1500) <= 20 * second + 100_000
}

test "a call costs its slowing, its dwell and its accelerating" {
  expect time([(5000, 0, 72)], 500, 1400, [(1000, 30.5)]) == (50 + 40) * second + 30_500_000_000
  expect time([(5000, 0, 72)], 500, 1400, [(1000, 0)]) == (50 + 40) * second
}

test "a dwell counts at the end of a run, but not at its start" {
  expect time([(5000, 0, 72)], 500, 1000, [(1000, 30)]) == (50 + 30) * second
  expect time([(5000, 0, 72)], 1000, 1400, [(1000, 30)]) == 40 * second
}

test "a call outside the run still holds the train back" {
  expect time([(5000, 0, 72)], 500, 875, [(1000, 30)]) == 25 * second
  expect time([(5000, 0, 72)], 1100, 1400, [(1000, 30)]) == 20 * second
}

test "between close calls, the train accelerates until it must slow" {
  expect time([(5000, 0, 72)], 500, 1625, [(1000, 1), (1225, 2)]) == (50 + 1 + 45 + 2 + 40) * second
}

test "a block above 1,000 km/h is refused" {
  expect time([(1000, 0, 72), (1000, 0, 1000)], 0, 1000) == 50 * second
  expect time([(1000, 0, 72), (1000, 0, 1000.001)], 0, 1000) fails TooFast { .. }
}

test "a run is near an end unless there's room to reach the highest speed, and to stop from it" {
  line = line_of([(2500, 0, 36), (1, 0, 72), (2499, 0, 36)])
  driving = driving_of(0.5, 0.4)
  course = Course.new(line, 200, driving)
  expect not course.is_near_an_end(200 + 400, 5000 - 500)
  expect course.is_near_an_end(each(599.999, 199, 0), 4500)
  expect course.is_near_an_end(600, each(4500.001, 5001, 9000))
}
