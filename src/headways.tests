import ./samples { driving_of, line_of, sample_train }
import ./units { Gradient, Length, Speed }

// The sample train is 200 m long. At 72 km/h it runs 20 m a second, and stops in 500 m on the
// level.
fn plan_of(
  blocks: [(Length, Gradient, Speed)],
  sighting: Time = 8,
  overlap: Distance = 180,
) -> Plan {
  plan(line_of(blocks), sample_train(), Margins { sighting, overlap })
}

test "with one block of warning, a headway is sighting, two blocks, the overlap and the train" {
  first = plan_of([(500, 0, 72); 5]).signals[0]
  expect first.waits_for == 1
  expect first.run == 500 + 500 + 180 + 200
  expect first.headway == 8 + 69
}

test "with two blocks of warning, it's three blocks" {
  first = plan_of([(250, 0, 72); 6]).signals[0]
  expect first.waits_for == 2
  expect first.headway == 8 + 57  // 1,130 m take 56.5 s.
}

test "the least excess costs a whole second" {
  expect plan_of([(500, 0, 72); 5], overlap: 180.001).signals[0].headway == 78
  expect plan_of([(500, 0, 72); 5], sighting: 8.001).signals[0].headway == 78
}

test "sighting and running are added before they're rounded" {
  expect plan_of([(250, 0, 72); 6], sighting: 8.5).signals[0].headway == 65
}

test "a fall lengthens the headway of the signals that warn of it" {
  result =
    plan_of([(500, 0, 72), (500, 0, 72), (500, -10, 72), (600, 0, 72), (500, 0, 72), (500, 0, 72)])
  expect result.signals.map(signal => signal.waits_for) == [1, 3, 3, 4, 5, 5]
  expect result.signals.map(signal => signal.headway) == [77, 107, 82, 82, 77, 52]
  expect result.limiting == 1
}

test "the first of equal headways limits the line" {
  expect plan_of([(500, 0, 72); 5]).limiting == 0
}

test "a headway is provisional if the leading train runs past the end of the line" {
  exact = plan_of([(500, 0, 72), (500, 0, 72), (500, 0, 72), (380, 0, 72)])
  expect exact.signals[1..].map(signal => signal.is_headway_provisional) == [false, true, true]
  short = plan_of([(500, 0, 72), (500, 0, 72), (500, 0, 72), (379.999, 0, 72)])
  expect short.signals[1].is_headway_provisional
}

// Each signal is held by its own block and the next, so the usual run is 1,380 m.
fn with_overlaps(overlaps: [(Int, Distance)]) -> List<Signal> {
  line = line_of([(500, 0, 72); 6], overlaps)
  plan(line, sample_train(), Margins { sighting: 8, overlap: 180 }).signals
}

test "a signal's own overlap serves the block that ends there" {
  signals = with_overlaps([(3, 0), (5, 300)])
  expect signals.map(signal => signal.run) == [1380, 1200, 1380, 1500, 1380, 880]
  expect signals.map(signal => signal.headway) == [77, 68, 77, 83, 77, 52]
}

test "the first signal's overlap changes nothing" {
  expect with_overlaps([(0, each(0, 5000))]) == with_overlaps([])
}

test "a signal waits for a nearer block if a long overlap frees that one last" {
  signals = with_overlaps([(2, 1000)])
  expect signals.map(signal => signal.waits_for) == [1, 1, 3, 4, 5, 5]
  expect signals.map(signal => signal.run) == [2200, 1700, 1380, 1380, 1380, 880]
}

test "of blocks that are freed together, a signal waits for the furthest" {
  expect with_overlaps([(2, 680)])[1].waits_for == 2
  expect with_overlaps([(2, 680.001)])[1].waits_for == 1
}

test "a headway is provisional if a nearer block's overlap takes its run past the line's end" {
  expect not with_overlaps([(2, 1800)])[1].is_headway_provisional
  expect with_overlaps([(2, 1800.001)])[1].is_headway_provisional
}

test "a line with no room for a warning is refused" {
  expect plan_of([]) fails TooShort {}
  expect plan_of([(5000, 0, 72)]) fails TooShort {}
  expect plan_of([(499, 0, 72), (5000, 0, 72)]) fails TooShort {}
}

expect trains_per_hour(120) == 30
expect trains_per_hour(121) == 29
expect trains_per_hour(3601) == 0

// Any length, to the millimetre, with any gradient and speed in the sample table.
type ShortLength = Length where it <= 1500
type ListedGradient = Gradient where -20 <= it <= 10
type ListedSpeed = Speed where 36 <= it <= 144
data AnyBlock { length: ShortLength, gradient: ListedGradient, speed: ListedSpeed }

// The first block has room for any warning, so the line is never too short.
fn signals_after_approach(blocks: [AnyBlock]) -> List<Signal> {
  var all: List<(Length, Gradient, Speed)> = [(3000, 0, 72), (100, 0, 72)]
  for block in blocks { all.push((block.length, block.gradient, block.speed)) }
  plan_of(all).signals
}

test "more blocks change only the provisional headways" (
  known: List<AnyBlock>,
  more: List<AnyBlock>,
) {
  longer = signals_after_approach(known + more)
  for index, signal in signals_after_approach(known) {
    if not signal.is_headway_provisional { expect longer[index] == signal }
  }
}

test "a steeper fall never shortens a headway" (
  before: List<AnyBlock>,
  block: AnyBlock,
  after: List<AnyBlock>,
  gradient: ListedGradient,
) {
  steeper = AnyBlock { ..block, gradient: min(block.gradient, gradient) }
  changed = signals_after_approach(before + [steeper] + after)
  for index, signal in signals_after_approach(before + [block] + after) {
    expect changed[index].headway >= signal.headway
  }
}

test "rates don't shorten a headway that's long only by its rounding" {
  // Each of these millimetres is timed as a millisecond without rates, but takes a twentieth of it.
  var blocks: List<(Length, Gradient, Speed)> = [(3000, 0, 72), (100, 0, 72)]
  for step in 0..2000 { blocks.push((0.001, 0, Speed.units(72_000 + step))) }
  blocks.push((100, 0, 74))

  (line, margins) = (line_of(blocks), Margins { sighting: 0, overlap: 0 })
  train = Train { ..sample_train(), length: 0.001 }
  instant = plan(line, train, margins).signals[1]
  driven = plan(line, train, margins, driving_of(5, 5)).signals[1]
  expect instant.headway == 12  // The run takes 9.96 s.
  expect (driven.headway, driven.lost) == (12, 0)
}
