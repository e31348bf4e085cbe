// Values that the tests of several modules share.
import ./braking { Row, Table }
import ./driving { Driving, Rates }
import ./line { Line }
import ./stations { Station, Stations }
import ./train { Train }
import ./units { Distance, Dwell, Gradient, Length, Rate, Speed }

pub fn sample_table() -> Table {
  var braking = Table.new([-20, -10, 0, 10])
  braking.add(Row { speed: 36, distances: [200, 150, 120, 100] })
  braking.add(Row { speed: 72, distances: [800, 600, 500, 400] })
  braking.add(Row { speed: 144, distances: [3000, 2400, 2000, 1700] })
  braking
}

// Makes a line from each block's length, gradient and speed. Its signals are S1, S2 and so on, and
// `overlaps` has the index and the overlap of each that has its own.
pub fn line_of(blocks: [(Length, Gradient, Speed)], overlaps: [(Int, Distance)] = []) -> Line {
  var line = Line.new()
  for index, (length, gradient, speed) in blocks {
    overlap = overlaps.first_where(it => it.0 == index).map(it => it.1)
    line.add("S{index + 1}", length, gradient, speed, overlap)
  }

  line
}

pub fn sample_train() -> Train { Train { length: 200, braking: sample_table() } }

// Takes each call's position and dwell.
pub fn driving_of(
  acceleration: Rate,
  deceleration: Rate,
  calls: [(Distance, Dwell)] = [],
) -> Driving {
  var stations = Stations.new()
  for (position, dwell) in calls {
    stations.add(Station { name: "{position}", position, dwell })
  }

  Driving { rates: Rates { acceleration, deceleration }, stations }
}
