// The stations at which both trains call, in the direction of travel.
import ./units { Distance, Dwell, Position }

// `position` is where the train's head stands, counted from the line's first signal.
pub data Station { name: Text, position: Distance, dwell: Dwell }

pub type Stations { pub readonly all: List<Station> }
  claim every i in 0..@all.size {
    every j in 0..i { @all[j].position < @all[i].position }
  }

pub type OutOfOrder {}

pub fn Stations.new() -> Stations { Stations { all: [] } }

pub fn Stations.add(edit self, take station: Station) {
  claim succeeds == every earlier in old @all { earlier.position < (old station).position }
  claim if succeeds { @all == old @all + [old station] }

  if @all.last() is some(last) and last.position >= station.position { fail OutOfOrder {} }
  @all.push(station)
}

// Returns how many calls a train has made when its head leaves `position`.
fn Stations.made_by(self, position: Position) -> Size {
  claim result <= @all.size
  claim every index, station in @all { (index < result) == (station.position <= position) }

  @all.partition_point(station => station.position <= position)
}

// Returns the last station that's at `position` or before it.
pub fn Stations.last_by(self, position: Position) -> read Station? {
  claim if result is some(last) { last.position <= position and @all.has(last) }
  claim every station in @all {
    if station.position <= position { result is some(last) and station.position <= last.position }
  }

  @all[..@made_by(position)].last()
}

// Returns the first station that's at `position` or after it.
pub fn Stations.first_from(self, position: Position) -> read Station? {
  claim if result is some(next) { next.position >= position and @all.has(next) }
  claim every station in @all {
    if station.position >= position { result is some(next) and station.position >= next.position }
  }

  @all.get(@all.partition_point(station => station.position < position))
}

// Returns 0 if there's no station there.
pub fn Stations.dwell_at(self, position: Position) -> Dwell {
  claim every station in @all {
    if station.position == position { result == station.dwell }
  }

  claim result == 0 or any station in @all { station.position == position }

  if @first_from(position) is some(next) and next.position == position { next.dwell } else { 0 }
}

// Returns the stations whose dwells count toward a run. A train that stands at the run's start
// hasn't begun it, and one that stands at its end hasn't finished.
pub fn Stations.during(self, from: Position, to: Position) -> [Station] {
  require from <= to

  claim never panics
  claim every station in result { from < station.position <= to and @all.has(station) }
  claim every station in @all {
    if from < station.position <= to { result.has(station) }
  }

  claim every i in 0..result.size {
    every j in 0..i { result[j].position < result[i].position }
  }

  @all[@made_by(from)..@made_by(to)]
}
