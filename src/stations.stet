// The stations at which both trains stop, in the direction of travel.
import ./units { Distance, Dwell, Position }

// `position` is where the train's head stops, counted from the line's first signal.
pub data Station { name: Text, position: Distance, dwell: Dwell }

pub type Stations { pub readonly all: List<Station> }
  claim every i in 0..@all.size {
    every j in 0..i { @all[j].position < @all[i].position }
  }

pub type OutOfOrder {}

pub fn Stations.new() -> Stations { Stations { all: [] } }

pub fn Stations.add(edit self, take station: Station) {
  claim succeeds == every earlier in old @all { earlier.position < (old station).position }
  claim if succeeds { @all == old @all + [old station] }

  if @all.last() is some(last) and last.position >= station.position { fail OutOfOrder {} }
  @all.push(station)
}

// Returns how many stops a train has made when its head leaves `position`.
pub fn Stations.made_by(self, position: Position) -> Size {
  @all.partition_point(station => station.position <= position)
}

// Returns the stations whose dwells count toward a run. A train that stands at the run's start
// hasn't begun it, and one that stands at its end hasn't finished.
pub fn Stations.during(self, from: Position, to: Position) -> [Station] {
  require from <= to

  @all[@made_by(from)..@made_by(to)]
}
