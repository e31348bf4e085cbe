// The stations at which both trains stop, in the direction of travel.
import ./units { Distance, Dwell }

// `position` is where the train's head stops, counted from the line's first signal.
pub data Station { name: Text, position: Distance, dwell: Dwell }

pub type Stations { pub readonly all: List<Station> }
  claim every i in 0..@all.size {
    every j in 0..i { @all[j].position < @all[i].position }
  }

pub type OutOfOrder {}

pub fn Stations.new() -> Stations { Stations { all: [] } }

pub fn Stations.add(edit self, take station: Station) {
  claim succeeds == every earlier in old @all { earlier.position < (old station).position }
  claim if succeeds { @all == old @all + [old station] }

  if @all.last() is some(last) and last.position >= station.position { fail OutOfOrder {} }
  @all.push(station)
}
