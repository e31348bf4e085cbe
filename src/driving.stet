// How both trains are driven, if changes of speed aren't taken as instant.
import ./stations { Station, Stations }
import ./units { Dwell, Position, Rate }

pub data Rates { acceleration: Rate, deceleration: Rate }

// `stations` is none if no stations' file was given. A file that was given may list none.
pub data Driving { rates: Rates, stations: Stations? }

pub spec fn Driving.all_calls(self) -> [Station] {
  if @stations is some(given) { given.all } else { [] }
}

// Returns the stations whose dwells count toward a run.
pub fn Driving.calls_during(self, from: Position, to: Position) -> [Station] {
  require from <= to

  if @stations is some(given) { given.during(from, to) } else { [] }
}

// Returns 0 if the trains don't call there.
pub fn Driving.dwell_at(self, position: Position) -> Dwell { @stations?.dwell_at(position) else 0 }
