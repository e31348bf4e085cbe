// How both trains are driven, if changes of speed aren't taken as instant.
import ./stations { Stations }
import ./units { Rate }

pub data Rates { acceleration: Rate, deceleration: Rate }

pub data Driving { rates: Rates, stations: Stations }
