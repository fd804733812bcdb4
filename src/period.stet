// What a planner asks about the service over a period.
import ./journey { Journey, Query }
import ./times { Seconds }
import ./timetable { StationId, Timetable }

// Asks for the worthwhile journeys that leave from `start` to `end`, both included.
pub data Period { origin: StationId, start: Seconds, end: Seconds, destination: StationId }
  where start <= end and origin != destination

pub fn Period.query_at(self, start: Seconds) -> Query {
  Query { origin: @origin, start, destination: @destination }
}

// When a journey leaves and arrives.
pub data Timing { departs: Seconds, arrives: Seconds }

pub fn Timing.length(self) -> Seconds { Seconds(@arrives - @departs) }

// A journey leaves when its first leg departs.
pub fn timing_of(timetable: Timetable, journey: Journey) -> Timing {
  Timing { departs: timetable.connections[journey.legs[0].first].departs, arrives: journey.arrives }
}
