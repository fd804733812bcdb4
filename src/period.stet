// What a planner asks about the service over a period.
import ./journey { Query }
import ./times { Seconds }
import ./timetable { StationId }

// Asks for the worthwhile journeys that leave from `start` to `end`, both included.
pub data Period { origin: StationId, start: Seconds, end: Seconds, destination: StationId }
  where start <= end and origin != destination

pub fn Period.query_at(self, start: Seconds) -> Query {
  Query { origin: @origin, start, destination: @destination }
}

// When a journey leaves and arrives.
pub data Timing { departs: Seconds, arrives: Seconds }
