// Small timetables for the other tests.
import ./journey { Query }
import ./times { Seconds }
import ./timetable { Connection, Station, StationId, Timetable, TripId }

// A trip's call at a station: (station, arrives, departs).
pub type Call = (StationId, Seconds, Seconds)

// Makes a timetable from each station's transfer time, and each trip's calls.
pub fn timetable_of(transfers: [Seconds], trips: [List<Call>]) -> Timetable {
  var connections = List<Connection>()
  for trip, calls in trips {
    for i in 1..calls.size {
      (from, _, departs) = calls[i - 1]
      (to, arrives, _) = calls[i]
      connections.push(Connection { from, departs, to, arrives, trip: TripId(trip) })
    }
  }

  stations = List.filled_by(transfers.size, i => Station { name: "S{i}", transfer: transfers[i] })
  Timetable(stations, List.filled_by(trips.size, i => "T{i}"), connections) catch _ {
    panic("a sample's trip goes back in time")
  }
}

pub fn query(origin: StationId, start: Seconds, destination: StationId) -> Query {
  Query { origin, start, destination }
}
