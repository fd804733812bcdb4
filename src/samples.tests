// Small timetables for the other tests.
import ./journey { Journey, Leg, Query }
import ./times { Seconds, max_seconds }
import ./timetable { Connection, ConnectionId, Station, StationId, Timetable, TripId }

// A trip's call at a station: (station, arrives, departs).
pub type Call = (StationId, Seconds, Seconds)

// Makes a timetable from each station's transfer time, and each trip's calls.
pub fn timetable_of(transfers: [Seconds], trips: [List<Call>]) -> Timetable {
  var connections = List<Connection>()
  for trip, calls in trips {
    for i in 1..calls.size {
      (from, _, departs) = calls[i - 1]
      (to, arrives, _) = calls[i]
      connections.push(Connection { from, departs, to, arrives, trip: TripId(trip) })
    }
  }

  stations = List.filled_by(transfers.size, i => Station { name: "S{i}", transfer: transfers[i] })
  Timetable(stations, List.filled_by(trips.size, i => "T{i}"), connections) catch _ {
    panic("a sample's trip goes back in time")
  }
}

// Every station has the longest transfer time. A rider from station 0 just makes the change at 1,
// and gets to 2 at the latest time, but can't change there for 3.
pub fn extreme_timetable() -> Timetable {
  last: Seconds = max_seconds
  trips: List<List<Call>> = [
    [(0, 0, 0), (1, 0, 0)],
    [(1, last, last), (2, last, last)],
    [(2, last, last), (3, last, last)],
  ]
  timetable_of([last, last, last, last], trips)
}

// A journey that takes just this connection.
pub fn direct(connection: ConnectionId, arrives: Seconds) -> Journey {
  Journey { legs: [Leg { first: connection, last: connection }], arrives }
}

pub fn query(origin: StationId, start: Seconds, destination: StationId) -> Query {
  Query { origin, start, destination }
}
