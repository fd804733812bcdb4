// A day's timetable: its stations, its trips, and its connections in order of departure.
import ./order
import ./times { Seconds }

// Positions in a timetable's lists. They have 32 bits, so that a scan reads less memory.
pub type StationId = u32
pub type TripId = u32
pub type ConnectionId = u32

pub data Station { name: Text, transfer: Seconds }

// A train's run from one stop to its next.
pub data Connection {
  from: StationId,
  departs: Seconds,
  to: StationId,
  arrives: Seconds,
  trip: TripId,
} where departs <= arrives

fn Connection.duration(self) -> u32 { @arrives - @departs }

fn Connection.fits(self, station_count: Size, trip_count: Size) -> Bool {
  @from < station_count and @to < station_count and @trip < trip_count
}

// A trip's connections come in the order in which its train runs them.
pub type Timetable {
  pub readonly stations: List<Station>,
  pub readonly trip_names: List<Text>,
  pub readonly connections: List<Connection>,
  // Whether a rider can take some connection, change, and leave again, all at one instant.
  pub readonly has_instant_change: Bool,
}
  claim @connections.size <= ConnectionId.max_value()
  claim every connection in @connections { connection.fits(@stations.size, @trip_names.size) }
  claim every j in 0..@connections.size {
    every i in 0..j { @connections[i].departs <= @connections[j].departs }
  }

// A trip on which nobody could stay aboard from `previous` to `next`.
pub data BrokenTrip { previous: Connection, next: Connection }

// The connections may be in any order. Those with the same two times keep the order that they have.
pub fn Timetable.new(
  take stations: List<Station>,
  take trip_names: List<Text>,
  take connections: List<Connection>,
) -> Timetable {
  require connections.size <= ConnectionId.max_value()
  require connections.all(connection => connection.fits(stations.size, trip_names.size))
  claim if succeeds {
    result.stations == stations and result.trip_names == trip_names
  }

  // No connection is lost, repeated or changed.
  claim if succeeds { is_permutation(result.connections, connections) }
  claim if succeeds {
    order.is_stable_sort(
      result.connections,
      connections,
      each => each.departs,
      each => each.duration(),
    )
  }

  sorted = order.by_two_times(
    connections,
    connection => connection.departs,
    connection => connection.duration(),
  )

  check_trips(sorted, trip_names.size)
  has_instant_change = sorted.any(connection => {
    connection.arrives == connection.departs and stations[connection.to].transfer == 0
  })

  Timetable { stations, trip_names, connections: sorted, has_instant_change }
}

fn check_trips(connections: [Connection], trip_count: Size) {
  var latest = List<Connection?>.filled(trip_count, none)
  for next in connections {
    if latest[next.trip] is some(previous) {
      if next.from != previous.to or next.departs < previous.arrives {
        fail BrokenTrip { previous, next }
      }
    }

    latest[next.trip] = next
  }
}

// How many connections depart before this time, which is also where the others start.
pub fn Timetable.count_before(self, time: Int) -> Size {
  claim result <= @connections.size
  claim every at, connection in @connections { (connection.departs < time) == (at < result) }

  @connections.partition_point(connection => connection.departs < time)
}

// When a rider who gets off this connection can board another trip.
pub inline fn Timetable.ready_after(self, connection: Connection) -> u32 {
  connection.arrives + @stations[connection.to].transfer
}
