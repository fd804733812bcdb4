// A day's timetable: its stations, its trips, and its connections in order of departure.
import ./order
import ./times { Seconds }

// Positions in a timetable's lists. They have 32 bits, so that a scan reads less memory.
pub type StationId = u32
pub type TripId = u32
pub type ConnectionId = u32

pub data Station { name: Text, transfer: Seconds }

// A train's run from one stop to its next.
pub data Connection {
  from: StationId,
  departs: Seconds,
  to: StationId,
  arrives: Seconds,
  trip: TripId,
} where departs <= arrives

fn Connection.duration(self) -> u32 { @arrives - @departs }

fn Connection.fits(self, station_count: Size, trip_count: Size) -> Bool {
  @from < station_count and @to < station_count and @trip < trip_count
}

// A rider can stay aboard from this connection to the next.
pub spec fn Connection.leads_to(self, next: Connection) -> Bool {
  next.from == @to and next.departs >= @arrives
}

// The connections at `i` and `j` are on one trip, and it has none between them.
pub spec fn are_consecutive(connections: [Connection], i: Int, j: Int) -> Bool {
  0 <= i < j < connections.size
    and connections[i].trip == connections[j].trip
    and every k in i + 1..j { connections[k].trip != connections[j].trip }
}

// Each trip's connections are in the order in which its train runs them, with none missing.
spec fn are_trips_unbroken(connections: [Connection]) -> Bool {
  every j in 0..connections.size {
    every i in 0..j {
      if are_consecutive(connections, i, j) { connections[i].leads_to(connections[j]) }
    }
  }
}

pub type Timetable {
  pub readonly stations: List<Station>,
  pub readonly trip_names: List<Text>,
  pub readonly connections: List<Connection>,
  // Whether a rider can take some connection, change, and leave again, all at one instant.
  pub readonly has_instant_change: Bool,
}
  claim @connections.size <= ConnectionId.max_value()
  claim every connection in @connections { connection.fits(@stations.size, @trip_names.size) }
  claim every j in 0..@connections.size {
    every i in 0..j { @connections[i].departs <= @connections[j].departs }
  }
  claim are_trips_unbroken(@connections)

// Nobody could stay aboard for this trip's connection number `hop`, counting from 0 in the order
// that `in_order` gives.
pub data BrokenTrip { trip: TripId, hop: Size }

// Sorts connections, or items that each have one, as a timetable has them.
pub inline fn in_order<T: Plain>(
  take items: List<T>,
  connection_of: readonly fn(T) -> Connection,
) -> List<T> {
  order.by_two_times(
    items,
    item => connection_of(item).departs,
    item => connection_of(item).duration(),
  )
}

// The connections may be in any order. Those with the same two times keep the order that they have.
pub fn Timetable.new(
  take stations: List<Station>,
  take trip_names: List<Text>,
  take connections: List<Connection>,
) -> Timetable {
  require connections.size <= ConnectionId.max_value()
  require connections.all(connection => connection.fits(stations.size, trip_names.size))
  claim if succeeds {
    result.stations == stations and result.trip_names == trip_names
  }

  // No connection is lost, repeated or changed.
  claim if succeeds { is_permutation(result.connections, connections) }
  claim if succeeds {
    order.is_stable_sort(
      result.connections,
      connections,
      each => each.departs,
      each => each.arrives - each.departs,
    )
  }

  sorted = in_order(connections, connection => connection)
  check_trips(sorted, trip_names.size)
  has_instant_change = sorted.any(connection => {
    connection.arrives == connection.departs and stations[connection.to].transfer == 0
  })

  Timetable { stations, trip_names, connections: sorted, has_instant_change }
}

fn check_trips(connections: [Connection], trip_count: Size) {
  claim succeeds == are_trips_unbroken(connections)

  var latest = List<Connection?>.filled(trip_count, none)
  for at, next in connections {
    invariant every trip, found in latest {
      found == connections.get(last_on_trip(connections, trip, at))
    }

    if latest[next.trip] is some(previous) {
      if next.from != previous.to or next.departs < previous.arrives {
        fail BrokenTrip {
          trip: next.trip,
          hop: connections[..at].count(each => each.trip == next.trip),
        }
      }
    }

    latest[next.trip] = next
  }
}

// The position of a trip's last connection before `end`, or -1 if it has none.
pub spec fn last_on_trip(connections: [Connection], trip: Int, end: Int) -> Int {
  require 0 <= end <= connections.size
  claim -1 <= result < end
  claim result == -1 or connections[result].trip == trip
  claim every at in result + 1..end { connections[at].trip != trip }

  if end == 0 { return -1 }
  if connections[end - 1].trip == trip { end - 1 } else { last_on_trip(connections, trip, end - 1) }
}

// How many connections depart before this time, which is also where the others start.
pub fn Timetable.count_before(self, time: Int) -> Size {
  claim result <= @connections.size
  claim every at, connection in @connections { (connection.departs < time) == (at < result) }

  @connections.partition_point(connection => connection.departs < time)
}

// When a rider who gets off this connection can board another trip.
pub inline fn Timetable.ready_after(self, connection: Connection) -> u32 {
  connection.arrives + @stations[connection.to].transfer
}
