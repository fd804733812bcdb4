// What a rider can do next from each connection, worked out once for a timetable.
import ./timetable { ConnectionId, Timetable }

// Each is the position of a connection, or the number of connections if there's none.
pub data Link {
  stay: ConnectionId,    // the trip's next one
  wait: ConnectionId,    // the next one that leaves the same station
  change: ConnectionId,  // the first that a rider who gets off this one can board
}

pub fn links_of(timetable: Timetable) -> List<Link> {
  connections = timetable.connections
  trips = Groups(connections.map(connection => connection.trip), timetable.trip_names.size)
  stations = Groups(connections.map(connection => connection.from), timetable.stations.size)
  var links = List<Link>()
  for at, connection in connections {
    in_time = timetable.count_before(timetable.ready_after(connection))
    links.push(Link {
      stay: trips.first_from(connection.trip, at + 1),
      wait: stations.first_from(connection.from, at + 1),
      change: stations.first_from(connection.to, in_time),
    })
  }

  links
}

// For each key, its positions in a list of keys, in order.
type Groups { keys: List<u32>, positions: List<List<u32>> }

fn Groups.new(take keys: List<u32>, key_count: Size) -> Groups {
  var positions = List<List<u32>>.filled(key_count, [])
  for at, key in keys { positions[key].push(u32(at)) }
  Groups { keys, positions }
}

// The key's first position from `start` on, or the number of keys if it has none.
fn Groups.first_from(self, key: u32, start: Size) -> u32 {
  group = @positions[key]
  group.get(group.partition_point(at => at < start)) else u32(@keys.size)
}
