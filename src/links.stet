// What a rider can do next from each connection, worked out once for a timetable.
import ./timetable { ConnectionId, Timetable }

// Each is the position of a connection, or the number of connections if there's none.
pub data Link {
  stay: ConnectionId,    // the trip's next one
  wait: ConnectionId,    // the next one that leaves the same station
  change: ConnectionId,  // the first that a rider who gets off this one can board
}

pub spec fn is_link(timetable: Timetable, at: Int, link: Link) -> Bool {
  connections = timetable.connections
  connection = connections.get(at) else return false
  ready = connection.arrives + timetable.stations[connection.to].transfer
  at < link.stay <= connections.size
    and (if connections.get(link.stay) is some(next) { next.trip == connection.trip })
    and (every i in at + 1..link.stay { connections[i].trip != connection.trip })
    and at < link.wait <= connections.size
    and (if connections.get(link.wait) is some(next) { next.from == connection.from })
    and (every i in at + 1..link.wait { connections[i].from != connection.from })
    and link.change <= connections.size
    and (if connections.get(link.change) is some(next) {
      next.from == connection.to and next.departs >= ready
    })
    and every i in 0..link.change {
      connections[i].from != connection.to or connections[i].departs < ready
    }
}

pub spec fn are_links(timetable: Timetable, links: [Link]) -> Bool {
  links.size == timetable.connections.size
    and every at, link in links { is_link(timetable, at, link) }
}

pub fn links_of(timetable: Timetable) -> List<Link> {
  claim are_links(timetable, result)

  connections = timetable.connections
  trips = Groups(connections.map(connection => connection.trip), timetable.trip_names.size)
  stations = Groups(connections.map(connection => connection.from), timetable.stations.size)
  var links = List<Link>()
  for at, connection in connections {
    invariant links.size == at and every i, link in links { is_link(timetable, i, link) }

    in_time = timetable.count_before(timetable.ready_after(connection))
    links.push(Link {
      stay: trips.first_from(connection.trip, at + 1),
      wait: stations.first_from(connection.from, at + 1),
      change: stations.first_from(connection.to, in_time),
    })
  }

  links
}

// For each key, its positions in a list of keys, in order.
type Groups { keys: List<u32>, positions: List<List<u32>> }
  claim every key, group in @positions {
    (every at in group { at < @keys.size and @keys[at] == key }) and every j in 0..group.size {
      every i in 0..j { group[i] < group[j] }
    }
  }
  claim every at, key in @keys {
    key < @positions.size and any found in @positions[key] { found == at }
  }

fn Groups.new(take keys: List<u32>, key_count: Size) -> Groups {
  claim result.keys == keys

  var positions = List<List<u32>>.filled(key_count, [])
  for at, key in keys { positions[key].push(u32(at)) }

  Groups { keys, positions }
}

// The key's first position from `start` on, or the number of keys if it has none.
fn Groups.first_from(self, key: u32, start: Size) -> u32 {
  claim result <= @keys.size
  claim result == @keys.size or (result >= start and @keys[result] == key)
  claim every at in start..result { @keys[at] != key }

  group = @positions[key]
  group.get(group.partition_point(at => at < start)) else u32(@keys.size)
}
