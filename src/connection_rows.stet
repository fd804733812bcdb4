// The rows of connections.csv once they're read. They're joined block by block, and then sorted
// into a timetable.
import ./names { TripIndex }
import ./timetable { Connection, Station, Timetable, TripId }

// Connections as they're listed.
pub data ConnectionRows { connections: List<Connection> = [], trips: TripIndex = TripIndex() }

// A text's rows, and the line on which each begins.
pub data NumberedRows { rows: ConnectionRows, lines: List<Size> }

// Adds the rows of a file's next block.
pub fn ConnectionRows.append(edit self, more: ConnectionRows, block_count: Size) {
  spec count = (old @connections).size
  claim @connections.size == count + more.connections.size
  claim @connections[..count] == old @connections and @trips.extends(old @trips)
  claim every at, connection in more.connections {
    added = @connections[count + at]
    added == Connection { ..connection, trip: added.trip }
      and more.trips.ids.entry_list().get(connection.trip) is some(entry)
      and @trips.is_named(added.trip, entry.key)
  }

  if @connections.is_empty() {
    @connections.reserve(more.connections.size * (block_count + 2))
  }

  var ids = List<TripId>()
  for at, name in more.trips.ids.keys() {
    invariant ids.size == at and @trips.extends(old @trips)
    invariant every i, id in ids { @trips.is_named(id, more.trips.ids.entry_list()[i].key) }

    ids.push(@trips.id_of(name))
  }

  for connection in more.connections {
    @connections.push(Connection { ..connection, trip: ids[connection.trip] })
  }
}

pub fn timetable_of(stations: [Station], take rows: ConnectionRows) -> Timetable {
  claim if succeeds {
    result.stations == stations and is_permutation(result.connections, rows.connections)
  }

  claim if succeeds {
    every id, name in result.trip_names { rows.trips.is_named(id, name) }
  }

  Timetable(copy stations, rows.trips.ids.keys(), take rows.connections)
}
