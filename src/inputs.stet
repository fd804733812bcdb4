// Reads a planner's CSV files. Columns are found by name, and other columns are ignored.
import csv
import ./journey { Query }
import ./times { Seconds, time_text }
import ./timetable { BrokenTrip, Connection, Station, StationId, Timetable, TripId }

// A mistake in what a planner wrote.
pub data InputError { message: Text }

pub type StationIndex { ids: Map<Text, StationId> }

pub fn StationIndex.new(stations: [Station]) -> StationIndex {
  var ids = Map<Text, StationId>()
  for id, station in stations { ids[station.name] = StationId(id) }
  StationIndex { ids }
}

pub fn StationIndex.get(self, name: Str) -> StationId? { @ids.get(name) }

fn StationIndex.find(self, name: Str) -> StationId {
  @ids.get(name) else fail InputError { message: "unknown station \"{name}\"" }
}

pub fn read_stations(text: Str) -> List<Station> {
  var stations = List<Station>(), names = Set<Text>()
  for_each_row(text, ["station", "transfer_minutes"], cells => {
    name = cells[0]
    if names.has(name) {
      fail InputError { message: "station \"{name}\" is listed twice" }
    }

    names.add(name)
    transfer = times.parse_minutes(cells[1])
      else fail InputError { message: "transfer_minutes {times.minutes_hint}" }
    stations.push(Station { name, transfer })
  })

  stations
}

pub const connection_columns: [Str; 5] = ["from", "departs", "to", "arrives", "trip"]
pub const query_columns: [Str; 3] = ["from", "time", "to"]

// Connections as they're listed. Trips are numbered in the order in which they first come up.
pub data ConnectionRows { connections: List<Connection> = [], trip_ids: Map<Text, TripId> = Map() }

pub fn ConnectionRows.trip_id(edit self, name: Str) -> TripId {
  unused_id = TripId(@trip_ids.size)
  @trip_ids.get_or_insert(name, unused_id)
}

// Adds the rows of a file's next block.
pub fn ConnectionRows.append(edit self, more: ConnectionRows, block_count: Size) {
  if @connections.is_empty() {
    @connections.reserve(more.connections.size * (block_count + 2))
  }

  ids = more.trip_ids.map((name, _) => @trip_id(name))
  for connection in more.connections {
    @connections.push(Connection { ..connection, trip: ids[connection.trip] })
  }
}

pub fn read_connections(index: StationIndex, text: Str) -> ConnectionRows {
  var rows = ConnectionRows {}
  for_each_row(text, connection_columns, cells => {
    (from, departs) = (index.find(cells[0]), read_time("departs", cells[1]))
    (to, arrives) = (index.find(cells[2]), read_time("arrives", cells[3]))
    if arrives < departs {
      fail InputError { message: "it arrives before it departs (after midnight, write 24:10)" }
    }

    trip = rows.trip_id(cells[4])
    rows.connections.push(Connection { from, departs, to, arrives, trip })
  })

  rows
}

pub fn timetable_of(stations: [Station], take rows: ConnectionRows) -> Timetable {
  Timetable(copy stations, rows.trip_ids.keys(), take rows.connections) catch broken {
    fail InputError { message: describe_break(stations, rows.trip_ids.keys(), broken) }
  }
}

pub fn read_queries(index: StationIndex, text: Str) -> List<Query> {
  var queries = List<Query>()
  for_each_row(text, query_columns, cells => {
    queries.push(read_query(index, cells[0], cells[1], cells[2]))
  })

  queries
}

pub fn read_query(index: StationIndex, from: Str, time: Str, to: Str) -> Query {
  Query { origin: index.find(from), start: read_time("time", time), destination: index.find(to) }
}

fn read_time(what: Str, text: Str) -> Seconds {
  times.parse_time(text) else fail InputError { message: "{what} {times.time_hint}" }
}

fn describe_break(stations: [Station], trip_names: [Text], broken: BrokenTrip) -> Text {
  BrokenTrip { previous, next } = broken
  "trip \"{trip_names[next.trip]}\" leaves {stations[next.from].name} at {time_text(next.departs)}, "
    + "but its previous connection reaches {stations[previous.to].name} "
    + "at {time_text(previous.arrives)}"
}

// How many cells a row has, and the positions of those that are wanted.
pub data Layout { width: Size, columns: List<Size> }

pub fn layout_of(header: Str, columns: [Str]) -> Layout {
  var reader = csv.named_reader(header, ',')
  Layout { columns: find_columns(edit reader, columns), width: reader.names.size }
}

fn find_columns(edit reader: csv.Reader, columns: [Str]) -> List<Size> {
  reader.rename_columns(name => name.trim().lower_ascii())
  columns.map(column => Size(reader.names.find_where(name => name == column)
    else fail InputError { message: "the header has no column \"{column}\"" }))
}

// Passes on each row's cells for these columns, without the spaces around them. None is empty.
fn for_each_row<n>(text: Str, columns: [Str; n], handle: fn([Str; n]) fails InputError) {
  {
    var reader = csv.named_reader(text, ',')
    positions = find_columns(edit reader, columns)
    while reader.next() {
      var cells = columns
      {
        for i, position in positions {
          cells[i] = reader.row[position].trim()
          if cells[i].is_empty() { fail InputError { message: "{columns[i]} is empty" } }
        }

        handle(cells)
      } catch e {
        fail InputError { message: "line {reader.line}: {e.message}" }
      }
    }
  } catch csv.ParseError(e) {
    fail InputError { message: "line {e.line}: {e.kind.message()}" }
  }
}
