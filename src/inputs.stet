// Reads stations, connections, queries and periods from the text of a planner's files.
part inputs_meaning

import ./broken_trip
import ./connection_rows { ConnectionRows, NumberedRows, timetable_of }
import ./csv_table { Layout, for_each_row, layout_of, rows_of }
import ./input_error { InputError }
import ./journey { Query }
import ./names { StationIndex, TripIndex }
import ./period { Period }
import ./times { Seconds, midnight_hint }
import ./timetable { Connection, Station, StationId, Timetable }

const station_columns: [Str; 2] = ["station", "transfer_minutes"]
pub const connection_columns: [Str; 5] = ["from", "departs", "to", "arrives", "trip"]
pub const query_columns: [Str; 3] = ["from", "time", "to"]
const period_columns: [Str; 4] = ["from", "start", "end", "to"]

pub fn read_stations(text: Str) -> List<Station> {
  claim if succeeds {
    are_station_rows(layout_of(text, station_columns), rows_of(text), result)
  }

  // So a name in another file can only mean one of them.
  claim if succeeds { result.all_distinct(station => station.name) }

  var stations = List<Station>(), seen = Set<Text>()
  for_each_row(text, station_columns, (at, _line, cells) => {
    invariant 0 <= at <= rows_of(text).size
    invariant are_station_rows(layout_of(text, station_columns), rows_of(text)[..at], stations)
    invariant stations.all_distinct(station => station.name)
    invariant every station in stations { seen.has(station.name) }

    name = cells[0]
    if seen.has(name) {
      fail InputError { message: "station \"{name}\" is listed twice" }
    }

    seen.add(name)
    transfer = times.parse_minutes(cells[1])
      else fail InputError { message: "transfer_minutes {times.minutes_hint}" }
    stations.push(Station { name, transfer })
  })

  stations
}

pub fn read_connections(index: StationIndex, text: Str) -> NumberedRows {
  claim if succeeds {
    are_connection_rows(index, layout_of(text, connection_columns), rows_of(text), result.rows)
  }

  var rows = ConnectionRows {}, lines = List<Size>()
  for_each_row(text, connection_columns, (at, line, cells) => {
    invariant 0 <= at <= rows_of(text).size
    invariant are_connection_rows(
      index,
      layout_of(text, connection_columns),
      rows_of(text)[..at],
      rows,
    )

    (from, departs) = (read_station(index, cells[0]), read_time("departs", cells[1]))
    (to, arrives) = (read_station(index, cells[2]), read_time("arrives", cells[3]))
    if arrives < departs {
      fail InputError { message: "it arrives before it departs {midnight_hint}" }
    }

    trip = rows.trips.id_of(cells[4])
    rows.connections.push(Connection { from, departs, to, arrives, trip })
    lines.push(line)
  })

  NumberedRows { rows, lines }
}

// Reads the whole of connections.csv, and so can say on which lines a trip breaks.
pub fn read_timetable(stations: [Station], index: StationIndex, text: Str) -> Timetable {
  claim if succeeds { result.stations == stations }

  numbered = read_connections(index, text)
  timetable_of(stations, numbered.rows) catch broken {
    fail InputError { message: broken_trip.describe(broken, stations, numbered) }
  }
}

pub fn read_queries(index: StationIndex, text: Str) -> List<Query> {
  claim if succeeds {
    are_query_rows(index, layout_of(text, query_columns), rows_of(text), result)
  }

  var queries = List<Query>()
  for_each_row(text, query_columns, (at, _line, cells) => {
    invariant 0 <= at <= rows_of(text).size
    invariant are_query_rows(index, layout_of(text, query_columns), rows_of(text)[..at], queries)

    queries.push(read_query(index, cells[0], cells[1], cells[2]))
  })

  queries
}

pub fn read_query(index: StationIndex, from: Str, time: Str, to: Str) -> Query {
  claim if succeeds {
    index.is_named(result.origin, from) and index.is_named(result.destination, to)
  }

  claim if succeeds { times.time_in(time) == result.start }

  Query {
    origin: read_station(index, from),
    start: read_time("time", time),
    destination: read_station(index, to),
  }
}

pub fn read_periods(index: StationIndex, text: Str) -> List<Period> {
  claim if succeeds {
    are_period_rows(index, layout_of(text, period_columns), rows_of(text), result)
  }

  var periods = List<Period>()
  for_each_row(text, period_columns, (at, _line, cells) => {
    invariant 0 <= at <= rows_of(text).size
    invariant are_period_rows(index, layout_of(text, period_columns), rows_of(text)[..at], periods)

    periods.push(read_period(index, cells[0], cells[1], cells[2], cells[3]))
  })

  periods
}

pub fn read_period(
  index: StationIndex,
  from: Str,
  start_text: Str,
  end_text: Str,
  to: Str,
) -> Period {
  claim if succeeds {
    index.is_named(result.origin, from) and index.is_named(result.destination, to)
  }

  claim if succeeds {
    times.time_in(start_text) == result.start and times.time_in(end_text) == result.end
  }

  (origin, start) = (read_station(index, from), read_time("start", start_text))
  (end, destination) = (read_time("end", end_text), read_station(index, to))
  if end < start {
    fail InputError { message: "end is before start {midnight_hint}" }
  }

  if origin == destination {
    fail InputError { message: "from and to are the same station" }
  }

  Period { origin, start, end, destination }
}

fn read_station(index: StationIndex, name: Str) -> StationId {
  index.get(name) else fail InputError { message: "unknown station \"{name}\"" }
}

fn read_time(what: Str, text: Str) -> Seconds {
  times.parse_time(text) else fail InputError { message: "{what} {times.time_hint}" }
}
