// What a file's rows say. The readers here and in quick_rows.stet are both proved to read this.
part of inputs

// There's a station for each row, in order.
spec fn are_station_rows(layout: Layout, rows: [List<List<u8>>], stations: [Station]) -> Bool {
  rows.size == stations.size and every at, station in stations {
    station.name.bytes == layout.cell(rows[at], 0)
      and layout.cell(rows[at], 1).utf8() is some(minutes)
      and minutes.size <= Size.max_items()
      and times.parse_minutes(minutes) == station.transfer
  }
}

pub spec fn is_query_row(
  index: StationIndex,
  layout: Layout,
  row: [List<u8>],
  query: Query,
) -> Bool {
  index.is_named(query.origin, layout.cell(row, 0))
    and times.time_in(layout.cell(row, 1)) == query.start
    and index.is_named(query.destination, layout.cell(row, 2))
}

// There's a query for each row, in order.
pub spec fn are_query_rows(
  index: StationIndex,
  layout: Layout,
  rows: [List<List<u8>>],
  queries: [Query],
) -> Bool {
  rows.size == queries.size
    and every at, query in queries { is_query_row(index, layout, rows[at], query) }
}

// There's a period for each row, in order.
spec fn are_period_rows(
  index: StationIndex,
  layout: Layout,
  rows: [List<List<u8>>],
  periods: [Period],
) -> Bool {
  rows.size == periods.size and every at, period in periods {
    index.is_named(period.origin, layout.cell(rows[at], 0))
      and times.time_in(layout.cell(rows[at], 1)) == period.start
      and times.time_in(layout.cell(rows[at], 2)) == period.end
      and index.is_named(period.destination, layout.cell(rows[at], 3))
  }
}

pub spec fn is_connection_row(
  index: StationIndex,
  layout: Layout,
  row: [List<u8>],
  connection: Connection,
  trips: TripIndex,
) -> Bool {
  index.is_named(connection.from, layout.cell(row, 0))
    and times.time_in(layout.cell(row, 1)) == connection.departs
    and index.is_named(connection.to, layout.cell(row, 2))
    and times.time_in(layout.cell(row, 3)) == connection.arrives
    and trips.is_named(connection.trip, layout.cell(row, 4))
}

// There's a connection for each row, in order.
pub spec fn are_connection_rows(
  index: StationIndex,
  layout: Layout,
  rows: [List<List<u8>>],
  read: ConnectionRows,
) -> Bool {
  rows.size == read.connections.size and every at, connection in read.connections {
    is_connection_row(index, layout, rows[at], connection, read.trips)
  }
}
