// The steps that the wide scan takes through a day, which are the same for every search.
part of wide_scan

// The stations' rows come first. Next is a row that stays empty, and then rows that are lent to
// connections while they're needed.
type RowId = u16

// The row `target` becomes the union of the other two.
data Step { target: RowId, one: RowId, other: RowId }

// A time when some arrivals' transfers are over. `arrived` counts those and all the earlier ones,
// and `end` is the position after the last one's step.
data Moment { time: u32, arrived: u32, end: u32 }

type Schedule { station_count: Size, row_count: Size, steps: List<Step>, moments: List<Moment> }

// An arrival's step comes before those of the departures at the time when its transfer is over.
fn Schedule.of(timetable: Timetable) -> Schedule? {
  connections = timetable.connections[..]
  station_count = timetable.stations.size
  empty_row = try RowId.of(station_count)
  by_ready = order.by_time(connections.map(connection => timetable.ready_after(connection)))

  var last_of_trip = List<ConnectionId>.filled(timetable.trip_names.size, 0)
  for at, connection in connections { last_of_trip[connection.trip] = ConnectionId(at) }

  var steps = List<Step>(), moments = List<Moment>(), departed = 0
  steps.reserve_exact(2 * connections.size)
  var lender = RowLender { uses_left: List.filled(station_count + 1, 0) }
  var connection_rows = List.filled(connections.size, empty_row)
  var trip_rows = List.filled(timetable.trip_names.size, empty_row)
  for arrived, at in by_ready {
    ready = timetable.ready_after(connections[at])
    if moments.last()?.time != ready {
      while connections.get(departed) is some(connection) and connection.departs < ready {
        previous = trip_rows[connection.trip]
        if previous != empty_row { lender.use_once(previous) }

        // Its row is used by its arrival, and by its trip's next departure if there is one.
        row = try lender.lend(1 + u8(last_of_trip[connection.trip] != departed))
        steps.push(Step { target: row, one: previous, other: RowId(connection.from) })
        (trip_rows[connection.trip], connection_rows[departed]) = (row, row)
        departed += 1
      }

      moments.push(Moment { time: ready, arrived: 0, end: 0 })
    }

    station = RowId(connections[at].to)
    steps.push(Step { target: station, one: station, other: connection_rows[at] })
    lender.use_once(connection_rows[at])
    moments[moments.size - 1] = Moment {
      time: ready,
      arrived: u32(arrived + 1),
      end: u32(steps.size),
    }
  }

  Schedule { station_count, row_count: lender.uses_left.size, steps, moments }
}

// Lends rows to connections. The row that was freed last is lent first, as it's still in the cache.
type RowLender { uses_left: List<u8>, free: List<RowId> = [] }

inline fn RowLender.lend(edit self, uses: u8) -> RowId? {
  row = @free.pop() else {
    @uses_left.push(uses)
    return RowId.of(@uses_left.size - 1)
  }

  @uses_left[row] = uses
  row
}

inline fn RowLender.use_once(edit self, row: RowId) {
  @uses_left[row] -= 1
  if @uses_left[row] == 0 { @free.push(row) }
}

// The position of each search's first departure among the steps.
fn Schedule.first_steps(self, timetable: Timetable, searches: [Search]) -> List<Size> {
  var passed = @moments.partition_point(moment => {
    moment.time <= timetable.connections[searches[0].connection].departs
  })

  searches.map(search => {
    departs = timetable.connections[search.connection].departs
    while @moments[passed].time <= departs { passed += 1 }
    Size(search.connection + if passed == 0 { 0 } else { @moments[passed - 1].arrived })
  })
}
