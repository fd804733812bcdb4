// The steps that the wide scan takes through a day, which are the same for every search.
part of wide_scan

// The stations' rows come first. Next is a row that stays empty, and then rows that are lent to
// connections while they're needed. With a long change time, that may be all of them at once.
type RowId = u32

// The row `target` becomes the union of the other two.
data Step { target: RowId, one: RowId, other: RowId }

// A time when some arrivals' transfers are over, and the position of the first one's step.
data Moment { time: u32, first_step: u32 }

type Schedule {
  station_count: Size,
  row_count: Size = 0,
  steps: List<Step> = [],
  moments: List<Moment> = [],
  // Where each connection's two steps are. An arrival's is -1 until it has been added.
  departure_steps: List<u32> = [],
  arrival_steps: ProofOnly<List<Int>>,
}

fn Schedule.of(timetable: Timetable) -> Schedule? {
  claim if result is some(schedule) { schedule.is_for(timetable) }

  connections = timetable.connections[..]
  ready_times = connections.map(connection => timetable.ready_after(connection))
  by_ready = order.by_time(ready_times)

  var draft = try Draft.of(timetable)
  for arrived, at in by_ready {
    // The steps so far are right, and no row that's still needed has been lent again.
    invariant draft.is_for(timetable)
    invariant every i, id in by_ready { draft.schedule.has_arrived(id) == (i < arrived) }

    ready = ready_times[at]
    if draft.schedule.moments.last()?.time != ready { try draft.begin_moment(timetable, ready) }
    draft.add_arrival(timetable, at)
  }

  draft.finish(timetable)
}

// A schedule that's being made.
type Draft {
  schedule: Schedule,
  lender: RowLender,
  trip_rows: List<RowId>,  // the row of each trip's latest departure, or else the empty one
  last_of_trip: List<ConnectionId>,
}

inline fn Draft.of(timetable: Timetable) -> Draft? {
  claim if result is some(draft) {
    draft.is_for(timetable) and every step in draft.schedule.arrival_steps { step == -1 }
  }

  connections = timetable.connections[..]
  station_count = timetable.stations.size
  var last_of_trip = List<ConnectionId>.filled(timetable.trip_names.size, 0)
  for at, connection in connections {
    invariant every i in 0..at { i <= last_of_trip[connections[i].trip] }

    last_of_trip[connection.trip] = ConnectionId(at)
  }

  var schedule = Schedule { station_count, arrival_steps: proof_only(connections.map(_ => -1)) }
  schedule.steps.reserve_exact(2 * connections.size)
  schedule.departure_steps.reserve_exact(connections.size)
  trip_rows = List.filled(timetable.trip_names.size, try RowId.of(station_count))
  Draft { schedule, lender: RowLender(station_count + 1), trip_rows, last_of_trip }
}

inline fn Draft.finish(take self, timetable: Timetable) -> Schedule {
  proved require @is_for(timetable)
  proved require every at in 0..timetable.connections.size { @schedule.has_arrived(at) }
  claim result.is_for(timetable)

  var schedule = take @schedule
  schedule.row_count = @lender.uses_left.size
  schedule
}

// Adds the departures before this time. So an arrival's step comes before those of the departures
// at the time when its transfer is over. Returns none if there are no rows left.
inline fn Draft.begin_moment(edit self, timetable: Timetable, time: u32) -> ()? {
  proved require @is_for(timetable), @schedule.is_done_before(timetable, time)
  claim if result is not none { @is_for(timetable) }
  claim @schedule.arrival_steps == old @schedule.arrival_steps

  while timetable.connections.get(@schedule.departure_steps.size) is some(next)
      and next.departs < time {
    try @add_departure(timetable)
  }

  @schedule.moments.push(Moment { time, first_step: u32(@schedule.steps.size) })
  ()
}

inline fn Draft.add_departure(edit self, timetable: Timetable) -> ()? {
  spec departed = (old @schedule.departure_steps).size
  proved require @is_for(timetable), departed < timetable.connections.size
  proved require @schedule.is_done_before(timetable, timetable.connections[departed].departs + 1)
  claim if result is not none { @is_for(timetable) }
  claim @schedule.arrival_steps == old @schedule.arrival_steps

  at = @schedule.departure_steps.size
  connection = timetable.connections[at]
  previous = @trip_rows[connection.trip]
  if previous != @schedule.station_count { @lender.use_once(previous) }

  // Its row is used by its arrival, and by its trip's next departure if there is one.
  row = try @lender.lend(1 + u8(@last_of_trip[connection.trip] != at))
  @trip_rows[connection.trip] = row
  @schedule.departure_steps.push(u32(@schedule.steps.size))
  @schedule.steps.push(Step { target: row, one: previous, other: RowId(connection.from) })
  ()
}

inline fn Draft.add_arrival(edit self, timetable: Timetable, at: ConnectionId) {
  proved require @is_for(timetable), at < timetable.connections.size, not @schedule.has_arrived(at)
  claim @is_for(timetable)
  claim @schedule.arrival_steps
    == (old @schedule.arrival_steps).with_item_at(at, (old @schedule.steps).size)

  station = RowId(timetable.connections[at].to)
  row = @schedule.steps[@schedule.departure_steps[at]].target
  @schedule.arrival_steps =
    proof_only(@schedule.arrival_steps.with_item_at(at, @schedule.steps.size))
  @schedule.steps.push(Step { target: station, one: station, other: row })
  @lender.use_once(row)
}

// Lends rows to connections. The row that was freed last is lent first, as it's still in the cache.
type RowLender { first_row: Size, uses_left: List<u8>, free: List<RowId> = [] }
  claim @first_row <= @uses_left.size and @free.all_distinct(row => row)
  claim every row in @free { @first_row <= row < @uses_left.size and @uses_left[row] == 0 }

fn RowLender.new(first_row: Size) -> RowLender {
  RowLender { first_row, uses_left: List.filled(first_row, 0) }
}

spec fn RowLender.uses(self, row: Int) -> Int { @uses_left.get(row) else 0 }

inline fn RowLender.lend(edit self, uses: u8) -> RowId? {
  claim @first_row == old @first_row
  claim if result is some(row) {
    row >= @first_row and (old self).uses(row) == 0 and every other: RowId {
      @uses(other) == if other == row { Int(uses) } else { (old self).uses(other) }
    }
  }

  row = @free.pop() else {
    @uses_left.push(uses)
    return RowId.of(@uses_left.size - 1)
  }

  @uses_left[row] = uses
  row
}

inline fn RowLender.use_once(edit self, row: RowId) {
  proved require row >= @first_row
  claim @first_row == old @first_row
  claim every other: RowId { @uses(other) == (old self).uses(other) - Int(other == row) }

  @uses_left[row] -= 1
  if @uses_left[row] == 0 { @free.push(row) }
}
