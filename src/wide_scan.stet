// The connection scan, for 512 searches at once. Each search has one bit in a row of bits.
//
// A station's row has the searches that can board there by now. A connection's row has those that
// can be on it. As the day goes by, the scan takes two steps for each connection:
// - When it departs, its row is made from its station's row and its trip's previous connection's.
// - When it has arrived, and the transfer time is over, its row is added to its far end's.
// No step compares times, since the steps are in order of time.
import parallel
import ./journey { Query }
import ./labels { unreached }
import ./order
import ./timetable { ConnectionId, StationId, Timetable }

const row_words = 8
const searches_per_pass = 64 * row_words

type Row = [u64; row_words]

// The stations' rows come first. Next is a row that stays empty, and then rows that are lent to
// connections while they're needed.
type RowId = u16

// The row `target` becomes the union of the other two.
data Step { target: RowId, one: RowId, other: RowId }

// The steps that come before `end`, and after the previous moment's, happen at `time`.
data Moment { time: u32, end: u32 }

// Queries share a search if the same connection is the first that they can take from their origin.
data Search { first_step: u32, origin: StationId, first_query: u32 }

const end_of_list: u32 = 0xffff_ffff

type Schedule {
  station_count: Size,
  row_count: Size,
  steps: List<Step> = [],
  moments: List<Moment> = [],
  searches: List<Search> = [],  // in order of their first steps
  next_query: List<u32>,        // links the queries of each search
}

// Returns each query's earliest arrival, or `unreached`. `by_start` has their positions in order of
// time. Returns none if the timetable has instant changes, or needs more rows than there are ids.
pub fn arrivals(timetable: Timetable, queries: [Query], by_start: [u32]) -> List<u32>? {
  if timetable.has_instant_change() { return none }
  schedule = try Schedule.of(timetable, queries, by_start)
  passes = parallel.filled_by(schedule.searches.size.ceil_div(searches_per_pass), pass => {
    schedule.run(schedule.searches.chunk_up_to(pass, searches_per_pass), queries)
  })

  var times = queries.map(query => {
    if query.origin == query.destination { u32(query.start) } else { unreached }
  })

  for goals in passes {
    for goal in goals {
      if goal.ready != unreached {
        times[goal.query] =
          goal.ready - timetable.stations[queries[goal.query].destination].transfer
      }
    }
  }

  times
}

// Lends rows to connections. The row that was freed last is lent first, as it's still in the cache.
type RowLender { uses_left: List<u8>, free: List<RowId> = [] }

fn RowLender.lend(edit self, uses: u8) -> RowId? {
  row = @free.pop() else {
    @uses_left.push(uses)
    return RowId.of(@uses_left.size - 1)
  }

  @uses_left[row] = uses
  row
}

fn RowLender.use_once(edit self, row: RowId) {
  @uses_left[row] -= 1
  if @uses_left[row] == 0 { @free.push(row) }
}

fn Schedule.of(timetable: Timetable, queries: [Query], by_start: [u32]) -> Schedule? {
  connections = timetable.connections[..]
  station_count = timetable.stations.size
  empty_row = try RowId.of(station_count)
  by_ready = order.by_time(connections, connection => timetable.ready_after(connection))

  var last_of_trip = List<ConnectionId>.filled(timetable.trip_names.size, 0)
  for at, connection in connections { last_of_trip[connection.trip] = ConnectionId(at) }

  var schedule = Schedule { station_count, row_count: 0, next_query: List.filled(queries.size, 0) }
  schedule.steps.reserve_exact(2 * connections.size)
  var lender = RowLender { uses_left: List.filled(station_count + 1, 0) }
  var connection_rows = List.filled(connections.size, empty_row)
  var trip_rows = List.filled(timetable.trip_names.size, empty_row)
  var waiting = List.filled(station_count, end_of_list)
  var departed = 0, started = 0
  for arrived in by_ready {
    ready = timetable.ready_after(connections[arrived])
    while connections.get(departed) is some(connection) and connection.departs < ready {
      while by_start.get(started) is some(query) and queries[query].start <= connection.departs {
        started += 1
        if queries[query].origin == queries[query].destination { continue }
        schedule.next_query[query] = replace(edit waiting[queries[query].origin], query)
      }

      if waiting[connection.from] != end_of_list {
        schedule.searches.push(Search {
          first_step: u32(schedule.steps.size),
          origin: connection.from,
          first_query: replace(edit waiting[connection.from], end_of_list),
        })
      }

      previous = trip_rows[connection.trip]
      if previous != empty_row { lender.use_once(previous) }
      row = try lender.lend(if last_of_trip[connection.trip] == departed { 1 } else { 2 })
      schedule.steps.push(Step { target: row, one: previous, other: RowId(connection.from) })
      (trip_rows[connection.trip], connection_rows[departed]) = (row, row)
      departed += 1
    }

    station = RowId(connections[arrived].to)
    schedule.steps.push(Step { target: station, one: station, other: connection_rows[arrived] })
    lender.use_once(connection_rows[arrived])
    if schedule.moments.last()?.time == ready { schedule.moments.pop() }
    schedule.moments.push(Moment { time: ready, end: u32(schedule.steps.size) })
  }

  schedule.row_count = lender.uses_left.size
  schedule
}

// A query that a pass is answering. `ready` is its arrival plus its destination's transfer time.
data Goal { query: u32, ready: u32 = unreached }

// A goal that's not yet reached. `next` links those that have the same destination.
data Pending { search: u32, next: u32 }

// Scans from the first search's start, until every query's destination is reached.
fn Schedule.run(self, searches: [Search], queries: [Query]) -> List<Goal> {
  var goals = List<Goal>(), pending = List<Pending>()
  var first_pending = List.filled(@station_count, end_of_list)
  var wanted = List<Row>.filled(@station_count + 1, [0; row_words])
  for bit, search in searches {
    var query = search.first_query
    while query != end_of_list {
      destination = queries[query].destination
      wanted[destination][bit / 64] |= u64(1) << (bit % 64)
      next = replace(edit first_pending[destination], u32(goals.size))
      pending.push(Pending { search: u32(bit), next })
      goals.push(Goal { query })
      query = @next_query[query]
    }
  }

  var rows = List<Row>.filled(@row_count, [0; row_words])
  var at = Int(searches[0].first_step), started = 0, left = goals.size
  var moment = @moments.partition_point(moment => moment.end <= at)
  while left > 0 {
    end = searches.get(started)?.first_step else u32(@steps.size)
    at += take_steps(@steps[at..end], edit rows, wanted)
    if at == end {
      search = searches.get(started) else break
      rows[search.origin][started / 64] |= u64(1) << (started % 64)
      started += 1
      continue
    }

    while @moments[moment].end <= at { moment += 1 }
    station = @steps[at].target
    var goal = first_pending[station]
    while goal != end_of_list {
      (word, bit) = (pending[goal].search / 64, u64(1) << (pending[goal].search % 64))
      if rows[station][word] & bit != 0 and goals[goal].ready == unreached {
        goals[goal].ready = @moments[moment].time
        wanted[station][word] &= ~bit
        left -= 1
      }

      goal = pending[goal].next
    }

    at += 1
  }

  goals
}

// Takes steps until one brings a search to a station where it's wanted. Returns that step's
// position, or the number of steps. The last row of `wanted` is empty, and stands for all the rest.
simd fn take_steps(steps: [Step], edit rows: [Row], wanted: [Row]) -> Size {
  require wanted.size >= 1

  for at, step in steps {
    (one, other) = (rows[step.one], rows[step.other])
    watched = wanted[min(Int(step.target), wanted.size - 1)]
    var union: Row = [0; row_words], found: u64 = 0
    for k in 0..row_words { union[k] = one[k] | other[k] }
    rows[step.target] = union
    for k in 0..row_words {
      found |= if union[k] & watched[k] != 0 { u64(1) << k } else { 0 }
    }

    if found != 0 { return at }
  }

  steps.size
}
