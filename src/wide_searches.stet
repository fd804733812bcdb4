// Groups queries into searches, and searches into passes.
part of wide_scan

// Queries share a search if the same connection is the first that they can take from their origin.
type Searches {
  // Each query's first connection, or `no_search` if it's at its destination or nothing more
  // leaves.
  firsts: List<ConnectionId>,
  sequence: List<u32>,  // the queries' positions, in order of those
}

const no_search = ConnectionId.max_value()

// No journey for this query begins with a connection before `first`.
spec fn is_first(timetable: Timetable, query: Query, first: ConnectionId) -> Bool {
  if query.origin == query.destination { return first == no_search }
  (first == no_search or timetable.connections.get(first)?.from == query.origin)
    and every at, connection in timetable.connections {
      if connection.from == query.origin and connection.departs >= query.start { first <= at }
    }
}

spec fn Searches.are_for(self, timetable: Timetable, queries: [Query]) -> Bool {
  @firsts.size == queries.size
    and (every at, query in queries { is_first(timetable, query, @firsts[at]) })
    and order.is_order_of(@sequence, @firsts)
}

// Goes back through the day, and keeps the next departure from each station.
fn Searches.new(timetable: Timetable, queries: [Query]) -> Searches {
  claim result.are_for(timetable, queries)

  connections = timetable.connections[..]
  by_start = order.by_time(queries.map(query => query.start))
  var firsts = List.filled(queries.size, no_search), left = connections.size
  var next_from = List.filled(timetable.stations.size, no_search)
  for i, id in reverse by_start {
    invariant are_next_departures(timetable, next_from, left) and firsts.size == queries.size
    invariant every k in i..by_start.size {
      is_first(timetable, queries[by_start[k]], firsts[by_start[k]])
    }

    queries.prefetch(by_start.get(i - prefetch_distance) else id)
    query = queries[id]
    while left > 0 and connections[left - 1].departs >= query.start {
      left -= 1
      next_from[connections[left].from] = ConnectionId(left)
    }

    firsts[id] = if query.origin == query.destination { no_search } else { next_from[query.origin] }
  }

  Searches { sequence: order.by_time(firsts), firsts }
}

const prefetch_distance = 16

spec fn are_next_departures(timetable: Timetable, next_from: [ConnectionId], first: Int) -> Bool {
  next_from.size == timetable.stations.size
    and 0 <= first <= timetable.connections.size
    and (every station, at in next_from {
      at == no_search or timetable.connections.get(at)?.from == station
    })
    and every at in first..timetable.connections.size {
      next_from[timetable.connections[at].from] <= at
    }
}

// Where each pass's queries start in the sequence, and then where those with no search start.
fn Searches.pass_starts(self) -> List<Size> {
  proved require order.is_order_of(@sequence, @firsts)
  claim result.first() == 0
    and result.last() is some(end)
    and end <= @sequence.size
    and (every start in result { start <= end })
    and every at, id in @sequence { (@firsts[id] != no_search) == (at < end) }

  var starts: List<Size> = [0], count = 0, previous = no_search, end = 0
  while @sequence.get(end) is some(id) and @firsts[id] != no_search {
    if count == searches_per_pass and @firsts[id] != previous {
      starts.push(end)
      count = 0
    }

    count += Int(@firsts[id] != previous)
    previous = @firsts[id]
    end += 1
  }

  if end > 0 { starts.push(end) }
  starts
}
