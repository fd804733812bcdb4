// The time-dependent Dijkstra search over the junction graph. It settles junctions in the same
// order as the plain one in dijkstra.stet, and finds the same legs.
//
// It passes over a junction from which nobody could reach the destination by a deadline. If that's
// the scan's arrival, the search still checks the scan: it finds the earliest arrival if the
// deadline is too late, and nothing by the deadline if that's too early. That's only
// tested, so no proof relies on this search: batch.stet checks what it finds.
import cpu/simd
import ./journey { Leg, Query }
import ./junction_graph {
  EventId, JunctionGraph, JunctionId, Stretch, lanes, no_event, query_start, span_count,
}
import ./labels { unreached }
import ./station_graph { StationGraph }
import ./timetable { Timetable }

// This many searches take turns, so that one works while the others' rows are fetched.
const slot_count = 16

// How many queries ahead to fetch an origin's departures.
const lookahead = 4

// What a search knows about `lanes` junctions. If one has been reached, `earliest` is the event
// there, and `via` is the event where that ride was boarded. Otherwise `via` is `no_event`, and
// `earliest` is the first event that would be too late.
data JunctionLabels { earliest: [EventId; lanes], via: [EventId; lanes] }

const no_labels = JunctionLabels { earliest: [no_event; lanes], via: [no_event; lanes] }

// The legs of one journey after another. There are none if it's unreachable, or goes nowhere.
pub type Journeys { legs: List<Leg>, starts: List<u32> }

pub inline fn Journeys.legs_of(self, query: Size) -> [Leg] {
  @legs[@starts[query]..@starts[query + 1]]
}

// The graphs, and the working memory for a group of searches. Each search has a slot in it.
type SearchSlots {
  graph: read StationGraph,
  junctions: read JunctionGraph,
  width: Size,  // how many JunctionLabels a slot has
  labels: List<JunctionLabels>,
  first_rides: List<Stretch>,  // for each slot, the best ride from its origin to each junction
}

// Each query has a deadline, which may be `unreached`. Queries in a row share a search if they have
// the same trains to choose from at their origin.
pub fn journeys(
  timetable: Timetable,
  graph: StationGraph,
  junctions: JunctionGraph,
  queries: [Query],
  deadlines: [u32],
) -> Journeys {
  width = junctions.stations.size.ceil_div(lanes)
  var searches = SearchSlots {
    graph,
    junctions,
    width,
    labels: List.filled(slot_count * width, no_labels),
    first_rides: List.filled(slot_count * width * lanes, Stretch { first: 0, last: 0 }),
  }

  var stretches = List<Stretch>(), starts: List<u32> = [0], groups = List<(Size, Size)>(), next = 0
  starts.reserve_exact(queries.size)
  while next < queries.size {
    groups.clear()
    searches.labels.fill(no_labels)
    while next < queries.size and groups.size < slot_count {
      (first, origin) = (next, queries[next].origin)
      (earliest, latest) = searches.leave_origin(groups.size, queries[first])
      while queries.get(next) is some(query)
          and query.origin == origin
          and earliest <= query.start <= latest {
        for at in 0..width { junctions.bounds_to(query.destination).prefetch(at * lanes) }
        junctions.rides_to[query.destination].prefetch(0)
        if queries.get(next + lookahead) is some(later) { graph.prefetch_departures(later.origin) }
        next += 1
      }

      groups.push((first, next))
    }

    for slot, (first, end) in groups {
      edit labels = searches.labels.chunk(slot, width)
      set_deadlines(timetable, junctions, queries[first..end], deadlines[first..end], edit labels)
    }

    settle_all(junctions, edit searches.labels, width, groups.size)
    for slot, (first, end) in groups {
      for query in queries[first..end] {
        searches.add_journey(slot, query, edit stretches)
        starts.push(u32(stretches.size))
      }
    }
  }

  legs = stretches.map(stretch => Leg {
    first: graph.connections[stretch.first],
    last: graph.connections[stretch.last],
  })

  Journeys { legs, starts }
}

// Rides the next trip of each line from the origin. Returns the first and the last time at which
// those are the next trips.
fn SearchSlots.leave_origin(edit self, slot: Size, query: Query) -> (u32, u32) {
  edit labels = @labels.chunk(slot, @width)
  edit first_rides = @first_rides.chunk(slot, @width * lanes)
  if @junctions.junction_at[query.origin] is some(junction) {
    labels[junction / lanes].earliest[junction % lanes] = query_start
  }

  var since: u32 = 0, until = u32.max_value(), line_end: u32 = 0, ridden = 0
  for edge in @graph.edges_from[query.origin] {
    departures = @graph.departure_times(edge)
    trip = departures.partition_point(departs => departs < query.start)
    if trip > 0 { since = max(since, departures[trip - 1] + 1) }
    until = min(until, departures.get(trip) else continue)

    // If a line comes back here, only a trip that's ahead of the one just ridden can do any better.
    if edge.id < line_end and trip >= ridden { continue }
    (line_end, ridden) = (edge.id + edge.hops_left, trip)
    first = u32(@graph.arrival_index(edge, trip))
    for call in @junctions.calls_after(edge, trip) {
      edit earliest = labels[call.junction / lanes].earliest[call.junction % lanes]
      if call.event < earliest {
        earliest = call.event
        first_rides[call.junction] = Stretch { first, last: call.arrival }
      }
    }
  }

  (since, until)
}

// Rules out the events that are too late, and marks the junctions that the origin's rides reach.
simd fn set_deadlines(
  timetable: Timetable,
  junctions: JunctionGraph,
  queries: [Query],
  deadlines: [u32],
  edit labels: [JunctionLabels],
) {
  simd.enable_gathers()
  events_by_span = junctions.events_by_span[..span_count]
  for at, edit part in labels {
    var latest = [u32(0); lanes]
    for i, query in queries {
      ready_by = deadlines[i].saturating_add(timetable.stations[query.destination].transfer)
      bounds = junctions.bounds_to(query.destination)[at * lanes..at * lanes + lanes]
      for k in 0..lanes {
        latest[k] = max(latest[k], ready_by.saturating_sub(bounds[k]))
      }
    }

    var spans = [u32(0); lanes], limits = [u32(0); lanes]
    for k in 0..lanes {
      spans[k] = min(latest[k] >> junctions.span_bits, span_count - 1)
    }

    for k in 0..lanes { limits[k] = events_by_span[spans[k] % span_count] }

    // No event is early enough for a lane that has no junction.
    used = u16(junctions.stations.size - at * lanes)
    var too_late = [query_start; lanes], earliest = part.earliest, via = part.via
    for k in 0..lanes {
      too_late[k] = if u16(k) < used { EventId.wrap(limits[k]) } else { 0 }
    }

    for k in 0..lanes {
      via[k] = if (earliest[k] < too_late[k]) & (earliest[k] != query_start) {
        query_start
      } else {
        no_event
      }
    }

    for k in 0..lanes { earliest[k] = min(earliest[k], too_late[k]) }
    part = JunctionLabels { earliest, via }
  }
}

// A search that has yet to finish, and the event that it settles next.
data Running { first_labels: u32, event: EventId = query_start, row: u32 = 0 }

// Runs the first `count` searches until they have no junction left to settle.
simd fn settle_all(
  junctions: JunctionGraph,
  edit labels: [JunctionLabels],
  width: Size,
  count: Size,
) {
  (rows, event_rows) = (junctions.rows[..], junctions.event_rows[..])
  var running = [Running { first_labels: 0 }; slot_count], left = count
  for slot in 0..count { running[slot].first_labels = u32(slot * width) }
  while left > 0 {
    var kept = 0
    for i in 0..left {
      Running { first_labels, event, row } = running[i]
      offers = rows[row..row + width * lanes]
      next = settle(event, offers, edit labels[first_labels..first_labels + width])

      // A search that has finished is written too, and then overwritten, to save a branch.
      is_running = next < event_rows.size
      next_row = event_rows[if is_running { next } else { 0 }]
      for at in 0..=width { rows.prefetch(next_row + at * lanes) }
      running[kept] = Running { first_labels, event: EventId.wrap(next), row: next_row }
      kept += Int(is_running)
    }

    left = kept
  }
}

// Takes each of an event's offers that's better than a junction's label. Returns the next event to
// settle, or a number above every event's. Reading all the labels is quicker than keeping a heap.
inline fn settle(event: EventId, row: [EventId], edit labels: [JunctionLabels]) -> Size {
  // Subtracting this makes the events that are settled wrap round, and become the largest.
  floor = event + 1
  var gaps = [no_event; lanes]
  for at, edit part in labels {
    offers = row[at * lanes..at * lanes + lanes]
    var earliest = part.earliest, via = part.via
    for k in 0..lanes {
      via[k] = if offers[k] < earliest[k] { event } else { via[k] }
    }

    for k in 0..lanes { earliest[k] = min(earliest[k], offers[k]) }
    part = JunctionLabels { earliest, via }
    for k in 0..lanes {
      gaps[k] = min(gaps[k], if via[k] == no_event { no_event } else { earliest[k] -% floor })
    }
  }

  var gap = no_event
  for k in 0..lanes { gap = min(gap, gaps[k]) }
  Int(floor) + gap
}

// The best ride so far to some station. `rank` has its arrival, and below that the event where it
// was boarded, since of two rides that arrive together, the plain search keeps the one it tried
// first.
data Best { rank: u64 = no_ride, stretch: Stretch = Stretch { first: 0, last: 0 } }

const no_ride = u64.max_value()

// This has no branch, so that a search can go on while the arrival is fetched.
inline fn Best.consider(edit self, graph: StationGraph, event: EventId, stretch: Stretch) {
  rank = (u64(graph.arrivals[stretch.last]) << 16) | event
  keep: u32 = 0 -% u32(rank >= @rank)
  @stretch = Stretch {
    first: (@stretch.first & keep) | (stretch.first & ~keep),
    last: (@stretch.last & keep) | (stretch.last & ~keep),
  }

  @rank = min(@rank, rank)
}

// Finds the last ride, and follows the others back from it.
fn SearchSlots.add_journey(self, slot: Size, query: Query, edit stretches: List<Stretch>) {
  if query.origin == query.destination { return }
  labels = @labels.chunk(slot, @width)
  var last = @best_direct(query)
  for ride in @junctions.rides_to[query.destination] {
    if labels[ride.from / lanes].via[ride.from % lanes] == no_event { continue }
    event = labels[ride.from / lanes].earliest[ride.from % lanes]
    last.consider(@graph, event, @junctions.next_stretch(ride, event) else continue)
  }

  if last.rank == no_ride { return }
  first = stretches.size
  stretches.push(last.stretch)
  var event = EventId.wrap(last.rank)
  while event != query_start {
    to = @junctions.event_junctions[event]
    event = labels[to / lanes].via[to % lanes]
    stretches.push(
      if event == query_start {
        @first_rides[slot * @width * lanes + to]
      } else {
        @best_after(event, to)
      }
    )
  }

  stretches[first..].reverse()
}

// The ride that an event's row offered for a junction.
inline fn SearchSlots.best_after(self, event: EventId, to: JunctionId) -> Stretch {
  var best = Best {}
  for ride in @junctions.rides_between(@junctions.event_junctions[event], to) {
    best.consider(@graph, event, @junctions.next_stretch(ride, event) else continue)
  }

  best.stretch
}

// Tries each line that goes from the origin to the destination. Both lists of edges are in order.
inline fn SearchSlots.best_direct(self, query: Query) -> Best {
  inward = @graph.edges_into[query.destination][..]
  var at = 0, best = Best {}
  for edge in @graph.edges_from[query.origin] {
    while inward.get(at) is some(id) and id < edge.id { at += 1 }
    hops = (inward.get(at) else break) - edge.id
    if hops >= edge.hops_left { continue }
    first = u32(@graph.arrival_index(edge, @graph.next_trip(edge, query.start) else continue))
    best.consider(@graph, query_start, Stretch { first, last: first + hops })
  }

  best
}
