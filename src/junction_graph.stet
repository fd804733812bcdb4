// The station graph, reduced to its junctions, with each ride between them worked out in advance.
//
// An event is a time and a station at which a train has come in, its transfer time is over, and a
// change may be useful. A junction is a station that has events. Each event has a row, which gives
// the earliest event at every junction that one more ride leads to.
part junction_rides

import ./junction_changes
import ./order
import ./station_graph { Edge, StationGraph }
import ./timetable { StationId, Timetable }

// Junctions are numbered in the order of their stations.
pub type JunctionId = u16

// Events are numbered in the order in which Dijkstra would settle them: by time, and then by
// station. So a search compares their ids, and doesn't need their times.
pub type EventId = u16
pub const query_start: EventId = 0
pub const no_event: EventId = 0xffff
const no_trip: u16 = 0xffff

// Rows and bounds are read this many items at a time, so their lists have that many to spare.
pub const lanes = 32

// A network beyond these is left to the plain search. A row for more junctions would be slow to
// read, and no table should pass 64 MB.
const most_junctions = 1024
const most_items = 1 << 25
const most_rides = 1 << 21

// The day is cut into this many equal spans, to look up the events that are over by a time.
pub const span_count = 4096
type SpanBits = Int where 0 <= it < 32

// A trip's call at a junction, which may have no event. `arrival` is its position among the station
// graph's.
pub data JunctionCall { junction: JunctionId, event: EventId, arrival: u32 }

// The first trip's calls after an edge, as positions in `calls`.
type Onward { first: u32, count: u32, per_trip: u32 }

pub type JunctionGraph {
  pub readonly stations: List<StationId>,
  pub readonly junction_at: List<JunctionId?>,
  calls: List<JunctionCall> = [],
  onward: List<Onward> = [],
  pub readonly event_junctions: List<JunctionId> = [],
  // Where each event's row starts. A junction's events share one until a train leaves.
  pub readonly event_rows: List<u32> = [],
  // A row has an event for each junction, and then the next trip along each edge out.
  pub readonly rows: List<u16> = [],
  pub readonly span_bits: SpanBits = 0,
  pub readonly events_by_span: List<u32> = [],   // how many events there are by each span's end
  pub readonly rides_to: List<List<Ride>> = [],  // for each station, by junction and then by edge
  first_rides: List<u32> = [],
  bounds: List<u16> = [],
}

// Returns none if building it would take much more than `budget` steps, or if the network is too
// large for it. The timetable mustn't have instant changes.
pub fn JunctionGraph.of(timetable: Timetable, graph: StationGraph, budget: Int) -> JunctionGraph? {
  is_useful = junction_changes.find_useful(timetable, graph)
  stations = find_junctions(graph, is_useful)
  if stations.size > most_junctions or stations.size * timetable.stations.size > most_items {
    return none
  }

  var junction_at = List<JunctionId?>.filled(timetable.stations.size, none)
  for junction, station in stations { junction_at[station] = JunctionId(junction) }

  var reduced = JunctionGraph { stations, junction_at }
  reduced.add_calls(graph)
  times = try reduced.add_events(timetable, graph, is_useful)
  if not reduced.is_affordable(graph, budget) { return none }
  reduced.add_rows(graph, times)
  reduced.add_spans(times)
  reduced.add_rides(graph)
  reduced.add_bounds(timetable, graph)
  reduced
}

// A trip's calls at junctions, from the end of this edge on.
pub inline fn JunctionGraph.calls_after(self, edge: Edge, trip: Size) -> [JunctionCall] {
  calls_in(@calls, @onward[edge.id], trip)
}

inline fn calls_in(calls: [JunctionCall], onward: Onward, trip: Size) -> [JunctionCall] {
  first = Int(onward.first) + trip * onward.per_trip
  calls[first..first + onward.count]
}

fn find_junctions(graph: StationGraph, is_useful: [Bool]) -> List<StationId> {
  var stations = List<StationId>()
  for station, ids in graph.edges_into {
    has_event = ids.any(id => {
      edge = graph.edges[id]
      any trip in 0..edge.trip_count { is_useful[graph.arrival_index(edge, trip)] }
    })

    if has_event { stations.push(StationId(station)) }
  }

  stations
}

// The calls don't have their events yet.
fn JunctionGraph.add_calls(edit self, graph: StationGraph) {
  for start in graph.edges {
    if not start.is_first() { continue }
    line = graph.line_from(start)
    var stops = List<(Size, JunctionId)>()
    for hop, edge in line {
      if @junction_at[edge.to] is some(junction) { stops.push((hop, junction)) }
    }

    var passed = 0
    for edge in line {
      (first, count) = (u32(@calls.size + passed), u32(stops.size - passed))
      @onward.push(Onward { first, count, per_trip: u32(stops.size) })
      passed += Int(@junction_at[edge.to] is not none)
    }

    for trip in 0..start.trip_count {
      for (hop, junction) in stops {
        arrival = u32(graph.arrival_index(start, trip) + hop)
        @calls.push(JunctionCall { junction, event: no_event, arrival })
      }
    }
  }
}

// Returns each event's time, or none if there are too many. The first stands for a query's start.
fn JunctionGraph.add_events(
  edit self,
  timetable: Timetable,
  graph: StationGraph,
  is_useful: [Bool],
) -> List<u32>? {
  var unsorted = List<(u32, JunctionId, u32)>()
  unsorted.reserve_exact(@calls.size)
  for at, call in @calls {
    if not is_useful[call.arrival] { continue }
    transfer = timetable.stations[@stations[call.junction]].transfer
    unsorted.push((graph.arrivals[call.arrival] + transfer, call.junction, u32(at)))
  }

  sorted = order.by_two_times(unsorted, ((ready, _, _)) => ready, ((_, junction, _)) => junction)

  var times: List<u32> = [0]
  @event_junctions.push(JunctionId.max_value())
  for (ready, junction, at) in sorted {
    if times.last() != ready or @event_junctions.last() != junction {
      if times.size == no_event { return none }
      times.push(ready)
      @event_junctions.push(junction)
    }

    @calls[at].event = EventId(times.size - 1)
  }

  times
}

// Estimates the rest of the work. A step handles one call, or a vector of items.
fn JunctionGraph.is_affordable(self, graph: StationGraph, budget: Int) -> Bool {
  count = @stations.size
  var event_counts = List.filled(count, 0)
  for junction in @event_junctions[1..] { event_counts[junction] += 1 }

  var steps = count * count * count / lanes, row_items = 0, rides = 0
  for junction, station in @stations {
    row_items += event_counts[junction] * (count + graph.edges_from[station].size)
    for edge in graph.edges_from[station] {
      rides += edge.hops_left
      if rides > most_rides or edge.trip_count > no_trip { return false }
      steps += event_counts[junction] * (@onward[edge.id].count + 1)
      steps += Int(edge.hops_left) * (edge.trip_count + count / lanes)
    }
  }

  row_items <= most_items and steps + row_items / lanes <= budget
}

fn JunctionGraph.add_rows(edit self, graph: StationGraph, times: [u32]) {
  count = @stations.size
  @event_rows.push(0)
  @rows.grow_by(count, no_event)

  var next_trips = List<u16>.filled(graph.edges.size, 0)
  var latest_rows = List<u32>.filled(count, 0), next_departures = List.filled(count, -1)
  for event in 1..times.size {
    junction = @event_junctions[event]
    if times[event] > next_departures[junction] {
      edges = graph.edges_from[@stations[junction]][..]
      latest_rows[junction] = u32(@rows.size)
      next_departures[junction] = Int.max_value()
      @rows.grow_by(count + edges.size, no_event)
      edit row = @rows[latest_rows[junction]..]
      for place, edge in edges {
        departures = graph.departure_times(edge)
        edit trip = next_trips[edge.id]
        while departures.get(trip) is some(departs) and departs < times[event] { trip += 1 }
        row[count + place] = if trip < departures.size { trip } else { no_trip }
        departs = departures.get(trip) else continue
        next_departures[junction] = min(next_departures[junction], departs)
        for call in calls_in(@calls, @onward[edge.id], trip) {
          row[call.junction] = min(row[call.junction], call.event)
        }
      }
    }

    @event_rows.push(latest_rows[junction])
  }

  @rows.grow_by(lanes, no_event)
}

fn JunctionGraph.add_spans(edit self, times: [u32]) {
  while times[times.size - 1] >> @span_bits >= span_count { @span_bits += 1 }
  var count = 0
  for span in 0..span_count {
    while times.get(count) is some(time) and time >> @span_bits <= span { count += 1 }
    @events_by_span.push(u32(count))
  }
}
