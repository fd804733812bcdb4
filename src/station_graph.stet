// The station graph. It has an edge for each hop of each line, and what an edge costs depends on
// when a rider is ready for it.
import ./lines
import ./times { Seconds }
import ./timetable { ConnectionId, StationId, Timetable }

// A line's hop from one station to the next. A line's edges have consecutive ids.
pub type Edge {
  pub readonly id: u32,
  pub readonly from: StationId,
  pub readonly to: StationId,
  pub readonly hops_left: u32,  // to the end of the line, including this one
  pub readonly hop_count: u32,  // in the whole line
  pub readonly trip_count: u32,
  first_departure: u32,
  first_arrival: u32,
}

pub fn Edge.is_first(self) -> Bool { @hops_left == @hop_count }

pub type StationGraph {
  pub readonly edges: List<Edge> = [],
  pub readonly edges_from: List<List<Edge>>,
  pub readonly edges_into: List<List<u32>>,  // their ids
  pub readonly stops: List<StationId> = [],  // where each edge ends, for a search to read quickly
  // Departures and arrivals are in different orders, so that each is read from adjacent memory: a
  // search looks through one edge's departures, and then follows one trip's arrivals.
  departures: List<Seconds> = [],
  pub readonly arrivals: List<Seconds> = [],
  pub readonly connections: List<ConnectionId> = [],  // for each arrival
}

pub fn StationGraph.new(timetable: Timetable) -> StationGraph {
  var graph = StationGraph {
    edges_from: List.filled(timetable.stations.size, []),
    edges_into: List.filled(timetable.stations.size, []),
  }

  graph.departures.reserve_exact(timetable.connections.size)
  graph.arrivals.reserve_exact(timetable.connections.size)
  graph.connections.reserve_exact(timetable.connections.size)
  for line in lines.group_trips(timetable) { graph.add_line(timetable, line.trips) }
  graph
}

fn StationGraph.add_line(edit self, timetable: Timetable, trips: [lines.Trip]) {
  hop_count = trips[0].size
  for hop, id in trips[0] {
    edge = Edge {
      id: u32(@edges.size),
      from: timetable.connections[id].from,
      to: timetable.connections[id].to,
      hops_left: u32(hop_count - hop),
      hop_count: u32(hop_count),
      trip_count: u32(trips.size),
      first_departure: u32(@departures.size),
      first_arrival: u32(@arrivals.size + hop),
    }

    @edges.push(edge)
    @edges_from[edge.from].push(edge)
    @edges_into[edge.to].push(edge.id)
    @stops.push(edge.to)
    for trip in trips { @departures.push(timetable.connections[trip[hop]].departs) }
  }

  for trip in trips {
    @connections.extend(trip)
    for id in trip { @arrivals.push(timetable.connections[id].arrives) }
  }
}

// When each of the line's trips leaves along this edge, earliest first.
pub inline fn StationGraph.departure_times(self, edge: Edge) -> [Seconds] {
  first = Int(edge.first_departure)
  @departures[first..first + edge.trip_count]
}

// When one of the line's trips arrives, from the end of this edge to the end of the line.
pub inline fn StationGraph.onward_arrivals(self, edge: Edge, trip: Size) -> [Seconds] {
  first = @arrival_index(edge, trip)
  @arrivals[first..first + edge.hops_left]
}

// Where those start in `arrivals`.
pub inline fn StationGraph.arrival_index(self, edge: Edge, trip: Size) -> Size {
  edge.first_arrival + trip * edge.hop_count
}

// The line's edges, from this one to its end.
pub fn StationGraph.line_from(self, edge: Edge) -> [Edge] {
  @edges[edge.id..edge.id + edge.hops_left]
}

// The first of the line's trips that leaves along this edge at `ready` or later.
pub inline fn StationGraph.next_trip(self, edge: Edge, ready: u32) -> Size? {
  trip = @departure_times(edge).partition_point(departs => departs < ready)
  if trip < edge.trip_count { trip } else { none }
}

pub inline fn StationGraph.prefetch_departures(self, station: StationId) {
  for edge in @edges_from[station] {
    for part in 0..3 {
      @departures.prefetch(edge.first_departure + edge.trip_count * part / 2)
    }
  }
}
