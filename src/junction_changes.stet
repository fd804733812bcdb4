// Finds the arrivals after which one of Dijkstra's journeys can change trips.
//
// Of the rides that reach a station soonest, Dijkstra keeps the one that a rider was ready for
// first. So it never chooses a change if a station that was ready earlier has a ride that's as
// good. Counting a change as useful is always correct, and only makes a search slower.
import ./station_graph { Edge, StationGraph }
import ./timetable { Timetable }

// At a station with more edges out than this, every arrival counts, without trying each change.
const most_edges_to_try = 64

// For each change that's tried, how many stops back to look for a place that's as good. Most need
// one or none, and the rest are saved up in `stops_left`. So the few looks that have to go back to
// the start of a long shared track can, and still no timetable makes the work quadratic.
const stops_earned_per_change = 8

// How many stops to follow a line that goes back the way that a rider came. This isn't saved up.
const most_stops_turning_back = 8

// Returns a flag for each of the graph's arrivals. The timetable mustn't have instant changes, or a
// station needn't be ready before those that are reached from it.
pub fn find_useful(timetable: Timetable, graph: StationGraph) -> List<Bool> {
  var is_useful = List.filled(graph.arrivals.size, false), stops_left = 0
  for edge in graph.edges {
    edges_out = graph.edges_from[edge.to][..]
    transfer = timetable.stations[edge.to].transfer
    for trip in 0..edge.trip_count {
      at = graph.arrival_index(edge, trip)
      rider = Rider { timetable, graph, edge, trip, ready: graph.arrivals[at] + transfer }
      is_useful[at] = edges_out.size > most_edges_to_try
        or edges_out.any(outward => rider.may_gain(outward, edit stops_left))
    }
  }

  is_useful
}

// Someone who has come along an edge on one of its trips, and is ready to change. They may have
// boarded at any earlier stop.
data Rider {
  timetable: read Timetable,
  graph: read StationGraph,
  edge: read Edge,
  trip: Size,
  ready: u32,
}

inline fn Rider.may_gain(self, outward: Edge, edit stops_left: Int) -> Bool {
  stops_left += stops_earned_per_change
  if outward.id == @edge.id + 1 and not outward.is_first() {
    // Staying aboard is as good, unless they can catch up with the trip ahead.
    return @trip > 0 and @graph.departure_times(outward)[@trip - 1] >= @ready
  }

  if @only_turns_back(outward) { return false }
  next = @graph.next_trip(outward, @ready) else return false
  not @could_change_sooner(outward, next, edit stops_left)
}

// Whether this line goes back the way that the rider came, until it ends, or gets to where they
// boarded, or to a stop where they'd have been ready sooner.
inline fn Rider.only_turns_back(self, outward: Edge) -> Bool {
  for back in 0..most_stops_turning_back {
    (came, goes) = (@graph.edges[@edge.id - back], @graph.edges[outward.id + back])
    if goes.to != came.from { return false }
    if came.is_first() or goes.hops_left == 1 or @ready_before(came) < @ready { return true }
  }

  false
}

// Whether the trip `next` followed the rider's along the same track, so that they could have
// boarded it in place of their own, or changed to it at a stop where they'd have been ready sooner.
fn Rider.could_change_sooner(self, outward: Edge, next: Size, edit stops_left: Int) -> Bool {
  for back in 0..min(stops_left, outward.hop_count - outward.hops_left) {
    stops_left -= 1
    (came, follows) = (@graph.edges[@edge.id - back], @graph.edges[outward.id - 1 - back])
    departs = @graph.departure_times(follows)[next]
    if follows.from != came.from or departs < @graph.departure_times(came)[@trip] { return false }
    if came.is_first() or @ready_before(came) <= min(departs, @ready - 1) { return true }
  }

  false
}

// When the rider would have been ready at the start of an edge, which isn't their line's first.
inline fn Rider.ready_before(self, edge: Edge) -> u32 {
  @graph.arrivals[@graph.arrival_index(edge, @trip) - 1] + @timetable.stations[edge.from].transfer
}
