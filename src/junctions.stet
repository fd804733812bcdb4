// Finds the junctions, which are the stations where Dijkstra's journeys can change trips.
//
// Of the rides that reach a station soonest, Dijkstra keeps the one that a rider was ready for
// first. So it never chooses a change if a station that was ready earlier has a ride that's as
// good. Counting a station as a junction is always correct, and only makes a search slower.
import ./station_graph { Edge, StationGraph }
import ./timetable { StationId, Timetable }

// A station with more edges out than this counts as a junction, without trying each change there.
const most_edges_to_try = 64

// The junctions are in order of their ids. The timetable mustn't have instant changes, or a station
// needn't be ready before those that are reached from it.
pub fn find(timetable: Timetable, graph: StationGraph) -> List<StationId> {
  var is_junction = graph.edges_from.map(edges => edges.size > most_edges_to_try)

  var places = List<u32>.filled(graph.edges.size, 0)
  for edges in graph.edges_from {
    for place, edge in edges { places[edge.id] = u32(place) }
  }

  // This has a bit for each edge out of the station that the last edge led to. It's set if that
  // edge's line goes back along the last one's, stop for stop, until one of them ends.
  var turns_back: u64 = 0
  for inward in graph.edges {
    turned_back = replace(edit turns_back, 0)
    if graph.edges_from[inward.to].size > most_edges_to_try { continue }
    for place, outward in graph.edges_from[inward.to] {
      if outward.to == inward.from
          and (inward.is_first()
            or outward.hops_left == 1
            or has_bit(turned_back, places[outward.id + 1])) {
        // The rider has already been to each of its stops, up to where they could have boarded it.
        turns_back |= u64(1) << place
      } else if not (is_junction[inward.to]
          or is_as_good_aboard(timetable, graph, inward, outward)) {
        is_junction[inward.to] = true
      }
    }
  }

  var junctions = List<StationId>()
  for station, is_one in is_junction {
    if is_one { junctions.push(StationId(station)) }
  }

  junctions
}

fn has_bit(bits: u64, place: u32) -> Bool { place < 64 and (bits >> place) & 1 != 0 }

// Whether `outward` carries on along the same line, and nobody can change to an earlier trip of it.
fn is_as_good_aboard(
  timetable: Timetable,
  graph: StationGraph,
  inward: Edge,
  outward: Edge,
) -> Bool {
  if outward.id != inward.id + 1 or outward.is_first() { return false }
  departures = graph.departure_times(outward)
  transfer = timetable.stations[inward.to].transfer
  every trip in 1..inward.trip_count {
    departures[trip - 1] < graph.onward_arrivals(inward, trip)[0] + transfer
  }
}
