// The rides from junctions to stations, and the least times that they add up to.
part of junction_graph

// A way to get from a junction to a station on one line, as far as its next call there. `place` is
// the edge's position among the junction's, and `stretch` is on the line's first trip.
pub type Ride { pub readonly from: JunctionId, place: u32, stretch: Stretch, per_trip: u32 }

// A leg, as the positions of its first and last hops among the station graph's arrivals.
pub data Stretch { first: u32, last: u32 }

// Stations that are further apart than this many seconds get it as their bound.
const longest_bound: u16 = 0xffff

// In the order of their edges.
pub inline fn JunctionGraph.rides_between(self, from: JunctionId, to: JunctionId) -> [Ride] {
  at = Int(to) * (@stations.size + 1) + from
  @rides_to[@stations[to]][@first_rides[at]..@first_rides[at + 1]]
}

// The ride on the first trip that can be caught after an event at its junction.
pub inline fn JunctionGraph.next_stretch(self, ride: Ride, event: EventId) -> Stretch? {
  trip = @rows[Int(@event_rows[event]) + @stations.size + ride.place]
  if trip == no_trip { return none }
  offset = trip * ride.per_trip
  Stretch { first: ride.stretch.first + offset, last: ride.stretch.last + offset }
}

// For each junction, a rider who is ready there takes at least this long to be ready at the
// station. The items after those mean nothing.
pub inline fn JunctionGraph.bounds_to(self, station: StationId) -> [u16] {
  @bounds[station * @stations.size..]
}

fn JunctionGraph.add_rides(edit self, graph: StationGraph) {
  @rides_to = List.filled(@junction_at.size, [])
  for junction, station in @stations {
    for place, edge in graph.edges_from[station] {
      first = u32(graph.arrival_index(edge, 0))
      for hop, onward in graph.line_from(edge) {
        // If the line calls there again, it arrives no sooner.
        edit rides = @rides_to[onward.to]
        if rides.last()?.stretch.first == first { continue }
        rides.push(Ride {
          from: JunctionId(junction),
          place: u32(place),
          stretch: Stretch { first, last: first + u32(hop) },
          per_trip: edge.hop_count,
        })
      }
    }
  }

  for station in @stations {
    for from in 0..=@stations.size {
      @first_rides.push(u32(@rides_to[station].partition_point(ride => ride.from < from)))
    }
  }
}

// A bound is the length of a shortest path, if each ride took its least time and nobody waited.
fn JunctionGraph.add_bounds(edit self, timetable: Timetable, graph: StationGraph) {
  count = @stations.size
  lengths = @ride_lengths(timetable, graph)

  // These are the bounds to each junction, by Floyd and Warshall's method.
  var between = List.filled(count * count, longest_bound)
  for junction in 0..count { between[junction * count + junction] = 0 }
  for (from, station, time) in lengths {
    to = @junction_at[station] else continue
    between[to * count + from] = min(between[to * count + from], time)
  }

  for via in 0..count {
    to_via = copy between.chunk(via, count)
    for to in 0..count {
      rest = between[to * count + via]
      shorten(edit between.chunk(to, count), to_via, rest)
    }
  }

  @bounds = List.filled(timetable.stations.size * count + lanes, longest_bound)
  for (from, station, time) in lengths {
    shorten(edit @bounds.chunk(station, count), between.chunk(from, count), time)
  }
}

// Each ride's ends, and its least time, which includes the transfer time after it.
fn JunctionGraph.ride_lengths(
  self,
  timetable: Timetable,
  graph: StationGraph,
) -> List<(JunctionId, StationId, u16)> {
  var lengths = List<(JunctionId, StationId, u16)>()
  for junction, station in @stations {
    for edge in graph.edges_from[station] {
      var least = List.filled(edge.hops_left, u32.max_value())
      for trip, departs in graph.departure_times(edge) {
        for hop, arrives in graph.onward_arrivals(edge, trip) {
          least[hop] = min(least[hop], arrives - departs)
        }
      }

      for hop, onward in graph.line_from(edge) {
        time = u16.of(least[hop] + timetable.stations[onward.to].transfer) else longest_bound
        lengths.push((JunctionId(junction), onward.to, time))
      }
    }
  }

  lengths
}

// Lowers each bound, if it's quicker to go to some junction and then take `rest` from there.
simd fn shorten(edit bounds: [u16], to_junction: [u16], rest: u16) {
  require bounds.size == to_junction.size

  for i in 0..bounds.size {
    bounds[i] = min(bounds[i], to_junction[i].saturating_add(rest))
  }
}
