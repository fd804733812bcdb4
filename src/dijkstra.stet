// The time-dependent Dijkstra search, which settles stations in the order that a rider can leave
// them.
//
// A station's earliest arrival isn't all that matters there: a train that comes in later may go on
// before anyone could change to it. So a search doesn't step to the next station and stop. It rides
// the trip on, and offers every later stop its arrival.
//
// The search's steps are public, since period_dijkstra.stet takes them too.
import ./journey { Journey, Leg, Query }
import ./labels { Labels }
import ./station_graph { Edge, StationGraph }
import ./timetable { StationId, Timetable }

const not_ridden: u32 = 0xffff_ffff

// The graph and the working memory, which are made once for a timetable and used for every query.
pub type Dijkstra {
  pub readonly graph: Frozen<StationGraph>,
  pub readonly labels: Labels,
  // For each edge, the earliest of its line's trips that the search has ridden along it.
  ridden: List<u32>,
  // Each entry has a ready time in its high half and a station in its low half.
  queue: Heap<u64> = Heap(),
}

pub fn Dijkstra.new(timetable: Timetable, take graph: StationGraph) -> Dijkstra {
  ridden = List.filled(graph.edges.size, not_ridden)
  Dijkstra { graph: Frozen.of(graph), labels: Labels(timetable), ridden }
}

pub fn Dijkstra.journey(edit self, timetable: Timetable, query: Query) -> Journey? {
  @start(query.origin, query.start)
  loop {
    deadline = @deadline(timetable, query.destination)
    station = @next_station(deadline) else break
    @ride_every_line(timetable, station, deadline)
  }

  @labels.journey(timetable, query, try @labels.arrival(timetable, query))
}

pub inline fn Dijkstra.start(edit self, origin: StationId, time: u32) {
  @labels.start(origin, time)
  @ridden.fill(not_ridden)
  @queue.clear()
  @queue.push(queue_entry(time, origin), (a, b) => a < b)
}

// Moves the start to an earlier time, and leaves nothing to settle. A rider can always wait, so
// every label still holds.
pub inline fn Dijkstra.start_earlier(edit self, origin: StationId, time: u32) {
  @labels.ready[origin] = time
  @queue.clear()
}

// The next station to settle, or none if those that are left aren't ready before the deadline.
pub inline fn Dijkstra.next_station(edit self, deadline: Int) -> StationId? {
  while @queue.pop((a, b) => a < b) is some(entry) {
    (ready, station) = (u32(entry >> 32), StationId.wrap(entry))
    if ready > @labels.ready[station] { continue }  // It was queued again with a better time.
    return if ready < deadline { station } else { none }
  }

  none
}

pub inline fn Dijkstra.ride_every_line(
  edit self,
  timetable: Timetable,
  station: StationId,
  deadline: Int,
) {
  ready = @labels.ready[station]
  for i in 0..@graph.edges_from[station].size {
    @ride_next_trip(timetable, @graph.edges_from[station][i], ready, deadline)
  }
}

// Nothing that happens from this time on can improve the arrival.
pub inline fn Dijkstra.deadline(self, timetable: Timetable, destination: StationId) -> Int {
  Int(@labels.ready[destination]) - timetable.stations[destination].transfer
}

pub inline fn Dijkstra.ride_next_trip(
  edit self,
  timetable: Timetable,
  edge: Edge,
  ready: u32,
  deadline: Int,
) {
  // Only a trip that's ahead of all those ridden here can do any better.
  departures = @graph.departure_times(edge).first_items(@ridden[edge.id])
  if not (departures.last() is some(latest) and latest >= ready) { return }
  trip = departures.partition_point(departs => departs < ready)

  first = @graph.arrival_index(edge, trip)
  for hop, arrives in @graph.onward_arrivals(edge, trip) {
    if arrives >= deadline or @ridden[edge.id + hop] <= trip { return }
    @ridden[edge.id + hop] = u32(trip)

    station = @graph.stops[edge.id + hop]
    next_ready = arrives + timetable.stations[station].transfer
    if next_ready < @labels.ready[station] {
      @labels.ready[station] = next_ready
      @labels.via[station] = Leg {
        first: @graph.connections[first],
        last: @graph.connections[first + hop],
      }

      @queue.push(queue_entry(next_ready, station), (a, b) => a < b)
    }
  }
}

fn queue_entry(ready: u32, station: StationId) -> u64 { (u64(ready) << 32) | station }
