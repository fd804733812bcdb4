// The time-dependent Dijkstra search, which settles stations in the order that a rider can leave
// them.
//
// A station's earliest arrival isn't all that matters there: a train that comes in later may go on
// before anyone could change to it. So a search doesn't step to the next station and stop. It rides
// the trip on, and offers every later stop its arrival.
import ./journey { Journey, Leg, Query }
import ./labels { Labels }
import ./period { Period, Timing }
import ./station_graph { Edge, StationGraph }
import ./timetable { StationId, Timetable }

const not_ridden: u32 = 0xffff_ffff

// The graph and the working memory, which are made once for a timetable and used for every query.
pub type Dijkstra {
  graph: Frozen<StationGraph>,
  labels: Labels,
  // For each edge, the earliest of its line's trips that the search has ridden along it.
  ridden: List<u32>,
  // Each entry has a ready time in its high half and a station in its low half.
  queue: Heap<u64> = Heap(),
}

pub fn Dijkstra.new(timetable: Timetable, take graph: StationGraph) -> Dijkstra {
  ridden = List.filled(graph.edges.size, not_ridden)
  Dijkstra { graph: Frozen.of(graph), labels: Labels(timetable), ridden }
}

pub fn Dijkstra.journey(edit self, timetable: Timetable, query: Query) -> Journey? {
  @start(query.origin, query.start)
  @settle(timetable, query.destination)
  @labels.journey(timetable, query, try @labels.arrival(timetable, query))
}

// When a period's worthwhile journeys leave and arrive, by departure.
//
// It searches from just after the period, and then from each train that leaves in it, latest first.
// A rider can always wait for a later train, so each search keeps the labels of those before it,
// and only goes where it does better.
pub fn Dijkstra.timings(edit self, timetable: Timetable, period: Period) -> List<Timing> {
  @start(period.origin, period.end + 1)
  @settle(timetable, period.destination)

  var timings = List<Timing>()
  for (departs, edge) in reverse @graph.departures_between(
    period.origin, period.start, period.end,
  ) {
    query = period.query_at(departs)
    soonest = @labels.arrival(timetable, query)
    @labels.ready[period.origin] = departs
    @queue.clear()
    @ride_next_trip(timetable, @graph.edges[edge], departs, @deadline(timetable, query.destination))
    @settle(timetable, query.destination)

    arrives = @labels.arrival(timetable, query) else continue
    if arrives == soonest { continue }
    if timings.last()?.departs == departs { _ = timings.pop() }
    timings.push(Timing { departs, arrives })
  }

  timings.reverse()
  timings
}

inline fn Dijkstra.start(edit self, origin: StationId, time: u32) {
  @labels.start(origin, time)
  @ridden.fill(not_ridden)
  @queue.clear()
  @queue.push(queue_entry(time, origin), (a, b) => a < b)
}

// Settles the stations in the queue, and those that they lead to, for as long as that can help.
inline fn Dijkstra.settle(edit self, timetable: Timetable, destination: StationId) {
  while @queue.pop((a, b) => a < b) is some(entry) {
    (ready, station) = (u32(entry >> 32), StationId.wrap(entry))
    if ready > @labels.ready[station] { continue }  // It was queued again with a better time.

    deadline = @deadline(timetable, destination)
    if ready >= deadline { break }
    for i in 0..@graph.edges_from[station].size {
      @ride_next_trip(timetable, @graph.edges_from[station][i], ready, deadline)
    }
  }
}

// Nothing that happens from this time on can improve the arrival.
inline fn Dijkstra.deadline(self, timetable: Timetable, destination: StationId) -> Int {
  Int(@labels.ready[destination]) - timetable.stations[destination].transfer
}

inline fn Dijkstra.ride_next_trip(
  edit self,
  timetable: Timetable,
  edge: Edge,
  ready: u32,
  deadline: Int,
) {
  // Only a trip that's ahead of all those ridden here can do any better.
  departures = @graph.departure_times(edge).first_items(@ridden[edge.id])
  if not (departures.last() is some(latest) and latest >= ready) { return }
  trip = departures.partition_point(departs => departs < ready)

  first = @graph.arrival_index(edge, trip)
  for hop, arrives in @graph.onward_arrivals(edge, trip) {
    if arrives >= deadline or @ridden[edge.id + hop] <= trip { return }
    @ridden[edge.id + hop] = u32(trip)

    station = @graph.stops[edge.id + hop]
    next_ready = arrives + timetable.stations[station].transfer
    if next_ready < @labels.ready[station] {
      @labels.ready[station] = next_ready
      @labels.via[station] = Leg {
        first: @graph.connections[first],
        last: @graph.connections[first + hop],
      }

      @queue.push(queue_entry(next_ready, station), (a, b) => a < b)
    }
  }
}

fn queue_entry(ready: u32, station: StationId) -> u64 { (u64(ready) << 32) | station }
