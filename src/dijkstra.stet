// The time-dependent Dijkstra search, which settles stations in the order that a rider can leave
// them.
//
// A station's earliest arrival isn't all that matters there: a train that comes in later may go on
// before anyone could change to it. So a search doesn't step to the next station and stop. It rides
// the trip on, and offers every later stop its arrival.
import ./departures { Departures }
import ./journey { Journey, Leg, Query }
import ./labels { Labels, unreached }
import ./period { Period, Timing }
import ./station_graph { Edge, StationGraph }
import ./times { Seconds }
import ./timetable { StationId, Timetable }

const not_ridden: u32 = 0xffff_ffff

// It's quicker to try this many edges than to look up which of them have a train.
const few_edges = 8

// The graph and the working memory, which are made once for a timetable and used for every query.
pub type Dijkstra {
  graph: Frozen<StationGraph>,
  labels: Labels,
  // For each edge, the earliest of its line's trips that the search has ridden along it.
  ridden: List<u32>,
  // Each entry has a ready time in its high half and a station in its low half.
  queue: Heap<u64> = Heap(),
}

pub fn Dijkstra.new(timetable: Timetable, take graph: StationGraph) -> Dijkstra {
  ridden = List.filled(graph.edges.size, not_ridden)
  Dijkstra { graph: Frozen.of(graph), labels: Labels(timetable), ridden }
}

pub fn Dijkstra.journey(edit self, timetable: Timetable, query: Query) -> Journey? {
  @start(query.origin, query.start)
  while @next_station(timetable, query.destination) is some(station) {
    @ride_every_line(timetable, station, @deadline(timetable, query.destination))
  }

  @labels.journey(timetable, query, try @labels.arrival(timetable, query))
}

// When a period's worthwhile journeys leave and arrive, by departure.
//
// It searches from just after the period, and then from each train that leaves in it, latest first.
// A rider can always wait for a later train, so each search keeps the labels of those before it,
// and only goes where it does better. `to_beat` is the arrival of some journey that leaves after
// the period. Without it, the first search would ride trains that run days later.
pub fn Dijkstra.timings(
  edit self,
  timetable: Timetable,
  departures: Departures,
  period: Period,
  to_beat: Seconds?,
) -> List<Timing> {
  var settled = List.filled(timetable.stations.size, unreached)
  @start(period.origin, period.end + 1)
  if to_beat is some(arrives) {
    @labels.ready[period.destination] = arrives + timetable.stations[period.destination].transfer
  }

  @settle_again(timetable, departures, period.destination, edit settled)

  var timings = List<Timing>()
  for departure in reverse departures.between(period.origin, period.start, period.end + 1) {
    (departs, edge) = (departure.time, departure.edge)
    query = period.query_at(departs)
    soonest = @labels.arrival(timetable, query)
    @labels.ready[period.origin] = departs
    @queue.clear()
    @ride_next_trip(timetable, @graph.edges[edge], departs, @deadline(timetable, query.destination))
    @settle_again(timetable, departures, period.destination, edit settled)

    arrives = @labels.arrival(timetable, query) else continue
    if arrives == soonest { continue }
    if timings.last()?.departs == departs { _ = timings.pop() }
    timings.push(Timing { departs, arrives })
  }

  timings.reverse()
  timings
}

inline fn Dijkstra.start(edit self, origin: StationId, time: u32) {
  @labels.start(origin, time)
  @ridden.fill(not_ridden)
  @queue.clear()
  @queue.push(queue_entry(time, origin), (a, b) => a < b)
}

// The next station to settle, or none if those that are left can't help.
inline fn Dijkstra.next_station(
  edit self,
  timetable: Timetable,
  destination: StationId,
) -> StationId? {
  while @queue.pop((a, b) => a < b) is some(entry) {
    (ready, station) = (u32(entry >> 32), StationId.wrap(entry))
    if ready > @labels.ready[station] { continue }  // It was queued again with a better time.
    return if ready < @deadline(timetable, destination) { station } else { none }
  }

  none
}

// Settles the stations in the queue, and those that they lead to. `settled` has each one's ready
// time when it was last settled. The trains that leave from then on have been tried already.
inline fn Dijkstra.settle_again(
  edit self,
  timetable: Timetable,
  departures: Departures,
  destination: StationId,
  edit settled: [u32],
) {
  while @next_station(timetable, destination) is some(station) {
    (ready, deadline) = (@labels.ready[station], @deadline(timetable, destination))
    until = min(Int(replace(edit settled[station], ready)), deadline)
    edge_count = @graph.edges_from[station].size
    if edge_count > few_edges {
      untried = departures.between(station, ready, until)
      if untried.size < edge_count {
        for departure in untried {
          @ride_next_trip(timetable, @graph.edges[departure.edge], ready, deadline)
        }

        continue
      }
    }

    @ride_every_line(timetable, station, deadline)
  }
}

inline fn Dijkstra.ride_every_line(
  edit self,
  timetable: Timetable,
  station: StationId,
  deadline: Int,
) {
  ready = @labels.ready[station]
  for i in 0..@graph.edges_from[station].size {
    @ride_next_trip(timetable, @graph.edges_from[station][i], ready, deadline)
  }
}

// Nothing that happens from this time on can improve the arrival.
inline fn Dijkstra.deadline(self, timetable: Timetable, destination: StationId) -> Int {
  Int(@labels.ready[destination]) - timetable.stations[destination].transfer
}

inline fn Dijkstra.ride_next_trip(
  edit self,
  timetable: Timetable,
  edge: Edge,
  ready: u32,
  deadline: Int,
) {
  // Only a trip that's ahead of all those ridden here can do any better.
  departures = @graph.departure_times(edge).first_items(@ridden[edge.id])
  if not (departures.last() is some(latest) and latest >= ready) { return }
  trip = departures.partition_point(departs => departs < ready)

  first = @graph.arrival_index(edge, trip)
  for hop, arrives in @graph.onward_arrivals(edge, trip) {
    if arrives >= deadline or @ridden[edge.id + hop] <= trip { return }
    @ridden[edge.id + hop] = u32(trip)

    station = @graph.stops[edge.id + hop]
    next_ready = arrives + timetable.stations[station].transfer
    if next_ready < @labels.ready[station] {
      @labels.ready[station] = next_ready
      @labels.via[station] = Leg {
        first: @graph.connections[first],
        last: @graph.connections[first + hop],
      }

      @queue.push(queue_entry(next_ready, station), (a, b) => a < b)
    }
  }
}

fn queue_entry(ready: u32, station: StationId) -> u64 { (u64(ready) << 32) | station }
