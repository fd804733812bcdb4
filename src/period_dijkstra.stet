// The Dijkstra search for a period. It searches from just after the period, and then from each
// train that leaves in it, latest first. Each search keeps the labels of those before it, and only
// goes where it does better.
import ./departures { Departures }
import ./dijkstra { Dijkstra }
import ./labels { unreached }
import ./period { Period, Timing }
import ./station_graph { StationGraph }
import ./timetable { StationId, Timetable }

// It's quicker to try this many edges than to look up which of them have a train.
const few_edges = 8

// A copy has its own working memory, and shares the graph and the departures.
pub type PeriodDijkstra { search: Dijkstra, departures: Frozen<Departures> }

pub fn PeriodDijkstra.new(timetable: Timetable, take graph: StationGraph) -> PeriodDijkstra {
  departures = Frozen.of(Departures(timetable, graph))
  PeriodDijkstra { search: Dijkstra(timetable, graph), departures }
}

// When a period's worthwhile journeys leave and arrive, by departure.
//
// `deadline` is the arrival of some journey that leaves after the period, or `unreached`. That
// journey beats any of the period's that arrives no sooner, so no search needs to go past it.
// Without it, the first search would ride trains that run days later.
pub fn PeriodDijkstra.timings(
  edit self,
  timetable: Timetable,
  period: Period,
  deadline: u32,
) -> List<Timing> {
  var sweep = Sweep {
    timetable,
    departures: @departures,
    destination: period.destination,
    deadline,
    settled: List.filled(timetable.stations.size, unreached),
  }

  @search.start(period.origin, period.end + 1)
  sweep.settle(edit @search)

  var timings = List<Timing>()
  for departure in reverse @departures.between(period.origin, period.start, period.end + 1) {
    (departs, edge) = (departure.time, @search.graph.edges[departure.edge])
    query = period.query_at(departs)
    soonest = @search.labels.arrival(timetable, query)
    @search.start_earlier(period.origin, departs)
    @search.ride_next_trip(timetable, edge, departs, sweep.to_beat(@search))
    sweep.settle(edit @search)

    arrives = @search.labels.arrival(timetable, query) else continue
    if arrives == soonest { continue }
    if timings.last()?.departs == departs { _ = timings.pop() }
    timings.push(Timing { departs, arrives })
  }

  timings.reverse()
  timings
}

// What one period's searches have in common.
type Sweep {
  timetable: read Timetable,
  departures: read Departures,
  destination: StationId,
  deadline: u32,
  // Each station's ready time when it was last settled. The trains that leave from then on have
  // been tried already.
  settled: List<u32>,
}

// The deadline, or the earliest arrival so far if that's sooner.
inline fn Sweep.to_beat(self, search: Dijkstra) -> Int {
  min(Int(@deadline), search.deadline(@timetable, @destination))
}

// Settles the stations in the search's queue, and those that they lead to.
inline fn Sweep.settle(edit self, edit search: Dijkstra) {
  loop {
    to_beat = @to_beat(search)
    station = search.next_station(to_beat) else return
    ready = search.labels.ready[station]
    until = min(Int(replace(edit @settled[station], ready)), to_beat)
    edge_count = search.graph.edges_from[station].size
    if edge_count > few_edges {
      untried = @departures.between(station, ready, until)
      if untried.size < edge_count {
        for departure in untried {
          search.ride_next_trip(@timetable, search.graph.edges[departure.edge], ready, to_beat)
        }

        continue
      }
    }

    search.ride_every_line(@timetable, station, to_beat)
  }
}
