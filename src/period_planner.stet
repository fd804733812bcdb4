// Answers a period by both methods. No list gets out unless they agree and it follows the rules.
import ./journey { Journey, follows_rules }
import ./labels { unreached }
import ./links { Link, are_links, links_of }
import ./period { Period, Timing, is_option, is_service, leaves, timing_of }
import ./period_dijkstra { PeriodDijkstra }
import ./period_scan
import ./scan { Scan }
import ./station_graph { StationGraph }
import ./times { Seconds }
import ./timetable { Timetable }

// A copy has its own working memory, and shares the rest.
pub type PeriodPlanner {
  pub readonly timetable: Frozen<Timetable>,
  links: Frozen<List<Link>>,
  scan: Scan,
  dijkstra: PeriodDijkstra,
}
  claim are_links(@timetable, @links)

pub fn PeriodPlanner.new(take timetable: Timetable) -> PeriodPlanner {
  claim identical(result.timetable.value, timetable)

  // On a large timetable, the links are quicker to find once the graph has been built.
  graph = StationGraph(timetable)
  PeriodPlanner {
    links: Frozen.of(links_of(timetable)),
    scan: Scan(timetable),
    dijkstra: PeriodDijkstra(timetable, graph),
    timetable: Frozen.of(timetable),
  }
}

// Returns the scan's legs, since Dijkstra doesn't count changes.
pub fn PeriodPlanner.answer(edit self, period: Period) -> List<Journey> {
  claim identical(@timetable, old @timetable)
  claim is_service(@timetable, period, result)

  // Whatever arrives from the deadline on is matched by a later journey. The scan covers the rest.
  deadline = find_deadline(@timetable, period, edit @scan)
  scanned = period_scan.journeys(@timetable, @links, period, deadline)
  searched = @dijkstra.timings(@timetable, period, deadline)
  if not are_consistent(@timetable, period, scanned, searched) {
    panic("the two methods disagree, or one of them broke a rule")
  }

  scanned
}

spec fn is_option_after(timetable: Timetable, period: Period, journey: Journey) -> Bool {
  is_option(timetable, period, journey) and leaves(timetable, journey) > period.end
}

// It's the earliest arrival of any journey that leaves after the period, or `unreached` if there's
// none. A journey in the period is only worthwhile if it arrives sooner.
spec fn is_deadline(timetable: Timetable, period: Period, deadline: u32) -> Bool {
  (every later: Journey {
    if is_option_after(timetable, period, later) { deadline <= later.arrives }
  })
    and (deadline == unreached or any later: Journey {
      is_option_after(timetable, period, later) and later.arrives == deadline
    })
}

// Only the scan looks for this. Dijkstra checks it by trying to arrive sooner.
fn find_deadline(timetable: Timetable, period: Period, edit scan: Scan) -> u32 {
  claim is_deadline(timetable, period, result)

  query = period.query_at(Seconds.of(period.end + 1) else return unreached)
  journey = scan.journey(timetable, query) else return unreached
  if not follows_rules(timetable, query, journey) { panic("the scan broke a rule") }
  journey.arrives
}

fn are_consistent(
  timetable: Timetable,
  period: Period,
  journeys: [Journey],
  timings: [Timing],
) -> Bool {
  journeys.all(journey => follows_rules(timetable, period.query_at(period.start), journey))
    and journeys.map(journey => timing_of(timetable, journey)) == timings
}
