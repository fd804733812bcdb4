// Answers a query by both methods, and lets no answer out unless they agree and follow the rules.
import ./dijkstra { Dijkstra }
import ./journey { Journey, Query, follows_rules, is_answer }
import ./scan { Scan }
import ./station_graph { StationGraph }
import ./timetable { Timetable }

// A copy has its own working memory, and shares the timetable and the graph.
pub type Planner { pub readonly timetable: Frozen<Timetable>, scan: Scan, dijkstra: Dijkstra }

pub fn Planner.new(take timetable: Timetable) -> Planner {
  graph = StationGraph(timetable)
  Planner.sharing(Frozen.of(timetable), graph)
}

pub fn Planner.sharing(timetable: Frozen<Timetable>, take graph: StationGraph) -> Planner {
  Planner { scan: Scan(timetable), dijkstra: Dijkstra(timetable, graph), timetable }
}

// Returns Dijkstra's legs. The scan's arrive at the same time, but it boards each trip at the first
// stop that it can, even if that means setting off the wrong way to meet it.
pub fn Planner.answer(edit self, query: Query) -> Journey? {
  claim identical(@timetable, old @timetable)
  claim is_answer(@timetable, query, result)

  scanned = @by_scan(query)
  searched = @by_dijkstra(query)
  if not are_consistent(@timetable, query, scanned, searched) {
    panic("the two methods disagree, or one of them broke a rule")
  }

  searched
}

pub fn Planner.by_scan(edit self, query: Query) -> Journey? { @scan.journey(@timetable, query) }

pub fn Planner.by_dijkstra(edit self, query: Query) -> Journey? {
  @dijkstra.journey(@timetable, query)
}

fn are_consistent(timetable: Timetable, query: Query, one: Journey?, other: Journey?) -> Bool {
  match (one, other) {
    (none, none) => true
    (some(a), some(b)) => a.arrives == b.arrives
      and follows_rules(timetable, query, a)
      and follows_rules(timetable, query, b)
    else => false
  }
}
