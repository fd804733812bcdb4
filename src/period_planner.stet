// Answers a period by both methods. No list gets out unless they agree and it follows the rules.
import ./journey { Journey, follows_rules }
import ./labels { unreached }
import ./links { Link, links_of }
import ./period { Period, Timing, timing_of }
import ./period_scan
import ./planner { Planner }
import ./times { Seconds }
import ./timetable { Timetable }

// A copy has its own working memory, and shares the rest.
pub type PeriodPlanner { pub readonly planner: Planner, links: Frozen<List<Link>> }

pub fn PeriodPlanner.new(take timetable: Timetable) -> PeriodPlanner {
  PeriodPlanner { links: Frozen.of(links_of(timetable)), planner: Planner(timetable) }
}

// Returns the scan's legs, since Dijkstra doesn't count changes.
pub fn PeriodPlanner.answer(edit self, period: Period) -> List<Journey> {
  later = if Seconds.of(period.end + 1) is some(start) {
    @planner.answer(period.query_at(start))
  } else {
    none
  }

  deadline = if later is some(journey) { u32(journey.arrives) } else { unreached }
  scanned = period_scan.journeys(@planner.timetable, @links, period, deadline)
  searched = @planner.timings_by_dijkstra(period)
  if not are_consistent(@planner.timetable, period, scanned, searched) {
    panic("the two methods disagree, or one of them broke a rule")
  }

  scanned
}

fn are_consistent(
  timetable: Timetable,
  period: Period,
  journeys: [Journey],
  timings: [Timing],
) -> Bool {
  journeys.all(journey => follows_rules(timetable, period.query_at(period.start), journey))
    and journeys.map(journey => timing_of(timetable, journey)) == timings
}
