// Answers a period by both methods. No list gets out unless they agree and it follows the rules.
import ./departures { Departures }
import ./journey { Journey, follows_rules, is_answer, is_journey }
import ./labels { unreached }
import ./links { Link, are_links, links_of }
import ./period { Period, Timing, is_option, is_service, leaves, timing_of }
import ./period_scan { is_cover }
import ./planner { Planner }
import ./station_graph { StationGraph }
import ./times { Seconds }
import ./timetable { Timetable }

// A copy has its own working memory, and shares the rest.
pub type PeriodPlanner {
  pub readonly planner: Planner,
  links: Frozen<List<Link>>,
  departures: Frozen<Departures>,
}
  claim are_links(@planner.timetable, @links)

pub fn PeriodPlanner.new(take timetable: Timetable) -> PeriodPlanner {
  claim identical(result.planner.timetable.value, timetable)

  graph = StationGraph(timetable)
  PeriodPlanner {
    links: Frozen.of(links_of(timetable)),
    departures: Frozen.of(Departures(timetable, graph)),
    planner: Planner.sharing(Frozen.of(timetable), graph),
  }
}

// Returns the scan's legs, since Dijkstra doesn't count changes.
pub fn PeriodPlanner.answer(edit self, period: Period) -> List<Journey> {
  claim identical(@planner.timetable, old @planner.timetable)
  claim is_service(@planner.timetable, period, result)

  later = if Seconds.of(period.end + 1) is some(start) {
    @planner.answer_by_scan(period.query_at(start))
  } else {
    none
  }

  deadline = if later is some(journey) { u32(journey.arrives) } else { unreached }
  scanned = period_scan.journeys(@planner.timetable, @links, period, deadline)
  searched = @planner.timings_by_dijkstra(@departures, period, later?.arrives)
  if not are_consistent(@planner.timetable, period, scanned, searched) {
    panic("the two methods disagree, or one of them broke a rule")
  }

  proof covers_are_services(@planner.timetable, period, later, deadline, scanned)
  scanned
}

// Whatever arrives from the deadline on is matched by `later`, and the scan stands for the rest.
proof fn covers_are_services(
  timetable: Timetable,
  period: Period,
  later: Journey?,
  deadline: u32,
  listed: [Journey],
) {
  require if Seconds.of(period.end + 1) is some(start) {
    is_answer(timetable, period.query_at(start), later)
  } else {
    later is none
  }

  require deadline == if later is some(journey) { u32(journey.arrives) } else { unreached }
  require is_cover(timetable, period, deadline, listed)
  require every journey in listed {
    is_journey(timetable, period.query_at(period.start), journey)
  }

  claim is_service(timetable, period, listed)

  // Nothing that leaves after the period arrives before the deadline, so it beats nothing listed.
  prove every other: Journey {
    if is_option(timetable, period, other) and leaves(timetable, other) > period.end {
      other.arrives >= deadline
    }
  }
}

fn are_consistent(
  timetable: Timetable,
  period: Period,
  journeys: [Journey],
  timings: [Timing],
) -> Bool {
  journeys.all(journey => follows_rules(timetable, period.query_at(period.start), journey))
    and journeys.map(journey => timing_of(timetable, journey)) == timings
}
