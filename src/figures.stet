// Sums up the journeys that are listed for a period. `period` and `periods` both print these.
import ./journey { Journey }
import ./period { Period, leaves, timing_of }
import ./times { Seconds }
import ./timetable { Timetable }

pub data Figures { fastest: Seconds, slowest: Seconds, longest_gap: Seconds, most_changes: Int }

// The wait before journey `i`, or after the last journey if `i` is their number.
spec fn gap_before(timetable: Timetable, period: Period, journeys: [Journey], i: Int) -> Int {
  from = if journeys.get(i - 1) is some(previous) {
    leaves(timetable, previous)
  } else {
    Int(period.start)
  }

  to = if journeys.get(i) is some(next) { leaves(timetable, next) } else { Int(period.end) }
  to - from
}

// The journeys are in order of departure. Returns none if there are none.
pub fn figures_of(timetable: Timetable, period: Period, journeys: [Journey]) -> Figures? {
  claim (result is none) == journeys.is_empty()

  // Each figure is a bound,
  claim if result is some(figures) {
    (every journey in journeys {
      figures.fastest <= journey.arrives - leaves(timetable, journey) <= figures.slowest
        and journey.legs.size - 1 <= figures.most_changes
    })
      and every i in 0..journeys.size + 1 {
        gap_before(timetable, period, journeys, i) <= figures.longest_gap
      }
  }

  // and is reached.
  claim if result is some(figures) {
    (any journey in journeys {
      journey.arrives - leaves(timetable, journey) == figures.fastest
    })
      and (any journey in journeys {
        journey.arrives - leaves(timetable, journey) == figures.slowest
      })
      and (any journey in journeys { journey.legs.size - 1 == figures.most_changes })
      and any i in 0..journeys.size + 1 {
        gap_before(timetable, period, journeys, i) == figures.longest_gap
      }
  }

  timings = journeys.map(journey => timing_of(timetable, journey))
  lengths = timings.map(timing => timing.length())
  marks = [period.start] + timings.map(timing => timing.departs) + [period.end]
  gaps = List.filled_by(marks.size - 1, i => Seconds(marks[i + 1] - marks[i]))
  Figures {
    fastest: try lengths.min(),
    slowest: try lengths.max(),
    longest_gap: try gaps.max(),
    most_changes: try journeys.map(journey => journey.changes()).max(),
  }
}
