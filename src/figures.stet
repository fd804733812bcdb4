// Sums up the journeys that are listed for a period. `period` and `periods` both print these.
import ./journey { Journey }
import ./period { Period, timing_of }
import ./times { Seconds }
import ./timetable { Timetable }

pub data Figures { fastest: Seconds, slowest: Seconds, longest_gap: Seconds, most_changes: Int }

// The journeys are in order of departure. Returns none if there are none.
pub fn figures_of(timetable: Timetable, period: Period, journeys: [Journey]) -> Figures? {
  timings = journeys.map(journey => timing_of(timetable, journey))
  lengths = timings.map(timing => timing.length())
  marks = [period.start] + timings.map(timing => timing.departs) + [period.end]
  gaps = List.filled_by(marks.size - 1, i => Seconds(marks[i + 1] - marks[i]))
  Figures {
    fastest: try lengths.min(),
    slowest: try lengths.max(),
    longest_gap: try gaps.max(),
    most_changes: try journeys.map(journey => journey.changes()).max(),
  }
}
