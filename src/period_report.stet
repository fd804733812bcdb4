// Writes the service over a period for a planner to read, or for a spreadsheet.
import ./figures { Figures, figures_of }
import ./journey { Journey }
import ./period { Period, is_service, timing_of }
import ./report { Report, safe_name }
import ./times { duration_text, time_text }
import ./timetable { StationId, Timetable }

// A heading, each journey with its legs, and then the figures.
pub fn listing(timetable: Timetable, period: Period, journeys: [Journey]) -> List<u8> {
  proved require is_service(timetable, period, journeys)

  pair = "{name_of(timetable, period.origin)} to {name_of(timetable, period.destination)}"
  leaving = "{time_text(period.start)} to {time_text(period.end)}"
  var text = List<u8>()
  text.extend("{pair}, leaving {leaving}: {counted(journeys.size, "journey")} by both methods\n")

  report = Report(timetable)
  for journey in journeys {
    text.extend(journey_heading(timetable, journey))
    report.add_legs(edit text, timetable, journey.legs)
  }

  if figures_of(timetable, period, journeys) is some(figures) {
    text.extend("fastest {duration_text(figures.fastest)}, ")
    text.extend("slowest {duration_text(figures.slowest)}, ")
    text.extend("longest gap {duration_text(figures.longest_gap)}\n")
  }

  text
}

fn journey_heading(timetable: Timetable, journey: Journey) -> Text {
  timing = timing_of(timetable, journey)
  "{time_text(timing.departs)} to {time_text(timing.arrives)}, "
    + "{duration_text(timing.length())}, {counted(journey.changes(), "change")}\n"
}

// `with_noun` would put commas in a count of 1,000 or more, and here commas part a line's fields.
fn counted(count: Int, noun: Str) -> Text {
  if count == 1 { "1 {noun}" } else { "{count} {noun}s" }
}

pub const csv_header = "from,start,end,to,journeys,fastest,slowest,longest_gap,most_changes\n"

pub fn csv_row(timetable: Timetable, period: Period, journeys: [Journey]) -> Text {
  proved require is_service(timetable, period, journeys)

  from = csv_cell(name_of(timetable, period.origin))
  to = csv_cell(name_of(timetable, period.destination))
  known = "{from},{time_text(period.start)},{time_text(period.end)},{to},{journeys.size}"
  Figures { fastest, slowest, longest_gap, most_changes } =
    figures_of(timetable, period, journeys) else return "{known},,,,\n"
  "{known},{time_text(fastest)},{time_text(slowest)},{time_text(longest_gap)},{most_changes}\n"
}

// A name that's shown has no line breaks, so only these two need quotes.
fn csv_cell(name: Str) -> Text {
  if name.has(',') or name.has('"') { "\"" + name.replace("\"", "\"\"") + "\"" } else { name }
}

fn name_of(timetable: Timetable, station: StationId) -> Text {
  safe_name(timetable.stations[station].name)
}
