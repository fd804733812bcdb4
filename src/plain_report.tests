// The plain way to write an answer, which report.stet is tested against.
import printf
import ./journey { Journey, Leg, Query }
import ./times { Seconds, duration_text, time_text }
import ./timetable { StationId, Timetable }

// A heading with the query and its arrival, and then a line for each leg and each change.
pub fn answer_text(timetable: Timetable, query: Query, answer: Journey?) -> Text {
  origin = station_name(timetable, query.origin)
  asked = "{origin} at {time_text(query.start)} to {station_name(timetable, query.destination)}"
  journey = answer else return "{asked}: unreachable by both methods\n"

  var text = "{asked}: arrives {time_text(journey.arrives)} by both methods\n"
  for i, leg in journey.legs {
    if i > 0 { text.add(change_line(timetable, journey.legs[i - 1], leg)) }
    text.add(leg_line(timetable, leg))
  }

  text
}

fn leg_line(timetable: Timetable, leg: Leg) -> Text {
  (boarding, alighting) = (timetable.connections[leg.first], timetable.connections[leg.last])
  from = "{time_text(boarding.departs)} {station_name(timetable, boarding.from)}"
  to = "{time_text(alighting.arrives)} {station_name(timetable, alighting.to)}"
  "  {from} -> {to} on {printf.replace_control_chars(timetable.trip_names[boarding.trip])}\n"
}

fn change_line(timetable: Timetable, leg: Leg, next: Leg) -> Text {
  alighting = timetable.connections[leg.last]
  wait = Seconds(timetable.connections[next.first].departs - alighting.arrives)
  minimum = timetable.stations[alighting.to].transfer
  "        {duration_text(wait)} to change (minimum {duration_text(minimum)})\n"
}

fn station_name(timetable: Timetable, station: StationId) -> Text {
  printf.replace_control_chars(timetable.stations[station].name)
}
