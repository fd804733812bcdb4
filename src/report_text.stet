// What an answer reads like. report.stet is proved to write exactly this.
part of report

pub spec fn answer_text(timetable: Timetable, query: Query, answer: Journey?) -> [u8] {
  journey =
    answer else return query_text(timetable, query) + ": unreachable by both methods\n".bytes
  query_text(timetable, query)
    + ": arrives ".bytes
    + time_bytes(journey.arrives)
    + " by both methods\n".bytes
    + legs_text(timetable, journey.legs)
}

spec fn query_text(timetable: Timetable, query: Query) -> [u8] {
  station_text(timetable, query.origin)
    + " at ".bytes
    + time_bytes(query.start)
    + " to ".bytes
    + station_text(timetable, query.destination)
}

spec fn legs_text(timetable: Timetable, legs: [Leg]) -> [u8] {
  leg = legs.last() else return []
  earlier = legs[..legs.size - 1]
  previous = earlier.last() else return leg_line(timetable, leg)
  legs_text(timetable, earlier) + change_line(timetable, previous, leg) + leg_line(timetable, leg)
}

spec fn leg_line(timetable: Timetable, leg: Leg) -> [u8] {
  boarding = timetable.connections.get(leg.first) else return []
  alighting = timetable.connections.get(leg.last) else return []
  "  ".bytes
    + time_bytes(boarding.departs)
    + " ".bytes
    + station_text(timetable, boarding.from)
    + " -> ".bytes
    + time_bytes(alighting.arrives)
    + " ".bytes
    + station_text(timetable, alighting.to)
    + " on ".bytes
    + trip_text(timetable, boarding.trip)
    + "\n".bytes
}

spec fn change_line(timetable: Timetable, leg: Leg, next: Leg) -> [u8] {
  alighting = timetable.connections.get(leg.last) else return []
  boarding = timetable.connections.get(next.first) else return []
  "        ".bytes
    + duration_bytes(boarding.departs - alighting.arrives)
    + minimum_text(timetable, alighting.to)
}

spec fn minimum_text(timetable: Timetable, id: Int) -> [u8] {
  station = timetable.stations.get(id) else return []
  " to change (minimum ".bytes + duration_bytes(station.transfer) + ")\n".bytes
}

spec fn station_text(timetable: Timetable, id: Int) -> [u8] {
  station = timetable.stations.get(id) else return []
  name_bytes(station.name)
}

spec fn trip_text(timetable: Timetable, id: Int) -> [u8] {
  name = timetable.trip_names.get(id) else return []
  name_bytes(name)
}

spec fn name_bytes(name: Str) -> [u8] { safe_name(name).bytes }
spec fn time_bytes(time: Seconds) -> [u8] { time_text(time).bytes }

// A query, and the journey that's shown for it.
pub data Entry { query: Query, answer: Journey? }

pub spec fn listing(timetable: Timetable, entries: [Entry]) -> [u8] {
  entries.flat_map(entry => answer_text(timetable, entry.query, entry.answer))
}

// The text has a right answer to each of these queries, in order, and nothing else.
pub spec fn is_listing(
  text: [u8],
  timetable: Timetable,
  queries: [Query],
  entries: [Entry],
) -> Bool {
  text == listing(timetable, entries)
    and entries.size == queries.size
    and every at, entry in entries {
      entry.query == queries[at] and is_answer(timetable, entry.query, entry.answer)
    }
}
