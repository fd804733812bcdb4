// Groups trips into lines. A line's trips make the same stops and never overtake each other, so the
// first one that a rider can catch is the best one for every later stop.
import ./timetable { ConnectionId, StationId, Timetable }

// A trip's connections, in order.
pub type Trip = List<ConnectionId>

// At least one trip, earliest first.
pub data Line { trips: List<Trip> }

// How many lines a trip tries to join before it starts its own. Starting a line is always correct,
// and this keeps the grouping quick when many trips overtake each other.
const lines_to_try = 32

pub fn group_trips(timetable: Timetable) -> List<Line> {
  var lines_by_stops = Map<List<StationId>, List<Line>>()
  for trip in take trips_by_departure(timetable) {
    edit lines = lines_by_stops.get_or_insert(stops(timetable, trip), [])
    recent = max(lines.size - lines_to_try, 0)
    match lines[recent..].find_where(line => can_join(timetable, line, trip)) {
      some(at) => lines[recent + at].trips.push(trip)
      none => lines.push(Line { trips: [trip] })
    }
  }

  var all_lines = List<Line>()
  for _, edit lines in lines_by_stops { all_lines.append(replace(edit lines, [])) }
  all_lines
}

fn trips_by_departure(timetable: Timetable) -> List<Trip> {
  var lengths = List.filled(timetable.trip_names.size, 0)
  for connection in timetable.connections { lengths[connection.trip] += 1 }

  var trips = List<Trip>.filled(lengths.size, [])
  for id, edit trip in trips { trip.reserve_exact(lengths[id]) }
  for at, connection in timetable.connections { trips[connection.trip].push(ConnectionId(at)) }
  trips.retain(trip => not trip.is_empty())
  trips.sort_by_int(trip => trip[0])
  trips
}

fn stops(timetable: Timetable, trip: Trip) -> List<StationId> {
  var stations: List<StationId> = [timetable.connections[trip[0]].from]
  for id in trip { stations.push(timetable.connections[id].to) }
  stations
}

// A trip that makes a line's stops can join it if it's nowhere ahead of the line's last trip.
fn can_join(timetable: Timetable, line: Line, trip: Trip) -> Bool {
  for hop, id in line.trips[line.trips.size - 1] {
    ahead = timetable.connections[id]
    behind = timetable.connections[trip[hop]]
    if behind.departs < ahead.departs or behind.arrives < ahead.arrives { return false }
  }

  true
}
