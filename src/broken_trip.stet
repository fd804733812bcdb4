// Tells a planner where a trip in connections.csv breaks.
import ./connection_rows { NumberedRows }
import ./times { midnight_hint, time_text }
import ./timetable { BrokenTrip, Connection, Station, in_order }

// A trip that breaks with a longer wait than this has probably started again from 00:00.
const half_a_day = 12 * 3600

pub fn describe(broken: BrokenTrip, stations: [Station], numbered: NumberedRows) -> Text {
  NumberedRows { rows, lines } = numbered

  // A timetable doesn't keep the lines, since every scan would have to read past them.
  var hops = List<(Connection, Size)>()
  for at, connection in rows.connections {
    if connection.trip == broken.trip { hops.push((connection, lines[at])) }
  }

  sorted = in_order(hops, ((connection, _)) => connection)
  (previous, previous_line) = sorted[broken.hop - 1]
  (next, next_line) = sorted[broken.hop]

  hint = if next.departs > previous.arrives + half_a_day { " {midnight_hint}" } else { "" }
  "line {next_line}: trip \"{rows.trips.ids.keys()[broken.trip]}\" "
    + "leaves {stations[next.from].name} at {time_text(next.departs)}, "
    + "but its previous connection, on line {previous_line}, "
    + "reaches {stations[previous.to].name} at {time_text(previous.arrives)}{hint}"
}
