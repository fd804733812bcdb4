import sim

const stations_text = "station,transfer_minutes\nAsh,2\n\"Elm, North\",1.5\n"
const header = "from,departs,to,arrives,trip\n"

fn read(text: Str) -> Timetable {
  stations = read_stations(stations_text)
  read_timetable(stations, StationIndex(stations), text)
}

fn stations_error(text: Str) -> Text {
  _ = read_stations(text) catch e { return e.message }
  "accepted"
}

fn row_error(rows: Str) -> Text {
  _ = read(header + rows) catch e { return e.message }
  "accepted"
}

test "stations are read with their transfer times" {
  expect read_stations(stations_text)
    == [Station { name: "Ash", transfer: 120 }, Station { name: "Elm, North", transfer: 90 }]
}

test "columns may be in any order and case, among others, with spaces around their cells" {
  timetable = read("Trip, To,Arrives,note,From,Departs\r\nT1 ,\"Elm, North\", 0:02,, Ash,0:01\r\n")
  expect timetable.trip_names == ["T1"]
  expect timetable.connections
    == [Connection { from: 0, departs: 60, to: 1, arrives: 120, trip: 0 }]
}

test "extra columns may have the same name" {
  timetable = read("from,platform,departs,to,platform,arrives,trip\nAsh,1,0:01,Ash,2,0:02,T\n")
  expect timetable.connections
    == [Connection { from: 0, departs: 60, to: 0, arrives: 120, trip: 0 }]
}

// Headings that the program has no use for. Some are alike, or resemble the ones that it wants.
const other_headings: List<Text> = [
  "note", "Note ", "", " ", "\"a,\nb\"", "from_id", "to to", "trips", "station_name", "times",
]

// Puts up to four more columns anywhere among a file's own.
fn with_extra_columns(lines: [Str]) -> Text {
  var rows = lines.map(line => line.split(',').map(cell => copy cell))
  for _ in 0..Sim.below(5) {
    at = Sim.below(rows[0].size + 1)
    rows[0].insert(at, sim.one_of(other_headings))
    for edit row in rows[1..] {
      row.insert(at, sim.one_of(["", "Ash", "0:03", "7", "\"x,y\""]))
    }
  }

  rows.map(row => row.join(",")).join("\n")
}

test "extra columns make no difference to any file, whatever their names and places" (_run: u8) {
  stations = read_stations(with_extra_columns(["station,transfer_minutes", "Ash,2", "Elm,0"]))
  expect stations == [Station { name: "Ash", transfer: 120 }, Station { name: "Elm", transfer: 0 }]

  index = StationIndex(stations)
  rows = read_connections(index, with_extra_columns([header.trim(), "Ash,0:01,Elm,0:02,T"])).rows
  expect rows.connections == [Connection { from: 0, departs: 60, to: 1, arrives: 120, trip: 0 }]
  expect rows.trips.ids.keys() == ["T"]

  expect read_queries(index, with_extra_columns(["from,time,to", "Elm,0:01,Ash"]))
    == [Query { origin: 1, start: 60, destination: 0 }]
}

test "a column that's wanted can't be there twice" {
  expect stations_error("station,transfer_minutes, Station\nAsh,2,Elm")
    == "the header has more than one column \"station\""
}

test "a row has as many cells as the header, even if the rest aren't wanted" {
  expect stations_error("station,transfer_minutes,note\n" + each("Ash", "Ash,2", "Ash,1,5,"))
    == "line 2: a row has a different number of cells than the header"
}

test "a mistake in the stations is reported with its line" {
  expect stations_error("") == "the header has no column \"station\""
  expect stations_error("station\n") == "the header has no column \"transfer_minutes\""
  expect stations_error(stations_text + "Ash,3") == "line 4: station \"Ash\" is listed twice"
  expect stations_error(stations_text + " ,3") == "line 4: station is empty"
  expect stations_error(stations_text + "\"Oak,3") == "line 4: a quote isn't closed"
  expect stations_error(stations_text + "Oak,-1")
    == "line 4: transfer_minutes must be a number of minutes such as 0, 4 or 1.5"
}

test "a mistake in a connection is reported with its line" {
  expect row_error("Ash,8:00,Oak,8:10,T") == "line 2: unknown station \"Oak\""
  expect row_error("Ash,8:00,Ash,8:10,") == "line 2: trip is empty"
  expect row_error("\nAsh,8,Ash,8:10,T")
    == "line 3: departs must be a time such as 08:05, 08:05:30 or 25:10"
  expect row_error("Ash,23:50,Ash,0:10,T")
    == "line 2: it arrives before it departs (after midnight, write 24:10)"
}

test "a broken trip is reported by its name and its lines" {
  expect row_error("Ash,9:00,Ash,9:10,T\nAsh,8:00,\"Elm, North\",8:10,T")
    == "line 2: trip \"T\" leaves Ash at 09:00, but its previous connection, on line 3, "
      + "reaches Elm, North at 08:10"
}

test "a broken trip's lines are those of the break, though other rows are just like them" {
  (out, back) = ("Ash,8:00,\"Elm, North\",8:00,x\n", "\"Elm, North\",8:00,Ash,8:00,x\n")
  expect row_error(out + "Ash,7:00,Ash,7:30,w\n" + back + out.repeat(3))
    == "line 6: trip \"x\" leaves Ash at 08:00, but its previous connection, on line 5, "
      + "reaches Elm, North at 08:00"
}

test "damaged connections are read or refused, and never panic" (position: u8, new_byte: u8?) {
  var bytes = copy "{header}Ash,8:00,\"Elm, North\",8:10,T\n\"Elm, North\",8:10,Ash,8:20:30,T".bytes
  at = Int(position) % bytes.size
  if new_byte is some(byte) { bytes[at] = byte } else { bytes.truncate(at) }
  _ = read(bytes.utf8_lossy()) catch _ { return }
}
