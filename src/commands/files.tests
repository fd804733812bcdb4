// Cases for how a timetable's files are read, and refused.
import server/scenarios { run_command, write_file }
import ../main { four_stations, printed, refused, with_day, with_timetable }

with scenarios

test "a trip that's broken at midnight is refused with both lines, and how to write it" {
  connections = ["A,23:40,B,23:59,x", "B,00:01,C,00:20,x"]
  with_timetable(four_stations, connections, () => {
    expect run_command("route day A 23:00 C") == refused(
      "day/connections.csv: line 2: trip \"x\" leaves A at 23:40, but its previous connection, "
        + "on line 3, reaches C at 00:20 (after midnight, write 24:10)"
    )
  })
}

test "a broken trip's lines count empty lines, and line breaks inside quotes" {
  connections = "from,departs,to,arrives,trip,note\nA,07:00,D,07:30,w,\"two\nlines\"\n"
    + "C,08:20,D,08:30,x,\n\nA,08:00,B,08:10,x,\n"
  with_day("station,transfer_minutes\n" + four_stations.join("\n"), connections, () => {
    expect run_command("period day A 07:00 09:00 D") == refused(
      "day/connections.csv: line 4: trip \"x\" leaves C at 08:20, but its previous connection, "
        + "on line 6, reaches B at 08:10"
    )
  })
}

test "on a trip that still joins up, 00:05 is the start of the day" {
  connections = ["A,23:40,B,23:50,x", "B,00:05,A,00:20,x"]
  with_timetable(four_stations, connections, () => {
    write_file("q.csv", "from,time,to\nB,23:55,A\nB,00:00,A\n")
    expect run_command("batch day q.csv") == printed([
      "B at 23:55 to A: unreachable by both methods",
      "B at 00:00 to A: arrives 00:20 by both methods",
      "  00:05 B -> 00:20 A on x",
    ])
  })
}

test "a file that isn't UTF-8 is refused with the line" {
  stations = concat(["station,transfer_minutes\nA,2\nZ", [0xfc], "rich,2\n"])
  with_day(stations, "from,departs,to,arrives,trip\n", () => {
    expect run_command("route day A 07:00 A")
      == refused("day/stations.csv: line 3: it isn't UTF-8 text (save it as UTF-8)")
  })
}

test "a spreadsheet's files are read, with a byte-order mark, CR LF, and columns in any order" {
  stations = "\u{feff}Transfer_Minutes,Station\r\n2,A\r\n5,B\r\n2,C\r\n"
  rows = [
    "\u{feff}Trip,To,platform,Arrives,From,platform,Departs",
    "through,C,1,8:40,B,2,8:21",
    "onward,C,1,8:45,B,3,8:22",
    "first,B,1,8:17,A,1,8:00",
    "through,B,2,8:20,A,1,8:05",
  ]
  with_day(stations, rows.join("\r\n") + "\r\n", () => {
    expect run_command("route day A 07:55 C") == printed([
      "A at 07:55 to C: arrives 08:40 by both methods",
      "  08:05 A -> 08:40 C on through",
    ])
  })
}
