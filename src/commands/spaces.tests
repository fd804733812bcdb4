// Cases for the spaces in and around cells.
import server/scenarios { run_command, write_file }
import ../main { four_stations, printed, refused, with_day, with_timetable }
import ./periods { periods_header }

with scenarios

test "a no-break space after a trip's name doesn't split the trip" {
  connections = ["A,08:00,B,08:20,Local 1", "B,08:21,C,08:40,Local 1\u{a0}"]
  with_timetable(four_stations, connections, () => {
    expect run_command("route day A 07:00 C") == printed([
      "A at 07:00 to C: arrives 08:40 by both methods",
      "  08:00 A -> 08:40 C on Local 1",
    ])
  })
}

test "Unicode's spaces are dropped around the cells and headings of a batch's files" {
  stations =
    "station\u{a0},\u{3000}transfer_minutes\nA,2\n\u{a0}B \u{a0},5\u{202f}\nC,2\nVoilà\u{a0},2\n"
  rows = [
    "from,departs,to,arrives,trip\u{a0}",
    "A,\u{a0}08:00,B\u{202f},08:20,x",
    "B,08:21\u{a0},C,08:40,\"\u{3000}x\u{a0} \"",
    "B,08:24,Voilà,08:44,y",
    "B,08:25,Voilà\u{3000},08:50,z\u{a0}\u{a0}",
  ]
  with_day(stations, rows.join("\n") + "\n", () => {
    write_file("q.csv", "from,time\u{a0},to\nA\u{a0},07:00,C\nA,\u{202f}07:00,\u{a0}Voilà\n")
    expect run_command("batch day q.csv") == printed([
      "A at 07:00 to C: arrives 08:40 by both methods",
      "  08:00 A -> 08:40 C on x",
      "A at 07:00 to Voilà: arrives 08:50 by both methods",
      "  08:00 A -> 08:20 B on x",
      "        5 min to change (minimum 5 min)",
      "  08:25 B -> 08:50 Voilà on z",
    ])
  })
}

test "a no-break space counts inside a name, and on the command line" {
  connections = [
    "A,08:00,B,08:20,Local 1",
    "B,08:21,C,08:40,\u{202f}Local 1",
    "A,08:30,B,08:50,Local 3",
    "B,08:56,C,09:15,Local\u{a0}3",
  ]
  with_timetable(four_stations, connections, () => {
    write_file("q.csv", "from,start,end,to\nA\u{a0},07:30,09:00\u{a0},\u{3000}C\n")
    expect run_command("periods day q.csv --change-time 10")
      == printed([periods_header, "A,07:30,09:00,C,1,00:40,00:40,01:00,0"])
    expect run_command("route day A\u{a0} 07:00 C") == refused("unknown station \"A\u{a0}\"")
  })
}

test "a cell with only a no-break space is empty" {
  connections = ["A,08:00,B,08:20,\u{a0}"]
  with_timetable(four_stations, connections, () => {
    expect run_command("route day A 07:00 B")
      == refused("day/connections.csv: line 2: trip is empty")
  })
}

test "a space of any kind outside a cell's quotes is refused, with its line" {
  space = each(" ", "\t", "\u{a0}", "\u{3000}")
  (cell, message) = each(
    ("\"Elm, North\"{space}", "there's text after a cell's closing quote"),
    ("{space}\"Elm, North\"", "an unquoted cell contains a quote"),
  )
  with_timetable(["A,2", "{cell},2"], [], () => {
    expect run_command("route day A 07:00 A") == refused("day/stations.csv: line 3: {message}")
  })
}
