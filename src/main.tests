// These tests run the real main on a simulated machine.
import server/scenarios { CommandResult, run_command, start_command, write_file }
import ./commands/periods { periods_header }

const demo_stations: [u8] = embed "../demo/stations.csv"
const demo_connections: [u8] = embed "../demo/connections.csv"
pub const demo_queries: [u8] = embed "../demo/queries.csv"

fn with_files(files: [(Str, [u8])], scene: fn()) {
  scenarios.run(main, autostart: false, files: files, scene)
}

pub fn with_demo(scene: fn()) {
  with_files(
    [("demo/stations.csv", demo_stations), ("demo/connections.csv", demo_connections)],
    scene,
  )
}

// The folder `day` has these two files.
pub fn with_day(stations: [u8], connections: [u8], scene: fn()) {
  with_files([("day/stations.csv", stations), ("day/connections.csv", connections)], scene)
}

// The folder `day` has these rows, under the usual headers.
pub fn with_timetable(stations: [Str], connections: [Str], scene: fn()) {
  with_day(
    "station,transfer_minutes\n" + stations.join("\n"),
    "from,departs,to,arrives,trip\n" + connections.join("\n"),
    scene,
  )
}

pub fn printed(lines: [Str]) -> CommandResult { CommandResult { stdout: lines.join("\n") + "\n" } }

pub fn refused(message: Str) -> CommandResult {
  CommandResult { exit_code: 2, stderr: "rail: {message}\n" }
}

test "a name can't send control characters to the terminal" with scenarios {
  with_demo(() => {
    write_file("demo/connections.csv", "from,departs,to,arrives,trip\nAshby,1:00,Carlow,2:00,a\tb")
    expect run_command("route demo Ashby 1:00 Carlow").stdout.ends_with(" on a\u{fffd}b\n")
  })
}

test "a reader that goes away ends the tool with 141" with scenarios {
  with_demo(() => {
    process = start_command("route demo Ashby 7:50 Fenwick")
    process.close_output()
    expect process.wait_for_exit(1m) == 141
  })
}

test "a change's line gives the time that the rider asked for, or the station's if that's longer"
    with scenarios {
  // The train before leaves after 4 minutes, but Brook Junction takes anyone 5.
  (minutes, minimum) = each(("10", 10), ("34", 34), ("5", 5), ("4", 5), ("0", 5))
  with_demo(() => {
    expect run_command("route demo Ashby 07:50 Fenwick --change-time {minutes}") == printed([
      "Ashby at 07:50 to Fenwick: arrives 09:22 by both methods",
      "  08:00 Ashby -> 08:20 Brook Junction on Local 1",
      "        34 min to change (minimum {minimum} min)",
      "  08:54 Brook Junction -> 09:22 Fenwick on Branch 13",
    ])
  })
}

// From B, trains leave for D 4, 7.5 and 10 minutes after the first one from A comes in.
fn with_tight_changes(scene: fn()) {
  connections = [
    "A,08:00,B,08:10,x", "B,08:11,C,08:30,x", "B,08:14,D,08:30,y", "B,08:17:30,D,08:35,v",
    "B,08:20,D,08:50,z", "A,07:55,D,08:45,slow", "C,08:36,E,08:50,last",
    "A,09:00,B,09:10,x2", "B,09:14,D,09:30,y2", "B,09:25,D,09:55,z2",
  ]
  with_timetable(["A,2", "B,3", "C,5", "D,1.5", "E,0"], connections, scene)
}

test "exactly the change time is enough, and part of a second is rounded up" with scenarios {
  with_tight_changes(() => {
    expect run_command("route day A 08:00 D --change-time 7.5") == printed([
      "A at 08:00 to D: arrives 08:35 by both methods",
      "  08:00 A -> 08:10 B on x",
      "        7 min 30 s to change (minimum 7 min 30 s)",
      "  08:17:30 B -> 08:35 D on v",
    ])
    expect run_command("route day A 08:00 D --change-time 7.501") == printed([
      "A at 08:00 to D: arrives 08:50 by both methods",
      "  08:00 A -> 08:10 B on x",
      "        10 min to change (minimum 7 min 31 s)",
      "  08:20 B -> 08:50 D on z",
    ])
  })
}

test "a batch needs the change time in every row, but not aboard or at either end" with scenarios {
  with_tight_changes(() => {
    write_file(
      "q.csv",
      "from,time,to\nA,08:00,D\nA,07:50,D\nA,08:00,C\nA,08:00,E\nB,08:14,D\nB,08:00,B\n",
    )
    expect run_command("batch day q.csv --change-time 10") == printed([
      "A at 08:00 to D: arrives 08:50 by both methods",
      "  08:00 A -> 08:10 B on x",
      "        10 min to change (minimum 10 min)",
      "  08:20 B -> 08:50 D on z",
      "A at 07:50 to D: arrives 08:45 by both methods",
      "  07:55 A -> 08:45 D on slow",
      "A at 08:00 to C: arrives 08:30 by both methods",
      "  08:00 A -> 08:30 C on x",
      "A at 08:00 to E: unreachable by both methods",
      "B at 08:14 to D: arrives 08:30 by both methods",
      "  08:14 B -> 08:30 D on y",
      "B at 08:00 to B: arrives 08:00 by both methods",
    ])
  })
}

test "in a period, a journey with too short a change beats nothing" with scenarios {
  with_tight_changes(() => {
    expect run_command("period day A 07:30 09:00 D --change-time 10") == printed([
      "A to D, leaving 07:30 to 09:00: 3 journeys by both methods",
      "07:55 to 08:45, 50 min, 0 changes",
      "  07:55 A -> 08:45 D on slow",
      "08:00 to 08:50, 50 min, 1 change",
      "  08:00 A -> 08:10 B on x",
      "        10 min to change (minimum 10 min)",
      "  08:20 B -> 08:50 D on z",
      "09:00 to 09:55, 55 min, 1 change",
      "  09:00 A -> 09:10 B on x2",
      "        15 min to change (minimum 10 min)",
      "  09:25 B -> 09:55 D on z2",
      "fastest 50 min, slowest 55 min, longest gap 1 h",
    ])
  })
}

test "periods has the figures of the rider who asks" with scenarios {
  with_tight_changes(() => {
    write_file("q.csv", "from,start,end,to\nA,07:30,09:00,D\nA,07:30,09:00,E\nA,08:00,08:00,C\n")
    expect run_command("periods day q.csv --change-time 12") == printed([
      periods_header,
      "A,07:30,09:00,D,3,00:50,01:30,01:00,1",
      "A,07:30,09:00,E,0,,,,",
      "A,08:00,08:00,C,1,00:30,00:30,00:00,0",
    ])
    expect run_command("periods day q.csv") == printed([
      periods_header,
      "A,07:30,09:00,D,2,00:30,00:30,01:00,1",
      "A,07:30,09:00,E,1,00:50,00:50,01:00,1",
      "A,08:00,08:00,C,1,00:30,00:30,00:00,0",
    ])
  })
}

test "the longest change time is enough for a change that takes all of time" with scenarios {
  connections = ["A,0:00,B,0:00,p", "B,99999:59:59,C,99999:59:59,q"]
  with_timetable(["A,0", "B,0", "C,0"], connections, () => {
    expect run_command("route day A 0:00 C --change-time 5999999.983") == printed([
      "A at 00:00 to C: arrives 99999:59:59 by both methods",
      "  00:00 A -> 00:00 B on p",
      "        99999 h 59 min 59 s to change (minimum 99999 h 59 min 59 s)",
      "  99999:59:59 B -> 99999:59:59 C on q",
    ])
  })
}

test "of two change times, the last counts" with scenarios {
  with_demo(() => {
    expect run_command("route --change-time 60 demo Ashby 07:50 Fenwick --change-time=10")
      == run_command("route demo Ashby 07:50 Fenwick --change-time 10")
  })
}

test "a change time that's wrong or missing is refused" with scenarios {
  (command, operands) = each(
    ("route", "Ashby 7:50 Fenwick"),
    ("batch", "q.csv"),
    ("period", "Ashby 7:00 9:00 Fenwick"),
    ("periods", "q.csv"),
  )
  with_demo(() => {
    write_file("q.csv", "from,time,start,end,to\nAshby,7:50,7:00,9:00,Fenwick\n")
    for wrong in [" 10min", " -1", " 1.0001", " 5999999.984", "=", " x --change-time 10"] {
      expect run_command("{command} demo {operands} --change-time{wrong}")
        == refused("--change-time must be a number of minutes such as 0, 4 or 1.5 (see --help)")
    }

    missing = refused("--change-time needs a value after it: MINUTES (see --help)")
    expect run_command("{command} demo {operands} --change-time") == missing
    expect run_command("{command} --change-time demo {operands}") == missing
    expect run_command("{command} --change-time 10 demo").stderr.starts_with("rail: too few")
  })
}

pub const four_stations: [Str; 4] = ["A,2", "B,5", "C,2", "D,2"]

test "a change time never shortens a change" with scenarios {
  connections = ["A,08:00,B,08:20,x", "B,08:24,C,08:40,y", "B,08:54,C,09:10,z"]
  with_timetable(four_stations, connections, () => {
    expect run_command("route day A 07:00 C --change-time 3") == printed([
      "A at 07:00 to C: arrives 09:10 by both methods",
      "  08:00 A -> 08:20 B on x",
      "        34 min to change (minimum 5 min)",
      "  08:54 B -> 09:10 C on z",
    ])
  })
}

test "a no-break space after a trip's name doesn't split the trip" with scenarios {
  connections = ["A,08:00,B,08:20,Local 1", "B,08:21,C,08:40,Local 1\u{a0}"]
  with_timetable(four_stations, connections, () => {
    expect run_command("route day A 07:00 C") == printed([
      "A at 07:00 to C: arrives 08:40 by both methods",
      "  08:00 A -> 08:40 C on Local 1",
    ])
  })
}

test "Unicode's spaces are dropped around the cells and headings of a batch's files"
    with scenarios {
  stations =
    "station\u{a0},\u{3000}transfer_minutes\nA,2\n\u{a0}B \u{a0},5\u{202f}\nC,2\nVoilà\u{a0},2\n"
  rows = [
    "from,departs,to,arrives,trip\u{a0}",
    "A,\u{a0}08:00,B\u{202f},08:20,x",
    "B,08:21\u{a0},C,08:40,\"\u{3000}x\u{a0} \"",
    "B,08:24,Voilà,08:44,y",
    "B,08:25,Voilà\u{3000},08:50,z\u{a0}\u{a0}",
  ]
  with_day(stations, rows.join("\n") + "\n", () => {
    write_file("q.csv", "from,time\u{a0},to\nA\u{a0},07:00,C\nA,\u{202f}07:00,\u{a0}Voilà\n")
    expect run_command("batch day q.csv") == printed([
      "A at 07:00 to C: arrives 08:40 by both methods",
      "  08:00 A -> 08:40 C on x",
      "A at 07:00 to Voilà: arrives 08:50 by both methods",
      "  08:00 A -> 08:20 B on x",
      "        5 min to change (minimum 5 min)",
      "  08:25 B -> 08:50 Voilà on z",
    ])
  })
}

test "a no-break space counts inside a name, and on the command line" with scenarios {
  connections = [
    "A,08:00,B,08:20,Local 1",
    "B,08:21,C,08:40,\u{202f}Local 1",
    "A,08:30,B,08:50,Local 3",
    "B,08:56,C,09:15,Local\u{a0}3",
  ]
  with_timetable(four_stations, connections, () => {
    write_file("q.csv", "from,start,end,to\nA\u{a0},07:30,09:00\u{a0},\u{3000}C\n")
    expect run_command("periods day q.csv --change-time 10")
      == printed([periods_header, "A,07:30,09:00,C,1,00:40,00:40,01:00,0"])
    expect run_command("route day A\u{a0} 07:00 C") == refused("unknown station \"A\u{a0}\"")
  })
}

test "a cell with only a no-break space is empty" with scenarios {
  connections = ["A,08:00,B,08:20,\u{a0}"]
  with_timetable(four_stations, connections, () => {
    expect run_command("route day A 07:00 B")
      == refused("day/connections.csv: line 2: trip is empty")
  })
}

test "a trip that's broken at midnight is refused with both lines, and how to write it"
    with scenarios {
  connections = ["A,23:40,B,23:59,x", "B,00:01,C,00:20,x"]
  with_timetable(four_stations, connections, () => {
    expect run_command("route day A 23:00 C") == refused(
      "day/connections.csv: line 2: trip \"x\" leaves A at 23:40, but its previous connection, "
        + "on line 3, reaches C at 00:20 (after midnight, write 24:10)"
    )
  })
}

test "a broken trip's lines count empty lines, and line breaks inside quotes" with scenarios {
  connections = "from,departs,to,arrives,trip,note\nA,07:00,D,07:30,w,\"two\nlines\"\n"
    + "C,08:20,D,08:30,x,\n\nA,08:00,B,08:10,x,\n"
  with_day("station,transfer_minutes\n" + four_stations.join("\n"), connections, () => {
    expect run_command("period day A 07:00 09:00 D") == refused(
      "day/connections.csv: line 4: trip \"x\" leaves C at 08:20, but its previous connection, "
        + "on line 6, reaches B at 08:10"
    )
  })
}

test "on a trip that still joins up, 00:05 is the start of the day" with scenarios {
  connections = ["A,23:40,B,23:50,x", "B,00:05,A,00:20,x"]
  with_timetable(four_stations, connections, () => {
    write_file("q.csv", "from,time,to\nB,23:55,A\nB,00:00,A\n")
    expect run_command("batch day q.csv") == printed([
      "B at 23:55 to A: unreachable by both methods",
      "B at 00:00 to A: arrives 00:20 by both methods",
      "  00:05 B -> 00:20 A on x",
    ])
  })
}

test "a file that isn't UTF-8 is refused with the line" with scenarios {
  stations = concat(["station,transfer_minutes\nA,2\nZ", [0xfc], "rich,2\n"])
  with_day(stations, "from,departs,to,arrives,trip\n", () => {
    expect run_command("route day A 07:00 A")
      == refused("day/stations.csv: line 3: it isn't UTF-8 text (save it as UTF-8)")
  })
}
