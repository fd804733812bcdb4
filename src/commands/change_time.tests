// Cases for `--change-time`, in the four commands that take it.
import server/scenarios { run_command, write_file }
import ../main { four_stations, printed, refused, with_demo, with_timetable }
import ./periods { periods_header }

with scenarios

test "a change's line gives the time that the rider asked for, or the station's if that's longer" {
  // The train before leaves after 4 minutes, but Brook Junction takes anyone 5.
  (minutes, minimum) = each(("10", 10), ("34", 34), ("5", 5), ("4", 5), ("0", 5))
  with_demo(() => {
    expect run_command("route demo Ashby 07:50 Fenwick --change-time {minutes}") == printed([
      "Ashby at 07:50 to Fenwick: arrives 09:22 by both methods",
      "  08:00 Ashby -> 08:20 Brook Junction on Local 1",
      "        34 min to change (minimum {minimum} min)",
      "  08:54 Brook Junction -> 09:22 Fenwick on Branch 13",
    ])
  })
}

test "a change time never shortens a change" {
  connections = ["A,08:00,B,08:20,x", "B,08:24,C,08:40,y", "B,08:54,C,09:10,z"]
  with_timetable(four_stations, connections, () => {
    expect run_command("route day A 07:00 C --change-time 3") == printed([
      "A at 07:00 to C: arrives 09:10 by both methods",
      "  08:00 A -> 08:20 B on x",
      "        34 min to change (minimum 5 min)",
      "  08:54 B -> 09:10 C on z",
    ])
  })
}

// From B, trains leave for D 4, 7.5 and 10 minutes after the first one from A comes in.
fn with_tight_changes(scene: fn()) {
  connections = [
    "A,08:00,B,08:10,x", "B,08:11,C,08:30,x", "B,08:14,D,08:30,y", "B,08:17:30,D,08:35,v",
    "B,08:20,D,08:50,z", "A,07:55,D,08:45,slow", "C,08:36,E,08:50,last",
    "A,09:00,B,09:10,x2", "B,09:14,D,09:30,y2", "B,09:25,D,09:55,z2",
  ]
  with_timetable(["A,2", "B,3", "C,5", "D,1.5", "E,0"], connections, scene)
}

test "exactly the change time is enough, and part of a second is rounded up" {
  with_tight_changes(() => {
    expect run_command("route day A 08:00 D --change-time 7.5") == printed([
      "A at 08:00 to D: arrives 08:35 by both methods",
      "  08:00 A -> 08:10 B on x",
      "        7 min 30 s to change (minimum 7 min 30 s)",
      "  08:17:30 B -> 08:35 D on v",
    ])
    expect run_command("route day A 08:00 D --change-time 7.501") == printed([
      "A at 08:00 to D: arrives 08:50 by both methods",
      "  08:00 A -> 08:10 B on x",
      "        10 min to change (minimum 7 min 31 s)",
      "  08:20 B -> 08:50 D on z",
    ])
  })
}

test "a batch needs the change time in every row, but not aboard or at either end" {
  with_tight_changes(() => {
    write_file(
      "q.csv",
      "from,time,to\nA,08:00,D\nA,07:50,D\nA,08:00,C\nA,08:00,E\nB,08:14,D\nB,08:00,B\n",
    )
    expect run_command("batch day q.csv --change-time 10") == printed([
      "A at 08:00 to D: arrives 08:50 by both methods",
      "  08:00 A -> 08:10 B on x",
      "        10 min to change (minimum 10 min)",
      "  08:20 B -> 08:50 D on z",
      "A at 07:50 to D: arrives 08:45 by both methods",
      "  07:55 A -> 08:45 D on slow",
      "A at 08:00 to C: arrives 08:30 by both methods",
      "  08:00 A -> 08:30 C on x",
      "A at 08:00 to E: unreachable by both methods",
      "B at 08:14 to D: arrives 08:30 by both methods",
      "  08:14 B -> 08:30 D on y",
      "B at 08:00 to B: arrives 08:00 by both methods",
    ])
  })
}

test "in a period, a journey with too short a change beats nothing" {
  with_tight_changes(() => {
    expect run_command("period day A 07:30 09:00 D --change-time 10") == printed([
      "A to D, leaving 07:30 to 09:00: 3 journeys by both methods",
      "07:55 to 08:45, 50 min, 0 changes",
      "  07:55 A -> 08:45 D on slow",
      "08:00 to 08:50, 50 min, 1 change",
      "  08:00 A -> 08:10 B on x",
      "        10 min to change (minimum 10 min)",
      "  08:20 B -> 08:50 D on z",
      "09:00 to 09:55, 55 min, 1 change",
      "  09:00 A -> 09:10 B on x2",
      "        15 min to change (minimum 10 min)",
      "  09:25 B -> 09:55 D on z2",
      "fastest 50 min, slowest 55 min, longest gap 1 h",
    ])
  })
}

test "periods has the figures of the rider who asks" {
  with_tight_changes(() => {
    write_file("q.csv", "from,start,end,to\nA,07:30,09:00,D\nA,07:30,09:00,E\nA,08:00,08:00,C\n")
    expect run_command("periods day q.csv --change-time 12") == printed([
      periods_header,
      "A,07:30,09:00,D,3,00:50,01:30,01:00,1",
      "A,07:30,09:00,E,0,,,,",
      "A,08:00,08:00,C,1,00:30,00:30,00:00,0",
    ])
    expect run_command("periods day q.csv") == printed([
      periods_header,
      "A,07:30,09:00,D,2,00:30,00:30,01:00,1",
      "A,07:30,09:00,E,1,00:50,00:50,01:00,1",
      "A,08:00,08:00,C,1,00:30,00:30,00:00,0",
    ])
  })
}

test "the longest change time is enough for a change that takes all of time" {
  connections = ["A,0:00,B,0:00,p", "B,99999:59:59,C,99999:59:59,q"]
  with_timetable(["A,0", "B,0", "C,0"], connections, () => {
    expect run_command("route day A 0:00 C --change-time 5999999.983") == printed([
      "A at 00:00 to C: arrives 99999:59:59 by both methods",
      "  00:00 A -> 00:00 B on p",
      "        99999 h 59 min 59 s to change (minimum 99999 h 59 min 59 s)",
      "  99999:59:59 B -> 99999:59:59 C on q",
    ])
  })
}

test "of two change times, the last counts" {
  with_demo(() => {
    expect run_command("route --change-time 60 demo Ashby 07:50 Fenwick --change-time=10")
      == run_command("route demo Ashby 07:50 Fenwick --change-time 10")
  })
}

test "a shorter change time after a longer one decides which train is caught" {
  connections = [
    "A,08:00,B,08:20,x", "B,08:25,C,08:45,y", "B,08:26,C,08:50,z\t1", "B,09:20,C,09:40,w",
  ]
  with_timetable(four_stations, connections, () => {
    expect run_command("route --change-time 60 day A 07:00 C --change-time=6") == printed([
      "A at 07:00 to C: arrives 08:50 by both methods",
      "  08:00 A -> 08:20 B on x",
      "        6 min to change (minimum 6 min)",
      "  08:26 B -> 08:50 C on z\u{fffd}1",
    ])
  })
}

test "a change time that's wrong or missing is refused" {
  (command, operands) = each(
    ("route", "Ashby 7:50 Fenwick"),
    ("batch", "q.csv"),
    ("period", "Ashby 7:00 9:00 Fenwick"),
    ("periods", "q.csv"),
  )
  with_demo(() => {
    write_file("q.csv", "from,time,start,end,to\nAshby,7:50,7:00,9:00,Fenwick\n")
    for wrong in [" 10min", " -1", " 1.0001", " 5999999.984", "=", " x --change-time 10"] {
      expect run_command("{command} demo {operands} --change-time{wrong}")
        == refused("--change-time must be a number of minutes such as 0, 4 or 1.5 (see --help)")
    }

    missing = refused("--change-time needs a value after it: MINUTES (see --help)")
    expect run_command("{command} demo {operands} --change-time") == missing
    expect run_command("{command} --change-time demo {operands}") == missing
    expect run_command("{command} --change-time 10 demo").stderr.starts_with("rail: too few")
  })
}
