// Cases for `period`.
import server/scenarios { run_command }
import ../main { printed, refused, with_demo, with_timetable }

with scenarios

test "a period leaves out a train that's overtaken, even by one that leaves after it ends" {
  with_demo(() => {
    expect run_command("period demo Ashby 07:00 09:00 Dunmore") == printed([
      "Ashby to Dunmore, leaving 07:00 to 09:00: 2 journeys by both methods",
      "08:15 to 08:55, 40 min, 0 changes",
      "  08:15 Ashby -> 08:55 Dunmore on Express 3",
      "09:00 to 10:10, 1 h 10 min, 0 changes",
      "  09:00 Ashby -> 10:10 Dunmore on Local 5",
      "fastest 40 min, slowest 1 h 10 min, longest gap 1 h 15 min",
    ])
    expect run_command("period demo Ashby 08:00 08:14:59 Dunmore")
      == printed(["Ashby to Dunmore, leaving 08:00 to 08:14:59: 0 journeys by both methods"])
  })
}

test "a period's ends are exact, and a later start wins a tie on arrival" {
  connections = [
    "A,07:59,C,08:20,early", "A,08:00,C,08:50,slow", "A,08:00,B,08:10,p", "B,08:15,C,08:30,q",
    "A,08:55,C,10:00,last", "A,09:00:01,B,09:20,r", "B,09:30,C,10:00,s",
  ]
  with_timetable(["A,10", "B,5", "C,10"], connections, () => {
    expect run_command("period day A 08:00 09:00 C") == printed([
      "A to C, leaving 08:00 to 09:00: 1 journey by both methods",
      "08:00 to 08:30, 30 min, 1 change",
      "  08:00 A -> 08:10 B on p",
      "        5 min to change (minimum 5 min)",
      "  08:15 B -> 08:30 C on q",
      "fastest 30 min, slowest 30 min, longest gap 1 h",
    ])
  })
}

test "a period's journeys have the fewest changes" {
  connections = [
    "A,07:40,D,09:00,crawler",
    "A,08:00,B,08:05,feeder",
    "B,08:07,C,08:15,link",
    "A,08:00,C,08:35,through",
    "C,08:40,D,09:00,onward 1",
    "A,08:20,B,08:28,late",
    "B,08:28,C,08:36,late",
    "C,09:10,D,09:30,onward 2",
  ]
  with_timetable(["A,2", "B,2", "C,5", "D,2"], connections, () => {
    expect run_command("period day A 07:30 08:30 D") == printed([
      "A to D, leaving 07:30 to 08:30: 2 journeys by both methods",
      "08:00 to 09:00, 1 h, 1 change",
      "  08:00 A -> 08:35 C on through",
      "        5 min to change (minimum 5 min)",
      "  08:40 C -> 09:00 D on onward 1",
      "08:20 to 09:30, 1 h 10 min, 1 change",
      "  08:20 A -> 08:36 C on late",
      "        34 min to change (minimum 5 min)",
      "  09:10 C -> 09:30 D on onward 2",
      "fastest 1 h, slowest 1 h 10 min, longest gap 30 min",
    ])
  })
}

test "the longest period, with a train that comes back through the origin" {
  connections = [
    "A,23:40,B,23:50,loop", "B,23:51,A,24:01,loop", "A,24:02,C,24:20:30,loop",
    "A,25:00,B,25:10,x", "B,25:11:30,C,25:11:30,y",
  ]
  with_timetable(["A,30", "B,1.5", "C,0"], connections, () => {
    expect run_command("period day A 0:00 99999:59:59 C") == printed([
      "A to C, leaving 00:00 to 99999:59:59: 2 journeys by both methods",
      "24:02 to 24:20:30, 18 min 30 s, 0 changes",
      "  24:02 A -> 24:20:30 C on loop",
      "25:00 to 25:11:30, 11 min 30 s, 1 change",
      "  25:00 A -> 25:10 B on x",
      "        1 min 30 s to change (minimum 1 min 30 s)",
      "  25:11:30 B -> 25:11:30 C on y",
      "fastest 11 min 30 s, slowest 18 min 30 s, longest gap 99974 h 59 min 59 s",
    ])
  })
}

test "a mistake in a period is refused" {
  with_demo(() => {
    expect run_command("period demo Dunmore 23:00 01:00 Ashby")
      == refused("end is before start (after midnight, write 24:10)")
    expect run_command("period demo Ashby 7:00 9:00 Ashby")
      == refused("from and to are the same station")
    expect run_command("period demo Ashby 7:00 9:00 Oz") == refused("unknown station \"Oz\"")
    expect run_command("period demo Ashby 7:00 noon Carlow")
      == refused("end must be a time such as 08:05, 08:05:30 or 25:10")
  })
}
