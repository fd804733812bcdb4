// Cases for `route`.
import server/scenarios { run_command, write_file }
import ../main { printed, refused, with_demo, with_timetable }

with scenarios

test "a journey misses a train that leaves a minute too soon after its own" {
  with_demo(() => {
    expect run_command("route demo Ashby 7:50 Fenwick") == printed([
      "Ashby at 07:50 to Fenwick: arrives 09:22 by both methods",
      "  08:00 Ashby -> 08:20 Brook Junction on Local 1",
      "        34 min to change (minimum 5 min)",
      "  08:54 Brook Junction -> 09:22 Fenwick on Branch 13",
    ])
  })
}

test "a through train after midnight, no train, and no need of one" {
  with_demo(() => {
    expect run_command("route demo Dunmore 23:30 Ashby") == printed([
      "Dunmore at 23:30 to Ashby: arrives 24:40 by both methods",
      "  23:30 Dunmore -> 24:40 Ashby on Night 2",
    ])
    expect run_command("route demo Dunmore 23:30:01 Ashby")
      == printed(["Dunmore at 23:30:01 to Ashby: unreachable by both methods"])
    expect run_command("route demo Ashby 12:00 Ashby")
      == printed(["Ashby at 12:00 to Ashby: arrives 12:00 by both methods"])
  })
}

test "on a circle that takes no time, a rider may change to the start of the same trip" {
  connections = ["A,08:00,B,08:00,loop", "B,08:00,C,08:00,loop", "C,08:00,A,08:00,loop"]
  with_timetable(["A,0", "B,2", "C,2"], connections, () => {
    expect run_command("route day C 07:00 B") == printed([
      "C at 07:00 to B: arrives 08:00 by both methods",
      "  08:00 C -> 08:00 A on loop",
      "        0 min to change (minimum 0 min)",
      "  08:00 A -> 08:00 B on loop",
    ])
  })
}

test "a mistake in a query or a file is refused" {
  with_demo(() => {
    expect run_command("route demo Ashby 8:00 Oz") == refused("unknown station \"Oz\"")
    expect run_command("route demo Ashby noon Carlow")
      == refused("time must be a time such as 08:05, 08:05:30 or 25:10")
    expect run_command("route x Ashby 8:00 Carlow")
      == refused("x/stations.csv: no such file or folder")

    write_file("demo/stations.csv", "station,transfer_minutes\nAshby,2\n")
    expect run_command("route demo Ashby 8:00 Ashby")
      == refused("demo/connections.csv: line 2: unknown station \"Brook Junction\"")
  })
}
