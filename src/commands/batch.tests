// Cases for `batch`.
import server/scenarios { CommandResult, run_command, write_file }
import ../main { demo_queries, four_stations, printed, refused, with_demo, with_timetable }

with scenarios

test "a batch answers its queries in order" {
  with_demo(() => {
    write_file("q.csv", demo_queries)
    expect run_command("batch demo q.csv") == printed([
      "Ashby at 07:50 to Dunmore: arrives 08:55 by both methods",
      "  08:15 Ashby -> 08:55 Dunmore on Express 3",
      "Brook Junction at 08:00 to Dunmore: arrives 09:10 by both methods",
      "  08:21 Brook Junction -> 09:10 Dunmore on Local 1",
      "Fenwick at 08:00 to Ashby: unreachable by both methods",
    ])

    write_file("q.csv", "from,time,to\n")
    expect run_command("batch demo q.csv") == CommandResult {}
  })
}

// The train y leaves a second too soon for a change from x.
const day_and_night: [Str; 5] = [
  "A,08:00,B,08:20,x", "B,08:24:59,C,08:40,y", "B,08:25,C,08:45,z",
  "A,23:40,B,23:59,night", "B,24:00,C,24:20,night",
]

test "a long batch answers a query each time that it's asked" {
  answers = [
    "A at 07:00 to C: arrives 08:45 by both methods",
    "  08:00 A -> 08:20 B on x",
    "        5 min to change (minimum 5 min)",
    "  08:25 B -> 08:45 C on z",
    "A at 08:00:01 to C: arrives 24:20 by both methods",
    "  23:40 A -> 24:20 C on night",
    "C at 07:00 to A: unreachable by both methods",
    "B at 09:00 to B: arrives 09:00 by both methods",
  ]
  with_timetable(four_stations, day_and_night, () => {
    queries = "A,07:00,C\nA,08:00:01,C\nC,07:00,A\nB,09:00,B\n"
    write_file("q.csv", "from,time,to\n" + queries.repeat(64))
    expect run_command("batch day q.csv") == printed(answers.repeat(64))
  })
}

test "a name in the wrong case is refused, with a line that counts the empty one before it" {
  with_timetable(four_stations, day_and_night, () => {
    write_file("q.csv", "from,time,to\nA,07:00,C\n\nA,07:00,c\n")
    expect run_command("batch day q.csv") == refused("q.csv: line 4: unknown station \"c\"")
  })
}

test "a batch with a mistake prints no answers" {
  with_demo(() => {
    write_file("q.csv", "from,time,to\nAshby,8:00,Carlow\nAshby,8:00,Oz\n")
    expect run_command("batch demo q.csv") == refused("q.csv: line 3: unknown station \"Oz\"")
  })
}
