// Cases for `batch`.
import server/scenarios { CommandResult, run_command, write_file }
import ../main { demo_queries, printed, refused, with_demo }

with scenarios

test "a batch answers its queries in order" {
  with_demo(() => {
    write_file("q.csv", demo_queries)
    expect run_command("batch demo q.csv") == printed([
      "Ashby at 07:50 to Dunmore: arrives 08:55 by both methods",
      "  08:15 Ashby -> 08:55 Dunmore on Express 3",
      "Brook Junction at 08:00 to Dunmore: arrives 09:10 by both methods",
      "  08:21 Brook Junction -> 09:10 Dunmore on Local 1",
      "Fenwick at 08:00 to Ashby: unreachable by both methods",
    ])

    write_file("q.csv", "from,time,to\n")
    expect run_command("batch demo q.csv") == CommandResult {}
  })
}

test "a batch with a mistake prints no answers" {
  with_demo(() => {
    write_file("q.csv", "from,time,to\nAshby,8:00,Carlow\nAshby,8:00,Oz\n")
    expect run_command("batch demo q.csv") == refused("q.csv: line 3: unknown station \"Oz\"")
  })
}
