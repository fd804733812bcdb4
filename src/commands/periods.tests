// Cases for `periods`.
import server/scenarios { run_command, write_file }
import ../main { demo_queries, printed, refused, with_demo, with_timetable }

with scenarios

pub const periods_header = "from,start,end,to,journeys,fastest,slowest,longest_gap,most_changes"

test "periods has a row for each query, and quotes the names that need it" {
  connections = [
    `A,07:10,"Bay, East",07:30,p`,
    `"Bay, East",07:33,"The ""Quay""",07:50:30,q`,
    `A,07:40,"Bay, East",08:00,r`,
    `"Bay, East",08:01,"The ""Quay""",08:15,r`,
  ]
  with_timetable(["A,2", `"Bay, East",3`, `"The ""Quay""",2`], connections, () => {
    rows = [
      "To,note,From,End,Start",
      `"The ""Quay""",peak,A,9:00,7:00`,
      `"Bay, East",,A,07:40,07:40`,
      "",
      `A,back,"Bay, East",09:00,07:00`,
      `"The ""Quay""",,"Bay, East",08:05,07:30`,
    ]
    write_file("q.csv", rows.join("\n") + "\n")
    expect run_command("periods day q.csv") == printed([
      periods_header,
      `A,07:00,09:00,"The ""Quay""",2,00:35,00:40:30,01:20,1`,
      `A,07:40,07:40,"Bay, East",1,00:20,00:20,00:00,0`,
      `"Bay, East",07:00,09:00,A,0,,,,`,
      `"Bay, East",07:30,08:05,"The ""Quay""",2,00:14,00:17:30,00:28,0`,
    ])

    write_file("q.csv", "from,start,end,to\n")
    expect run_command("periods day q.csv") == printed([periods_header])
  })
}

test "a name with a line break stays in its row" {
  connections = ["A,1:00,\"B\nC\",2:00,t"]
  with_timetable(["A,0", "\"B\nC\",0"], connections, () => {
    write_file("q.csv", "from,start,end,to\nA,1:00,1:00,\"B\nC\"\n")
    expect run_command("periods day q.csv")
      == printed([periods_header, "A,01:00,01:00,B\u{fffd}C,1,01:00,01:00,00:00,0"])
  })
}

test "a file of periods with a mistake gives its line, and prints nothing" {
  (row, message) = each(
    ("Carlow,07:00,09:00,Carlow", "from and to are the same station"),
    ("Ashby,07:00:01,07:00,Carlow", "end is before start (after midnight, write 24:10)"),
    ("Oz,07:00,09:00,Carlow", "unknown station \"Oz\""),
    ("Ashby,7,09:00,Carlow", "start must be a time such as 08:05, 08:05:30 or 25:10"),
    ("Ashby,07:00,,Carlow", "end is empty"),
  )
  with_demo(() => {
    write_file("q.csv", "from,start,end,to\nAshby,07:00,09:00,Dunmore\n{row}\n")
    expect run_command("periods demo q.csv") == refused("q.csv: line 3: {message}")
  })
}

test "a batch's file isn't a file of periods" {
  with_demo(() => {
    write_file("q.csv", demo_queries)
    expect run_command("periods demo q.csv") == refused("q.csv: the header has no column \"start\"")
  })
}
