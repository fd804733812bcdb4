// Cases for `bench`.
import server/scenarios { run_command, write_file }
import ../main { refused, with_demo }

with scenarios

test "bench has a row for each timetable and each size" {
  with_demo(() => {
    result = run_command("bench demo --stations 4 --stations 9 --queries 5")
    rows = result.stdout.lines()[1..4].map(line => line.words().list()[..2].join(" "))
    expect result.exit_code == 0 and rows == ["demo 6", "generated 4", "generated 9"]
  })
}

test "bench refuses what it can't time" {
  with_demo(() => {
    expect run_command("bench --queries 0").exit_code == 2
    expect run_command("bench --queries 9223372036854775807").exit_code == 2
    expect run_command("bench --stations 1").exit_code == 2

    write_file("demo/connections.csv", "from,departs,to,arrives,trip\n")
    expect run_command("bench demo")
      == refused("demo: it takes two stations and a connection to time anything")
    expect run_command("bench demo x") == refused("x/stations.csv: no such file or folder")
  })
}

test "bench doesn't take a change time" {
  with_demo(() => {
    expect run_command("bench demo --change-time 10")
      == refused("unknown option --change-time (see --help)")
  })
}
