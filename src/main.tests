// Runs the real main on a simulated machine. The helpers here serve the tests in commands/, which
// has a file for each subject. The tests here are about the output of any command.
import server/scenarios { CommandResult, run_command, start_command, write_file }

const demo_stations: [u8] = embed "../demo/stations.csv"
const demo_connections: [u8] = embed "../demo/connections.csv"
pub const demo_queries: [u8] = embed "../demo/queries.csv"

// The rows of a stations.csv in which B takes longest for a change.
pub const four_stations: [Str; 4] = ["A,2", "B,5", "C,2", "D,2"]

fn with_files(files: [(Str, [u8])], scene: fn()) {
  scenarios.run(main, autostart: false, files: files, scene)
}

pub fn with_demo(scene: fn()) {
  with_files(
    [("demo/stations.csv", demo_stations), ("demo/connections.csv", demo_connections)],
    scene,
  )
}

// The folder `day` has these two files.
pub fn with_day(stations: [u8], connections: [u8], scene: fn()) {
  with_files([("day/stations.csv", stations), ("day/connections.csv", connections)], scene)
}

// The folder `day` has these rows, under the usual headers.
pub fn with_timetable(stations: [Str], connections: [Str], scene: fn()) {
  with_day(
    "station,transfer_minutes\n" + stations.join("\n"),
    "from,departs,to,arrives,trip\n" + connections.join("\n"),
    scene,
  )
}

pub fn printed(lines: [Str]) -> CommandResult { CommandResult { stdout: lines.join("\n") + "\n" } }

pub fn refused(message: Str) -> CommandResult {
  CommandResult { exit_code: 2, stderr: "rail: {message}\n" }
}

test "a name can't send control characters to the terminal" with scenarios {
  with_demo(() => {
    write_file("demo/connections.csv", "from,departs,to,arrives,trip\nAshby,1:00,Carlow,2:00,a\tb")
    expect run_command("route demo Ashby 1:00 Carlow").stdout.ends_with(" on a\u{fffd}b\n")
  })
}

test "a reader that goes away ends the tool with 141" with scenarios {
  with_demo(() => {
    process = start_command("route demo Ashby 7:50 Fenwick")
    process.close_output()
    expect process.wait_for_exit(1m) == 141
  })
}
