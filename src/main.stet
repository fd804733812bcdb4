// The command line. This is the only module that reads files or prints.
import cli
import io
import system
import ./inputs { InputError, StationIndex }
import ./journey { Query }
import ./planner { Planner }
import ./report
import ./timetable { Timetable }

// Finds the earliest arrival between two stations, by a connection scan and by a time-dependent
// Dijkstra. A TIMETABLE is a folder with stations.csv (station, transfer_minutes) and
// connections.csv (from, departs, to, arrives, trip). Times are HH:MM or HH:MM:SS.
type Command =
  | route(timetable: cli.File, from: Text, time: Text, to: Text)  // answer one query
  | batch(timetable: cli.File, queries: cli.File)  // answer each row of a CSV file (from, time, to)

Command is cli.Cli

// Reads a file, and puts its name on any mistake that's found in it.
fn parse_file<T: Owned>(path: Path, parse: fn(Str) -> T fails InputError) -> T {
  text = io.read_text(path) catch e { fail InputError { message: "{e.unquoted()}" } }
  parse(text) catch e { fail InputError { message: "{path.text()}: {e.message}" } }
}

fn load(folder: Path) -> Timetable {
  stations = parse_file("{folder}/stations.csv", text => inputs.read_stations(text))
  parse_file("{folder}/connections.csv", text => inputs.read_timetable(stations, text))
}

fn print_answers(take timetable: Timetable, queries: [Query]) {
  var planner = Planner(timetable)
  io.with_stdout(
    add => for query in queries {
      answer = planner.answer(query)
      add(report.answer_text(planner.timetable, query, answer))
    }
  )
}

fn run(command: Command) {
  match command {
    :route(folder, from, time, to) => {
      timetable = load(folder.path())
      query = inputs.read_query(StationIndex(timetable.stations), from, time, to)
      print_answers(timetable, [query])
    }
    :batch(folder, file) => {
      timetable = load(folder.path())
      index = StationIndex(timetable.stations)
      queries = parse_file(file.path(), text => inputs.read_queries(index, text))
      print_answers(timetable, queries)
    }
  }
}

fn main() -> u8 {
  command = cli.read<Command>("rail") catch e { return cli.report(e) }
  run(command) catch failure {
    return match failure {
      InputError(e) => io.report(2, "rail: {system.unquoted_line(e.message)}")
      io.Error(e) => io.report(101, "rail: the output is incomplete: {e}")
    }
  }

  0
}
