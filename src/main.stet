// The command line. This is the only module that prints, and only loading.stet reads files.
import cli
import cores
import io
import parallel
import system
import ./batch { Answers, Batch }
import ./bench
import ./change_time { ChangeTime, are_for_rider }
import ./input_error { InputError }
import ./inputs
import ./loading
import ./period { Period }
import ./period_planner { PeriodPlanner }
import ./period_report
import ./quick_rows { QuickIndex }
import ./synthetic
import ./timetable { Timetable }

// Answers can only be printed as `Answers`, whose claim says that they're right. A period's text
// can only be written for a list that's proved right.
claim never uses Stdout except [
  print_piece,
  print_period,
  print_periods,
  print_timings,
  cli.read,
  cli.report,
]

// Finds the earliest arrival between two stations, by a connection scan and by a time-dependent
// Dijkstra. A TIMETABLE is a folder with stations.csv (station, transfer_minutes) and
// connections.csv (from, departs, to, arrives, trip). Times are HH:MM or HH:MM:SS.
type Command =
  | route(timetable: cli.File, from: Text, time: Text, to: Text, QueryOptions)  // answer one query
  // answer each row of a CSV file (from, time, to)
  | batch(timetable: cli.File, queries: cli.File, QueryOptions)
  // list the worthwhile journeys that leave from START to END
  | period(timetable: cli.File, from: Text, start: Text, end: Text, to: Text, QueryOptions)
  // sum up each row of a CSV file (from, start, end, to), as CSV
  | periods(timetable: cli.File, queries: cli.File, QueryOptions)
  | bench(timetables: List<cli.File>, BenchOptions)  // time both methods as the network grows

// The option is a list so that each use of it is checked. The last one counts.
data QueryOptions {
  // allow MINUTES for each change, or the station's time if it's longer
  change_times: List<ChangeTime>,
}

data BenchOptions {
  stations: List<synthetic.StationCount>,  // time a generated network of N stations
  queries: QueryCount = 1000,              // how many random queries are in a batch
  seed: Int = 1,                           // chooses the generated networks and the queries
}

type QueryCount = u32 where 1 <= it

Command is cli.Cli
QueryOptions is cli.Cli { change_times as "--change-time MINUTES" }
BenchOptions is cli.Cli

// What `bench` times if it's given no timetables and no sizes.
const usual_sizes: List<synthetic.StationCount> = [25, 100, 400, 1600, 6400]

// The index finds the timetable's stations by name, for reading what's asked about it.
data Loaded { timetable: Timetable, index: QuickIndex }

fn load(folder: Path, change_time: ChangeTime? = none) -> Loaded {
  var stations = loading.stations(folder)
  if change_time is some(asked) { stations = asked.applied_to(stations) }
  index = QuickIndex(stations)
  Loaded { timetable: loading.timetable(folder, stations, index), index }
}

// The pieces cover each query once. That the fold adds them all, in order, is up to `cores.fold`.
fn print_answers(batch: Batch) {
  _ = cores.fold(
    batch.pieces(),
    :in_order,
    0,
    piece => batch.answers(piece),
    (edit _, take answers) => print_piece(answers),
  )
}

fn print_piece(answers: Answers) {
  claim if succeeds { io.printed() == answers.text }

  io.with_stdout(add => add(answers.text))
}

fn print_period(take timetable: Timetable, period: Period) {
  var planner = PeriodPlanner(timetable)
  journeys = planner.answer(period)
  io.with_stdout(add => add(period_report.listing(planner.timetable, period, journeys)))
}

fn print_periods(take timetable: Timetable, periods: [Period]) {
  shared = PeriodPlanner(timetable)
  rows = parallel.map(periods, period => {
    var planner = copy shared
    period_report.csv_row(shared.timetable, period, planner.answer(period))
  })

  io.with_stdout(add => {
    add(period_report.csv_header)
    for row in rows { add(row) }
  })
}

fn measure(name: Str, take timetable: Timetable, options: BenchOptions) -> bench.Measurement {
  if timetable.stations.size < 2 or timetable.connections.is_empty() {
    fail InputError { message: "{name}: it takes two stations and a connection to time anything" }
  }

  queries = synthetic.queries(timetable, options.queries, options.seed)
  bench.measure(name, timetable, queries)
}

fn print_timings(folders: [cli.File], options: BenchOptions) {
  // Timing is slow, so every timetable is read before the first is timed.
  timetables = folders.map(folder => (copy folder.text(), load(folder.path()).timetable))
  var rows = List<bench.Measurement>()
  for (name, timetable) in take timetables { rows.push(measure(name, timetable, options)) }

  sizes = if folders.is_empty() and options.stations.is_empty() {
    usual_sizes
  } else {
    options.stations
  }

  for size in sizes {
    rows.push(measure("generated", synthetic.network(size, options.seed), options))
  }

  io.with_stdout(add => add(bench.table_text(rows)))
}

// How many seconds the command line asks to have for each change.
spec fn Command.seconds_to_change(self) -> Int {
  match self {
    :route(_, _, _, _, options)
      | :batch(_, _, options)
      | :period(_, _, _, _, _, options)
      | :periods(_, _, options) => options.change_times.last()?.seconds else 0
    :bench(_, _) => 0
  }
}

// The timetable has the stations that were read, with the change time that was asked for.
spec fn is_as_asked(timetable: Timetable, command: Command) -> Bool {
  any loading.stations(_) returned usual {
    are_for_rider(timetable.stations, usual, command.seconds_to_change())
  }
}

fn run(command: Command) {
  claim before print_answers(batch) { is_as_asked(batch.timetable, command) }
  claim before print_period(timetable, _) { is_as_asked(timetable, command) }
  claim before print_periods(timetable, _) { is_as_asked(timetable, command) }

  match command {
    :route(folder, _, _, _, options)
      | :batch(folder, _, options)
      | :period(folder, _, _, _, _, options)
      | :periods(folder, _, options) =>
        answer(command, load(folder.path(), options.change_times.last()))
    :bench(folders, options) => print_timings(folders, options)
  }
}

fn answer(command: Command, take loaded: Loaded) {
  Loaded { timetable, index } = take loaded
  match command {
    :route(_, from, time, to, _) => {
      print_answers(Batch(timetable, [inputs.read_query(index.plain, from, time, to)]))
    }
    :batch(_, file, _) => print_answers(Batch(timetable, loading.queries(file.path(), index)))
    :period(_, from, start, end, to, _) => {
      print_period(timetable, inputs.read_period(index.plain, from, start, end, to))
    }
    :periods(_, file, _) => print_periods(timetable, loading.periods(file.path(), index))
    :bench(_, _) => panic("bench has no queries to answer")
  }
}

// If MINUTES is forgotten, the option takes the next operand, and cli only says that one is
// missing.
fn blame_change_time(take e: cli.Error) -> cli.Error {
  words = Env.args()
  has_no_minutes = any at in 1..words.size {
    words[at - 1] == "--change-time" and ChangeTime.read(words[at]) is none
  }

  if e.reason is not :too_few or not has_no_minutes { return e }
  cli.invalid("rail", "--change-time needs a value after it: MINUTES")
}

fn main() -> u8 {
  command = cli.read<Command>("rail") catch e { return cli.report(blame_change_time(e)) }
  run(command) catch failure {
    return match failure {
      InputError(e) => io.report(2, "rail: {system.unquoted_line(e.message)}")
      io.Error(e) => io.report(101, "rail: the output is incomplete: {e}")
    }
  }

  0
}
