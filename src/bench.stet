// Times the two methods over a batch of queries.
import unicode
import extra/timing
import ./journey { Query }
import ./planner { Planner }
import ./timetable { Timetable }

pub data Measurement {
  network: Text,
  station_count: Size,
  connection_count: Size,
  query_count: Size,
  reachable_count: Size,
  setup: Duration,  // mostly building the station graph, which only Dijkstra needs
  scan: timing.Case,
  dijkstra: timing.Case,
}

// Each method's time includes working out the legs.
pub fn measure(network: Str, take timetable: Timetable, queries: [Query]) -> Measurement {
  require queries.size >= 1

  started = Clock.monotonic()
  var planner = Planner(timetable)
  setup = Clock.monotonic() - started

  // This also checks, before anything is timed, that the methods agree on every query.
  reachable_count = queries.count(query => planner.answer(query) is not none)

  batch = timing.inputs(queries)
  report = timing.run((edit bench) => {
    bench.time("scan", batch, query => planner.by_scan(query))
    bench.time("Dijkstra", batch, query => planner.by_dijkstra(query))
  })

  Measurement {
    network,
    station_count: planner.timetable.stations.size,
    connection_count: planner.timetable.connections.size,
    query_count: queries.size,
    reachable_count,
    setup,
    scan: report.cases[0],
    dijkstra: report.cases[1],
  }
}

pub fn table_text(measurements: [Measurement]) -> Text {
  var rows: List<List<Text>> = [
    ["network", "stations", "connections", "reachable", "scan", "Dijkstra", "setup", "faster"],
  ]
  for measurement in measurements { rows.push(measurement.cells()) }

  unicode.format_table(rows, [:left, :right, :right, :right, :right, :right, :right, :left])
    + "\nscan and Dijkstra are the mean time for a query. Only Dijkstra needs the setup, once.\n"
}

fn Measurement.cells(self) -> List<Text> {
  [
    @network,
    @station_count.with_commas(),
    @connection_count.with_commas(),
    "{@reachable_count}/{@query_count}",
    microseconds_text(@scan),
    microseconds_text(@dijkstra),
    "{(@setup.float_seconds() * 1000.0).to_fixed(1)} ms",
    verdict(@scan.compare(@dijkstra)),
  ]
}

fn microseconds_text(case: timing.Case) -> Text { "{(case.median() / 1000.0).to_fixed(2)} us" }

fn verdict(scan_against_dijkstra: timing.Comparison) -> Text {
  match scan_against_dijkstra {
    :faster(ratio) => "scan, {ratio.to_fixed(1)}x"
    :slower(ratio) => "Dijkstra, {(1.0 / ratio).to_fixed(1)}x"
    :inconclusive(_) => "too close to tell"
    :too_short => "too quick to time"
  }
}
