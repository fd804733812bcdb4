import ./samples { query, timetable_of }

fn measured(network: Str, scan_ns: F64, dijkstra_ns: F64) -> Measurement {
  Measurement {
    network,
    station_count: 1600,
    connection_count: 120_000,
    query_count: 10,
    reachable_count: 9,
    setup: 2500us,
    scan: timing.Case { name: "scan", samples_ns: List.filled(10, scan_ns) },
    dijkstra: timing.Case { name: "Dijkstra", samples_ns: List.filled(10, dijkstra_ns) },
  }
}

test "bench's table names the faster method, and by how much" {
  rows = [measured("a", 1000.0, 2500.0), measured("b", 9000.0, 3000.0), measured("c", 500.0, 501.0)]
  expect table_text(rows).lines()[..4] == [
    "network  stations  connections  reachable     scan  Dijkstra   setup  faster",
    "a           1,600      120,000       9/10  1.00 us   2.50 us  2.5 ms  scan, 2.5x",
    "b           1,600      120,000       9/10  9.00 us   3.00 us  2.5 ms  Dijkstra, 3.0x",
    "c           1,600      120,000       9/10  0.50 us   0.50 us  2.5 ms  too close to tell",
  ]
}

test "a measurement counts the reachable queries, and keeps the methods apart" {
  timetable = timetable_of([0, 0], [[(0, 1, 1), (1, 5, 5)]])
  measurement = measure("tiny", timetable, [query(0, 0, 1), query(1, 0, 0), query(0, 2, 1)])
  expect measurement.reachable_count == 1 and measurement.query_count == 3
  expect measurement.scan.name == "scan" and measurement.dijkstra.name == "Dijkstra"
}
