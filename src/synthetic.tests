import ./planner { Planner }

test "every station can be reached, even if the grid's last row is short" {
  station_count = each(2, 3, 5, 10, 26, 50)
  var planner = Planner(network(station_count, 1))
  expect planner.timetable.stations.size == station_count
  for id in 1..station_count {
    station = StationId(id)
    expect planner.by_dijkstra(Query { origin: 0, start: 0, destination: station }) is not none
    expect planner.by_dijkstra(Query { origin: station, start: 0, destination: 0 }) is not none
  }
}

test "a seed always gives the same network and queries" {
  timetable = network(9, 7)
  expect timetable.connections == network(9, 7).connections
  expect timetable.connections != network(9, 8).connections
  expect queries(timetable, 20, 7) == queries(timetable, 20, 7)
  expect queries(timetable, 20, 7).all(query => query.origin != query.destination)
}

test "both methods agree on a network with expresses and several lines to a track" {
  var planner = Planner(network(200, 1))
  for query in queries(planner.timetable, 20, 1) { expect planner.answer(query) is not none }
}
