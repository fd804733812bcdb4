import sim
import ./dijkstra { Dijkstra }
import ./model { World, random_corridor, random_queries, random_railway, spread_of }
import ./samples { Call, timetable_of }
import ./times { Seconds }
import ./timetable { ConnectionId, StationId }

// The stations that have a useful change.
fn junctions_of(transfers: [Seconds], trips: [List<Call>]) -> List<StationId> {
  timetable = timetable_of(transfers, trips)
  Set.of(useful_connections(timetable).map(id => timetable.connections[id].to)).keys().sorted()
}

fn useful_connections(timetable: Timetable) -> List<ConnectionId> {
  graph = StationGraph(timetable)
  var ids = List<ConnectionId>()
  for at, is_useful in find_useful(timetable, graph) {
    if is_useful { ids.push(graph.connections[at]) }
  }

  ids
}

fn expect_only_useful_changes(world: World, spread: Int) {
  timetable = world.timetable()
  useful = useful_connections(timetable)
  var dijkstra = Dijkstra(timetable, StationGraph(timetable))
  for asked in random_queries(timetable, 60, 12 * spread) {
    journey = dijkstra.journey(timetable, asked) else continue
    for i in 1..journey.legs.size { expect useful.has(journey.legs[i - 1].last) }
  }
}

test "Dijkstra only changes trips where that's found to be useful" (size: u8) {
  spread = spread_of(size)
  expect_only_useful_changes(random_railway(spread), spread)
}

test "along a long shared track, Dijkstra only changes where that's found to be useful" (size: u8) {
  spread = spread_of(size)
  expect_only_useful_changes(random_corridor(spread), spread)
}

test "a line that runs both ways has no junctions, until another meets it" {
  up: List<Call> = [(0, 10, 10), (1, 20, 21), (2, 30, 31), (3, 40, 40)]
  down: List<Call> = [(3, 50, 50), (2, 60, 61), (1, 70, 71), (0, 80, 80)]
  branch: List<Call> = [(2, 40, 40), (4, 50, 50)]
  expect junctions_of([1, 1, 1, 1, 1], [up, down]) == []
  expect junctions_of([1, 1, 1, 1, 1], [up, down, branch]) == [2]
}

test "a station is a junction if a rider can catch up with the train ahead there" {
  ahead: List<Call> = [(0, 10, 10), (1, 20, 30), (2, 40, 40)]
  behind: List<Call> = [(0, 15, 15), (1, 25, 35), (2, 45, 45)]
  expect junctions_of([0, 5, 0], [ahead, behind]) == [1]
  expect junctions_of([0, 6, 0], [ahead, behind]) == []
}

test "a station is a junction if the way back leads somewhere new" {
  out: List<Call> = [(0, 10, 10), (1, 20, 20), (2, 30, 30)]
  back: List<Call> = [(2, 31, 31), (1, 32, 32), (3, 40, 40)]
  expect junctions_of([0, 20, 0, 0], [out, back]) == [2]
}

test "a stop on a shared track is a junction only if the change can't be made before it" {
  first: List<Call> = [(0, 10, 10), (1, 20, 20), (2, 30, 30), (3, 40, 40)]
  second: List<Call> = [(4, 13, 13), (1, 23, 23), (2, 33, 33), (5, 43, 43)]
  expect junctions_of([1, 3, 1, 1, 1, 1], [first, second]) == [1]
  expect junctions_of([1, 4, 1, 1, 1, 1], [first, second]) == [2]
}

test "a train that has followed all the way makes no junction, however late it comes within reach" {
  // The second leaves each stop too soon for a change, until it's held at the first one's last.
  last = each(3, 9, 200)
  first = List<Call>.filled_by(last + 1, i => (u32(i), Seconds(10 * i), Seconds(10 * i)))
  second = List<Call>.filled_by(last + 2, i => {
    (u32(i), Seconds(10 * i + 2), Seconds(10 * i + if i == last { 5 } else { 2 }))
  })

  transfers = List<Seconds>.filled(last + 2, 5)
  expect junctions_of(transfers, [first, second]) == []
  expect junctions_of(transfers, [first, copy second[1..]]) == [u32(last)]
}
