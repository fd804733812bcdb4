import sim
import ./model { random_world, spread_of }
import ./samples { Call, query, timetable_of }
import ./times { Seconds }

fn search(transfers: [Seconds], trips: [List<Call>], asked: Query) -> Journey? {
  timetable = timetable_of(transfers, trips)
  var dijkstra = Dijkstra(timetable, StationGraph(timetable))
  dijkstra.journey(timetable, asked)
}

test "Dijkstra finds the model's arrivals" (size: u8) {
  spread = spread_of(size)
  world = random_world(spread)
  timetable = world.timetable()
  var dijkstra = Dijkstra(timetable, StationGraph(timetable))
  world.expect_earliest(Seconds(Sim.below(4 * spread)), asked => dijkstra.journey(timetable, asked))
}

test "a through train wins, though another reaches the junction first" {
  first_in: List<Call> = [(0, 10, 10), (1, 18, 18)]
  through: List<Call> = [(0, 11, 11), (1, 20, 20), (2, 30, 30)]
  expect search([0, 5, 0], [first_in, through], query(0, 10, 2))
    == Journey { legs: [Leg { first: 1, last: 2 }], arrives: 30 }
}

test "Dijkstra waits for a later train that overtakes" {
  slow: List<Call> = [(0, 10, 10), (1, 50, 50)]
  fast: List<Call> = [(0, 20, 20), (1, 30, 30)]
  expect search([0, 0], [slow, fast], query(0, 0, 1))?.arrives == 30
}

test "Dijkstra doesn't set off the wrong way to meet a train that calls at the origin" {
  wrong_way: List<Call> = [(1, 10, 10), (0, 15, 15)]
  right_way: List<Call> = [(0, 20, 20), (1, 25, 25), (2, 30, 30)]
  expect search([0, 0, 0], [wrong_way, right_way], query(1, 0, 2))
    == Journey { legs: [Leg { first: 2, last: 2 }], arrives: 30 }
}
