import sim
import ./model { World, random_trunk, random_world }
import ./period_model { random_case, random_periods, worthwhile }
import ./samples { Call, query, timetable_of }
import ./times { Seconds }

fn search(transfers: [Seconds], trips: [List<Call>], asked: Query) -> Journey? {
  timetable = timetable_of(transfers, trips)
  var dijkstra = Dijkstra(timetable, StationGraph(timetable))
  dijkstra.journey(timetable, asked)
}

test "the search finds the model's arrivals" (size: u8) {
  spread = 1 + Int(size) % 6
  world = random_world(spread)
  timetable = world.timetable()
  var dijkstra = Dijkstra(timetable, StationGraph(timetable))
  world.expect_earliest(Seconds(Sim.below(4 * spread)), asked => dijkstra.journey(timetable, asked))
}

test "a through train wins, though another reaches the junction first" {
  first_in: List<Call> = [(0, 10, 10), (1, 18, 18)]
  through: List<Call> = [(0, 11, 11), (1, 20, 20), (2, 30, 30)]
  expect search([0, 5, 0], [first_in, through], query(0, 10, 2))
    == Journey { legs: [Leg { first: 1, last: 2 }], arrives: 30 }
}

test "it waits for a later train that overtakes" {
  slow: List<Call> = [(0, 10, 10), (1, 50, 50)]
  fast: List<Call> = [(0, 20, 20), (1, 30, 30)]
  expect search([0, 0], [slow, fast], query(0, 0, 1))?.arrives == 30
}

test "it doesn't set off the wrong way to meet a train that calls at the origin" {
  wrong_way: List<Call> = [(1, 10, 10), (0, 15, 15)]
  right_way: List<Call> = [(0, 20, 20), (1, 25, 25), (2, 30, 30)]
  expect search([0, 0, 0], [wrong_way, right_way], query(1, 0, 2))
    == Journey { legs: [Leg { first: 2, last: 2 }], arrives: 30 }
}

fn expect_timings(world: World, periods: [Period]) {
  timetable = world.timetable()
  graph = StationGraph(timetable)
  departures = Departures(timetable, graph)
  var dijkstra = Dijkstra(timetable, graph)
  for period in periods {
    // The arrival to beat may be the best after the period, or a worse one, or none.
    expected = worthwhile(world, period).map(outcome => outcome.timing())
    after = Seconds.of(period.end + 1).map(start => world.earliest_arrivals(period.origin, start))
    best = if after is some(arrivals) { arrivals[period.destination] } else { none }
    for to_beat in [best, best.map(time => Seconds(time + 3)), none] {
      expect dijkstra.timings(timetable, departures, period, to_beat) == expected
    }
  }
}

test "over a period, it finds the model's departures and arrivals" (size: u8) {
  (world, periods) = random_case(size)
  expect_timings(world, periods)
}

test "it finds them where trains vary their stops, so that stations have many edges" (size: u8) {
  spread = 1 + Int(size) % 6
  world = random_trunk(spread)
  expect_timings(world, random_periods(world, spread))
}
