import sim
import ./dijkstra { Dijkstra }
import ./journey { Journey }
import ./model { random_queries, random_railway, random_world, spread_of }
import ./samples { extreme_timetable, query }
import ./synthetic
import ./times { max_seconds }

fn plain_answers(timetable: Timetable, queries: [Query]) -> List<Journey?> {
  var dijkstra = Dijkstra(timetable, StationGraph(timetable))
  queries.map(asked => dijkstra.journey(timetable, asked))
}

fn search(timetable: Timetable, queries: [Query], deadlines: [u32]) -> List<List<Leg>> {
  graph = StationGraph(timetable)
  junctions = JunctionGraph.of(timetable, graph, Int.max_value()) else panic("it's a small network")
  found = journeys(timetable, graph, junctions, queries, deadlines)
  List.filled_by(queries.size, i => copy found.legs_of(i))
}

// Tries the deadline that the scan would give, and later ones.
fn expect_plain_legs(timetable: Timetable, queries: [Query]) {
  answers = plain_answers(timetable, queries)
  expected = answers.map(answer => copy (answer?.legs else []))
  for slack in [0, 7, unreached] {
    deadlines = answers.map(answer => u32(answer?.arrives else unreached).saturating_add(slack))
    expect search(timetable, queries, deadlines) == expected
  }
}

test "the junction search finds Dijkstra's very legs, among loops, ties and overtaking" (size: u8) {
  spread = spread_of(size)
  timetable = random_world(spread).without_instant_changes().timetable()
  expect_plain_legs(timetable, random_queries(timetable, 40, 6 * spread))
}

test "the junction search finds Dijkstra's legs where most stations aren't junctions" (size: u8) {
  // The largest spread makes journeys too long for the bounds.
  spread = [1, 2, 3, 5, 600, 40_000][Int(size) % 6]
  timetable = random_railway(spread).timetable()
  expect_plain_legs(timetable, random_queries(timetable, 40, 12 * spread))
}

test "the junction search finds Dijkstra's legs among more junctions than a vector holds" {
  timetable = synthetic.network(144, 1)
  junctions = try JunctionGraph.of(timetable, StationGraph(timetable), Int.max_value())
  expect junctions.stations.size > lanes
  expect_plain_legs(timetable, random_queries(timetable, 60, 25 * 3600))
}

test "the junction search never meets a deadline that's too early" (size: u8) {
  spread = spread_of(size)
  timetable = random_railway(spread).timetable()
  queries = random_queries(timetable, 40, 12 * spread)
  answers = plain_answers(timetable, queries)
  deadlines = queries.map(_ => u32(Sim.below(20 * spread)))
  for i, legs in search(timetable, queries, deadlines) {
    leg = legs.last() else continue
    expect answers[i]?.arrives is some(time) and time <= timetable.connections[leg.last].arrives
  }
}

test "the latest time and the longest transfer don't overflow the junction search" {
  expect_plain_legs(extreme_timetable(), [query(0, 0, 2), query(0, 0, 3), query(3, max_seconds, 3)])
}
