import sim
import ./model { random_queries, random_world, spread_of }
import ./samples { Call, extreme_timetable, query, timetable_of }
import ./scan { Scan }
import ./synthetic
import ./times { Seconds, max_seconds }

fn scan_all(timetable: Timetable, queries: [Query]) -> List<u32>? {
  Scanned { arrivals, sequence } = try scan(timetable, queries)
  if sequence.sorted() != List.filled_by(queries.size, at => u32(at)) {
    panic("every query should be in the sequence once")
  }

  arrivals
}

test "the wide scan finds the model's arrivals" (size: u8) {
  spread = spread_of(size, most: 12)
  world = random_world(spread).without_instant_changes()
  timetable = world.timetable()
  queries = random_queries(timetable, Sim.below(40), 8 * spread)
  expected = queries.map(asked => {
    u32(world.earliest_arrivals(asked.origin, asked.start)[asked.destination] else unreached)
  })

  expect scan_all(timetable, queries) == expected
}

test "the wide scan finds the plain scan's arrivals when the searches take several passes" {
  timetable = synthetic.network(25, 1)
  queries = random_queries(timetable, 2500, 25 * 3600)
  expect Searches(timetable, queries).pass_starts().size > 2

  var plain = Scan(timetable)
  expected = queries.map(asked => u32(plain.journey(timetable, asked)?.arrives else unreached))
  expect scan_all(timetable, queries) == expected
}

test "a later stop doesn't put a rider on a train's earlier connection" {
  // The train has left station 1 before its arrival there counts, because of the transfer time.
  timetable = timetable_of([0, 9, 0], [[(0, 1, 1), (1, 2, 3), (2, 4, 4)]])
  queries = [query(1, 0, 2), query(0, 0, 1), query(0, 2, 1), query(1, 0, 0), query(1, 7, 1)]
  expect scan_all(timetable, queries) == [4, 2, unreached, unreached, 7]
}

test "the latest time and the longest transfer don't overflow the wide scan" {
  expect scan_all(extreme_timetable(), [query(0, 0, 2), query(0, 0, 3)]) == [max_seconds, unreached]
}

test "the wide scan leaves instant changes to the plain scan" {
  expect scan_all(timetable_of([0, 0], [[(0, 5, 5), (1, 5, 5)]]), [query(0, 0, 1)]) is none
}

test "the wide scan takes a timetable that needs more rows than 16 bits can number" {
  station_count = each(65_534, 65_535, 65_536)
  timetable = timetable_of(List.filled(station_count, 0), [[(0, 5, 5), (1, 6, 6)]])
  expect scan_all(timetable, [query(0, 0, 1)]) == [6]
}

test "a pass is full at 512 searches, and queries that share the last one stay in it" {
  (count, pass_count) = each((511, 1), (512, 1), (513, 2), (1024, 2), (1025, 3))
  trips = List<List<Call>>.filled_by(count, i => {
    [(0, 0, Seconds(2 * i + 1)), (1, Seconds(2 * i + 5), Seconds(2 * i + 5))]
  })

  timetable = timetable_of([0, 0], trips)
  queries = List.filled_by(2 * count + 1, i => query(0, Seconds(i), 1))
  expect Searches(timetable, queries).pass_starts().size == pass_count + 1
  expect scan_all(timetable, queries)
    == List.filled_by(2 * count, i => u32(i / 2 * 2 + 5)) + [unreached]
}
