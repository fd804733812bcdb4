import sim
import ./model { random_world, spread_of }
import ./samples { Call, query, timetable_of }

fn arrival(timetable: Timetable, asked: Query) -> Seconds? {
  var scan = Scan(timetable)
  scan.journey(timetable, asked)?.arrives
}

test "the scan finds the model's arrivals" (size: u8) {
  spread = spread_of(size)
  world = random_world(spread)
  timetable = world.timetable()
  var scan = Scan(timetable)
  world.expect_earliest(Seconds(Sim.below(4 * spread)), asked => scan.journey(timetable, asked))
}

test "instant connections feed each other, whatever their order" {
  trips: List<List<Call>> = [[(2, 5, 5), (3, 5, 5)], [(1, 5, 5), (2, 5, 5)], [(0, 5, 5), (1, 5, 5)]]
  expect arrival(timetable_of([0, 0, 0, 0], trips), query(0, 5, 3)) == 5
  expect arrival(timetable_of([0, 0, 1, 0], trips), query(0, 5, 3)) is none
}

test "an instant trip isn't ridden backward" {
  timetable = timetable_of([0, 0, 0, 0], [[(0, 5, 5), (1, 5, 5), (2, 5, 5), (3, 5, 5)]])
  expect arrival(timetable, query(2, 5, 3)) == 5
  expect arrival(timetable, query(2, 5, 1)) is none
}
