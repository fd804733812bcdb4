import sim
import ./journey { Leg }
import ./model { random_world }
import ./samples { query, timetable_of }
import ./times { Seconds }

test "the planner gives the model's arrivals" (size: u8) {
  spread = 1 + Int(size) % 12
  world = random_world(spread)
  var planner = Planner(world.timetable())
  world.expect_earliest(Seconds(Sim.below(4 * spread)), asked => planner.answer(asked))
}

fn direct(connection: u32, arrives: Seconds) -> Journey? {
  Journey { legs: [Leg { first: connection, last: connection }], arrives }
}

test "answers are inconsistent if they differ, or if either breaks a rule" {
  timetable = timetable_of([0, 0], [[(0, 1, 1), (1, 5, 5)], [(0, 2, 2), (1, 6, 6)]])
  (asked, right) = (query(0, 0, 1), direct(0, 5))
  expect are_consistent(timetable, asked, right, right)

  wrong = each(direct(1, 6), direct(1, 5), none)
  expect not are_consistent(timetable, asked, right, wrong)
  expect not are_consistent(timetable, asked, wrong, right)
}

test "the latest time and the longest transfer don't overflow" {
  last: Seconds = 359_999_999
  trips: List<List<samples.Call>> = [
    [(0, 0, 0), (1, 0, 0)],
    [(1, last, last), (2, last, last)],
    [(2, last, last), (3, last, last)],
  ]
  var planner = Planner(timetable_of([last, last, last, last], trips))
  expect planner.answer(query(0, 0, 2))?.arrives == last
  expect planner.answer(query(0, 0, 3)) is none
  expect planner.answer(query(3, last, 3)) == Journey { legs: [], arrives: last }
}
