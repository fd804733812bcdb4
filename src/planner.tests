import sim
import ./model { random_world, spread_of }
import ./samples { direct, extreme_timetable, query, timetable_of }
import ./times { Seconds, max_seconds }

test "the planner gives the model's arrivals" (size: u8) {
  spread = spread_of(size, most: 12)
  world = random_world(spread)
  var planner = Planner(world.timetable())
  world.expect_earliest(Seconds(Sim.below(4 * spread)), asked => planner.answer(asked))
}

test "answers are inconsistent if they differ, or if either breaks a rule" {
  timetable = timetable_of([0, 0], [[(0, 1, 1), (1, 5, 5)], [(0, 2, 2), (1, 6, 6)]])
  (asked, right) = (query(0, 0, 1), direct(0, 5))
  expect are_consistent(timetable, asked, right, right)

  wrong: Journey? = each(direct(1, 6), direct(1, 5), none)
  expect not are_consistent(timetable, asked, right, wrong)
  expect not are_consistent(timetable, asked, wrong, right)
}

test "the latest time and the longest transfer don't overflow the plain methods" {
  var planner = Planner(extreme_timetable())
  expect planner.answer(query(0, 0, 2))?.arrives == max_seconds
  expect planner.answer(query(0, 0, 3)) is none
  expect planner.answer(query(3, max_seconds, 3)) == Journey { legs: [], arrives: max_seconds }
}
