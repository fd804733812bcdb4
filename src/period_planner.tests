import ./period_model { outcome_of, random_case, worthwhile }
import ./samples { direct, extreme_timetable, timetable_of }
import ./times { max_seconds }

test "the period planner lists the model's journeys, whatever it was asked before" (size: u8) {
  (world, periods) = random_case(size)
  timetable = world.timetable()
  unused = PeriodPlanner(timetable)
  var planner = copy unused
  for period in periods {
    listed = planner.answer(period)
    expect listed.map(journey => outcome_of(timetable, journey)) == worthwhile(world, period)

    var fresh = copy unused
    expect fresh.answer(period) == listed
  }
}

test "a period's lists are inconsistent if they differ, or if a journey breaks a rule" {
  timetable = timetable_of([0, 0], [[(0, 1, 1), (1, 5, 5)], [(0, 2, 2), (1, 6, 6)]])
  period = Period { origin: 0, start: 0, end: 9, destination: 1 }
  (first, second) = (Timing { departs: 1, arrives: 5 }, Timing { departs: 2, arrives: 6 })
  expect are_consistent(timetable, period, [direct(0, 5), direct(1, 6)], [first, second])
  expect not are_consistent(timetable, period, [direct(0, 5), direct(1, 6)], [first])
  expect not are_consistent(timetable, period, [direct(0, 5)], [first, second])
  expect not are_consistent(timetable, period, [direct(0, 5)], [Timing { ..first, departs: 2 }])
  expect not are_consistent(timetable, period, [direct(0, 5)], [Timing { ..first, arrives: 6 }])
  expect not are_consistent(timetable, period, [direct(0, 6)], [Timing { ..first, arrives: 6 }])
}

test "a period may end at the latest time, with the longest transfers" {
  var planner = PeriodPlanner(extreme_timetable())
  all_day = Period { origin: 0, start: 0, end: max_seconds, destination: 2 }
  expect planner.answer(all_day).map(journey => journey.arrives) == [max_seconds]
  expect planner.answer(Period { ..all_day, destination: 3 }) == []
  expect planner.answer(Period { ..all_day, origin: 1, start: max_seconds })
    == [direct(1, max_seconds)]
}
