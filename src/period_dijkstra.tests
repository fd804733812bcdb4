import ./model { World, random_trunk, spread_of }
import ./period_model { deadline_after, random_case, random_periods, worthwhile }

fn expect_timings(world: World, periods: [Period]) {
  timetable = world.timetable()
  var dijkstra = PeriodDijkstra(timetable, StationGraph(timetable))
  for period in periods {
    // The deadline may be the best arrival after the period, or a worse one, or none.
    expected = worthwhile(world, period).map(outcome => outcome.timing())
    best = deadline_after(world, period)
    for deadline in [best, best.saturating_add(3), unreached] {
      expect dijkstra.timings(timetable, period, deadline) == expected
    }
  }
}

test "Dijkstra finds the model's departures and arrivals for a period" (size: u8) {
  (world, periods) = random_case(size)
  expect_timings(world, periods)
}

test "Dijkstra finds a period's times where varied stops give stations many edges" (size: u8) {
  spread = spread_of(size)
  world = random_trunk(spread)
  expect_timings(world, random_periods(world, spread))
}
