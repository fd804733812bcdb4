import ./samples { Call, timetable_of }
import ./times { Seconds }

fn reduce(timetable: Timetable, budget: Int = 1 << 40) -> JunctionGraph? {
  JunctionGraph.of(timetable, StationGraph(timetable), budget)
}

// Each train in reaches station 1 at a time of its own, and two trains go on from there.
fn feeder(train_count: Size) -> Timetable {
  var trips = List<List<Call>>.filled_by(train_count, i => {
    [(0, Seconds(i), Seconds(i)), (1, Seconds(i + 10), Seconds(i + 10))]
  })

  trips.push([(1, 12, 12), (2, 20, 20)])
  trips.push([(1, 70_000, 70_000), (2, 70_009, 70_009)])
  timetable_of([0, 1, 3], trips)
}

test "a junction's events share a row until a train leaves" {
  reduced = try reduce(feeder(4))
  expect reduced.stations == [1]
  rows = reduced.event_rows[1..]
  expect rows.size == 4 and rows[0] == rows[1] and rows[1] != rows[2] and rows[2] == rows[3]
}

test "a junction's bound is the least time to be ready at a station" {
  reduced = try reduce(feeder(1))
  expect reduced.bounds_to(2)[0] == 8 + 3 and reduced.bounds_to(0)[0] == longest_bound
}

test "the junction graph isn't built if that would cost more than it saves" {
  expect reduce(feeder(50), budget: 10) is none
}

test "the junction graph isn't built if there are more events than ids" {
  set_time_limit(120s)
  (train_count, fits) = each((65_534, true), (65_535, false))
  expect (reduce(feeder(train_count)) is not none) == fits
}
