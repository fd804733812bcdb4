import ./samples { Call, timetable_of }
import ./times { Seconds }

// The names of each line's trips.
fn grouped(trips: [List<Call>]) -> List<Text> {
  timetable = timetable_of([0, 0, 0], trips)
  group_trips(timetable).map(line => {
    line.trips.map(trip => timetable.trip_names[timetable.connections[trip[0]].trip]).join(" ")
  })
}

test "trips with the same stops share a line, earliest first" {
  late: List<Call> = [(0, 20, 20), (1, 30, 30)]
  early: List<Call> = [(0, 10, 10), (1, 20, 20)]
  elsewhere: List<Call> = [(0, 15, 15), (2, 25, 25)]
  expect grouped([late, elsewhere, early, []]) == ["T2 T0", "T1"]
}

test "a trip that overtakes, on the way or at a platform, gets another line" {
  slow: List<Call> = [(0, 10, 10), (1, 20, 30), (2, 40, 40)]
  fast: List<Call> =
    each([(0, 11, 11), (1, 19, 30), (2, 40, 40)], [(0, 11, 11), (1, 21, 29), (2, 40, 40)])
  next_slow: List<Call> = [(0, 20, 20), (1, 30, 40), (2, 50, 50)]
  expect grouped([slow, fast, next_slow]) == ["T0 T2", "T1"]
}

test "trips that all overtake each other get a line each" {
  trips = List<List<Call>>.filled_by(100, i => { [(0, 0, Seconds(i)), (1, Seconds(300 - i), 300)] })
  expect grouped(trips).size == 100
}
