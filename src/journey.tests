import ./samples { query, timetable_of }

// Connections 0 and 1 are a through train, and 2 and 3 leave station 1 after 4 and 5 seconds.
fn junction() -> Timetable {
  timetable_of(
    [9, 5, 9, 9],
    [
      [(0, 10, 10), (1, 20, 20), (2, 40, 40)],
      [(1, 24, 24), (3, 30, 30)],
      [(1, 25, 25), (3, 31, 31)],
    ],
  )
}

fn accepts(asked: Query, legs: [(ConnectionId, ConnectionId)], arrives: Seconds) -> Bool {
  journey = Journey { legs: legs.map(((first, last)) => Leg { first, last }), arrives }
  follows_rules(junction(), asked, journey)
}

test "a change needs the whole transfer time" {
  expect accepts(query(0, 10, 3), [(0, 0), (3, 3)], 31)
  expect not accepts(query(0, 10, 3), [(0, 0), (2, 2)], 30)
}

test "staying aboard needs no transfer time" { expect accepts(query(0, 10, 2), [(0, 1)], 40) }

test "a leg is a ride forward on one trip" {
  expect not accepts(query(0, 10, 3), [(0, 2)], 30)
  expect not accepts(query(1, 10, 1), [(1, 0)], 20)
  expect not accepts(query(0, 10, 3), [(0, 4)], 30)
}

test "a leg starts where the last one ended" {
  expect not accepts(query(0, 10, 3), [(0, 1), (3, 3)], 31)
}

test "a journey answers the query that was asked" {
  expect not accepts(each(query(1, 10, 2), query(0, 11, 2), query(0, 10, 1)), [(0, 1)], 40)
  expect not accepts(query(0, 10, 2), [(0, 1)], 39)
}

test "only a rider who is already there needs no legs" {
  expect accepts(query(2, 7, 2), [], 7)
  expect not accepts(query(2, 7, 3), [], 7)
}
