import ./model { random_queries, random_railway, random_world, spread_of }
import ./samples { Call, query, timetable_of }
import ./synthetic
import ./times { Seconds }

test "a batch's pieces cover every query once, in order" {
  count = each(0, 1, 15, 16, 33, 4096, 4097, 10_000)
  batch = Batch(timetable_of([0], []), List.filled(count, query(0, 0, 0)))
  var next = 0
  for piece in batch.pieces() {
    expect piece.first == next and piece.first < piece.end
    next = piece.end
  }

  expect next == count
}

fn all_answers(batch: Batch) -> List<Journey?> {
  var answers = List<Journey?>()
  for piece in batch.pieces() {
    batch.for_each_answer(piece, (_, answer) => answers.push(answer))
  }

  answers
}

fn expect_plain_answers(batch: Batch) {
  var planner = Planner(batch.timetable)
  expect all_answers(batch) == batch.queries.map(asked => planner.answer(asked))
}

test "a long batch gets the answers that its queries get one by one" (size: u8) {
  spread = spread_of(size)
  world = if size % 4 == 0 { random_world(spread) } else { random_railway(spread) }
  timetable = world.timetable()
  expect_plain_answers(Batch(timetable, random_queries(timetable, least_together, 12 * spread)))
}

test "a batch that takes several runs gets the answers that its queries get one by one" {
  timetable = synthetic.network(16, 1)
  batch = Batch(timetable, random_queries(timetable, 2 * queries_per_run + 1, 25 * 3600))
  expect batch.progress is :searched(_, _)
  expect_plain_answers(batch)
}

test "a batch on too many junctions gets the answers that its queries get one by one" {
  trips = List<List<Call>>.filled_by(1100, i => {
    [(u32(i), Seconds(i), Seconds(i)), (u32(i + 1), Seconds(i + 1), Seconds(i + 1))]
  })

  queries = List.filled_by(least_together, i => query(u32(i), Seconds(i % 9), u32(i + 3)))
  batch = Batch(timetable_of(List.filled(1101, 0), trips), queries)
  expect batch.progress is :scanned(_, _)
  expect_plain_answers(batch)
}

test "an answer isn't confirmed if the scan's differs, or if it breaks a rule" {
  timetable = timetable_of([0, 0], [[(0, 1, 1), (1, 5, 5)]])
  right = Journey { legs: [Leg { first: 0, last: 0 }], arrives: 5 }
  expect is_confirmed(timetable, query(0, 0, 1), 5, right)
  expect is_confirmed(timetable, query(0, 2, 1), unreached, none)
  expect not is_confirmed(timetable, query(0, 0, 1), each(4, 6, unreached), right)
  expect not is_confirmed(timetable, query(0, 0, 1), 5, none)
  expect not is_confirmed(timetable, query(0, 2, 1), 5, right)
}
