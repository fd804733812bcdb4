import ./samples { query, timetable_of }

test "the pieces cover every query once, in order" {
  count = each(0, 1, 15, 16, 33, 4096, 4097, 10_000)
  batch = Batch(timetable_of([0], []), List.filled(count, query(0, 0, 0)))
  var next = 0
  for piece in batch.pieces() {
    expect piece.first == next and piece.first < piece.end
    next = piece.end
  }

  expect next == count
}
