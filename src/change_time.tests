test "a change time reads back as it was written" (asked: ChangeTime) {
  expect ChangeTime.read("{asked}") == asked
}
