test "times are read to the second, and may pass midnight" {
  expect parse_time("0:00") == 0
  expect parse_time("08:05") == 29_100
  expect parse_time("8:05:30") == 29_130
  expect parse_time("25:10") == 90_600
  expect parse_time("99999:59:59") == 359_999_999
}

test "text that's malformed or past the latest time isn't read as a time" {
  expect parse_time(each("", "8", "8:", ":05", "8:5", "8:005", "8:60", "8:05:", "8:05:60")) is none
  expect parse_time(each("-1:00", "8:05:00:00", "8:05pm", "100000:00")) is none
  expect parse_time("9223372036854775807:00") is none
}

test "a time reads back as it was written" (time: Seconds) {
  expect parse_time(time_text(time)) == time
}

test "transfer times are in minutes, rounded up to a second" {
  expect parse_minutes("0") == 0
  expect parse_minutes("4") == 240
  expect parse_minutes("1.5") == 90
  expect parse_minutes("0.001") == 1
  expect parse_minutes(each("", "-1", "-0.001", "4 min", "6000000", "9223372036854775")) is none
}

test "times and lengths leave out the parts that are zero" {
  expect time_text(29_100) == "08:05" and time_text(29_101) == "08:05:01"
  expect duration_text(0) == "0 min" and duration_text(30) == "30 s"
  expect duration_text(3600) == "1 h" and duration_text(3930) == "1 h 5 min 30 s"
}
