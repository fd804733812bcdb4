// Times of day and transfer times, as planners write them. Both are kept in whole seconds.

// The hours have at most five digits, so that a time plus a transfer time fits in 32 bits.
pub const max_seconds = 100_000 * 3600 - 1

// A length of time, or a time counted from the midnight that starts the timetable's day.
pub type Seconds = u32 where it <= max_seconds

type Minutes = Decimal(3)

pub const time_hint = "must be a time such as 08:05, 08:05:30 or 25:10"
pub const midnight_hint = "(after midnight, write 24:10)"
pub const minutes_hint = "must be a number of minutes such as 0, 4 or 1.5"

// The time that H:MM or H:MM:SS stands for. The hours go on past 23 for trains after midnight.
pub spec fn time_in(text: [u8]) -> Int? {
  (hours, some(rest)) = text.cut(':') else return none
  (minutes, seconds) = rest.cut(':')
  (try hours.parse_digits(10)) * 3600
    + (try sixtieths_in(minutes)) * 60
    + if seconds is some(digits) { try sixtieths_in(digits) } else { 0 }
}

spec fn sixtieths_in(text: [u8]) -> Int? {
  [tens, units] = text else return none
  if '0' <= tens <= '5' and '0' <= units <= '9' {
    10 * Int(tens - '0') + Int(units - '0')
  } else {
    none
  }
}

pub fn parse_time(text: Str) -> Seconds? {
  claim if time_in(text) is some(time) and time <= max_seconds {
    result == time
  } else {
    result is none
  }

  (hours_text, rest) = text.cut(':')
  (minutes_text, seconds_text) = (try rest).cut(':')
  hours = try Seconds.of(try hours_text.parse_digits(10))
  minutes = try parse_sixtieths(minutes_text)
  seconds = try parse_sixtieths(seconds_text else "00")
  Seconds.of(Int(hours) * 3600 + minutes * 60 + seconds)
}

fn parse_sixtieths(text: Str) -> Int? {
  claim result == sixtieths_in(text)

  number = try text.parse_digits(10)
  if text.size == 2 and number < 60 { number } else { none }
}

// Reads a transfer time. Part of a second is rounded up, so that no change is ever too short.
pub fn parse_minutes(text: Str) -> Seconds? {
  claim if result is some(seconds) {
    Minutes.read(text) is some(minutes) and 0 <= 1000 * seconds - 60 * minutes.units < 1000
  }

  minutes = try Minutes.read(text)
  if minutes.units < 0 { return none }
  Seconds.of((try minutes.units.checked_mul(60)).ceil_div(1000))
}

// Writes HH:MM, or HH:MM:SS if there are odd seconds.
pub fn time_text(time: Seconds) -> Text {
  claim time_in(result) == time

  whole_minutes = "{Int(time / 3600).zero_pad(2)}:{Int(time / 60 % 60).zero_pad(2)}"
  if time % 60 == 0 { whole_minutes } else { "{whole_minutes}:{Int(time % 60).zero_pad(2)}" }
}

// A length of time, such as "1 h 5 min" or "30 s". It leaves out the parts that are zero.
pub spec fn duration_bytes(length: Int) -> [u8] {
  if length == 0 { return "0 min".bytes }
  and_part(and_part(and_part([], length / 3600, " h"), length / 60 % 60, " min"), length % 60, " s")
}

spec fn and_part(text: [u8], count: Int, unit: [u8]) -> [u8] {
  if count == 0 { return text }
  if text.size == 0 {
    signed_decimal(count) + unit
  } else {
    text + [' '] + signed_decimal(count) + unit
  }
}

pub fn duration_text(length: Seconds) -> Text {
  claim result.bytes == duration_bytes(length)

  var parts = List<Text>()
  if length >= 3600 { parts.push("{length / 3600} h") }
  if length / 60 % 60 > 0 or length == 0 { parts.push("{length / 60 % 60} min") }
  if length % 60 > 0 { parts.push("{length % 60} s") }
  parts.join(" ")
}
