// Why the quick ways to write a time and a length give what times.stet would.
part of report

spec fn two_digits(n: Int) -> [u8] {
  require 0 <= n < 100

  [u8('0' + n / 10), u8('0' + n % 10)]
}

proof fn pairs_are_digits(n: Int) {
  require 0 <= n < 100
  claim zero_padded(n, 2) == two_digits(n)
  claim digit_pairs[n] == two_digits(n)[0] + 256 * two_digits(n)[1]
}

spec fn clock_face(hours: Int, minutes: Int, seconds: Int) -> [u8] {
  require 0 <= hours < 100, 0 <= minutes < 60, 0 <= seconds < 60

  two_digits(hours) + [':'] + two_digits(minutes) + [':'] + two_digits(seconds)
}

proof fn times_are_on_the_face(time: Seconds) {
  require time < 100 * 3600
  claim time_bytes(time)
    == clock_face(time / 3600, time / 60 % 60, time % 60)[..if time % 60 == 0 { 5 } else { 8 }]

  pairs_are_digits(time / 3600)
  pairs_are_digits(time / 60 % 60)
  pairs_are_digits(time % 60)
}

proof fn lengths_have_two_parts(length: Int) {
  require length >= 60, length % 60 > 0
  claim duration_bytes(length)
    == duration_bytes(length / 60 * 60) + " ".bytes + duration_bytes(length % 60)
}
