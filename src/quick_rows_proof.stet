// Why whole words can stand for the bytes of a time or a name.
part of quick_rows

spec fn is_pair(word: u64, at: Int, most: u8) -> Bool {
  0 <= at < 7 and '0' <= byte_of(word, at) <= most and '0' <= byte_of(word, at + 1) <= '9'
}

spec fn pair_at(word: u64, at: Int) -> Int {
  require 0 <= at < 7

  10 * (Int(byte_of(word, at)) - '0') + Int(byte_of(word, at + 1)) - '0'
}

// The word's first `size` bytes are HH:MM or HH:MM:SS.
spec fn is_usual_time(word: u64, size: Int) -> Bool {
  is_pair(word, 0, '9')
    and byte_of(word, 2) == ':'
    and is_pair(word, 3, '5')
    and (size == 5 or (size == 8 and byte_of(word, 5) == ':' and is_pair(word, 6, '5')))
}

spec fn usual_time(word: u64, size: Int) -> Int {
  pair_at(word, 0) * 3600 + pair_at(word, 3) * 60 + if size == 8 { pair_at(word, 6) } else { 0 }
}

proof fn usual_times_are_read(text: [u8], word: u64) {
  require is_usual_time(word, text.size), every at, byte in text { byte == byte_of(word, at) }
  claim times.time_in(text) == usual_time(word, text.size)
}

spec fn Key.byte(self, at: Int) -> u8 {
  require 0 <= at < short_name

  byte_of(@words[at / 8], at % 8)
}

spec fn Key.is_for(self, name: [u8]) -> Bool {
  @size == name.size and every at in 0..min(name.size, short_name) { @byte(at) == name[at] }
}
