// Writes the answers to queries for a planner to read.
import printf
import ./journey { Journey, Query, is_answer }
import ./times { Seconds, duration_text, time_text }
import ./timetable { Timetable }

// Text is copied this many bytes at a time, so every buffer has that many to spare.
const stride = 32

// Pieces of text, end to end.
type Phrases { bytes: List<u8>, starts: List<Size>, longest: Size }

fn Phrases.new(count: Size, add: fn(Int, edit List<u8>)) -> Phrases {
  var bytes = List<u8>(), starts: List<Size> = [0], longest: Size = 0
  for i in 0..count {
    add(i, edit bytes)
    longest = max(longest, bytes.size - starts[i])
    starts.push(bytes.size)
  }

  bytes.grow_by(stride, 0)
  Phrases { bytes, starts, longest }
}

const printable = ascii_set_where(c => c is ' '..='~')

fn add_name(edit bytes: List<u8>, name: Str) {
  if name.skip(0, printable) == name.size {
    bytes.extend(name)
  } else {
    bytes.extend(printf.replace_control_chars(name))
  }
}

// The parts of the answers that depend only on the timetable.
pub type Report { stations: Phrases, trips: Phrases, minimums: Phrases }

pub fn Report.new(timetable: Timetable) -> Report {
  (stations, trips) = (timetable.stations[..], timetable.trip_names[..])
  Report {
    stations: Phrases(stations.size, (id, edit bytes) => add_name(edit bytes, stations[id].name)),
    trips: Phrases(trips.size, (id, edit bytes) => add_name(edit bytes, trips[id])),
    minimums: Phrases(stations.size, (id, edit bytes) => {
      bytes.extend(" to change (minimum {duration_text(stations[id].transfer)})\n")
    }),
  }
}

// A line has at most this many bytes besides its phrases.
const most_other_bytes = 80

// The text so far is the first `size` bytes.
pub type Page { bytes: List<u8> = [], size: Size = 0 }

pub fn Page.new(answer_count: Size) -> Page {
  var page = Page {}
  page.bytes.reserve_exact(answer_count * 512)
  page
}

pub fn Page.into_bytes(take self) -> List<u8> {
  var bytes = take @bytes
  bytes.truncate(@size)
  bytes
}

// A heading with the query and its arrival, and then a line for each leg and each change.
pub simd fn Report.write(
  self,
  edit page: Page,
  timetable: Timetable,
  query: Query,
  answer: Journey?,
) {
  proved require is_answer(timetable, query, answer)

  room = 2 * @stations.longest + @trips.longest + @minimums.longest + 2 * most_other_bytes + stride
  var at = page.size
  make_room(edit page.bytes, at + room)
  at = put_phrase(edit page.bytes, at, @stations, query.origin)
  at = put(edit page.bytes, at, " at ")
  at = put_time(edit page.bytes, at, query.start)
  at = put(edit page.bytes, at, " to ")
  at = put_phrase(edit page.bytes, at, @stations, query.destination)
  journey = answer else {
    page.size = put(edit page.bytes, at, ": unreachable by both methods\n")
    return
  }

  at = put(edit page.bytes, at, ": arrives ")
  at = put_time(edit page.bytes, at, journey.arrives)
  at = put(edit page.bytes, at, " by both methods\n")

  var arrived: Seconds = 0
  for i, leg in journey.legs {
    (boarding, alighting) = (timetable.connections[leg.first], timetable.connections[leg.last])
    make_room(edit page.bytes, at + room)
    edit out = page.bytes[..]
    if i > 0 {
      at = put(edit out, at, "        ")
      at = put_duration(edit out, at, Seconds(boarding.departs - arrived))
      at = put_phrase(edit out, at, @minimums, boarding.from)
    }

    at = put(edit out, at, "  ")
    at = put_time(edit out, at, boarding.departs)
    at = put(edit out, at, " ")
    at = put_phrase(edit out, at, @stations, boarding.from)
    at = put(edit out, at, " -> ")
    at = put_time(edit out, at, alighting.arrives)
    at = put(edit out, at, " ")
    at = put_phrase(edit out, at, @stations, alighting.to)
    at = put(edit out, at, " on ")
    at = put_phrase(edit out, at, @trips, boarding.trip)
    at = put(edit out, at, "\n")
    arrived = alighting.arrives
  }

  page.size = at
}

inline fn make_room(edit bytes: List<u8>, size: Size) {
  if bytes.size < size { bytes.grow_to(size + 4096, 0) }
}

// Each of these writes at `at`, and returns where its text ends. It may write beyond that.

inline fn put(edit out: [u8], at: Size, text: [u8]) -> Size {
  out[at..at + text.size].copy_from(text)
  at + text.size
}

inline fn put_phrase(edit out: [u8], at: Size, phrases: Phrases, id: Size) -> Size {
  (start, end) = (phrases.starts[id], phrases.starts[id + 1])
  if end - start > stride { return put(edit out, at, phrases.bytes[start..end]) }
  out[at..at + stride].copy_from(phrases.bytes[start..start + stride])
  at + end - start
}

const digit_pairs = List.filled_by(100, n => u64('0' + n / 10) | (u64('0' + n % 10) << 8))

inline fn put_time(edit out: [u8], at: Size, time: Seconds) -> Size {
  if time >= 100 * 3600 { return put(edit out, at, time_text(time)) }
  (minutes, seconds) = (time / 60, time % 60)
  colons = (u64(':') << 16) | (u64(':') << 40)
  digits =
    digit_pairs[minutes / 60] | (digit_pairs[minutes % 60] << 24) | (digit_pairs[seconds] << 48)
  out.store_le64(at, digits | colons)
  at + if seconds == 0 { 5 } else { 8 }
}

const usual_minutes = 180

const minute_phrases =
  Phrases(usual_minutes, (n, edit bytes) => bytes.extend(duration_text(Seconds(n * 60))))

const second_phrases = Phrases(60, (n, edit bytes) => bytes.extend(duration_text(Seconds(n))))

inline fn put_duration(edit out: [u8], at: Size, length: Seconds) -> Size {
  (minutes, seconds) = (length / 60, length % 60)
  if minutes >= usual_minutes { return put(edit out, at, duration_text(length)) }
  if seconds == 0 { return put_phrase(edit out, at, minute_phrases, minutes) }
  var end = at
  if minutes > 0 {
    end = put_phrase(edit out, end, minute_phrases, minutes)
    end = put(edit out, end, " ")
  }

  put_phrase(edit out, end, second_phrases, seconds)
}
