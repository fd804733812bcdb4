// Writes the answers to queries for a planner to read.
part report_proof, report_text

import printf
import ./journey { Journey, Leg, Query, is_answer }
import ./times { Seconds, duration_bytes, duration_text, time_text }
import ./timetable { Timetable }

// Text is copied this many bytes at a time, so every buffer has that many to spare.
const stride = 32

// Pieces of text, end to end.
type Phrases { bytes: List<u8> = [], starts: List<Size> = [0], longest: Size = 0 }

spec fn Phrases.phrase(self, id: Int) -> [u8] {
  (some(start), some(end)) = (@starts.get(id), @starts.get(id + 1)) else return []
  if start <= end <= @bytes.size { @bytes[start..end] } else { [] }
}

fn Phrases.new(texts: [Text]) -> Phrases {
  claim every id, text in texts { result.phrase(id) == text.bytes }

  var phrases = Phrases {}
  for i, text in texts {
    invariant phrases.starts.size == i + 1 and phrases.starts[i] == phrases.bytes.size
    invariant every start in phrases.starts { start <= phrases.bytes.size }
    invariant every id in 0..i { phrases.phrase(id) == texts[id].bytes }

    phrases.bytes.extend(text)
    phrases.longest = max(phrases.longest, text.size)
    phrases.starts.push(phrases.bytes.size)
  }

  phrases.bytes.grow_by(stride, 0)
  phrases
}

const printable = ascii_set_where(c => c is ' '..='~')

pub fn safe_name(name: Str) -> Text {
  claim if printf.replace_control_chars(name) returns replaced { result == replaced }

  if name.skip(0, printable) == name.size { name } else { printf.replace_control_chars(name) }
}

// The parts of the answers that depend only on the timetable.
pub type Report { stations: Phrases, trips: Phrases, minimums: Phrases }

pub spec fn Report.is_for(self, timetable: Timetable) -> Bool {
  (every id in 0..timetable.stations.size { @stations.phrase(id) == station_text(timetable, id) })
    and (every id in 0..timetable.trip_names.size { @trips.phrase(id) == trip_text(timetable, id) })
    and every id in 0..timetable.stations.size {
      @minimums.phrase(id) == minimum_text(timetable, id)
    }
}

pub fn Report.new(timetable: Timetable) -> Report {
  claim result.is_for(timetable)

  Report {
    stations: Phrases(timetable.stations.map(station => safe_name(station.name))),
    trips: Phrases(timetable.trip_names.map(name => safe_name(name))),
    minimums: Phrases(
      timetable.stations.map(station => " to change (minimum {duration_text(station.transfer)})\n")
    ),
  }
}

// A line has at most this many bytes besides its phrases.
const most_other_bytes = 80

// The text so far is the first `size` bytes.
pub type Page {
  bytes: List<u8> = [],
  size: Size = 0,
  pub readonly entries: ProofOnly<List<Entry>> = proof_only([]),
}
  claim @size <= @bytes.size

pub spec fn Page.text(self) -> [u8] { @bytes[..@size] }

pub fn Page.new(answer_count: Size) -> Page {
  claim result.text() == [] and result.entries == []

  var page = Page {}
  page.bytes.reserve_exact(answer_count * 512)
  page
}

pub fn Page.into_bytes(take self) -> List<u8> {
  claim result == @text()

  var bytes = take @bytes
  bytes.truncate(@size)
  bytes
}

// A heading with the query and its arrival, and then a line for each leg and each change.
pub simd fn Report.write(
  self,
  edit page: Page,
  timetable: Timetable,
  query: Query,
  answer: Journey?,
) {
  proved require @is_for(timetable), is_answer(timetable, query, answer)
  require query.fits(timetable)
  claim page.text() == (old page).text() + answer_text(timetable, query, answer)
  claim page.entries == old page.entries + [Entry { query, answer }]

  page.entries = proof_only(page.entries + [Entry { query, answer }])
  room = @room()
  make_room(edit page.bytes, page.size + room)
  var at = @put_query(edit page.bytes, page.size, timetable, query)
  journey = answer else {
    page.size = put(edit page.bytes, at, ": unreachable by both methods\n")
    return
  }

  at = put(edit page.bytes, at, ": arrives ")
  at = put_time(edit page.bytes, at, journey.arrives)
  at = put(edit page.bytes, at, " by both methods\n")
  page.size = @put_legs(edit page.bytes, at, room, timetable, journey.legs)
}

// Adds just the lines for the legs and the changes.
pub fn Report.add_legs(self, edit text: List<u8>, timetable: Timetable, legs: [Leg]) {
  proved require @is_for(timetable)
  claim text == old text + legs_text(timetable, legs)

  end = @put_legs(edit text, text.size, @room(), timetable, legs)
  text.truncate(end)
}

// Enough bytes for a heading, or for a change and a leg.
inline fn Report.room(self) -> Size {
  2 * @stations.longest + @trips.longest + @minimums.longest + 2 * most_other_bytes + stride
}

// Writes at `start`, and makes room as it goes. Returns where its text ends.
inline fn Report.put_legs(
  self,
  edit bytes: List<u8>,
  start: Size,
  room: Size,
  timetable: Timetable,
  legs: [Leg],
) -> Size {
  proved require @is_for(timetable), start <= bytes.size
  claim result <= bytes.size
    and bytes[..result] == (old bytes)[..start] + legs_text(timetable, legs)

  spec heading = bytes[..start]
  var at = start
  for i, leg in legs {
    invariant bytes[..at] == heading + legs_text(timetable, legs[..i])

    make_room(edit bytes, at + room)
    if i > 0 {
      at = @put_change(edit bytes, at, timetable, legs[i - 1], leg)
    }

    at = @put_leg(edit bytes, at, timetable, leg)
  }

  at
}

inline fn make_room(edit bytes: List<u8>, size: Size) {
  claim (old bytes).is_prefix_of(bytes)

  if bytes.size < size { bytes.grow_to(size + 4096, 0) }
}

// Each of these writes at `at`, and returns where its text ends. It may write beyond that.

spec fn has_added(before: [u8], at: Int, after: [u8], end: Int, text: [u8]) -> Bool {
  0 <= at <= end <= after.size == before.size and after[..end] == before[..at] + text
}

inline fn Report.put_query(
  self,
  edit out: [u8],
  at: Size,
  timetable: Timetable,
  query: Query,
) -> Size {
  proved require @is_for(timetable), query.fits(timetable)
  claim has_added(old out, at, out, result, query_text(timetable, query))

  var end = put_phrase(edit out, at, @stations, query.origin)
  end = put(edit out, end, " at ")
  end = put_time(edit out, end, query.start)
  end = put(edit out, end, " to ")
  put_phrase(edit out, end, @stations, query.destination)
}

inline fn Report.put_change(
  self,
  edit out: [u8],
  at: Size,
  timetable: Timetable,
  leg: Leg,
  next: Leg,
) -> Size {
  proved require @is_for(timetable)
  claim has_added(old out, at, out, result, change_line(timetable, leg, next))

  (alighting, boarding) = (timetable.connections[leg.last], timetable.connections[next.first])
  var end = put(edit out, at, "        ")
  end = put_duration(edit out, end, Seconds(boarding.departs - alighting.arrives))
  put_phrase(edit out, end, @minimums, alighting.to)
}

inline fn Report.put_leg(self, edit out: [u8], at: Size, timetable: Timetable, leg: Leg) -> Size {
  proved require @is_for(timetable)
  claim has_added(old out, at, out, result, leg_line(timetable, leg))

  (boarding, alighting) = (timetable.connections[leg.first], timetable.connections[leg.last])
  var end = put(edit out, at, "  ")
  end = put_time(edit out, end, boarding.departs)
  end = put(edit out, end, " ")
  end = put_phrase(edit out, end, @stations, boarding.from)
  end = put(edit out, end, " -> ")
  end = put_time(edit out, end, alighting.arrives)
  end = put(edit out, end, " ")
  end = put_phrase(edit out, end, @stations, alighting.to)
  end = put(edit out, end, " on ")
  end = put_phrase(edit out, end, @trips, boarding.trip)
  put(edit out, end, "\n")
}

inline fn put(edit out: [u8], at: Size, text: [u8]) -> Size {
  claim has_added(old out, at, out, result, text)

  out[at..at + text.size].copy_from(text)
  at + text.size
}

inline fn put_phrase(edit out: [u8], at: Size, phrases: Phrases, id: Size) -> Size {
  claim has_added(old out, at, out, result, phrases.phrase(id))

  start = phrases.starts[id]
  size = Size(phrases.starts[id + 1] - start)
  if size > stride { return put(edit out, at, phrases.bytes[start..start + size]) }
  out[at..at + stride].copy_from(phrases.bytes[start..start + stride])
  at + size
}

const digit_pairs = List.filled_by(100, n => u64('0' + n / 10) | (u64('0' + n % 10) << 8))

inline fn put_time(edit out: [u8], at: Size, time: Seconds) -> Size {
  claim has_added(old out, at, out, result, time_bytes(time))

  if time >= 100 * 3600 { return put(edit out, at, time_text(time)) }
  (minutes, seconds) = (time / 60, time % 60)
  put_face(edit out, at, minutes / 60, minutes % 60, seconds)
  proof times_are_on_the_face(time)
  at + if seconds == 0 { 5 } else { 8 }
}

inline fn put_face(edit out: [u8], at: Size, hours: Size, minutes: Size, seconds: Size) {
  proved require hours < 100, minutes < 60, seconds < 60
  claim has_added(old out, at, out, at + 8, clock_face(hours, minutes, seconds))

  colons = (u64(':') << 16) | (u64(':') << 40)
  digits = digit_pairs[hours] | (digit_pairs[minutes] << 24) | (digit_pairs[seconds] << 48)
  out.store_le64(at, digits | colons)
  proof {
    pairs_are_digits(hours)
    pairs_are_digits(minutes)
    pairs_are_digits(seconds)
  }
}

const usual_minutes = 180

type Lengths { minutes: Phrases, seconds: Phrases }
  claim every n in 0..usual_minutes { @minutes.phrase(n) == duration_bytes(n * 60) }
  claim every n in 0..60 { @seconds.phrase(n) == duration_bytes(n) }

fn Lengths.new() -> Lengths {
  Lengths {
    minutes: Phrases(List.filled_by(usual_minutes, n => duration_text(Seconds(n * 60)))),
    seconds: Phrases(List.filled_by(60, n => duration_text(Seconds(n)))),
  }
}

const lengths = Lengths()

inline fn put_duration(edit out: [u8], at: Size, length: Seconds) -> Size {
  claim has_added(old out, at, out, result, duration_bytes(length))

  (minutes, seconds) = (length / 60, length % 60)
  if minutes >= usual_minutes { return put(edit out, at, duration_text(length)) }
  if seconds == 0 { return put_phrase(edit out, at, lengths.minutes, minutes) }
  var end = at
  if minutes > 0 {
    proof lengths_have_two_parts(length)
    end = put_phrase(edit out, end, lengths.minutes, minutes)
    end = put(edit out, end, " ")
  }

  put_phrase(edit out, end, lengths.seconds, seconds)
}
