// The connection scan, for 512 searches at once. Each search has one bit in a row of bits.
//
// A station's row has the searches that can board there by now. A connection's row has those that
// can be on it. As the day goes by, the scan takes two steps for each connection:
// - When it departs, its row is made from its station's row and its trip's previous connection's.
// - When it has arrived, and the transfer time is over, its row is added to its far end's.
// No step compares times, since the steps are in order of time.
part wide_schedule, wide_schedule_proof, wide_searches

import parallel
import ./journey { Query }
import ./labels { unreached }
import ./order
import ./timetable { ConnectionId, StationId, Timetable, last_on_trip }

const row_words = 8
const searches_per_pass = 64 * row_words

type Row = [u64; row_words]

pub data Scanned {
  arrivals: List<u32>,  // each query's earliest, or `unreached`
  // The queries' positions, roughly in order of time. Those that shared a search are together.
  sequence: List<u32>,
}

const end_of_list: u32 = 0xffff_ffff

// Returns none if the timetable has instant changes, or needs more rows than there are ids.
pub fn scan(timetable: Timetable, queries: [Query]) -> Scanned? {
  if timetable.has_instant_change { return none }
  (planned, searches) =
    parallel.both_complete(() => Schedule.of(timetable), () => Searches(timetable, queries))

  schedule = try planned
  starts = searches.pass_starts()
  Searches { firsts, sequence } = take searches
  passes = parallel.filled_by(starts.size - 1, pass => {
    ids = sequence[starts[pass]..starts[pass + 1]]
    run_pass(timetable, schedule, ids.map(id => queries[id]), ids.map(id => firsts[id]))
  })

  var arrivals = queries.map(query => {
    if query.origin == query.destination { u32(query.start) } else { unreached }
  })

  var next = 0
  for times in passes {
    for i, time in times { arrivals[sequence[next + i]] = time }
    next += times.size
  }

  Scanned { arrivals, sequence }
}

// A query that a pass looks out for. `next` links those that have the same destination.
data Watch { bit: u32, next: u32 }

// Scans from the first search's start, until every destination is reached. Returns the arrivals.
simd fn run_pass(
  timetable: Timetable,
  schedule: Schedule,
  queries: [Query],
  firsts: [ConnectionId],
) -> List<u32> {
  var watches = List<Watch>(), first_watch = List.filled(schedule.station_count, end_of_list)
  var wanted = List<Row>.filled(schedule.station_count + 1, [0; row_words])
  var first_steps = List<Size>()
  for i, query in queries {
    step = schedule.departure_steps[firsts[i]]
    if first_steps.last() != step { first_steps.push(step) }
    bit = first_steps.size - 1
    wanted[query.destination][bit / 64] |= u64(1) << (bit % 64)
    next = replace(edit first_watch[query.destination], u32(watches.size))
    watches.push(Watch { bit: u32(bit), next })
  }

  (steps, moments) = (schedule.steps[..], schedule.moments[..])
  var rows = List<Row>.filled(schedule.row_count, [0; row_words])
  var times = List.filled(watches.size, unreached), left = watches.size
  var at = first_steps[0]
  var started = 0
  var passed = moments.partition_point(moment => moment.first_step <= at)
  while left > 0 {
    end = first_steps.get(started) else steps.size
    at += take_steps(steps[at..end], edit rows, wanted)
    if at == steps.size { break }
    if at == end {
      rows[steps[at].other][started / 64] |= u64(1) << (started % 64)
      started += 1
      continue
    }

    while moments.get(passed) is some(moment) and moment.first_step <= at { passed += 1 }
    station = steps[at].target
    time = moments[passed - 1].time - timetable.stations[station].transfer
    var watch = first_watch[station]
    while watch != end_of_list {
      Watch { bit, next } = watches[watch]
      is_new = ((rows[station][bit / 64] >> (bit % 64)) & 1 != 0) & (time < times[watch])
      times[watch] = if is_new { time } else { times[watch] }
      left -= Int(is_new)
      watch = next
    }

    reached = rows[station]
    for k in 0..row_words { wanted[station][k] &= ~reached[k] }
    at += 1
  }

  times
}

// Takes steps until one brings a search to a station where it's wanted. Returns that step's
// position, or the number of steps. The last row of `wanted` is empty, and stands for all the rest.
inline fn take_steps(steps: [Step], edit rows: [Row], wanted: [Row]) -> Size {
  require wanted.size >= 1

  for at, step in steps {
    (one, other) = (rows[step.one], rows[step.other])
    watched = wanted[min(Int(step.target), wanted.size - 1)]
    var union: Row = [0; row_words], found: u64 = 0
    for k in 0..row_words { union[k] = one[k] | other[k] }
    rows[step.target] = union
    for k in 0..row_words {
      found |= if union[k] & watched[k] != 0 { u64(1) << k } else { 0 }
    }

    if found != 0 { return at }
  }

  steps.size
}
