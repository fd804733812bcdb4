// One pass of the wide scan through the day, for up to 512 searches.
part of wide_scan

const end_of_list: u32 = 0xffff_ffff

// A query that a pass looks out for. `next` is the previous one that has the same destination.
data Watch { bit: u32, next: u32 }

// A pass's queries, and what's been found for them.
type Lookout {
  first_steps: List<Size> = [],  // where each search starts
  watches: List<Watch> = [],
  last_watch: List<u32>,  // for each station
  // The searches that are awaited at each station. The last row is empty, and stands for the rest.
  wanted: List<Row>,
  times: List<u32>,
  left: Size,  // how many of those are `unreached`
}

// Scans from the first search's start, until every destination is reached. Returns the arrivals.
simd fn run_pass(
  timetable: Timetable,
  schedule: Schedule,
  queries: [Query],
  firsts: [ConnectionId],
) -> List<u32> {
  proved require is_pass(timetable, schedule, queries, firsts)
  claim result.size == queries.size
  claim every i, query in queries { is_lower_bound(timetable, query, result[i]) }

  var lookout = Lookout(timetable, schedule, queries, firsts)
  (steps, moments, first_steps) =
    (schedule.steps[..], schedule.moments[..], copy lookout.first_steps)
  var rows = List<Row>.filled(schedule.row_count, [0; row_words])
  var at = first_steps[0], started = 0
  var passed = moments.partition_point(moment => moment.first_step <= at)
  while lookout.left > 0 {
    invariant lookout.first_steps == first_steps
      and 0 <= started <= first_steps.size
      and at <= steps.size
    invariant lookout.is_for(schedule, queries, firsts) and lookout.is_counted()
    invariant lookout.is_right_at(timetable, schedule, queries, firsts, at)

    // The searches that have started have their bits wherever they reach, and the rest are to come.
    invariant schedule.has_bits(rows, first_steps[..started], at)
      and every bit in started..first_steps.size { at <= first_steps[bit] }
    invariant passed == 0 or (0 < passed <= moments.size and moments[passed - 1].first_step <= at)

    end = first_steps.get(started) else steps.size
    spec before = at
    at = take_steps(
      schedule,
      at,
      end,
      edit rows,
      lookout.wanted,
      proof_only(first_steps[..started]),
    )
    proof quiet_steps_reach_nothing(
      timetable, schedule, queries, firsts, lookout, started, before, at,
    )
    if at == steps.size { break }
    if at == end {
      set_bit(edit rows, steps[at].other, started)
      started += 1
      continue
    }

    while moments.get(passed) is some(moment) and moment.first_step <= at { passed += 1 }
    station = steps[at].target
    time = Seconds(moments[passed - 1].time - timetable.stations[station].transfer)
    proof step_can_be_noted(
      timetable,
      schedule,
      queries,
      firsts,
      lookout,
      rows,
      started,
      at,
      passed - 1,
    )
    lookout.note_arrival(station, rows[station], time, proof_only(queries))
    at += 1
  }

  prove every i, query in queries { is_lower_bound(timetable, query, lookout.times[i]) } by {
    if lookout.times[i] == unreached {
      nothing_arrives_sooner(timetable, schedule, query, firsts[i], steps.size, unreached)
    }
  }

  take lookout.times
}

inline fn Lookout.new(
  timetable: Timetable,
  schedule: Schedule,
  queries: [Query],
  firsts: [ConnectionId],
) -> Lookout {
  require queries.size <= end_of_list
  proved require is_pass(timetable, schedule, queries, firsts)
  claim result.is_for(schedule, queries, firsts) and result.is_counted()
  claim every i, time in result.times { time == unreached and result.awaits(queries, i) }

  var first_steps = List<Size>(), watches = List<Watch>()
  var last_watch = List.filled(schedule.station_count, end_of_list)
  var wanted = List<Row>.filled(schedule.station_count + 1, [0; row_words])
  for i, query in queries {
    invariant watches.size == i
      and wanted.size == last_watch.size + 1
      and last_watch.size == schedule.station_count
    invariant are_linked(queries, watches, last_watch)
    invariant have_searches(schedule, firsts, watches, first_steps)
    invariant if i == 0 {
      first_steps.is_empty()
    } else {
      first_steps.last() == schedule.departure_step(firsts[i - 1])
    }

    step = schedule.departure_steps[firsts[i]]
    if first_steps.last() != step { first_steps.push(step) }
    set_bit(edit wanted, query.destination, first_steps.size - 1)
    next = replace(edit last_watch[query.destination], u32(i))
    watches.push(Watch { bit: u32(first_steps.size - 1), next })
  }

  times = List.filled(queries.size, unreached)
  Lookout { first_steps, watches, last_watch, wanted, times, left: queries.size }
}

// The searches in `reached` have got to this station by this time.
inline fn Lookout.note_arrival(
  edit self,
  station: StationId,
  reached: Row,
  time: Seconds,
  queries: ProofOnly<[Query]>,
) {
  proved require are_linked(queries, @watches, @last_watch),
    @is_counted(),
    @times.size == queries.size == @watches.size
  claim @first_steps == old @first_steps
    and @watches == old @watches
    and @last_watch == old @last_watch
  claim @is_counted() and @times.size == queries.size and @wanted.size == old @wanted.size
  claim every i, query in queries {
    is_new = query.destination == station
      and has_search(reached, @watches[i].bit)
      and (old @times)[i] == unreached
    @times[i] == if is_new { u32(time) } else { (old @times)[i] }
  }

  claim every i in 0..queries.size {
    if @times[i] == unreached and (old self).awaits(queries, i) { @awaits(queries, i) }
  }

  var watch = @last_watch[station]
  while watch != end_of_list {
    invariant watch == end_of_list or queries.get(watch)?.destination == station
    invariant every i, query in queries {
      is_new = query.destination == station
        and has_search(reached, @watches[i].bit)
        and (old @times)[i] == unreached
      @times[i]
        == if is_new and (watch == end_of_list or i > watch) { u32(time) } else { (old @times)[i] }
    }

    Watch { bit, next } = @watches[watch]
    is_new = has_bit_set(reached, bit) & (@times[watch] == unreached)
    @times[watch] = if is_new { time } else { @times[watch] }
    @left -= Int(is_new)
    watch = next
  }

  @wanted[station] = without(@wanted[station], reached)
}

// Takes steps until one brings a search to a station where it's wanted. Returns that step's
// position, or else `end`.
inline fn take_steps(
  schedule: Schedule,
  start: Size,
  end: Size,
  edit rows: [Row],
  wanted: [Row],
  first_steps: ProofOnly<[Size]>,
) -> Size {
  require wanted.size >= 1
  proved require schedule.has_bits(rows, first_steps, start)
  claim start <= result <= end <= schedule.steps.size
  claim schedule.has_bits(rows, first_steps, min(result + 1, end))
  claim schedule.is_quiet(wanted, first_steps, start, result)

  for i, step in schedule.steps[start..end] {
    watched = wanted[min(Int(step.target), wanted.size - 1)]
    union = union_of(rows[step.one], rows[step.other])
    rows[step.target] = union
    if overlap(union, watched) { return start + i }
  }

  end
}

// ## Rows of bits

spec fn has_search(row: Row, bit: Int) -> Bool {
  0 <= bit < searches_per_pass and has_bit(row[bit / 64], bit % 64)
}

inline fn has_bit_set(row: Row, bit: Size) -> Bool {
  claim result == has_search(row, bit)

  (row[bit / 64] >> (bit % 64)) & 1 != 0
}

inline fn set_bit(edit rows: [Row], at: Size, bit: Size) {
  claim at < rows.size and has_search(rows[at], bit)
  claim every i, row in old rows {
    every other in 0..searches_per_pass {
      if has_search(row, other) { has_search(rows[i], other) }
    }
  }

  rows[at][bit / 64] |= u64(1) << (bit % 64)
}

inline fn union_of(one: Row, other: Row) -> Row {
  claim every bit in 0..searches_per_pass {
    has_search(result, bit) == (has_search(one, bit) or has_search(other, bit))
  }

  var union: Row = [0; row_words]
  for k in 0..row_words { union[k] = one[k] | other[k] }
  union
}

inline fn without(row: Row, other: Row) -> Row {
  claim every bit in 0..searches_per_pass {
    has_search(result, bit) == (has_search(row, bit) and not has_search(other, bit))
  }

  var rest = row
  for k in 0..row_words { rest[k] &= ~other[k] }
  rest
}

inline fn overlap(one: Row, other: Row) -> Bool {
  claim every bit in 0..searches_per_pass {
    if has_search(one, bit) and has_search(other, bit) { result }
  }

  var found: u64 = 0
  for k in 0..row_words {
    found |= if one[k] & other[k] != 0 { u64(1) << k } else { 0 }
  }

  found != 0
}
