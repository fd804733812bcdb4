// The connection scan, for 512 searches at once. Each search has one bit in a row of bits.
//
// A station's row has the searches that can board there by now. A connection's row has those that
// can be on it. As the day goes by, the scan takes two steps for each connection:
// - When it departs, its row is made from its station's row and its trip's previous connection's.
// - When it has arrived, and the transfer time is over, its row is added to its far end's.
// No step compares times, since the steps are in order of time.
part wide_pass, wide_pass_proof, wide_schedule, wide_schedule_proof, wide_searches

import parallel
import ./journey {
  Journey, Leg, Query, can_ride, are_lower_bounds, is_journey, is_lower_bound, is_ride,
}
import ./labels { unreached }
import ./order
import ./times { Seconds }
import ./timetable { ConnectionId, StationId, Timetable, last_on_trip }

const row_words = 8
const searches_per_pass = 64 * row_words

type Row = [u64; row_words]

pub data Scanned {
  arrivals: List<u32>,  // each query's earliest, or `unreached`
  // The queries' positions, roughly in order of time. Those that shared a search are together.
  sequence: List<u32>,
}

// Returns none if the timetable has instant changes, or needs more rows than there are ids.
pub fn scan(timetable: Timetable, queries: [Query]) -> Scanned? {
  claim if result is some(scanned) { are_lower_bounds(timetable, queries, scanned.arrivals) }

  if timetable.has_instant_change { return none }
  (planned, searches) =
    parallel.both_complete(() => Schedule.of(timetable), () => Searches(timetable, queries))

  schedule = try planned
  starts = searches.pass_starts()
  passes = parallel.filled_by(starts.size - 1, pass => {
    searches.scan_part(timetable, schedule, queries, starts[pass], starts[pass + 1])
  })

  var arrivals = queries.map(query => {
    if query.origin == query.destination { u32(query.start) } else { unreached }
  })

  proof unsearched_queries_are_answered(timetable, queries, searches.firsts, arrivals)
  for pass, times in passes {
    for i, time in times {
      invariant searches.are_answered(timetable, queries, arrivals, starts[pass] + i)

      arrivals[searches.sequence[starts[pass] + i]] = time
    }
  }

  Scanned { arrivals, sequence: take searches.sequence }
}

// Returns the arrivals for this part of the sequence.
fn Searches.scan_part(
  self,
  timetable: Timetable,
  schedule: Schedule,
  queries: [Query],
  start: Size,
  end: Size,
) -> List<u32> {
  proved require schedule.is_for(timetable), @are_for(timetable, queries), end <= queries.size
  proved require every at in start..end { @firsts[@sequence[at]] != no_search }
  claim result.size == end - start
  claim every i, time in result {
    is_lower_bound(timetable, queries[@sequence[start + i]], time)
  }

  ids = @sequence[start..end]
  run_pass(timetable, schedule, ids.map(id => queries[id]), ids.map(id => @firsts[id]))
}

// The first `done` queries of the sequence have their arrivals, and so do those with no search.
spec fn Searches.are_answered(
  self,
  timetable: Timetable,
  queries: [Query],
  arrivals: [u32],
  done: Int,
) -> Bool {
  arrivals.size == queries.size == @firsts.size and every at, id in @sequence {
    id < queries.size
      and if at < done or @firsts[id] == no_search {
        is_lower_bound(timetable, queries[id], arrivals[id])
      }
  }
}

proof fn unsearched_queries_are_answered(
  timetable: Timetable,
  queries: [Query],
  firsts: [ConnectionId],
  arrivals: [u32],
) {
  require queries.size == firsts.size == arrivals.size
  require every at, query in queries {
    is_first(timetable, query, firsts[at])
      and (query.origin != query.destination or arrivals[at] == query.start)
  }

  claim every at, query in queries {
    if firsts[at] == no_search { is_lower_bound(timetable, query, arrivals[at]) }
  }
}
