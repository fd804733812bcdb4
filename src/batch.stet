// Answers a list of queries on all cores, by the quickest methods that suit it. Whichever they are,
// each query is answered by a scan and by Dijkstra, and gets the same legs.
import parallel
import ./journey {
  Journey, Leg, Query, are_lower_bounds, follows_rules, is_answer, is_journey, is_lower_bound,
}
import ./junction_graph { JunctionGraph }
import ./junction_search { Journeys }
import ./labels { unreached }
import ./planner { Planner }
import ./report { Entry, Page, Report, is_listing }
import ./station_graph { StationGraph }
import ./timetable { Timetable }
import ./wide_scan { Scanned }

// With fewer queries than this, it's quicker not to prepare for answering them together.
const least_together = 256

// The plain search takes about as long for each edge as this many steps of building a junction
// graph.
const steps_per_edge = 4

// This many queries that start at about the same time are searched on one core.
const queries_per_run = 512

// A piece is written out on one core. Only a few pieces' answers are in memory at once.
const most_per_piece = 256

// What every core reads.
pub type Batch {
  pub readonly timetable: Frozen<Timetable>,
  pub readonly queries: List<Query>,
  progress: Progress,
  report: Report,
}
  claim @progress.is_for(@timetable, @queries) and @report.is_for(@timetable)

// What's been done for all the queries together. The rest is done a piece at a time.
type Progress =
  | nothing_yet(Planner)
  | scanned(Planner, arrivals: List<u32>)
  | searched(arrivals: List<u32>, FoundLegs)

// Nothing is assumed of the legs that Dijkstra has found.
spec fn Progress.is_for(self, timetable: Timetable, queries: [Query]) -> Bool {
  match self {
    :nothing_yet(planner) => identical(planner.timetable.value, timetable)
    :scanned(_, arrivals) | :searched(arrivals, _) => are_lower_bounds(timetable, queries, arrivals)
  }
}

// The journeys of each run of queries, and each query's place in the sequence that they make up.
type FoundLegs { runs: List<Journeys>, places: List<u32> }

pub fn Batch.new(take timetable: Timetable, take queries: List<Query>) -> Batch {
  claim identical(result.timetable.value, timetable) and result.queries == queries

  frozen = Frozen.of(timetable)
  Batch { progress: prepare(frozen, queries), report: Report(frozen), timetable: frozen, queries }
}

fn prepare(timetable: Frozen<Timetable>, queries: [Query]) -> Progress {
  claim result.is_for(timetable, queries)

  if queries.size < least_together or timetable.has_instant_change {
    return :nothing_yet(Planner.sharing(timetable, StationGraph(timetable)))
  }

  (scanned, (graph, reduced)) = parallel.both_complete(
    () => wide_scan.scan(timetable, queries),
    () => {
      graph = StationGraph(timetable)
      reduced = JunctionGraph.of(timetable, graph, steps_per_edge * graph.edges.size * queries.size)
      (graph, reduced)
    },
  )

  Scanned { arrivals, sequence } =
    take scanned else return :nothing_yet(Planner.sharing(timetable, graph))
  junctions = reduced else return :scanned(Planner.sharing(timetable, graph), arrivals)

  // Queries that start together read the same rows, so those stay in the cache.
  runs = sequence.chunks(queries_per_run).list()
  found = parallel.map(
    runs,
    run => junction_search.journeys(
      timetable,
      graph,
      junctions,
      run.map(at => queries[at]),
      run.map(at => arrivals[at]),
    ),
  )

  :searched(arrivals, FoundLegs(sequence, found))
}

fn FoundLegs.new(sequence: [u32], take runs: List<Journeys>) -> FoundLegs {
  var places = List<u32>.filled(sequence.size, 0)
  for place, at in sequence { places[at] = u32(place) }
  FoundLegs { runs, places }
}

inline fn FoundLegs.of_query(self, at: Size) -> [Leg] {
  @runs[@places[at] / queries_per_run].legs_of(@places[at] % queries_per_run)
}

// Positions in the list of queries.
pub data Piece { first: Size, end: Size }

pub spec fn are_end_to_end(pieces: [Piece], count: Int) -> Bool {
  (pieces.last()?.end else 0) == count and every i, piece in pieces {
    (pieces.get(i - 1)?.end else 0) == piece.first <= piece.end <= count
  }
}

pub fn Batch.pieces(self) -> List<Piece> {
  claim are_end_to_end(result, @queries.size)

  // A short batch is still cut up, since its timetable may be large.
  size = (@queries.size / 16).clamp(1, most_per_piece)
  List.filled_by(@queries.size.ceil_div(size), i => Piece {
    first: i * size,
    end: min((i + 1) * size, @queries.size),
  })
}

// The text for some queries. The other fields say which, and take no memory.
pub type Answers {
  pub readonly text: List<u8>,
  pub readonly timetable: ProofOnly<Timetable>,
  pub readonly queries: ProofOnly<List<Query>>,
  entries: ProofOnly<List<Entry>>,
}
  // It shows a journey that follows the rules and that nothing beats, or else there's no journey.
  claim is_listing(@text, @timetable, @queries, @entries)

pub fn Batch.answers(self, piece: Piece) -> Answers {
  require piece.first <= piece.end <= @queries.size
  claim identical(result.timetable, @timetable.value)
  claim result.queries == @queries[piece.first..piece.end]

  var page = Page(piece.end - piece.first)
  @for_each_answer(piece, (at, answer) => {
    invariant is_listing(page.text(), @timetable, @queries[piece.first..at], page.entries)

    @report.write(edit page, @timetable, @queries[at], answer)
  })

  Answers {
    timetable: proof_only(@timetable.value),
    queries: proof_only(@queries[piece.first..piece.end]),
    entries: page.entries,
    text: page.into_bytes(),
  }
}

fn Batch.for_each_answer(self, piece: Piece, handle: fn(Int, Journey?)) {
  match @progress {
    :nothing_yet(shared) => {
      var planner = copy shared
      for at in piece.first..piece.end { handle(at, planner.answer(@queries[at])) }
    }
    :scanned(shared, arrivals) => {
      var planner = copy shared
      for at in piece.first..piece.end {
        answer = planner.by_dijkstra(@queries[at])
        confirm(@timetable, @queries[at], arrivals[at], answer)
        handle(at, answer)
      }
    }
    :searched(arrivals, found) => {
      // The legs and their connections are scattered, so they're all fetched before they're needed.
      journeys =
        List<[Leg]>.filled_by(piece.end - piece.first, i => found.of_query(piece.first + i))
      for legs in journeys { legs.prefetch(0) }
      for legs in journeys {
        for leg in legs {
          @timetable.connections.prefetch(leg.first)
          @timetable.connections.prefetch(leg.last)
        }
      }

      var answer: Journey? = none
      for at in piece.first..piece.end {
        set_answer(edit answer, @timetable, @queries[at], journeys[at - piece.first])
        confirm(@timetable, @queries[at], arrivals[at], answer)
        handle(at, answer)
      }
    }
  }
}

// Reuses the last answer's list.
inline fn set_answer(edit answer: Journey?, timetable: Timetable, query: Query, legs: [Leg]) {
  if legs.is_empty() and query.origin != query.destination {
    answer = none
    return
  }

  arrives = if legs.last() is some(leg) {
    timetable.connections[leg.last].arrives
  } else {
    query.start
  }

  if edit answer is some(journey) {
    journey.legs.clear()
    journey.legs.extend(legs)
    journey.arrives = arrives
  } else {
    answer = Journey { legs, arrives }
  }
}

// Lets no answer out unless it follows the rules, and arrives when the scan said. No journey beats
// the scan, so whatever Dijkstra passed over, it wasn't an earlier one.
fn confirm(timetable: Timetable, query: Query, scanned: u32, answer: Journey?) {
  proved require is_lower_bound(timetable, query, scanned)
  claim is_answer(timetable, query, answer)

  if not is_confirmed(timetable, query, scanned, answer) {
    panic("the two methods disagree, or one of them broke a rule")
  }
}

fn is_confirmed(timetable: Timetable, query: Query, scanned: u32, answer: Journey?) -> Bool {
  claim result == match answer {
    some(journey) => is_journey(timetable, query, journey) and journey.arrives == scanned
    none => scanned == unreached
  }

  match answer {
    some(journey) => journey.arrives == scanned and follows_rules(timetable, query, journey)
    none => scanned == unreached
  }
}
