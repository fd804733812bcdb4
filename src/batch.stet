// Answers a list of queries on all cores, a piece at a time.
import ./journey { Journey, Query, follows_rules }
import ./labels { unreached }
import ./planner { Planner }
import ./report
import ./timetable { Timetable }
import ./wide_scan

// A piece is answered on one core. Only a few pieces' answers are in memory at once.
const most_per_piece = 256

// With fewer queries than this, it's quicker not to prepare for answering them together.
const least_together = 256

// What every core reads.
pub type Batch {
  planner: Planner,
  queries: List<Query>,
  scanned: List<u32>?,  // each query's arrival, if they were all scanned together
}

pub fn Batch.new(take timetable: Timetable, take queries: List<Query>) -> Batch {
  scanned = if queries.size >= least_together {
    wide_scan.arrivals(timetable, queries)
  } else {
    none
  }

  Batch { planner: Planner(timetable), queries, scanned }
}

// Positions in the list of queries.
pub data Piece { first: Size, end: Size }

pub fn Batch.pieces(self) -> List<Piece> {
  // A short batch is still cut up, since its timetable may be large.
  size = (@queries.size / 16).clamp(1, most_per_piece)
  List.filled_by(@queries.size.ceil_div(size), i => Piece {
    first: i * size,
    end: min((i + 1) * size, @queries.size),
  })
}

pub fn Batch.answers_text(self, piece: Piece) -> List<u8> {
  var planner = copy @planner, text = List<u8>()
  for at in piece.first..piece.end {
    query = @queries[at]
    answer = match @scanned {
      some(arrivals) => {
        journey = planner.by_dijkstra(query)
        confirm(planner.timetable, query, arrivals[at], journey)
        journey
      }
      none => planner.answer(query)
    }

    text.extend(report.answer_text(planner.timetable, query, answer))
  }

  text
}

// Lets no answer out unless it follows the rules, and arrives when the scan said.
fn confirm(timetable: Timetable, query: Query, scanned: u32, answer: Journey?) {
  is_right = match answer {
    some(journey) => journey.arrives == scanned and follows_rules(timetable, query, journey)
    none => scanned == unreached
  }

  if not is_right {
    panic("the two methods disagree, or one of them broke a rule")
  }
}
