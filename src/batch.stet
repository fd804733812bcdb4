// Answers a list of queries on all cores, a piece at a time.
import ./journey { Query }
import ./planner { Planner }
import ./report
import ./timetable { Timetable }

// A piece is answered on one core. Only a few pieces' answers are in memory at once.
const most_per_piece = 256

// What every core reads.
pub type Batch { planner: Planner, queries: List<Query> }

pub fn Batch.new(take timetable: Timetable, take queries: List<Query>) -> Batch {
  Batch { planner: Planner(timetable), queries }
}

// Positions in the list of queries.
pub data Piece { first: Size, end: Size }

pub fn Batch.pieces(self) -> List<Piece> {
  // A short batch is still cut up, since its timetable may be large.
  size = (@queries.size / 16).clamp(1, most_per_piece)
  List.filled_by(@queries.size.ceil_div(size), i => Piece {
    first: i * size,
    end: min((i + 1) * size, @queries.size),
  })
}

pub fn Batch.answers_text(self, piece: Piece) -> List<u8> {
  var planner = copy @planner, text = List<u8>()
  for query in @queries[piece.first..piece.end] {
    answer = planner.answer(query)
    text.extend(report.answer_text(planner.timetable, query, answer))
  }

  text
}
