// Reads a planner's files. A large one is read a block at a time, on all cores. If anything is
// amiss there, it's read again whole, by the code that can say what's wrong and where.
import cores
import io
import ./connection_rows { ConnectionRows, timetable_of }
import ./csv_table { Layout, layout_of }
import ./input_error { InputError }
import ./inputs
import ./journey { Query }
import ./period { Period }
import ./quick_rows { Block, QuickIndex, most_block_bytes, spare_bytes }
import ./timetable { BrokenTrip, Station, Timetable }

// A block has the lines that start in this many bytes. There's room for the last to run over.
const usual_block_bytes = most_block_bytes - 2048

pub fn stations(folder: Path) -> List<Station> {
  parse_file("{folder}/stations.csv", text => inputs.read_stations(text))
}

pub fn timetable(
  folder: Path,
  stations: [Station],
  index: QuickIndex,
  block_bytes: Size = usual_block_bytes,
) -> Timetable {
  claim if succeeds { result.stations == stations }

  path: Path = "{folder}/connections.csv"
  by_blocks = fold_blocks(
    path,
    inputs.connection_columns,
    block_bytes,
    ConnectionRows {},
    (header, layout, block) => quick_rows.read_connections(index, layout, block)
      else inputs.read_connections(index.plain, with_header(header, block)).rows,
    (edit all, take more, block_count) => all.append(more, block_count),
  )

  // The blocks don't know their lines, so a broken trip is left to be found again.
  if take by_blocks is some(rows) {
    { return timetable_of(stations, rows) } catch BrokenTrip(_) {}
  }

  parse_file(path, text => inputs.read_timetable(stations, index.plain, text))
}

pub fn queries(
  path: Path,
  index: QuickIndex,
  block_bytes: Size = usual_block_bytes,
) -> List<Query> {
  fold_blocks(
    path,
    inputs.query_columns,
    block_bytes,
    List<Query>(),
    (header, layout, block) => quick_rows.read_queries(index, layout, block)
      else inputs.read_queries(index.plain, with_header(header, block)),
    (edit all, take more, block_count) => {
      if all.is_empty() { all.reserve(more.size * (block_count + 2)) }
      all.extend(more)
    },
  ) else parse_file(path, text => inputs.read_queries(index.plain, text))
}

// Periods take far longer to answer than to read, so even a large file of them is read whole.
pub fn periods(path: Path, index: QuickIndex) -> List<Period> {
  parse_file(path, text => inputs.read_periods(index.plain, text))
}

fn parse_file<T: Owned>(path: Path, parse: fn(Str) -> T fails InputError) -> T {
  bytes = io.read(path) catch e { fail InputError { message: "{e.unquoted()}" } }
  parse(text_of(bytes)) catch e { fail InputError { message: "{path.text()}: {e.message}" } }
}

// A file's text, which has to be UTF-8 throughout.
fn text_of(bytes: [u8]) -> Str {
  claim if succeeds { result.bytes == bytes }

  if bytes.utf8() is some(text) { return text }
  at = bytes.find_invalid_utf8() else panic("some byte is invalid")
  line = 1 + bytes[..at].count(byte => byte == '\n')
  fail InputError { message: "line {line}: it isn't UTF-8 text (save it as UTF-8)" }
}

fn with_header(header: Str, block: Block) -> Text {
  header + (block.bytes[..block.size].utf8() else panic("a block is valid UTF-8"))
}

// The file can't be read by blocks.
type Unsuited {}

// Reads each block with `read`, and passes the results to `add` in order. Returns none if the file
// is small or isn't a regular one, or if anything fails. A block that ends inside a quoted cell
// fails, so if all of them are read, they all began at the start of a row.
inline fn fold_blocks<T: Owned + Copy>(
  path: Path,
  columns: [Str],
  block_bytes: Size,
  take empty: T,
  read_rows: concurrent fn(Str, Layout, Block) -> T fails InputError,
  add: concurrent fn(edit T, take T, Size),
) -> T? {
  {
    stat = try io.stat(path)
    if stat.kind is not :file or stat.size <= block_bytes { return none }
    file = io.open(path)
    file.fail_if_changed(() => {
      start = file.read_exact(0, block_bytes) else fail Unsuited {}
      header = start[..(start.find('\n') else fail Unsuited {}) + 1].utf8() else fail Unsuited {}
      layout = layout_of(header, columns)
      block_count = (file.size() - header.size).ceil_div(block_bytes)
      cores.fold(
        List.filled_by(block_count, i => header.size + i * block_bytes),
        :in_order,
        empty,
        at => {
          var buffer = List<u8>.filled(most_block_bytes + spare_bytes, 0)
          (first, end) = read_lines(file, at, block_bytes, edit buffer)
          if buffer[first..end].utf8() is none { fail Unsuited {} }
          read_rows(header, layout, Block { bytes: buffer[first..], size: end - first })
        },
        (edit all, take more) => add(edit all, more, block_count),
      )
    })
  } catch _ {
    none
  }
}

// Reads the lines that start in the `size` bytes from `at`. Returns where they are in the buffer.
fn read_lines(file: io.File, at: Size, size: Size, edit buffer: [u8]) -> (Size, Size) {
  // The byte before says whether a line starts at `at`. The file's last line may lack a line feed.
  var filled = file.read_at(at - 1, edit buffer[..most_block_bytes])
  if filled < most_block_bytes and buffer[..filled].last() != '\n' {
    if buffer[..filled].last() == '\r' { fail Unsuited {} }
    buffer[filled] = '\n'
    filled += 1
  }

  first = (buffer[..filled].find('\n') else fail Unsuited {}) + 1
  last = min(size, filled - 1)
  (first, last + (buffer[last..filled].find('\n') else fail Unsuited {}) + 1)
}
