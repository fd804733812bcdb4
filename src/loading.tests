import sim
import system { FakeDisk }
import ./csv_samples { damage, random_csv, sample_stations, spread_out, with_spaces }
import ./times { Seconds, time_text }
import ./timetable { Connection }

with Fs, Disk, FileInfo, FileControl = FakeDisk.new()

// With blocks this large, a file is read whole.
const whole = 1 << 30

fn write_sample(path: Path, columns: [Str], row_count: Size) {
  var bytes = random_csv(columns, row_count, Sim.below(2) == 0).into_bytes()
  for _ in 0..Sim.below(3) { damage(edit bytes, 0) }
  io.make_folders("day")
  io.save(path, bytes)
}

type LoadResult<T> = loaded(T) | refused(Text)

fn timetable_by(block_bytes: Size) -> LoadResult<(List<Text>, List<Connection>)> {
  index = QuickIndex(sample_stations())
  loaded = timetable("day", sample_stations(), index, block_bytes) catch e {
    return :refused(e.message)
  }

  :loaded((loaded.trip_names, loaded.connections))
}

fn queries_by(block_bytes: Size) -> LoadResult<List<Query>> {
  index = QuickIndex(sample_stations())
  :loaded(queries("day/q.csv", index, block_bytes) catch e { return :refused(e.message) })
}

test "a timetable is read or refused in the same way, however it's cut" (size: u8) {
  write_sample("day/connections.csv", inputs.connection_columns, size % 10)
  expect timetable_by(40 + Sim.below(200)) == timetable_by(whole)
}

test "queries are read or refused in the same way, however they're cut" (size: u8) {
  write_sample("day/q.csv", inputs.query_columns, size % 10)
  expect queries_by(24 + Sim.below(200)) == queries_by(whole)
}

// Whatever `load` makes of a file, it makes the same of it with spaces around the cells.
fn expect_spaces_ignored<T: Equal + Owned, E>(path: Path, text: Str, load: fn() -> T fails E) {
  io.make_folders("day")
  io.save(path, text)
  without = load()
  io.save(path, with_spaces(text))
  expect load() == without
}

test "spaces of any kind around cells and headings make no difference to any file" (size: u8) {
  (has_quotes, block_bytes) = (Sim.below(2) == 0, sim.one_of([whole, 100 + Sim.below(300)]))
  connections = random_csv(inputs.connection_columns, size % 10, has_quotes)
  expect_spaces_ignored("day/connections.csv", connections, () => timetable_by(block_bytes))

  batch = random_csv(inputs.query_columns, size % 10, has_quotes)
  expect_spaces_ignored("day/q.csv", batch, () => queries_by(block_bytes))

  listed = "station,transfer_minutes\nVoilà,2\n\"Elm,\u{a0}North\",1.5"
  expect_spaces_ignored("day/stations.csv", listed, () => stations("day"))

  index = QuickIndex(sample_stations())
  asked = "from,start,end,to\nÉlan Bridge,7:00,09:00:30,A"
  expect_spaces_ignored("day/q.csv", asked, () => periods("day/q.csv", index))
}

// Saves these rows in a random order, unless they have to keep theirs. Returns each one's line.
fn write_connections(rows: [Text], keeps_order: Bool) -> List<Int> {
  var places = List.filled_by(rows.size, i => i)
  if not keeps_order {
    for i in 0..places.size { places.swap(i, Sim.below(i + 1)) }
  }

  (text, lines) = spread_out("from,departs,to,arrives,trip", places.map(at => copy rows[at]))
  io.make_folders("day")
  io.save("day/connections.csv", text)
  List.filled_by(rows.size, at => lines[places.find(at) else panic("each row has a place")])
}

test "a broken trip's refusal gives the lines of its two rows, however it's cut" (size: u8) {
  // Two trains shuttle side by side. If they take no time, many of their rows are alike.
  (stops, count, step) = (["A", "Élan Bridge"], 1 + Int(size) % 6, sim.one_of([0, 60]))
  var rows = List<Text>()
  for trip in ["U", "T"] {
    for hop in 0..count {
      (departs, arrives) = (Seconds(hop * step), Seconds((hop + 1) * step))
      rows.push(
        "{stops[hop % 2]},{time_text(departs)},{stops[1 - hop % 2]},{time_text(arrives)},{trip}"
      )
    }
  }

  // Then T leaves from the wrong end, or from the right one before it has got there.
  (end, arrives) = (stops[count % 2], Seconds(count * step))
  wait = sim.one_of([-step / 2, 0, 1, 12 * 3600, 12 * 3600 + 1, 30 * 3600])
  from = if wait < 0 { end } else { stops[1 - count % 2] }
  departs = time_text(Seconds(arrives + wait))
  rows.push("{from},{departs},{end},{time_text(Seconds(arrives + max(wait, 0)))},T")

  lines = write_connections(rows, keeps_order: step == 0)
  hint = if wait > 12 * 3600 { " (after midnight, write 24:10)" } else { "" }
  expect timetable_by(sim.one_of([whole, 60 + Sim.below(100)])) == :refused(
    "day/connections.csv: line {lines[2 * count]}: trip \"T\" leaves {from} at {departs}, but its "
      + "previous connection, on line {lines[2 * count - 1]}, reaches {end} at {time_text(arrives)}"
      + hint
  )
}

test "any other mistake in a row is refused with the line where that row begins" (size: u8) {
  var rows = List.filled_by(1 + Int(size) % 8, trip => "A,8:00,A,8:10,T{trip}")
  at = Sim.below(rows.size)
  rows[at] =
    sim.one_of(["A,8:00,Oz,8:10,X", "A,8,A,8:10,X", "A,9:00,A,8:10,X", "A,8:00,A,8:10,", "A"])
  lines = write_connections(rows, keeps_order: false)
  expect timetable_by(sim.one_of([whole, 60 + Sim.below(100)])) is :refused(message)
    and message.starts_with("day/connections.csv: line {lines[at]}: ")
}

// A Latin-1 letter, a character that's cut short, an overlong one, a surrogate and UTF-16's mark.
const invalid_bytes: List<List<u8>> = [
  [0xfc],
  [0xe2, 0x80],
  [0xc0, 0x8a],
  [0xed, 0xa0, 0x80],
  [0xff, 0xfe],
]

// Puts such bytes anywhere in a good file, and perhaps at its end too.
fn expect_invalid_line<T: Owned>(
  path: Path,
  header: Str,
  row: Str,
  load: fn() -> T fails InputError,
) {
  (text, _) = spread_out(header, List.filled_by(Sim.below(8), i => row.replace("#", "{i}")))
  before = text.first_bytes(Sim.below(text.size + 1))
  after = concat([text[before.size..], sim.one_of(invalid_bytes)[..Sim.below(2)]])
  io.make_folders("day")
  io.save(path, concat([before, sim.one_of(invalid_bytes), after]))

  line = before.split('\n').count()
  expect load() fails InputError {
    message: "{path.text()}: line {line}: it isn't UTF-8 text (save it as UTF-8)",
  }
}

test "any file that isn't UTF-8 is refused with the line of its first such byte" (_run: u8) {
  (index, block_bytes) = (QuickIndex(sample_stations()), sim.one_of([whole, 40 + Sim.below(60)]))
  expect_invalid_line("day/stations.csv", "station,transfer_minutes", "S#,2", () => stations("day"))
  expect_invalid_line(
    "day/connections.csv",
    "from,departs,to,arrives,trip",
    "A,8:00,A,8:10,T#",
    () => { timetable("day", sample_stations(), index, block_bytes) },
  )
  expect_invalid_line(
    "day/q.csv",
    "from,time,to",
    "A,#:00,A",
    () => queries("day/q.csv", index, block_bytes),
  )
  expect_invalid_line(
    "day/q.csv",
    "from,start,end,to",
    "A,#:00,9:00,Élan Bridge",
    () => periods("day/q.csv", index),
  )
}

fn count_by_blocks(text: Str) -> Int? {
  io.save("q.csv", text) catch _ { panic("the fake disk has room") }
  fold_blocks(
    "q.csv",
    inputs.query_columns,
    usual_block_bytes,
    0,
    (_, _, block) => block.bytes[..block.size].count(byte => byte == '\n'),
    (edit total, take count, _) => { total += count },
  )
}

test "every line of a large file is in one block, even a last one with no line feed" {
  expect count_by_blocks("from,time,to\n" + "A,8:00,A\n".repeat(15_000) + "A,8:00,A") == 15_001
}

test "a file with a line that doesn't fit in a block is left to be read whole" {
  expect count_by_blocks("from,time,to\nA,8:00,A" + " ".repeat(70_000) + "\n") is none
}
