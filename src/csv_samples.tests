// Random CSV files, which are mostly well formed, for testing the quick readers.
import csv
import sim
import unicode
import ./timetable { Station }

// Some differ only at the end of what the quick index compares, or beyond it.
const names: List<Text> = [
  "A",
  "A\u{0}",
  "Élan Bridge",
  "Elm, North",
  "Two\nLines",
  "Twenty-four bytes long 1",
  "Twenty-four bytes long 2",
  "Twenty-four bytes long 12",
  "Twenty-four bytes long 13",
]

pub fn sample_stations() -> List<Station> { names.map(name => Station { name, transfer: 0 }) }

// Each row is a trip of its own or carries on the last, unless it's damaged.
pub fn random_csv(columns: [Str], row_count: Size, has_quotes: Bool) -> Text {
  var order = columns.map(column => copy column)
  if Sim.below(2) == 0 { order.push("note") }
  order.rotate_left(Sim.below(order.size))
  ending = sim.one_of(["\n", "\r\n"])

  var text = sim.one_of(["", "\u{feff}"]) + order.join(",") + ending, to = "A", trip = 0
  for row in 0..row_count {
    from = if Sim.below(2) == 0 { copy to } else { any_name(has_quotes) }
    trip += Int(from != to)
    to = any_name(has_quotes)
    cells = order.map(column => match column[..] {
      "from" => cell_of(from)
      "to" => cell_of(to)
      "trip" => cell_of("T{trip}")
      "arrives" => cell_of(any_time(3 * row + 1))
      "note" => ""
      else => cell_of(any_time(3 * row))
    })

    text.add(cells.join(",") + ending)
  }

  text
}

fn any_name(has_quotes: Bool) -> Text {
  sim.one_of(names.filter(name => has_quotes or not needs_quotes(name)))
}

fn needs_quotes(text: Str) -> Bool { text.has(',') or text.has('\n') }

fn any_time(hour: Int) -> Text {
  seconds = sim.one_of(["", ":00", ":59", ":{10 + Sim.below(50)}"])
  "{hour.zero_pad(sim.one_of([1, 2, 2, 5]))}:{Sim.below(60).zero_pad(2)}{seconds}"
}

fn cell_of(text: Str) -> Text {
  quoted(
    sim.one_of(["", "", "", " ", "\t ", "\u{3000}"])
      + text
      + sim.one_of(["", "", "", " ", "\u{a0} "])
  )
}

fn quoted(text: Str) -> Text {
  if needs_quotes(text) { "\"{text}\"" } else { text }
}

// The same table, with up to two of Unicode's space separators at each end of every cell.
pub fn with_spaces(text: Str) -> Text {
  rows = csv.rows(text, ',') catch _ { panic("a sample is well formed") }
  rows.map(row => row.map(cell => quoted(any_spaces() + cell + any_spaces())).join(",")).join("\n")
}

const space_separators = {
  ranges = unicode.category_ranges("Zs") else panic("Zs is a category")
  var found = List<Text>()
  for at in 0..ranges.size by 2 {
    for code in ranges[at]..=ranges[at + 1] { found.push("{Char(u32(code))}") }
  }

  found
}

fn any_spaces() -> Text {
  List.filled_by(Sim.below(3), _ => sim.one_of(space_separators)).join("")
}

// A file with a column for notes, and the line on which each of these rows begins. It may have
// empty lines, and line breaks inside its notes.
pub fn spread_out(header: Str, rows: [Text]) -> (Text, List<Int>) {
  (ending, is_tidy) = (sim.one_of(["\n", "\r\n"]), Sim.below(3) == 0)
  var text = sim.one_of(["", "\u{feff}"]) + "note,{header}", starts = List<Int>(), line = 1
  for row in rows {
    (gap, breaks) = if is_tidy { (0, 0) } else { (Sim.below(3), Sim.below(3)) }
    text.add(ending.repeat(1 + gap) + quoted("é" + ending.repeat(breaks)) + ",{row}")
    starts.push(line + 1 + gap)
    line += 1 + gap + breaks
  }

  (text + sim.one_of(["", ending]), starts)
}

// Changes, adds or removes one byte, or cuts off the end.
pub fn damage(edit bytes: List<u8>, least: Size) {
  if bytes.size <= least { return }
  at = least + Sim.below(bytes.size - least)
  byte = if Sim.below(4) == 0 {
    u8(Sim.below(256))
  } else {
    sim.one_of("\n\r\",:069/; \u{b}".bytes)
  }

  match Sim.below(4) {
    0 => bytes[at] = byte
    1 => bytes.insert(at, byte)
    2 => bytes.remove(at)
    else => bytes.truncate(at)
  }
}
