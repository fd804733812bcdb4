// Reads a CSV file's header and rows. Columns are found by name, and other columns are ignored.
import csv
import ./input_error { InputError }
import ./spaces

// How many cells a row has, and the positions of those that are wanted.
pub data Layout { width: Size, columns: List<Size> }

pub fn Layout.fits(self, wanted_count: Size) -> Bool {
  @columns.size == wanted_count <= @width and @columns.all(column => column < @width)
}

// A file's first row, apart from case and the spaces around its cells.
spec fn headings_of(text: [u8]) -> [List<u8>] {
  header = csv.table_of(csv.without_bom(text, true), ',').first() else return []
  header.map(cell => spaces.trimmed(cell).lower_ascii())
}

// The rows after the header, as the csv library defines them.
pub spec fn rows_of(text: [u8]) -> [List<List<u8>>] {
  csv.table_of(csv.after_records(csv.without_bom(text, true), ',', false, 1), ',')
}

pub spec fn Layout.cell(self, row: [List<u8>], column: Int) -> [u8] {
  position = @columns.get(column) else return []
  cell = row.get(position) else return []
  spaces.trimmed(cell)
}

// Only reads the text's header.
pub fn layout_of(text: Str, columns: [Str]) -> Layout {
  claim if succeeds { result.columns.size == columns.size }
  claim if succeeds {
    every column in result.columns { column < result.width }
  }

  // Each column is under its own heading, and no other has that heading.
  claim if succeeds {
    result.width == headings_of(text).size and every i, column in columns {
      every at, heading in headings_of(text) {
        (heading == column.bytes) == (at == result.columns[i])
      }
    }
  }

  // A named reader would refuse two columns with one name, even if neither is wanted.
  var reader = csv.reader(text, ',')
  _ = reader.next()
  headings = reader.row.map(cell => spaces.trim(cell).lower_ascii())
  Layout { columns: columns.map(column => position_of(column, headings)), width: headings.size }
}

fn position_of(column: Str, headings: [Text]) -> Size {
  claim if succeeds {
    result < headings.size and every i, heading in headings { (heading == column) == (i == result) }
  }

  at = headings.find_where(heading => heading == column)
    else fail InputError { message: "the header has no column \"{column}\"" }
  if headings[at + 1..].any(heading => heading == column) {
    fail InputError { message: "the header has more than one column \"{column}\"" }
  }

  at
}

// Passes on each row's position, the line on which it begins, and its cells for these columns,
// without the spaces around them. None is empty.
pub fn for_each_row<n>(
  text: Str,
  columns: [Str; n],
  handle: fn(Int, Size, [Str; n]) fails InputError,
) {
  {
    layout = layout_of(text, columns)
    var reader = csv.reader(text, ','), at = 0
    _ = reader.next()  // the header
    while reader.next() {
      invariant 0 <= at <= rows_of(text).size
        and not reader.is_exact()
        and reader.separator_byte() == ','
      invariant csv.table_of(reader.remaining(), ',') == rows_of(text)[at..]

      handle(at, reader.line, wanted_cells(reader.row, layout, columns)) catch e {
        fail InputError { message: "line {reader.line}: {e.message}" }
      }

      at += 1
    }
  } catch csv.ParseError(e) {
    fail InputError { message: "line {e.line}: {e.kind.message()}" }
  }
}

fn wanted_cells<n>(row: [Text], layout: Layout, columns: [Str; n]) -> [Str; n] {
  proved require layout.columns.size == n
  claim if succeeds {
    every i in 0..n {
      result[i].bytes == layout.cell(row.map(cell => cell.bytes), i)
    }
  }

  if row.size != layout.width {
    fail InputError { message: "a row has a different number of cells than the header" }
  }

  var cells = columns
  for i, position in layout.columns {
    cells[i] = spaces.trim(row[position])
    if cells[i].is_empty() { fail InputError { message: "{columns[i]} is empty" } }
  }

  cells
}
