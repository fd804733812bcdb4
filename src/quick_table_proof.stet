// Why a grid's cells are those that the csv library would find. Each line is just what its writer
// would write for them, and it's proved to read that back.
part of quick_rows

spec fn row_at(text: [u8], ends: [u16], width: Int, first: Int) -> [List<u8>] {
  range_list(first, first + width).map(at => cell_text(text, ends, at))
}

// The rows from the one that starts with the cell `first`.
spec fn rows_from(text: [u8], ends: [u16], width: Int, first: Int) -> [List<List<u8>>] {
  decreases ends.size - first

  if width < 1 or first >= ends.size - 1 { return [] }
  [row_at(text, ends, width, first)] + rows_from(text, ends, width, first + width)
}

// A cell ends with a comma, or else with its line.
proof fn cells_are_bare(text: [u8], ends: [u16], width: Int, at: Int) {
  require is_grid(text, ends, width), is_utf8(text), 0 <= at < ends.size - 1

  spec cell = cell_text(text, ends, at)
  spec end = cell_end(text, ends, at)
  claim ends[at] <= end < ends[at + 1] <= text.size and cell == text[ends[at]..end]
  claim if (at + 1) % width == 0 {
    text[end..ends[at + 1]] == "\n" or text[end..ends[at + 1]] == "\r\n"
  } else {
    text[end..ends[at + 1]] == ","
  }

  claim every byte in cell { byte is not ',' | '"' | '\r' | '\n' }
  claim not cell.starts_with(byte_order_mark)
  claim is_utf8(cell)

  prove not appears_at(text, byte_order_mark, ends[at])
}

spec fn texts_at(text: [u8], ends: [u16], width: Int, first: Int) -> [Text] {
  row_at(text, ends, width, first).map(cell => cell.utf8() else "")
}

proof fn lines_are_written_rows(text: [u8], ends: [u16], width: Int, first: Int, count: Int) {
  require is_grid(text, ends, width), is_utf8(text), width >= 2
  require first >= 0, first % width == 0, first + width < ends.size, 1 <= count <= width

  spec end = cell_end(text, ends, first + count - 1)
  claim ends[first] <= end <= text.size
  claim csv.format_row(texts_at(text, ends, width, first), count, ',') == text[ends[first]..end]

  decreases count

  cells_are_bare(text, ends, width, first + count - 1)
  prove texts_at(text, ends, width, first)[count - 1].bytes
    == cell_text(text, ends, first + count - 1)
  if count > 1 {
    lines_are_written_rows(text, ends, width, first, count - 1)
    prove (first + count - 1) % width != 0
  }
}

proof fn written_rows_read_back(row: [Text], line_break: [u8], rest: [u8]) {
  require row.size > 0, line_break == "\n" or line_break == "\r\n"

  spec text = csv.format_row(row, row.size, ',') + line_break + rest
  claim csv.table_of(text, ',') == [row.map(cell => cell.bytes)] + csv.table_of(rest, ',')

  csv.row_round_trip(row, ',', line_break, rest, false)
}

proof fn grids_are_tables(text: [u8], ends: [u16], width: Int, first: Int) {
  require is_grid(text, ends, width), is_utf8(text), width >= 2
  require 0 <= first < ends.size, first % width == 0
  claim ends[first] <= text.size
  claim csv.table_of(text[ends[first]..], ',') == rows_from(text, ends, width, first)
  decreases ends.size - first

  if first < ends.size - 1 {
    next = first + width
    prove next < ends.size and next % width == 0
    grids_are_tables(text, ends, width, next)
    lines_are_written_rows(text, ends, width, first, width)
    cells_are_bare(text, ends, width, next - 1)

    row = texts_at(text, ends, width, first)
    end = cell_end(text, ends, next - 1)
    prove every at in first..next { is_utf8(cell_text(text, ends, at)) } by {
      cells_are_bare(text, ends, width, at)
    }

    prove row.map(cell => cell.bytes) == row_at(text, ends, width, first)
    written_rows_read_back(row, text[end..ends[next]], text[ends[next]..])
    prove text[ends[first]..] == text[ends[first]..end] + text[end..ends[next]] + text[ends[next]..]
  }
}

proof fn rows_are_in_order(text: [u8], ends: [u16], width: Int, first: Int, count: Int) {
  require width >= 1, count >= 0, first + count * width == ends.size - 1
  claim rows_from(text, ends, width, first).size == count
  claim every i, row in rows_from(text, ends, width, first) {
    row == row_at(text, ends, width, first + i * width)
  }

  decreases count

  if count > 0 {
    rows_are_in_order(text, ends, width, first + width, count - 1)
  }
}

proof fn blocks_have_rows(block: Block, ends: [u16], width: Int) {
  require is_grid(block.text(), ends, width), is_utf8(block.text()), width >= 2
  claim block.rows().size == (ends.size - 1) / width
  claim every i, row in block.rows() { row == row_at(block.text(), ends, width, i * width) }

  grids_are_tables(block.text(), ends, width, 0)
  rows_are_in_order(block.text(), ends, width, 0, (ends.size - 1) / width)
}

// Each connection so far is what its row says.
spec fn has_connections(
  stations: QuickIndex,
  layout: Layout,
  block: Block,
  ends: [u16],
  rows: ConnectionRows,
) -> Bool {
  every i, connection in rows.connections {
    cells = row_at(block.text(), ends, layout.width, i * layout.width)
    is_connection_row(stations.plain, layout, cells, connection, rows.trips)
  }
}
