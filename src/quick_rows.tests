import sim
import ./csv_samples { damage, random_csv, sample_stations }

// Passes on the lines after the header. The spare bytes look like more cells.
fn with_block(text: Str, columns: [Str], read: fn(Layout, Block)) {
  header = text[..text.find_or_end('\n') + 1]
  bytes = concat([text[header.size..], "\",\r\n".repeat(spare_bytes / 4)])
  read(csv_table.layout_of(header, columns), Block { bytes, size: text.size - header.size })
}

fn sample(columns: [Str], row_count: Size, is_damaged: Bool) -> Text {
  var bytes = random_csv(columns, row_count, false).into_bytes()
  if is_damaged { damage(edit bytes, bytes.find_or_end('\n') + 1) }
  if bytes.last() != '\n' { bytes.push('\n') }
  bytes.utf8_lossy()
}

test "connections are read as the plain reader does, or left to it" (size: u8, is_damaged: Bool) {
  index = QuickIndex(sample_stations())
  text = sample(inputs.connection_columns, size % 12, is_damaged)
  with_block(text, inputs.connection_columns, (layout, block) => {
    match read_connections(index, layout, block) {
      some(rows) => expect inputs.read_connections(index.plain, text).rows == rows
      none => expect is_damaged
    }
  })
}

test "queries are read as the plain reader does, or left to it" (size: u8, is_damaged: Bool) {
  index = QuickIndex(sample_stations())
  text = sample(inputs.query_columns, size % 12, is_damaged)
  with_block(text, inputs.query_columns, (layout, block) => {
    match read_queries(index, layout, block) {
      some(queries) => expect inputs.read_queries(index.plain, text) == queries
      none => expect is_damaged
    }
  })
}

test "a time with any one character changed is read as the plain reader does" {
  for time in ["09:59", "99:59:59", "00:00:00"] {
    for at in 0..time.size {
      for byte in 0..256 {
        var bytes = concat([time, " ".repeat(spare_bytes)])
        bytes[at] = u8(byte)
        expected = if bytes[..time.size].utf8() is some(text) {
          times.parse_time(text)
        } else {
          none
        }

        block = Block { bytes, size: time.size }
        expect read_time(block, Cell { start: 0, end: time.size }) == expected
      }
    }
  }
}

test "short rows and long rows don't make up for each other" {
  text = "from,time,to\nA,8:00\nA,A,8:00,A\n"
  with_block(text, inputs.query_columns, (layout, block) => {
    expect read_queries(QuickIndex(sample_stations()), layout, block) is none
  })
}

fn quick_query_count(rows: Str) -> Int? {
  var count: Int? = none
  with_block("from,time,to,note\n" + rows, inputs.query_columns, (layout, block) => {
    count = read_queries(QuickIndex(sample_stations()), layout, block)?.size
  })

  count
}

test "wherever a vector ends, a line may end in CR LF, and odd bytes are left to the plain reader" {
  start = "A,8:00,A," + "x".repeat(each(50..60))
  expect quick_query_count(start + "\r\nA,9:00,A,\r\n") == 2
  expect quick_query_count(
    start + each("\rx\n", "\r\r\n", "\"\n", "\u{feff}\n", ",\n", "\n\n", "\r")
  ) is none
}
