// Reads the usual kind of CSV row quickly. It gives up on quotes, blank lines and mistakes, and
// leaves those to inputs.stet. Whatever it does read, it reads in the same way.
part quick_cells, quick_cells_proof, quick_rows_proof, quick_table_proof

import csv
import masks
import ./connection_rows { ConnectionRows }
import ./csv_table { Layout }
import ./inputs { are_connection_rows, are_query_rows, is_connection_row, is_query_row }
import ./journey { Query }
import ./names { StationIndex }
import ./spaces
import ./times { Seconds }
import ./timetable { Connection, Station, StationId, TripId }

// Positions in a block fit in 16 bits.
pub const most_block_bytes = 0xffff - spare_bytes

// Bytes are read in whole vectors and words, so a block has this many after its end.
pub const spare_bytes = 64

// Whole lines of valid UTF-8, which are the first `size` bytes. The last ends in a line feed too.
pub data Block { bytes: [u8], size: Size } where size + spare_bytes <= bytes.size

pub spec fn Block.text(self) -> [u8] { @bytes[..@size] }

// What a block's rows are to the csv library.
pub spec fn Block.rows(self) -> [List<List<u8>>] { csv.table_of(@text(), ',') }

data Cell { start: Size, end: Size }

spec fn Block.text_of(self, cell: Cell) -> [u8] {
  if cell.start <= cell.end <= @bytes.size { @bytes[cell.start..cell.end] } else { [] }
}

pub fn read_queries(stations: QuickIndex, layout: Layout, block: Block) -> List<Query>? {
  require layout.fits(3)
  claim if is_utf8(block.text()) and result is some(queries) {
    are_query_rows(stations.plain, layout, block.rows(), queries)
  }

  ends = try cell_ends(block, layout.width)
  [from, time, to] = layout.columns else never
  var queries = List<Query>()
  queries.reserve_exact(ends.size / layout.width)
  for row in 0..(ends.size - 1) / layout.width {
    invariant queries.size == row and every i, query in queries {
      is_query_row(
        stations.plain,
        layout,
        row_at(block.text(), ends, layout.width, i * layout.width),
        query,
      )
    }

    first = row * layout.width
    queries.push(Query {
      origin: try stations.find(block, cell_at(block, ends, first + from)),
      start: try read_time(block, cell_at(block, ends, first + time)),
      destination: try stations.find(block, cell_at(block, ends, first + to)),
    })
  }

  proof if is_utf8(block.text()) { blocks_have_rows(block, ends, layout.width) }
  queries
}

pub fn read_connections(stations: QuickIndex, layout: Layout, block: Block) -> ConnectionRows? {
  require layout.fits(5)
  claim if is_utf8(block.text()) and result is some(rows) {
    are_connection_rows(stations.plain, layout, block.rows(), rows)
  }

  ends = try cell_ends(block, layout.width)
  [from, leaves, to, reaches, name] = layout.columns else never
  var rows = ConnectionRows {}, trip_name = block.bytes[..0], trip: TripId = 0
  rows.connections.reserve_exact(ends.size / layout.width)
  for row in 0..(ends.size - 1) / layout.width {
    invariant trip_name.is_empty() or rows.trips.is_named(trip, trip_name)
    invariant rows.connections.size == row and has_connections(stations, layout, block, ends, rows)

    first = row * layout.width
    departs = try read_time(block, cell_at(block, ends, first + leaves))
    arrives = try read_time(block, cell_at(block, ends, first + reaches))
    cell = cell_at(block, ends, first + name)
    if arrives < departs or cell.start == cell.end { return none }

    // A trip's rows are often together.
    if block.bytes[cell.start..cell.end] != trip_name {
      trip_name = block.bytes[cell.start..cell.end]
      trip = rows.trips.id_of(try trip_name.utf8())
    }

    prove has_connections(stations, layout, block, ends, rows)
    connection = Connection {
      from: try stations.find(block, cell_at(block, ends, first + from)),
      departs,
      to: try stations.find(block, cell_at(block, ends, first + to)),
      arrives,
      trip,
    }

    spec cells = row_at(block.text(), ends, layout.width, first)
    prove is_connection_row(stations.plain, layout, cells, connection, rows.trips)
    rows.connections.push(connection)
  }

  proof if is_utf8(block.text()) { blocks_have_rows(block, ends, layout.width) }
  rows
}

// HH:MM and HH:MM:SS are read as one word.
inline fn read_time(block: Block, cell: Cell) -> Seconds? {
  claim if result is some(time) { times.time_in(block.text_of(cell)) == time }

  size = cell.end - cell.start
  if size != 5 and size != 8 {
    return times.parse_time(try block.bytes[cell.start..cell.end].utf8())
  }

  word = block.bytes.load_le64(cell.start)
  time = time_of_word(word, size)
    else return times.parse_time(try block.bytes[cell.start..cell.end].utf8())
  proof usual_times_are_read(block.text_of(cell), word)
  time
}

inline fn time_of_word(word: u64, size: Int) -> Seconds? {
  proved require size == 5 or size == 8
  claim if result is some(time) { is_usual_time(word, size) and time == usual_time(word, size) }

  // Each byte becomes its digit, or 0 for a colon or for seconds that aren't there. Adding then
  // sets the top bit of one that's above its limit.
  digits = (word ^ zero_time) & (u64.max_value() >> (64 - 8 * size))
  if (digits | (digits +% headroom)) & 0x8080_8080_8080_8080 != 0 { return none }
  pairs = digits *% 10 +% (digits >> 8)
  prove is_usual_time(word, size) by bits
  prove pairs & 0xff == pair_at(word, 0) and (pairs >> 24) & 0xff == pair_at(word, 3) by bits
  prove (pairs >> 48) & 0xff == if size == 8 { pair_at(word, 6) } else { 0 } by bits
  Seconds((pairs & 0xff) * 3600 + ((pairs >> 24) & 0xff) * 60 + ((pairs >> 48) & 0xff))
}

const zero_time = "00:00:00".bytes.load_le64(0)
const headroom = 0x7f7f_7f7f_7f7f_7f7f - ("99:59:59".bytes.load_le64(0) ^ zero_time)

// A name of up to this many bytes is compared as three words, padded with zeros.
const short_name = 24

data Key { words: [u64; 3], size: Size }

// Finds most stations by one comparison, and the rest by the plain index.
pub type QuickIndex { pub readonly plain: StationIndex, keys: List<Key>, slots: List<StationId> }
  claim @keys.size == @plain.stations.size
  claim every id, key in @keys { key.is_for(@plain.stations[id].name) }

pub fn QuickIndex.new(stations: [Station]) -> QuickIndex {
  claim result.plain.stations == stations

  var slots = List<StationId>.filled(1 << (16 * stations.size).bit_width(), 0)
  keys = stations.map(station => key_of_name(station.name))
  for id, key in keys { slots[key.slot(slots.size)] = StationId(id) }
  QuickIndex { plain: StationIndex(stations), keys, slots }
}

fn key_of_name(name: Str) -> Key {
  claim result.is_for(name)

  var padded = [u8(0); short_name]
  start = name.bytes.first_items(short_name)
  padded[..start.size].copy_from(start)
  key_of(padded, name.size)
}

inline fn QuickIndex.find(self, block: Block, cell: Cell) -> StationId? {
  claim if result is some(id) { @plain.is_named(id, block.text_of(cell)) }

  key = key_of(block.bytes[cell.start..cell.start + short_name], cell.end - cell.start)
  id = @slots[key.slot(@slots.size)]
  if key.size <= short_name and @keys.get(id) == key { return id }
  @plain.get(try block.bytes[cell.start..cell.end].utf8())
}

const name_masks = List.filled_by(short_name + 1, size => {
  var mask = [u8(0); short_name]
  mask[..size].fill(0xff)
  [mask.load_le64(0), mask.load_le64(8), mask.load_le64(16)]
})

inline fn key_of(bytes: [u8], size: Size) -> Key {
  claim result.size == size
  claim every at in 0..min(size, short_name) { result.byte(at) == bytes[at] }

  mask = name_masks[min(size, short_name)]
  words = [
    bytes.load_le64(0) & mask[0],
    bytes.load_le64(8) & mask[1],
    bytes.load_le64(16) & mask[2],
  ]

  prove every at in 0..min(size, short_name) { byte_of(mask[at / 8], at % 8) == 0xff }

  Key { words, size }
}

inline fn Key.slot(self, slot_count: Size) -> Size {
  mixed = @words[0] ^ (@words[1] *% 0xff51_afd7_ed55_8ccd) ^ (@words[2] *% 0xc4ce_b9fe_1a85_ec53)
  Size(((mixed ^ (mixed >> 32)) *% 0x9e37_79b9_7f4a_7c15).mul_high(u64(slot_count)))
}
