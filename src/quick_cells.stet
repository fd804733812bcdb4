// Finds a block's cells, 64 bytes at a time.
part of quick_rows

// Returns 0, and then the position after each cell's comma or line feed. Returns none unless every
// line has `width` cells, with no quotes, and with no carriage return except at its end.
fn cell_ends(block: Block, width: Size) -> List<u16>? {
  require block.size <= most_block_bytes, width >= 1
  claim if result is some(ends) { is_grid(block.text(), ends, width) }

  ends = try separator_ends(block)
  if ends.last() != block.size or block.bytes[..block.size].contains(byte_order_mark) {
    return none
  }

  var column = 0, is_ragged = false
  for at in 1..ends.size {
    invariant column == (at - 1) % width
    invariant is_ragged
      or every k in 1..at { (block.bytes[ends[k] - 1] == '\n') == (k % width == 0) }

    column = if column + 1 == width { 0 } else { column + 1 }
    is_ragged = is_ragged | ((block.bytes[ends[at] - 1] == '\n') != (column == 0))
  }

  if is_ragged or column != 0 { none } else { ends }
}

// The csv library's lemmas don't cover a bare cell that starts with this.
const byte_order_mark = "\u{feff}"

simd fn separator_ends(block: Block) -> List<u16>? {
  require block.size <= most_block_bytes
  claim if result is some(ends) {
    are_ends(block.text(), ends, ends.size, block.size) and is_usual(block.text(), block.size)
  }

  var ends = List<u16>.filled(1, 0), count = 1
  var unusual: u64 = 0, after_return: u64 = 0
  for at in 0..block.size by 64 {
    invariant are_ends(block.text(), ends, count, at)
    invariant unusual != 0 or is_usual(block.text(), at)
    invariant after_return == u64(block.text().get(at - 1) == '\r')

    spec text = block.text()
    (feeds, crs) = (block.mask_of(at, '\n'), block.mask_of(at, '\r'))
    found = block.mask_of(at, '"') | lone_returns(feeds, crs, after_return)
    prove if unusual == 0 and found == 0 { is_usual(text, at + 64) }

    unusual |= found
    after_return = crs >> 63

    separators = feeds | block.mask_of(at, ',')
    spec (before, first) = (ends, count)
    count = add_ends(edit ends, count, at, separators)
    proof ends_go_on(text, before, ends, first, at, separators, count - first)
    prove are_ends(text, ends, count, at + 64)
  }

  if unusual != 0 { return none }
  ends.truncate(count)
  ends
}

// Which of the 64 bytes from `at` are this one.
inline fn Block.mask_of(self, at: Size, byte: u8) -> u64 {
  proved require at < @size
  claim marks(result, @text(), at, byte)

  bytes = @bytes[at..at + 64]
  masks.bitmask_x64(k => bytes[k] == byte) & (u64.max_value() >> max(at + 64 - @size, 0))
}

// The bytes that follow a carriage return, and aren't line feeds.
inline fn lone_returns(feeds: u64, crs: u64, after_return: u64) -> u64 {
  ((crs <<% 1) | after_return) & ~feeds
}

// Writes the position after each separator, from `ends[first]` on. Returns where they stop.
inline fn add_ends(edit ends: List<u16>, first: Size, at: Size, separators: u64) -> Size {
  proved require first <= ends.size
  claim result == first + separators.count_ones() and result <= ends.size
  claim has_ends(old ends, ends, first, at, separators, result - first)

  // Writing eight at a time, even if there are fewer, saves a branch that's hard to predict.
  end = first + separators.count_ones()
  if ends.size < end + 8 { ends.grow_to(end + 2048, 0) }
  var left = separators, next = first
  while next < end {
    invariant first <= next and end <= ends.size and left == cleared(separators, next - first)

    edit eight = ends[next..next + 8]
    for k in 0..8 {
      invariant left == cleared(separators, next - first + k)
      invariant every i in 0..k { eight[i] == at + nth_bit(separators, next - first + i) + 1 }

      eight[k] = u16(at + left.trailing_zeros() + 1)
      left = masks.clear_first_set_bit(left)
    }

    next += 8
  }

  end
}

// Leaves out the spaces around it, and so any carriage return at the end of its line.
inline fn cell_at(block: Block, ends: [u16], at: Size) -> Cell {
  proved require are_ends(block.text(), ends, ends.size, block.size)
  claim block.text_of(result) == spaces.trimmed(cell_text(block.text(), ends, at))

  (start, end) = spaces.trimmed_range(block.bytes, ends[at], ends[at + 1] - 1)
  Cell { start, end }
}
