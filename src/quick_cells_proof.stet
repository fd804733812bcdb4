// Why the masks find every separator, and nothing else.
part of quick_rows

spec fn is_separator(text: [u8], at: Int) -> Bool { text.get(at) == ',' or text.get(at) == '\n' }

// The first `count` ends are 0, and then the position after each separator before `done`.
spec fn are_ends(text: [u8], ends: [u16], count: Int, done: Int) -> Bool {
  1 <= count <= ends.size
    and ends[0] == 0
    and ends[count - 1] <= done
    and (every k in 1..count { is_one_cell(text, ends[k - 1], ends[k]) })
    and every at in ends[count - 1]..done { not is_separator(text, at) }
}

spec fn is_one_cell(text: [u8], start: Int, end: Int) -> Bool {
  start < end
    and is_separator(text, end - 1)
    and every at in start..end - 1 { not is_separator(text, at) }
}

// There's no quote before `done`, and nothing there but a line feed follows a carriage return.
spec fn is_usual(text: [u8], done: Int) -> Bool {
  every at, byte in text {
    if at < done { byte != '"' and (text.get(at - 1) != '\r' or byte == '\n') }
  }
}

spec fn is_grid(text: [u8], ends: [u16], width: Int) -> Bool {
  are_ends(text, ends, ends.size, text.size)
    and is_usual(text, text.size)
    and not text.contains(byte_order_mark)
    and ends.last() == text.size
    and width >= 1
    and (ends.size - 1) % width == 0
    and every k in 1..ends.size { (text.get(ends[k] - 1) == '\n') == (k % width == 0) }
}

spec fn marks(mask: u64, text: [u8], at: Int, byte: u8) -> Bool {
  every k in 0..64 { has_bit(mask, k) == (text.get(at + k) == byte) }
}

// The mask without its lowest `count` bits that are set.
spec fn cleared(mask: u64, count: Int) -> u64 {
  if count <= 0 { mask } else { masks.clear_first_set_bit(cleared(mask, count - 1)) }
}

spec fn nth_bit(mask: u64, n: Int) -> Int { masks.first_set_bit(cleared(mask, n)) }

proof fn clearing_drops_a_bit(mask: u64) {
  claim (mask.count_ones() == 0) == (mask == 0)
  claim mask == 0 or masks.clear_first_set_bit(mask).count_ones() == mask.count_ones() - 1
}

proof fn clearing_goes_upward(mask: u64, count: Int) {
  require 0 <= count <= mask.count_ones()
  claim cleared(mask, count).count_ones() == mask.count_ones() - count
  claim every k in 0..64 {
    has_bit(cleared(mask, count), k)
      == (has_bit(mask, k) and (count == 0 or k > nth_bit(mask, count - 1)))
  }

  decreases count

  if count > 0 {
    clearing_goes_upward(mask, count - 1)
    clearing_drops_a_bit(cleared(mask, count - 1))
  }
}

// After the first `first` ends come those of the mask's first `count` separators.
spec fn has_ends(before: [u16], ends: [u16], first: Int, at: Int, mask: u64, count: Int) -> Bool {
  0 <= first <= before.size
    and first + max(count, 0) <= ends.size
    and (every k in 0..first { ends[k] == before[k] })
    and every k in first..first + count { ends[k] == at + nth_bit(mask, k - first) + 1 }
}

proof fn ends_go_on(
  text: [u8],
  before: [u16],
  ends: [u16],
  first: Int,
  at: Int,
  mask: u64,
  count: Int,
) {
  require are_ends(text, before, first, at),
    has_ends(before, ends, first, at, mask, mask.count_ones())
  require every k in 0..64 { has_bit(mask, k) == is_separator(text, at + k) }
  require 0 <= count <= mask.count_ones()
  claim are_ends(text, ends, first + count, at + nth_bit(mask, count))
  claim count < mask.count_ones() or nth_bit(mask, count) == 64
  decreases count

  clearing_goes_upward(mask, count)
  clearing_drops_a_bit(cleared(mask, count))
  if count > 0 {
    ends_go_on(text, before, ends, first, at, mask, count - 1)
    clearing_goes_upward(mask, count - 1)
    clearing_drops_a_bit(cleared(mask, count - 1))
    prove is_one_cell(text, ends[first + count - 2], ends[first + count - 1])
  }

  prove every i in at..at + nth_bit(mask, count) { not has_bit(cleared(mask, count), i - at) }
}

// Where a cell ends, before its separator and any carriage return.
spec fn cell_end(text: [u8], ends: [u16], at: Int) -> Int {
  (some(start), some(next)) = (ends.get(at), ends.get(at + 1)) else return 0
  if next - 1 > start and text.get(next - 2) == '\r' { next - 2 } else { next - 1 }
}

spec fn cell_text(text: [u8], ends: [u16], at: Int) -> [u8] {
  (start, end) = (ends.get(at) else 0, cell_end(text, ends, at))
  if start <= end <= text.size { text[start..end] } else { [] }
}
