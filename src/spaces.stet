// The spaces around a cell, which don't count. They're Unicode's space separators (Zs), such as the
// no-break space, and ASCII's tab, line feed, form feed and carriage return.

// How many bytes the space at the start has, or 0 if there's none.
inline fn first_space(bytes: [u8]) -> Size {
  match bytes {
    [' ' | '\t' | '\n' | '\r' | 0x0c, ..] => 1
    [0xc2, 0xa0, ..] => 2                      // U+00A0
    [0xe1, 0x9a, 0x80, ..] => 3                // U+1680
    [0xe2, 0x80, 0x80..=0x8a | 0xaf, ..] => 3  // U+2000 to U+200A, and U+202F
    [0xe2, 0x81, 0x9f, ..] => 3                // U+205F
    [0xe3, 0x80, 0x80, ..] => 3                // U+3000
    else => 0
  }
}

// The same for the end.
inline fn last_space(bytes: [u8]) -> Size {
  if first_space(bytes.last_items(1)) == 1 { return 1 }
  if first_space(bytes.last_items(2)) == 2 { return 2 }
  if first_space(bytes.last_items(3)) == 3 { 3 } else { 0 }
}

// What's left of a cell when there's no space at either end.
pub spec fn trimmed(cell: [u8]) -> [u8] {
  decreases cell.size

  (first, last) = (first_space(cell.first_items(3)), last_space(cell.last_items(3)))
  if last > 0 { return trimmed(cell[..cell.size - last]) }
  if first > 0 { trimmed(cell[first..]) } else { cell }
}

pub fn trim(cell: Str) -> Str {
  claim result.bytes == trimmed(cell)

  (start, end) = trimmed_range(cell, 0, cell.size)
  cell[start..end]
}

// Where the cell from `first` to `last` starts and ends, without the spaces around it.
pub inline fn trimmed_range(bytes: [u8], first: Size, last: Size) -> (Size, Size) {
  proved require first <= last <= bytes.size
  claim first <= result.0 <= result.1 <= last
  claim bytes[result.0..result.1] == trimmed(bytes[first..last])

  var start = first, end = last
  while start < end and not (is_visible(bytes[start]) and is_visible(bytes[end - 1])) {
    invariant trimmed(bytes[start..end]) == trimmed(bytes[first..last])

    cell = bytes[start..end]
    match (first_space(cell), last_space(cell)) {
      (0, 0) => break
      (size, 0) => start += size
      (_, size) => end -= size
    }
  }

  (start, end)
}

// Most cells start and end with such a byte, which is no part of any space.
inline fn is_visible(byte: u8) -> Bool { '!' <= byte <= '~' }

// A space on either side of a cell makes no difference to it.
pub proof fn spaces_are_ignored(cell: [u8], space: [u8]) {
  require 1 <= space.size <= 3, first_space(space) == space.size
  claim trimmed(cell + space) == trimmed(cell) and trimmed(space + cell) == trimmed(cell)
  decreases cell.size

  last = last_space(cell.last_items(3))
  if last > 0 { spaces_are_ignored(cell[..cell.size - last], space) }
}
