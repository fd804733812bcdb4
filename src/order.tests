// Small times are counted, and large ones are compared.
fn scaled(items: [(u8, u8, u8)], is_large: Bool) -> List<(u32, u32, u8)> {
  unit: u32 = if is_large { 0x5555_5555 } else { 1 }
  items.map(((a, b, tag)) => (a % 4 * unit, b % 4 * unit, tag))
}

test "positions by time come out as a stable sort has them" (
  raw: List<(u8, u8, u8)>,
  is_large: Bool,
) {
  items = scaled(raw, is_large)
  expect by_time(items.map(item => item.0)).map(at => items[at]) == items.sorted_by(item => item.0)
}

test "items by two times come out as a stable sort has them" (
  raw: List<(u8, u8, u8)>,
  is_large: Bool,
) {
  items = scaled(raw, is_large)
  expect by_two_times(items, item => item.0, item => item.1)
    == items.sorted_by(item => (item.0, item.1))
}
