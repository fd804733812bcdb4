// Sorts positions by time, which moves less memory than sorting the items would.

// Returns the positions from 0 to `count`, in order of their times. Ties stay in order.
pub fn by_time(count: Size, time_of: fn(Int) -> u32) -> List<u32> {
  var entries = List.filled_by(count, i => (u64(time_of(i)) << 32) | u32(i))
  entries.sort_by_int(entry => Int(entry >> 32))
  entries.map(entry => u32.wrap(entry))
}
