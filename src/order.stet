// Sorts by time. A day has few enough seconds to count the items at each, which is quicker than
// comparing them.

// Returns the positions of the items, in order of their times. Ties stay in order.
pub fn by_time<T: Plain>(items: [T], time_of: fn(T) -> u32) -> List<u32> {
  var places = Places.of(items, time_of) else {
    var positions = List.filled_by(items.size, at => u32(at))
    positions.sort_by_int(at => time_of(items[at]))
    return positions
  }

  var positions = List<u32>.filled(items.size, 0)
  for at, item in items { positions[places.next(time_of(item))] = u32(at) }
  positions
}

// Sorts by one time, and then by another. Ties stay in order.
pub fn by_two_times<T: Plain>(
  take items: List<T>,
  first: fn(T) -> u32,
  second: fn(T) -> u32,
) -> List<T> {
  var places = Places.of(items, first) else {
    items.sort_by_int(item => (Int(first(item)) - (1 << 31)) * (1 << 32) + second(item))
    return items
  }

  var homes = List<u32>.filled(items.size, 0)
  by_second = by_time(items, second)
  for i, at in by_second {
    items.prefetch(by_second.get(i + prefetch_distance) else at)
    homes[at] = u32(places.next(first(items[at])))
  }

  send_home(edit items, edit homes)
  items
}

const prefetch_distance = 16

// Moves each item to its home, without a second list. Every swap sends one item home. Following a
// cycle of swaps would wait for memory at each, so this sweeps the list until none is left to make.
fn send_home<T: Plain>(edit items: [T], edit homes: [u32]) {
  var strays = List.filled_by(items.size, at => u32(at))
  while not strays.is_empty() {
    var kept = 0
    for i in 0..strays.size {
      at = strays[i]
      home = homes[at]
      items.swap(at, home)
      homes.swap(at, home)
      strays[kept] = at
      kept += Int(homes[at] != at)
    }

    strays.truncate(kept)
  }
}

// For each second, where the next item with that time goes.
type Places { places: List<u32> }

// Counting stops paying when there are this many seconds for each item.
const most_seconds_per_item = 8

// Returns none if there are too few items for their times.
fn Places.of<T: Plain>(items: [T], time_of: fn(T) -> u32) -> Places? {
  if items.is_empty() { return none }
  var places = List<u32>()
  for item in items {
    time = time_of(item)
    if time >= places.size {
      if time >= most_seconds_per_item * items.size { return none }
      places.grow_to(Int(time) + 1, 0)
    }

    places[time] += 1
  }

  var total: u32 = 0
  for edit place in places { total += replace(edit place, total) }
  Places { places }
}

inline fn Places.next(edit self, time: u32) -> Size {
  @places[time] += 1
  @places[time] - 1
}
