// Sorts by time. A day has few enough seconds to count the items at each, which is quicker than
// comparing them.
part order_proof

spec fn comes_before(times: [u32], i: Int, j: Int) -> Bool {
  0 <= i < times.size
    and 0 <= j < times.size
    and (times[i] < times[j] or (times[i] == times[j] and i < j))
}

// `positions` has each position in `times` once, in order of time, and with ties in order.
pub spec fn is_order_of(positions: [u32], times: [u32]) -> Bool {
  positions.size == times.size
    and (every at in positions { at < times.size })
    and (every at in 0..times.size {
      any found in positions { found == at }
    })
    and every j in 0..positions.size {
      every i in 0..j { comes_before(times, positions[i], positions[j]) }
    }
}

pub fn by_time(times: [u32]) -> List<u32> {
  claim is_order_of(result, times)

  var places = Places.of(times) else return by_comparing(times)
  var positions = List<u32>.filled(times.size, 0)
  proof places_are_in_order(times)
  for at, time in times {
    invariant positions.size == times.size and places.are_after(times, at)
    invariant every i in 0..at { positions[place_of(times, i)] == i }

    positions[places.next(time)] = u32(at)
  }

  proof placing_sorts(positions, times)
  positions
}

fn by_comparing(times: [u32]) -> List<u32> {
  claim is_order_of(result, times)

  var positions = List.filled_by(times.size, at => u32(at))
  positions.sort_by_int(at => times[at])
  positions
}

// `sorted` is in order of one time, and then of another. No item is lost or repeated, and ties are
// in the order that they had.
pub spec fn is_stable_sort<T: Exact>(
  sorted: [T],
  items: [T],
  first: fn(T) -> u32,
  second: fn(T) -> u32,
) -> Bool {
  sorted.sorted((a, b) => (first(a), second(a)) < (first(b), second(b)))
    and keeps_ties(sorted, items, (a, b) => (first(a), second(a)) < (first(b), second(b)))
}

pub fn by_two_times<T: Plain>(
  take items: List<T>,
  first: fn(T) -> u32,
  second: fn(T) -> u32,
) -> List<T> {
  claim is_stable_sort(result, items, first, second)

  firsts = items.map(first)
  var places = Places.of(firsts) else {
    items.sort_by_int(item => both_times(first(item), second(item)))
    return items
  }

  var homes = List<u32>.filled(items.size, 0)
  by_second = by_time(items.map(second))
  spec times = gathered(firsts, by_second)
  spec var by_first = homes
  proof gathering_keeps_counts(firsts, by_second)
  proof places_are_in_order(times)
  for i, at in by_second {
    invariant homes.size == by_first.size == items.size and places.are_after(times, i)
    invariant every k in 0..i { homes[by_second[k]] == place_of(times, k) }
    invariant every k in 0..i { by_first[place_of(times, k)] == k }

    homes[at] = u32(places.next(firsts[at]))
    spec by_first[homes[at]] = u32(i)
  }

  proof placing_sorts(by_first, times)
  proof two_orders_sort(items, by_second, by_first, first, second)
  prove every place, i in by_first { homes[by_second[i]] == place }
  send_home(edit items, edit homes)
  items
}

// One number that sorts as two times do.
fn both_times(first: u32, second: u32) -> Int { (Int(first) - (1 << 31)) * (1 << 32) + second }

// Moves each item to its home, without a second list. Every swap sends one item home. Following a
// cycle of swaps would wait for memory at each, so this sweeps the list until none is left to make.
fn send_home<T: Plain>(edit items: [T], edit homes: [u32]) {
  proved require homes.size == items.size, homes.all_distinct(home => home)
  claim every i, home in old homes { identical(items.get(home), some((old items)[i])) }

  var strays = List.filled_by(items.size, at => u32(at))
  while not strays.is_empty() {
    var kept = 0
    for i in 0..strays.size {
      invariant are_carried(old items, old homes, items, homes) and 0 <= kept <= i
      invariant every at, home in homes {
        home == at or any k in 0..strays.size { strays[k] == at and (k < kept or k >= i) }
      }

      at = strays[i]
      home = homes[at]
      items.swap(at, home)
      homes.swap(at, home)
      strays[kept] = at
      kept += Int(homes[at] != at)
    }

    strays.truncate(kept)
  }
}

// Items have only been moved together with their homes.
spec fn are_carried<T: Exact>(before: [T], homes_before: [u32], items: [T], homes: [u32]) -> Bool {
  before.size == homes_before.size == items.size == homes.size
    and is_permutation(homes, homes_before)
    and homes.all_distinct(home => home)
    and every i in 0..items.size {
      every j in 0..items.size {
        if homes[j] == homes_before[i] { identical(items[j], before[i]) }
      }
    }
}

// For each second, where the next item with that time goes.
type Places { places: List<u32> }

// The first `done` of these times have been given their places.
spec fn Places.are_after(self, times: [u32], done: Int) -> Bool {
  0 <= done <= times.size and every time, place in @places {
    place == count_below(times, time) + count_at(times[..done], time)
  }
}

// Counting stops paying when there are this many seconds for each item.
const most_seconds_per_item = 8

// Returns none if there are too few items for their times.
fn Places.of(times: [u32]) -> Places? {
  claim if result is some(places) { places.are_after(times, 0) }

  latest = try times.max()
  if latest >= most_seconds_per_item * times.size { return none }
  var places = List<u32>.filled(Int(latest) + 1, 0)
  for at, time in times {
    invariant every second, count in places { count == count_at(times[..at], second) }

    places[time] += 1
  }

  var total: u32 = 0
  for time in 0..places.size {
    invariant total == count_below(times, time)
    invariant every i, place in places {
      place == if i < time { count_below(times, i) } else { count_at(times, i) }
    }

    total += replace(edit places[time], total)
  }

  Places { places }
}

inline fn Places.next(edit self, time: u32) -> Size {
  @places[time] += 1
  @places[time] - 1
}
