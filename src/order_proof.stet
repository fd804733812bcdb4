// Why counting sorts. An item's place is the number of items that belong before it, so no two have
// the same place, and between them they fill the list.
part of order

spec fn count_below(times: [u32], time: Int) -> Int { times.count(each => each < time) }
spec fn count_at(times: [u32], time: Int) -> Int { times.count(each => each == time) }

spec fn place_of(times: [u32], at: Int) -> Int {
  if not 0 <= at < times.size { return 0 }
  count_below(times, times[at]) + count_at(times[..at], times[at])
}

proof fn count_grows(times: [u32], at: Int, end: Int) {
  require 0 <= at < end <= times.size
  claim count_at(times[..at], times[at]) < count_at(times[..end], times[at])
}

proof fn places_are_in_order(times: [u32]) {
  claim every at in 0..times.size { 0 <= place_of(times, at) < times.size }
  claim every i in 0..times.size {
    every j in 0..times.size {
      if comes_before(times, i, j) { place_of(times, i) < place_of(times, j) }
    }
  }

  prove every at in 0..times.size { place_of(times, at) < count_below(times, times[at] + 1) } by {
    count_grows(times, at, times.size)
  }

  prove every i in 0..times.size {
    every j in 0..times.size {
      if comes_before(times, i, j) { place_of(times, i) < place_of(times, j) }
    }
  } by {
    if i < j { count_grows(times, i, j) }
  }
}

proof fn every_place_is_taken(times: [u32]) {
  claim every place in 0..times.size {
    any at in 0..times.size { place_of(times, at) == place }
  }

  places_are_in_order(times)
  pigeonhole_in_range(range_list(0, times.size), at => place_of(times, at), 0, times.size)
}

proof fn placing_sorts(positions: [u32], times: [u32]) {
  require positions.size == times.size
  require every at in 0..times.size { positions.get(place_of(times, at)) == at }
  claim is_order_of(positions, times)

  places_are_in_order(times)
  every_place_is_taken(times)
}

// Each number below the list's size is in it once.
spec fn is_shuffle(list: [u32]) -> Bool {
  (every at in list { at < list.size })
    and (every at in 0..list.size {
      any found in list { found == at }
    })
    and list.all_distinct(at => at)
}

spec fn gathered<T: Exact>(items: [T], sources: [u32]) -> [T] {
  require every at in sources { at < items.size }

  sources.map(at => items[at])
}

proof fn counted_once(list: [Int], item: Int) {
  require list.all_distinct(each => each)
  claim list.count_of(item) == Int(list.has(item))
}

proof fn shuffle_is_gathered<T: Exact>(items: [T], sources: [u32]) {
  require is_shuffle(sources), sources.size == items.size
  claim is_gathered(gathered(items, sources), items, sources.map(at => Int(at)))

  prove every at in 0..items.size { sources.map(each => Int(each)).count_of(at) == 1 } by {
    counted_once(sources.map(each => Int(each)), at)
  }
}

proof fn gathering_keeps_counts(times: [u32], sources: [u32]) {
  require is_shuffle(sources), sources.size == times.size
  claim every time: u32 {
    count_below(gathered(times, sources), time) == count_below(times, time)
  }

  (shuffled, in_order) = (sources.map(at => Int(at)), range_list(0, times.size))
  prove every at in shuffled + in_order { shuffled.count_of(at) == in_order.count_of(at) } by {
    prove in_order[at] == at
  }

  permutation_map(shuffled, in_order, at => times.get(at) else 0)
  prove shuffled.map(at => times.get(at) else 0) == gathered(times, sources)
}

// Putting items in order of their second times, and then of their first, sorts them by both.
proof fn two_orders_sort<T: Exact>(
  items: [T],
  by_second: [u32],
  by_first: [u32],
  first: fn(T) -> u32,
  second: fn(T) -> u32,
) {
  require is_order_of(by_second, items.map(second))
  require is_order_of(by_first, gathered(items.map(first), by_second))

  spec sorted = gathered(items, gathered(by_second, by_first))
  claim is_stable_sort(sorted, items, first, second)

  sources = gathered(by_second, by_first)
  prove is_shuffle(sources)
  shuffle_is_gathered(items, sources)
  keeps_ties_by_indexes(
    sorted,
    items,
    sources.map(at => Int(at)),
    (a, b) => (first(a), second(a)) < (first(b), second(b)),
  )
}
