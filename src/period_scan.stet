// The connection scan for a period: one pass backward, from the latest departure to the earliest.
//
// It finds how well a rider can do from each connection: the earliest arrival, and the fewest legs
// for that arrival. Going forward, one label wouldn't do, since a slower way to a junction may have
// fewer legs and still make the same train.
part period_scan_proof

import ./journey { Journey, Leg, Query, is_journey, is_ride }
import ./labels { unreached }
import ./links { Link, are_links, is_link }
import ./period { Period, is_as_good, is_option_within, leaves }
import ./times { Seconds }
import ./timetable { ConnectionId, StationId, Timetable }

// When a rider gets to the destination, and with how many legs.
data Cost { arrives: u32, legs: u32 }

const hopeless = Cost { arrives: unreached, legs: 0 }

inline fn Cost.is_below(self, other: Cost) -> Bool { @rank() < other.rank() }
inline fn Cost.rank(self) -> u64 { u64(@arrives) * (1 << 32) + @legs }

inline fn lower(one: Cost, other: Cost) -> Cost {
  if other.is_below(one) { other } else { one }
}

// The best that a rider can do on a connection, and on the platform just before it leaves.
data Prospect { aboard: Cost, waiting: Cost }

const no_prospect = Prospect { aboard: hopeless, waiting: hopeless }

// The prospects of the connections from `first` on. The others are of no use in this period.
type Window { destination: StationId, first: Size, prospects: List<Prospect> }

inline fn Window.prospect(self, at: Size) -> Prospect {
  @prospects.get(at - @first) else no_prospect
}

// It's as good as the other, and if they have the same two times, it has no more legs.
pub spec fn stands_for(timetable: Timetable, one: Journey, other: Journey) -> Bool {
  is_as_good(timetable, one, other)
    and if is_as_good(timetable, other, one) { one.legs.size <= other.legs.size }
}

// The list stands for every journey that leaves in the period and arrives before the deadline, and
// none of it is needless. This doesn't say that its own journeys follow the rules.
pub spec fn is_cover(
  timetable: Timetable,
  period: Period,
  deadline: Int,
  listed: [Journey],
) -> Bool {
  (every journey in listed {
    period.start <= leaves(timetable, journey) <= period.end and journey.arrives < deadline
  })
    and (every j in 0..listed.size {
      every i in 0..j {
        leaves(timetable, listed[i]) < leaves(timetable, listed[j])
          and listed[i].arrives < listed[j].arrives
      }
    })
    and every other: Journey {
      if is_option_within(timetable, period, other) and other.arrives < deadline {
        any journey in listed { stands_for(timetable, journey, other) }
      }
    }
}

// A period's worthwhile journeys, by departure. `deadline` is the earliest arrival of any journey
// that leaves after the period, or `unreached`.
pub fn journeys(
  timetable: Timetable,
  links: [Link],
  period: Period,
  deadline: u32,
) -> List<Journey> {
  proved require are_links(timetable, links)
  claim is_cover(timetable, period, deadline, result)

  end = timetable.count_before(period.end + 1)
  first_train = timetable.connections[timetable.count_before(period.start)..end].first_where(
    connection => connection.from == period.origin
  ) else return []
  window = scan(timetable, links, period.destination, first_train.departs, deadline)
  starts = window.best_starts(timetable, period.origin, deadline, end)
  listed = starts.reversed().map(at => window.journey(timetable, links, at))
  proof best_starts_cover(
    timetable, links, window, period, first_train.departs, deadline, end, starts, listed,
  )
  listed
}

// The connections before `end` with which worthwhile journeys start, latest first.
fn Window.best_starts(
  self,
  timetable: Timetable,
  origin: StationId,
  deadline: u32,
  end: Size,
) -> List<Size> {
  require @first <= end <= timetable.connections.size
  claim @are_best_starts(timetable, origin, deadline, @first, end, result)

  var starts = List<Size>()
  for at in reverse @first..end {
    invariant @are_best_starts(timetable, origin, deadline, at, end, starts)

    connection = timetable.connections[at]
    if connection.from != origin { continue }
    cost = @prospect(at).aboard
    if cost.arrives >= deadline { continue }
    if starts.last() is some(later) {
      to_beat = @prospect(later).aboard
      if timetable.connections[later].departs == connection.departs {
        if not cost.is_below(to_beat) { continue }
        _ = starts.pop()
      } else if cost.arrives >= to_beat.arrives {
        continue
      }
    }

    starts.push(at)
  }

  starts
}

// Scans the connections that leave from `start` on, and before `deadline`.
fn scan(
  timetable: Timetable,
  links: [Link],
  destination: StationId,
  start: Seconds,
  deadline: u32,
) -> Window {
  proved require are_links(timetable, links)
  claim result.destination == destination and result.spans(timetable, start, deadline)
  claim is_all_settled(timetable, links, result)

  (first, end) = (timetable.count_before(start), timetable.count_before(deadline))
  var window = Window { destination, first, prospects: List.filled(end - first, no_prospect) }
  var has_looked_ahead = false
  for at in reverse first..end {
    invariant if has_looked_ahead {
      first < at < end
        and timetable.connections[at - 1].departs == timetable.connections[at].departs
        and every i in at..end {
          timetable.connections[i].departs == timetable.connections[at].departs
            or is_settled(timetable, links, window, i)
        }
    } else {
      every i in at..end {
        is_settled(timetable, links, window, i) and links[i].change >= at
      }
    }

    _ = window.relax(timetable, links, at)

    // A change that takes no time can lead to a connection that the scan hasn't come to yet.
    if links[at].change <= at { has_looked_ahead = true }
    time = timetable.connections[at].departs
    if has_looked_ahead and (at == first or timetable.connections[at - 1].departs < time) {
      window.settle_instant(timetable, links, at, timetable.count_before(time + 1))
      has_looked_ahead = false
    }
  }

  window
}

// Works out a connection's prospect from those that it links to. Returns true if it has changed.
inline fn Window.relax(edit self, timetable: Timetable, links: [Link], at: Size) -> Bool {
  proved require are_links(timetable, links)
  claim differ_within(old self, self, at, at + 1)
  claim result or self == old self
  claim if not result or links[at].change != at { is_settled(timetable, links, self, at) }

  link = links[at]
  aboard = lower(@cost_of_alighting(timetable, links, at), @prospect(link.stay).aboard)
  prospect = Prospect { aboard, waiting: lower(aboard, @prospect(link.wait).waiting) }
  replace(edit @prospects[at - @first], prospect) != prospect
}

inline fn Window.cost_of_alighting(self, timetable: Timetable, links: [Link], at: Size) -> Cost {
  connection = timetable.connections[at]
  if connection.to == @destination { return Cost { arrives: connection.arrives, legs: 1 } }
  onward = @prospect(links[at].change).waiting
  lower(hopeless, Cost { arrives: onward.arrives, legs: onward.legs + 1 })
}

// Goes over the connections that leave at one time, until none has a better prospect.
fn Window.settle_instant(edit self, timetable: Timetable, links: [Link], first: Size, end: Size) {
  proved require are_links(timetable, links)
  claim differ_within(old self, self, first, end)
  claim every at in first..end { is_settled(timetable, links, self, at) }

  loop {
    var has_changed = false
    for at in reverse first..end {
      invariant has_changed or every i in at..end { is_settled(timetable, links, self, i) }

      if @relax(timetable, links, at) { has_changed = true }
    }

    if not has_changed { return }
  }
}

// Follows the links from a connection that has a prospect. Where there's a choice, the rider gets
// off at the first stop that will do, and waits for the last train, so as not to ride out and back.
fn Window.journey(self, timetable: Timetable, links: [Link], start: Size) -> Journey {
  claim @is_prospect_of(start, result)

  total = @prospect(start).aboard
  var legs = List<Leg>(), first = ConnectionId(start)
  loop {
    invariant (legs.first()?.first else first) == start

    cost = @prospect(first).aboard
    var last = first
    while @cost_of_alighting(timetable, links, last) != cost { last = links[last].stay }
    legs.push(Leg { first, last })
    if legs.size == total.legs { return Journey { legs, arrives: Seconds(total.arrives) } }

    first = links[last].change
    onward = @prospect(first).waiting
    while @prospect(links[first].wait).waiting == onward { first = links[first].wait }
  }
}
