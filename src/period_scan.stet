// The connection scan for a period: one pass backward, from the latest departure to the earliest.
//
// It finds how well a rider can do from each connection: the earliest arrival, and the fewest legs
// for that arrival. Going forward, one label wouldn't do, since a slower way to a junction may have
// fewer legs and still make the same train.
import ./journey { Journey, Leg }
import ./labels { unreached }
import ./links { Link }
import ./period { Period }
import ./times { Seconds }
import ./timetable { ConnectionId, StationId, Timetable }

// When a rider gets to the destination, and with how many legs.
data Cost { arrives: u32, legs: u32 }

const hopeless = Cost { arrives: unreached, legs: 0 }

inline fn Cost.is_below(self, other: Cost) -> Bool { @rank() < other.rank() }
inline fn Cost.rank(self) -> u64 { (u64(@arrives) << 32) | @legs }

inline fn lower(one: Cost, other: Cost) -> Cost {
  if other.is_below(one) { other } else { one }
}

// The best that a rider can do on a connection, and on the platform just before it leaves.
data Prospect { aboard: Cost, waiting: Cost }

const no_prospect = Prospect { aboard: hopeless, waiting: hopeless }

// The prospects of the connections from `first` on. The others are of no use in this period.
type Window { destination: StationId, first: Size, prospects: List<Prospect> }

inline fn Window.prospect(self, at: Size) -> Prospect {
  @prospects.get(at - @first) else no_prospect
}

// A period's worthwhile journeys, by departure. `deadline` is the earliest arrival of any journey
// that leaves after the period, or `unreached`.
pub fn journeys(
  timetable: Timetable,
  links: [Link],
  period: Period,
  deadline: u32,
) -> List<Journey> {
  end = timetable.count_before(period.end + 1)
  first_train = timetable.connections[timetable.count_before(period.start)..end].first_where(
    connection => connection.from == period.origin
  ) else return []
  window = scan(timetable, links, period.destination, first_train.departs, deadline)

  var starts = List<Size>()
  for at in reverse window.first..end {
    connection = timetable.connections[at]
    if connection.from != period.origin { continue }
    cost = window.prospect(at).aboard
    if cost.arrives >= deadline { continue }
    if starts.last() is some(later) {
      to_beat = window.prospect(later).aboard
      if timetable.connections[later].departs == connection.departs {
        if not cost.is_below(to_beat) { continue }
        _ = starts.pop()
      } else if cost.arrives >= to_beat.arrives {
        continue
      }
    }

    starts.push(at)
  }

  starts.reversed().map(at => window.journey(timetable, links, at))
}

// Scans the connections that leave from `start` on, and before `deadline`.
fn scan(
  timetable: Timetable,
  links: [Link],
  destination: StationId,
  start: Seconds,
  deadline: u32,
) -> Window {
  (first, end) = (timetable.count_before(start), timetable.count_before(deadline))
  var window = Window { destination, first, prospects: List.filled(end - first, no_prospect) }
  var has_looked_ahead = false
  for at in reverse first..end {
    _ = window.relax(timetable, links, at)

    // A change that takes no time can lead to a connection that the scan hasn't come to yet.
    if links[at].change <= at { has_looked_ahead = true }
    time = timetable.connections[at].departs
    if has_looked_ahead and (at == first or timetable.connections[at - 1].departs < time) {
      window.settle_instant(timetable, links, at, timetable.count_before(time + 1))
      has_looked_ahead = false
    }
  }

  window
}

// Works out a connection's prospect from those that it links to. Returns true if it has changed.
inline fn Window.relax(edit self, timetable: Timetable, links: [Link], at: Size) -> Bool {
  link = links[at]
  aboard = lower(@cost_of_alighting(timetable, links, at), @prospect(link.stay).aboard)
  prospect = Prospect { aboard, waiting: lower(aboard, @prospect(link.wait).waiting) }
  replace(edit @prospects[at - @first], prospect) != prospect
}

inline fn Window.cost_of_alighting(self, timetable: Timetable, links: [Link], at: Size) -> Cost {
  connection = timetable.connections[at]
  if connection.to == @destination { return Cost { arrives: connection.arrives, legs: 1 } }
  onward = @prospect(links[at].change).waiting
  lower(hopeless, Cost { arrives: onward.arrives, legs: onward.legs + 1 })
}

// Goes over the connections that leave at one time, until none has a better prospect.
fn Window.settle_instant(edit self, timetable: Timetable, links: [Link], first: Size, end: Size) {
  loop {
    var has_changed = false
    for at in reverse first..end {
      if @relax(timetable, links, at) { has_changed = true }
    }

    if not has_changed { return }
  }
}

// Follows the links from a connection that has a prospect. Where there's a choice, the rider gets
// off at the first stop that will do, and waits for the last train, so as not to ride out and back.
fn Window.journey(self, timetable: Timetable, links: [Link], start: Size) -> Journey {
  var legs = List<Leg>(), first = ConnectionId(start)
  loop {
    cost = @prospect(first).aboard
    var last = first
    while @cost_of_alighting(timetable, links, last) != cost { last = links[last].stay }
    legs.push(Leg { first, last })
    if cost.legs == 1 { return Journey { legs, arrives: Seconds(cost.arrives) } }

    first = links[last].change
    onward = @prospect(first).waiting
    while @prospect(links[first].wait).waiting == onward { first = links[first].wait }
  }
}
