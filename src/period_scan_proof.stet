// Why the scan misses nothing. Once every connection is settled, its prospect is no worse than any
// journey that starts with it, as can be seen leg by leg from the journey's end.
part of period_scan

// It arrives sooner, or at that time with no more legs.
spec fn Cost.is_at_most(self, arrives: Int, legs: Int) -> Bool {
  @arrives < arrives or (@arrives == arrives and @legs <= legs)
}

spec fn Cost.is_no_worse(self, other: Cost) -> Bool { @is_at_most(other.arrives, other.legs) }

spec fn Window.end(self) -> Int { @first + @prospects.size }

spec fn Window.at(self, position: Int) -> Prospect {
  @prospects.get(position - @first) else no_prospect
}

// A connection's prospect is no worse than anything that a rider can do next.
spec fn is_settled(timetable: Timetable, links: [Link], window: Window, at: Int) -> Bool {
  (some(connection), some(link)) = (timetable.connections.get(at), links.get(at)) else return false
  Prospect { aboard, waiting } = window.at(at)
  onward = window.at(link.change).waiting
  aboard.is_no_worse(window.at(link.stay).aboard)
    and waiting.is_no_worse(aboard)
    and waiting.is_no_worse(window.at(link.wait).waiting)
    and if connection.to == window.destination {
      aboard.is_at_most(connection.arrives, 1)
    } else {
      aboard.is_at_most(onward.arrives, onward.legs + 1)
    }
}

// The windows only differ in their prospects from `first` to `end`.
spec fn differ_within(before: Window, after: Window, first: Int, end: Int) -> Bool {
  after.destination == before.destination
    and after.first == before.first
    and after.prospects.size == before.prospects.size
    and every i, prospect in before.prospects {
      first <= before.first + i < end or after.prospects[i] == prospect
    }
}

spec fn is_all_settled(timetable: Timetable, links: [Link], window: Window) -> Bool {
  are_links(timetable, links)
    and window.end() <= timetable.connections.size
    and every at in window.first..window.end() { is_settled(timetable, links, window, at) }
}

// The window has the connections that leave from `start` on, and before `deadline`.
spec fn Window.spans(self, timetable: Timetable, start: Int, deadline: Int) -> Bool {
  every at, connection in timetable.connections {
    (connection.departs >= start) == (at >= @first)
      and (connection.departs < deadline) == (at < @end())
  }
}

proof fn staying_counts(timetable: Timetable, links: [Link], window: Window, at: Int, later: Int) {
  require is_all_settled(timetable, links, window), window.first <= at <= later < window.end()
  require timetable.connections[at].trip == timetable.connections[later].trip
  claim window.at(at).aboard.is_no_worse(window.at(later).aboard)
  decreases later - at

  if at < later {
    staying_counts(timetable, links, window, links[at].stay, later)
  }
}

proof fn waiting_counts(timetable: Timetable, links: [Link], window: Window, at: Int, later: Int) {
  require is_all_settled(timetable, links, window), window.first <= at <= later < window.end()
  require timetable.connections[at].from == timetable.connections[later].from
  claim window.at(at).waiting.is_no_worse(window.at(later).aboard)
  decreases later - at

  if at < later {
    waiting_counts(timetable, links, window, links[at].wait, later)
  }
}

// From its leg `k` on, a journey does no better than the prospect of boarding that leg.
proof fn covers_the_rest(
  timetable: Timetable,
  links: [Link],
  window: Window,
  start: Int,
  deadline: Int,
  query: Query,
  journey: Journey,
  k: Int,
) {
  require is_all_settled(timetable, links, window), window.spans(timetable, start, deadline)
  require is_journey(timetable, query, journey), query.destination == window.destination
  require 0 <= k < journey.legs.size, journey.legs[k].first >= window.first
  require journey.arrives < deadline
  claim timetable.connections[journey.legs[k].last].arrives <= journey.arrives
  claim journey.legs[k].last < window.end()
  claim window.at(journey.legs[k].first).aboard.is_at_most(journey.arrives, journey.legs.size - k)
  decreases journey.legs.size - k

  leg = journey.legs[k]
  prove is_ride(timetable, leg) and is_link(timetable, leg.last, links[leg.last])
  if k + 1 < journey.legs.size {
    next = journey.legs[k + 1]
    covers_the_rest(timetable, links, window, start, deadline, query, journey, k + 1)
    waiting_counts(timetable, links, window, links[leg.last].change, next.first)
  }

  staying_counts(timetable, links, window, leg.first, leg.last)
}

// A journey from the connection `one` makes it needless to list any from `other`.
spec fn Window.displaces(self, timetable: Timetable, one: Int, other: Int) -> Bool {
  connections = timetable.connections
  (some(ours), some(theirs)) = (connections.get(one), connections.get(other)) else return false
  (ours.departs > theirs.departs and @at(one).aboard.arrives <= @at(other).aboard.arrives)
    or (ours.departs == theirs.departs and @at(one).aboard.is_no_worse(@at(other).aboard))
}

// Of the origin's connections from `first` to `end`, these have the best prospects, latest first.
spec fn Window.are_best_starts(
  self,
  timetable: Timetable,
  origin: Int,
  deadline: Int,
  first: Int,
  end: Int,
  starts: [Size],
) -> Bool {
  connections = timetable.connections
  0 <= first <= end <= connections.size
    and (every at in starts { first <= at < end and @at(at).aboard.arrives < deadline })
    and (every j in 0..starts.size {
      every i in 0..j {
        connections[starts[j]].departs < connections[starts[i]].departs
          and @at(starts[j]).aboard.arrives < @at(starts[i]).aboard.arrives
      }
    })
    and every at in first..end {
      if connections[at].from == origin and @at(at).aboard.arrives < deadline {
        any best in starts { @displaces(timetable, best, at) }
      }
    }
}

// The journey starts with this connection, and has the arrival and the legs that it promised.
spec fn Window.is_prospect_of(self, at: Int, journey: Journey) -> Bool {
  journey.legs.size > 0
    and journey.legs[0].first == at
    and journey.arrives == @at(at).aboard.arrives
    and journey.legs.size == @at(at).aboard.legs
}

// `first_train` is when the origin's first train of the period leaves.
proof fn best_starts_cover(
  timetable: Timetable,
  links: [Link],
  window: Window,
  period: Period,
  first_train: Int,
  deadline: Int,
  end: Int,
  starts: [Size],
  listed: [Journey],
) {
  require is_all_settled(timetable, links, window), window.spans(timetable, first_train, deadline)
  require window.destination == period.destination, period.start <= first_train
  require every at, connection in timetable.connections {
    (connection.departs <= period.end) == (at < end)
      and not (connection.from == period.origin
        and period.start <= connection.departs < first_train)
  }

  require window.are_best_starts(timetable, period.origin, deadline, window.first, end, starts)
  require listed.size == starts.size
  require every i, journey in listed { window.is_prospect_of(starts[starts.size - 1 - i], journey) }
  claim is_cover(timetable, period, deadline, listed)

  prove every other: Journey {
    if is_option_within(timetable, period, other) and other.arrives < deadline {
      any journey in listed { stands_for(timetable, journey, other) }
    }
  } by {
    if is_option_within(timetable, period, other) and other.arrives < deadline {
      covers_the_rest(timetable, links, window, first_train, deadline, period.query_at(0), other, 0)
    }
  }
}
