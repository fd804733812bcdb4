// Why no journey beats a pass. `reaches` follows one search through the steps. It keeps up with any
// journey, leg by leg, and the rows have a search's bit wherever it reaches.
part of wide_scan

// Whether the search that starts at the step `first` is in this row, after `done` steps.
spec fn Schedule.reaches(self, first: Int, done: Int, row: Int) -> Bool {
  decreases done

  if not (0 <= first <= done <= @steps.size and first < @steps.size) { return false }
  if done == first { return row == @steps[first].other }
  step = @steps[done - 1]
  if row != step.target { return @reaches(first, done - 1, row) }
  @reaches(first, done - 1, step.one) or @reaches(first, done - 1, step.other)
}

spec fn Schedule.is_aboard(self, first: Int, at: Int) -> Bool {
  @reaches(first, @departure_step(at) + 1, @row_of(at))
}

proof fn stations_keep_searches(
  timetable: Timetable,
  schedule: Schedule,
  first: Int,
  station: Int,
  done: Int,
  later: Int,
) {
  require schedule.is_for(timetable), station < schedule.station_count
  require done <= later <= schedule.steps.size, schedule.reaches(first, done, station)
  claim schedule.reaches(first, later, station)
  decreases later - done

  if done < later {
    stations_keep_searches(timetable, schedule, first, station, done, later - 1)
  }
}

proof fn kept_rows_keep_searches(schedule: Schedule, first: Int, at: Int, end: Int) {
  require schedule.keeps_row(at, end), schedule.is_aboard(first, at)
  claim schedule.reaches(first, end, schedule.row_of(at))
  decreases end

  if end > schedule.departure_step(at) + 1 { kept_rows_keep_searches(schedule, first, at, end - 1) }
}

proof fn searches_stay_aboard(timetable: Timetable, schedule: Schedule, first: Int, leg: Leg) {
  require schedule.is_for(timetable), schedule.is_aboard(first, leg.first)
  require leg.first <= leg.last < timetable.connections.size
  require timetable.connections[leg.first].trip == timetable.connections[leg.last].trip
  claim schedule.is_aboard(first, leg.last)
  decreases leg.last

  if leg.first < leg.last {
    previous = last_on_trip(timetable.connections, timetable.connections[leg.last].trip, leg.last)
    searches_stay_aboard(timetable, schedule, first, Leg { ..leg, last: ConnectionId(previous) })
    kept_rows_keep_searches(schedule, first, previous, schedule.departure_step(leg.last))
  }
}

// A search that can board a leg gets to its end.
proof fn searches_take_legs(
  timetable: Timetable,
  schedule: Schedule,
  first: Int,
  leg: Leg,
  done: Int,
) {
  require schedule.is_for(timetable), is_ride(timetable, leg)
  require done <= schedule.departure_step(leg.first)
  require schedule.reaches(first, done, timetable.connections[leg.first].from)
  claim schedule.reaches(
    first,
    schedule.arrival_step(leg.last) + 1,
    timetable.connections[leg.last].to,
  )

  from = timetable.connections[leg.first].from
  stations_keep_searches(timetable, schedule, first, from, done, schedule.departure_step(leg.first))
  searches_stay_aboard(timetable, schedule, first, leg)
  kept_rows_keep_searches(schedule, first, leg.last, schedule.arrival_step(leg.last))
}

proof fn searches_keep_up(
  timetable: Timetable,
  schedule: Schedule,
  query: Query,
  first: ConnectionId,
  legs: [Leg],
) {
  require schedule.is_for(timetable), is_first(timetable, query, first), first != no_search
  require legs.size > 0, can_ride(timetable, query, legs)

  spec leg = legs[legs.size - 1]
  claim schedule.reaches(
    schedule.departure_step(first),
    schedule.arrival_step(leg.last) + 1,
    timetable.connections[leg.last].to,
  )

  decreases legs.size

  start = schedule.departure_step(first)
  if legs.size == 1 {
    searches_take_legs(timetable, schedule, start, leg, start)
  } else {
    previous = legs[legs.size - 2].last
    searches_keep_up(timetable, schedule, query, first, legs[..legs.size - 1])
    prove ready_time(timetable, previous) <= timetable.connections[leg.first].departs
    searches_take_legs(timetable, schedule, start, leg, schedule.arrival_step(previous) + 1)
  }
}

// If a query's search isn't at its destination yet, each of its journeys ends with a later step.
proof fn nothing_arrives_sooner(
  timetable: Timetable,
  schedule: Schedule,
  query: Query,
  first: ConnectionId,
  done: Int,
  time: u32,
) {
  require schedule.is_for(timetable), is_first(timetable, query, first), first != no_search
  require done <= schedule.steps.size
  require not schedule.reaches(schedule.departure_step(first), done, query.destination)
  require every at, connection in timetable.connections {
    if connection.to == query.destination and schedule.arrival_step(at) >= done {
      time <= connection.arrives
    }
  }

  claim is_lower_bound(timetable, query, time)

  prove every journey: Journey {
    if is_journey(timetable, query, journey) { time <= journey.arrives }
  } by {
    searches_keep_up(timetable, schedule, query, first, journey.legs)
    arrived = schedule.arrival_step(journey.legs[journey.legs.size - 1].last) + 1
    if arrived <= done {
      stations_keep_searches(
        timetable,
        schedule,
        schedule.departure_step(first),
        query.destination,
        arrived,
        done,
      )
    }
  }
}

// ## The state of a pass

// Every query has a search, and they're in order of those.
spec fn is_pass(
  timetable: Timetable,
  schedule: Schedule,
  queries: [Query],
  firsts: [ConnectionId],
) -> Bool {
  schedule.is_for(timetable)
    and firsts.size == queries.size
    and (every i, first in firsts {
      first != no_search and is_first(timetable, queries[i], first)
    })
    and every i in 1..firsts.size { firsts[i - 1] <= firsts[i] }
}

// The rows have each search's bit wherever it reaches.
spec fn Schedule.has_bits(self, rows: [Row], first_steps: [Size], done: Int) -> Bool {
  every bit, first in first_steps {
    first <= done and every row: RowId {
      if @reaches(first, done, row) { row < rows.size and has_search(rows[row], bit) }
    }
  }
}

// None of these steps brings a search to a station where it's wanted.
spec fn Schedule.is_quiet(self, wanted: [Row], first_steps: [Size], start: Int, end: Int) -> Bool {
  every bit, first in first_steps {
    every station, row in wanted {
      if has_search(row, bit) and @reaches(first, end, station) { @reaches(first, start, station) }
    }
  }
}

// The links from a station's last watch go back through all its others.
spec fn are_linked(queries: [Query], watches: [Watch], last_watch: [u32]) -> Bool {
  watches.size <= queries.size
    and watches.size <= end_of_list
    and (every i in 0..watches.size { queries[i].destination < last_watch.size })
    and (every station, link in last_watch { is_last_before(queries, station, watches.size, link) })
    and every i, watch in watches {
      is_last_before(queries, queries[i].destination, i, watch.next)
    }
}

spec fn is_last_before(queries: [Query], station: Int, end: Int, link: u32) -> Bool {
  (link == end_of_list or (link < end and queries.get(link)?.destination == station))
    and every i, query in queries {
      if i < end and query.destination == station { i <= link < end }
    }
}

// Each watch has the bit of a search that starts with its first connection.
spec fn have_searches(
  schedule: Schedule,
  firsts: [ConnectionId],
  watches: [Watch],
  first_steps: [Size],
) -> Bool {
  watches.size <= firsts.size
    and (every i, watch in watches {
      first_steps.get(watch.bit) == schedule.departure_step(firsts[i])
    })
    and (every step in first_steps { step < schedule.steps.size })
    and every j in 0..first_steps.size {
      every i in 0..j { first_steps[i] <= first_steps[j] }
    }
}

spec fn Lookout.is_for(self, schedule: Schedule, queries: [Query], firsts: [ConnectionId]) -> Bool {
  @watches.size == @times.size == queries.size
    and @last_watch.size == schedule.station_count
    and are_linked(queries, @watches, @last_watch)
    and have_searches(schedule, firsts, @watches, @first_steps)
}

spec fn Lookout.is_counted(self) -> Bool { @left == @times.count(time => time == unreached) }

spec fn Lookout.awaits(self, queries: [Query], i: Int) -> Bool {
  (some(query), some(watch)) = (queries.get(i), @watches.get(i)) else return false
  @wanted.get(query.destination) is some(row) and has_search(row, watch.bit)
}

// Each query has its answer, or else its search is awaited and hasn't got there yet.
spec fn Lookout.is_right_at(
  self,
  timetable: Timetable,
  schedule: Schedule,
  queries: [Query],
  firsts: [ConnectionId],
  done: Int,
) -> Bool {
  @times.size == firsts.size == queries.size and every i, query in queries {
    if @times[i] == unreached {
      @awaits(queries, i)
        and not schedule.reaches(schedule.departure_step(firsts[i]), done, query.destination)
    } else {
      is_lower_bound(timetable, query, @times[i])
    }
  }
}

proof fn nothing_is_reached_at_first(
  timetable: Timetable,
  schedule: Schedule,
  queries: [Query],
  firsts: [ConnectionId],
  done: Int,
) {
  require is_pass(timetable, schedule, queries, firsts)
  claim every i, query in queries {
    first = schedule.departure_step(firsts[i])
    if done <= first { not schedule.reaches(first, done, query.destination) }
  }
}

proof fn quiet_steps_reach_nothing(
  timetable: Timetable,
  schedule: Schedule,
  queries: [Query],
  firsts: [ConnectionId],
  lookout: Lookout,
  started: Int,
  before: Int,
  done: Int,
) {
  require is_pass(timetable, schedule, queries, firsts), lookout.is_for(schedule, queries, firsts)
  require lookout.is_right_at(timetable, schedule, queries, firsts, before)
  require 0 <= started <= lookout.first_steps.size
  require schedule.is_quiet(lookout.wanted, lookout.first_steps[..started], before, done)
  require every bit in started..lookout.first_steps.size { done <= lookout.first_steps[bit] }
  claim lookout.is_right_at(timetable, schedule, queries, firsts, done)
}

// What the step at `at` means for each query that's still awaited.
proof fn step_can_be_noted(
  timetable: Timetable,
  schedule: Schedule,
  queries: [Query],
  firsts: [ConnectionId],
  lookout: Lookout,
  rows: [Row],
  started: Int,
  at: Int,
  moment: Int,
) {
  require is_pass(timetable, schedule, queries, firsts), lookout.is_for(schedule, queries, firsts)
  require lookout.is_right_at(timetable, schedule, queries, firsts, at)
  require 0 <= started <= lookout.first_steps.size, 0 <= at < schedule.steps.size
  require schedule.has_bits(rows, lookout.first_steps[..started], at + 1)
  require every bit in started..lookout.first_steps.size { at < lookout.first_steps[bit] }
  require 0 <= moment < schedule.moments.size, schedule.moments[moment].first_step <= at

  spec station = schedule.steps[at].target

  require station < timetable.stations.size

  spec time = schedule.moments[moment].time - timetable.stations[station].transfer

  require time >= 0

  claim every i, query in queries {
    if lookout.times[i] == unreached and query.destination == station {
      is_lower_bound(timetable, query, u32(time))
    }
  }

  claim every i, query in queries {
    if lookout.times[i] == unreached
        and schedule.reaches(schedule.departure_step(firsts[i]), at + 1, query.destination) {
      query.destination == station and has_search(rows[station], lookout.watches[i].bit)
    }
  }

  nothing_is_reached_at_first(timetable, schedule, queries, firsts, at + 1)
  prove every i, query in queries {
    if lookout.times[i] == unreached and query.destination == station {
      is_lower_bound(timetable, query, u32(time))
    }
  } by {
    nothing_arrives_sooner(timetable, schedule, query, firsts[i], at, u32(time))
  }
}
