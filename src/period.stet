// What a planner asks about the service over a period, and the rules for its list of journeys.
import ./journey { Journey, Query, is_journey }
import ./times { Seconds }
import ./timetable { StationId, Timetable }

// Asks for the worthwhile journeys that leave from `start` to `end`, both included.
pub data Period { origin: StationId, start: Seconds, end: Seconds, destination: StationId }
  where start <= end and origin != destination

pub fn Period.query_at(self, start: Seconds) -> Query {
  Query { origin: @origin, start, destination: @destination }
}

// When a journey leaves and arrives.
pub data Timing { departs: Seconds, arrives: Seconds }

pub fn Timing.length(self) -> Seconds { Seconds(@arrives - @departs) }

pub fn timing_of(timetable: Timetable, journey: Journey) -> Timing {
  claim result.departs == leaves(timetable, journey) and result.arrives == journey.arrives

  Timing { departs: timetable.connections[journey.legs[0].first].departs, arrives: journey.arrives }
}

// A journey leaves when its first leg departs.
pub spec fn leaves(timetable: Timetable, journey: Journey) -> Int {
  leg = journey.legs.first() else return 0
  boarding = timetable.connections.get(leg.first) else return 0
  boarding.departs
}

// A journey between the period's stations, at any time of day.
pub spec fn is_option(timetable: Timetable, period: Period, journey: Journey) -> Bool {
  query = Query { origin: period.origin, start: 0, destination: period.destination }
  is_journey(timetable, query, journey)
}

pub spec fn is_option_within(timetable: Timetable, period: Period, journey: Journey) -> Bool {
  is_option(timetable, period, journey) and period.start <= leaves(timetable, journey) <= period.end
}

// It leaves no earlier than the other, and arrives no later.
pub spec fn is_as_good(timetable: Timetable, one: Journey, other: Journey) -> Bool {
  leaves(timetable, one) >= leaves(timetable, other) and one.arrives <= other.arrives
}

// Any journey that's as good has the same two times, and no fewer changes.
pub spec fn is_worthwhile(timetable: Timetable, period: Period, journey: Journey) -> Bool {
  every other: Journey {
    if is_option(timetable, period, other) and is_as_good(timetable, other, journey) {
      leaves(timetable, other) == leaves(timetable, journey)
        and other.arrives == journey.arrives
        and other.legs.size >= journey.legs.size
    }
  }
}

// A journey that's listed, or one that leaves after the period, is as good as this one.
pub spec fn is_served(
  timetable: Timetable,
  period: Period,
  listed: [Journey],
  journey: Journey,
) -> Bool {
  (any other in listed { is_as_good(timetable, other, journey) }) or any other: Journey {
    is_option(timetable, period, other)
      and leaves(timetable, other) > period.end
      and is_as_good(timetable, other, journey)
  }
}

// The list has only worthwhile journeys, by departure and one for each, and misses nothing.
pub spec fn is_service(timetable: Timetable, period: Period, listed: [Journey]) -> Bool {
  (every journey in listed {
    is_option_within(timetable, period, journey) and is_worthwhile(timetable, period, journey)
  })
    and (every i in 1..listed.size {
      leaves(timetable, listed[i - 1]) < leaves(timetable, listed[i])
    })
    and every journey: Journey {
      if is_option_within(timetable, period, journey) {
        is_served(timetable, period, listed, journey)
      }
    }
}
