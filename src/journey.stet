// What a rider asks for, and the rules that every journey has to follow.
import ./times { Seconds }
import ./timetable { Connection, ConnectionId, StationId, Timetable, are_consecutive, last_on_trip }

pub data Query { origin: StationId, start: Seconds, destination: StationId }

pub fn Query.fits(self, timetable: Timetable) -> Bool {
  @origin < timetable.stations.size and @destination < timetable.stations.size
}

// A ride on one trip, from the start of the connection `first` to the end of `last`.
pub data Leg { first: ConnectionId, last: ConnectionId }

// A journey has no legs if its origin is its destination.
pub data Journey { legs: List<Leg>, arrives: Seconds }

pub fn Journey.changes(self) -> Int { @legs.size - 1 }

// A leg stays on one trip and goes forward along it. It needs no transfer time on the way.
pub spec fn is_ride(timetable: Timetable, leg: Leg) -> Bool {
  leg.first <= leg.last < timetable.connections.size
    and timetable.connections[leg.first].trip == timetable.connections[leg.last].trip
    and timetable.connections[leg.first].departs <= timetable.connections[leg.last].arrives
}

// The connections that a rider is on during a leg.
spec fn hops_of(timetable: Timetable, leg: Leg) -> [Connection] {
  if not leg.first <= leg.last < timetable.connections.size { return [] }
  trip = timetable.connections[leg.first].trip
  timetable.connections[leg.first..leg.last + 1].filter(connection => connection.trip == trip)
}

// `is_ride` only looks at a leg's ends. But a train really takes the rider from one to the other,
// and never jumps to another station or goes back in time on the way.
pub proof fn rides_are_unbroken(timetable: Timetable, leg: Leg) {
  require is_ride(timetable, leg)

  spec hops = hops_of(timetable, leg)
  claim hops.first() == timetable.connections[leg.first]
  claim hops.last() == timetable.connections[leg.last]
  claim every i in 1..hops.size { hops[i - 1].leads_to(hops[i]) }

  decreases leg.last

  connections = timetable.connections
  trip = connections[leg.first].trip
  if leg.first < leg.last {
    previous = last_on_trip(connections, trip, leg.last)
    prove are_consecutive(connections, previous, leg.last)
    shorter = Leg { first: leg.first, last: ConnectionId(previous) }
    rides_are_unbroken(timetable, shorter)
    prove every end in previous + 1..leg.last + 1 {
      connections[leg.first..end].filter(connection => connection.trip == trip)
        == hops_of(timetable, shorter)
    }

    prove hops == hops_of(timetable, shorter) + [connections[leg.last]]
  }
}

pub spec fn is_start(timetable: Timetable, query: Query, leg: Leg) -> Bool {
  boarding = timetable.connections.get(leg.first) else return false
  boarding.from == query.origin and boarding.departs >= query.start
}

// The next leg starts where this one ended, after at least that station's transfer time.
pub spec fn is_change(timetable: Timetable, leg: Leg, next: Leg) -> Bool {
  alighting = timetable.connections.get(leg.last) else return false
  boarding = timetable.connections.get(next.first) else return false
  station = timetable.stations.get(alighting.to) else return false
  boarding.from == alighting.to and boarding.departs >= alighting.arrives + station.transfer
}

// A rider can take these legs one after another, starting as the query says.
pub spec fn can_ride(timetable: Timetable, query: Query, legs: [Leg]) -> Bool {
  (every leg in legs { is_ride(timetable, leg) })
    and (legs.size == 0 or is_start(timetable, query, legs[0]))
    and (every i in 1..legs.size { is_change(timetable, legs[i - 1], legs[i]) })
}

pub spec fn is_journey(timetable: Timetable, query: Query, journey: Journey) -> Bool {
  leg = journey.legs.last()
    else return query.origin == query.destination and journey.arrives == query.start
  alighting = timetable.connections.get(leg.last) else return false
  can_ride(timetable, query, journey.legs)
    and alighting.to == query.destination
    and alighting.arrives == journey.arrives
}

// No journey arrives before this time. If there's no time, there's no journey.
pub spec fn is_unbeaten(timetable: Timetable, query: Query, arrival: Seconds?) -> Bool {
  every journey: Journey {
    if is_journey(timetable, query, journey) { arrival is some(time) and time <= journey.arrives }
  }
}

// It follows the rules and nothing beats it. It's only none if there's no journey.
pub spec fn is_answer(timetable: Timetable, query: Query, answer: Journey?) -> Bool {
  is_unbeaten(timetable, query, answer?.arrives)
    and if answer is some(journey) { is_journey(timetable, query, journey) }
}

// Like `is_unbeaten`, for a time that's later than any arrival if there's no journey.
pub spec fn is_lower_bound(timetable: Timetable, query: Query, time: u32) -> Bool {
  every journey: Journey {
    if is_journey(timetable, query, journey) { time <= journey.arrives }
  }
}

pub spec fn are_lower_bounds(timetable: Timetable, queries: [Query], times: [u32]) -> Bool {
  times.size == queries.size
    and every at, query in queries { is_lower_bound(timetable, query, times[at]) }
}

// Nobody gets anywhere before they've set off.
pub proof fn journeys_go_forward(timetable: Timetable, query: Query, legs: [Leg]) {
  claim if can_ride(timetable, query, legs) {
    every i in 0..legs.size { query.start <= timetable.connections[legs[i].last].arrives }
  }
}

// Checks a journey against the rules above, however it was found.
pub fn follows_rules(timetable: Timetable, query: Query, journey: Journey) -> Bool {
  claim result == is_journey(timetable, query, journey)

  var station = query.origin, arrived = query.start
  for i, leg in journey.legs {
    invariant can_ride(timetable, query, journey.legs[..i])
    invariant if i == 0 {
      station == query.origin and arrived == query.start
    } else {
      previous = timetable.connections[journey.legs[i - 1].last]
      station == previous.to and arrived == previous.arrives
    }

    if not leg.first <= leg.last < timetable.connections.size { return false }
    boarding = timetable.connections[leg.first]
    alighting = timetable.connections[leg.last]
    if boarding.trip != alighting.trip or alighting.arrives < boarding.departs { return false }

    transfer = if i == 0 { 0 } else { timetable.stations[station].transfer }
    if boarding.from != station or boarding.departs < arrived + transfer { return false }
    (station, arrived) = (alighting.to, alighting.arrives)
  }

  station == query.destination and arrived == journey.arrives
}
