// A slow model of the earliest arrival, written from SPEC.md, and random timetables to try it on.
import sim
import ./journey { Journey, Query, follows_rules }
import ./samples { Call, query, timetable_of }
import ./times { Seconds }
import ./timetable { StationId, Timetable }

// Each trip's calls are in the order in which its train makes them.
pub data World { transfers: List<Seconds>, trips: List<List<Call>> }

// Tries every ride from every call to every later one, until no arrival improves. It doesn't use
// the program's timetable, so it checks the sorting too.
pub fn World.earliest_arrivals(self, origin: StationId, start: Seconds) -> List<Seconds?> {
  var arrivals = List<Seconds?>.filled(@transfers.size, none)
  arrivals[origin] = start
  loop {
    before = copy arrivals
    for calls in @trips {
      for i, (station, _, departs) in calls {
        arrived = before[station] else continue
        if departs < arrived + (if station == origin { 0 } else { @transfers[station] }) {
          continue
        }

        for (later, arrives, _) in calls[i + 1..] {
          arrivals[later] = min(arrives, arrivals[later] else arrives)
        }
      }
    }

    if arrivals == before { return arrivals }
  }
}

// Trips share a few paths, which may loop, so that they meet and overtake. Every wait, run and
// transfer is below `spread`, so a small one gives many ties, and 1 makes everything instant.
pub fn random_world(spread: Int) -> World {
  station_count = 2 + Sim.below(6)
  paths = List.filled_by(1 + Sim.below(6), _ => {
    List.filled_by(2 + Sim.below(5), _ => StationId(Sim.below(station_count)))
  })

  transfers = List.filled_by(station_count, _ => Seconds(Sim.below(2) * Sim.below(2 * spread - 1)))
  var trips = List<List<Call>>()
  for _ in 0..Sim.below(14) {
    var calls = List<Call>(), time = Seconds(Sim.below(4 * spread))
    for station in sim.one_of(paths) {
      departs = Seconds(time + Sim.below(2) * Sim.below(spread))
      calls.push((station, time, departs))
      time = Seconds(departs + Sim.below(spread))
    }

    trips.push(calls)
  }

  World { transfers, trips }
}

pub fn World.timetable(self) -> Timetable { timetable_of(@transfers, @trips) }

// Asks for a journey between every two stations, and expects a valid one with the model's arrival.
pub fn World.expect_earliest(self, start: Seconds, search: fn(Query) -> Journey?) {
  timetable = @timetable()
  for origin in 0..@transfers.size {
    for destination, arrival in @earliest_arrivals(StationId(origin), start) {
      asked = query(StationId(origin), start, StationId(destination))
      found = search(asked)
      expect found?.arrives == arrival
      if found is some(journey) { expect follows_rules(timetable, asked, journey) }
    }
  }
}

// Gives a transfer time to each station that's reached by a connection that takes no time.
pub fn World.without_instant_changes(self) -> World {
  var transfers = copy @transfers
  for connection in @timetable().connections {
    if connection.arrives == connection.departs {
      transfers[connection.to] = max(transfers[connection.to], 1)
    }
  }

  World { transfers, trips: @trips }
}

// Queries between any stations, even the same one, that start before `end`.
pub fn random_queries(timetable: Timetable, count: Size, end: Int) -> List<Query> {
  List.filled_by(count, _ => Query {
    origin: StationId(Sim.below(timetable.stations.size)),
    start: Seconds(Sim.below(end)),
    destination: StationId(Sim.below(timetable.stations.size)),
  })
}
