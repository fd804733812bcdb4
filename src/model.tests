// A slow model of the earliest arrival, written from SPEC.md, and random timetables to try it on.
import sim
import ./journey { Journey, Query, follows_rules }
import ./samples { Call, query, timetable_of }
import ./times { Seconds }
import ./timetable { StationId, Timetable }

// Each trip's calls are in the order in which its train makes them. Only a command can be given the
// rider's change time, so it isn't in the world's timetable.
pub data World { transfers: List<Seconds>, trips: List<List<Call>>, change_time: Seconds? = none }

// A change has to be long enough for the station, and for the rider.
pub fn World.can_change(self, station: Int, arrived: Seconds, departs: Seconds) -> Bool {
  departs >= arrived + @transfers[station] and departs >= arrived + (@change_time else 0)
}

// The same trains, for a rider whose change time may be above or below any station's.
pub fn World.with_random_change_time(self, spread: Int) -> World {
  World { ..self, change_time: Seconds(Sim.below(4 * spread)) }
}

// Tries every ride from every call to every later one, until no arrival improves. It doesn't use
// the program's timetable, so it checks the sorting too.
pub fn World.earliest_arrivals(self, origin: StationId, start: Seconds) -> List<Seconds?> {
  var arrivals = List<Seconds?>.filled(@transfers.size, none)
  arrivals[origin] = start
  loop {
    before = copy arrivals
    for calls in @trips {
      for i, (station, _, departs) in calls {
        arrived = before[station] else continue
        if departs < arrived or (station != origin and not @can_change(station, arrived, departs)) {
          continue
        }

        for (later, arrives, _) in calls[i + 1..] {
          arrivals[later] = min(arrives, arrivals[later] else arrives)
        }
      }
    }

    if arrivals == before { return arrivals }
  }
}

// A spread for the random worlds below, from 1 to `most`, for a test's generated size.
pub fn spread_of(size: u8, most: Int = 6) -> Int { 1 + Int(size) % most }

// Trips share a few paths, which may loop, so that they meet and overtake. Every wait, run and
// transfer is below `spread`, so a small one gives many ties, and 1 makes everything instant.
pub fn random_world(spread: Int) -> World {
  station_count = 2 + Sim.below(6)
  paths = List.filled_by(1 + Sim.below(6), _ => {
    List.filled_by(2 + Sim.below(5), _ => StationId(Sim.below(station_count)))
  })

  transfers = List.filled_by(station_count, _ => Seconds(Sim.below(2) * Sim.below(2 * spread - 1)))
  var trips = List<List<Call>>()
  for _ in 0..Sim.below(14) {
    trips.push(random_trip(sim.one_of(paths), Seconds(Sim.below(4 * spread)), spread))
  }

  World { transfers, trips }
}

pub fn World.timetable(self) -> Timetable { timetable_of(@transfers, @trips) }

// Asks for a journey between every two stations, and expects a valid one with the model's arrival.
pub fn World.expect_earliest(self, start: Seconds, search: fn(Query) -> Journey?) {
  timetable = @timetable()
  for origin in 0..@transfers.size {
    for destination, arrival in @earliest_arrivals(StationId(origin), start) {
      asked = query(StationId(origin), start, StationId(destination))
      found = search(asked)
      expect found?.arrives == arrival
      if found is some(journey) { expect follows_rules(timetable, asked, journey) }
    }
  }
}

// Gives a transfer time to each station that's reached by a connection that takes no time.
pub fn World.without_instant_changes(self) -> World {
  var transfers = copy @transfers
  for connection in @timetable().connections {
    if connection.arrives == connection.departs {
      transfers[connection.to] = max(transfers[connection.to], 1)
    }
  }

  World { transfers, trips: @trips }
}

// Queries between any stations, even the same one, that start before `end`.
pub fn random_queries(timetable: Timetable, count: Size, end: Int) -> List<Query> {
  List.filled_by(count, _ => Query {
    origin: StationId(Sim.below(timetable.stations.size)),
    start: Seconds(Sim.below(end)),
    destination: StationId(Sim.below(timetable.stations.size)),
  })
}

// Lines run both ways along a few tracks, so most stations aren't junctions. Some lines cover only
// part of their track, and some skip stops.
pub fn random_railway(spread: Int) -> World {
  station_count = 4 + Sim.below(14)
  var trips = List<List<Call>>()
  for _ in 0..1 + Sim.below(3) {
    first = Sim.below(station_count)
    track = List.filled_by(3 + Sim.below(7), i => {
      StationId(
        if Sim.below(8) == 0 { Sim.below(station_count) } else { (first + i) % station_count }
      )
    })

    for _ in 0..1 + Sim.below(3) {
      stops = track[Sim.below(2)..track.size - Sim.below(2)].filter(_ => Sim.below(10) > 0)
      for path in [copy stops, stops.reversed()] {
        var start = Sim.below(4 * spread)
        for _ in 0..Sim.below(5) {
          trips.push(random_trip(path, Seconds(start), spread))
          start += Sim.below(8 * spread)
        }
      }
    }
  }

  transfers = List.filled_by(station_count, _ => Seconds(Sim.below(3 * spread)))
  World { transfers, trips }.without_instant_changes()
}

// Many trains run one way along a track, and each serves only a few of its stations.
pub fn random_trunk(spread: Int) -> World {
  track = List.filled_by(7, i => StationId(i))
  trips = List.filled_by(30 + Sim.below(20), _ => {
    random_trip(track.filter(_ => Sim.below(5) < 2), Seconds(Sim.below(10 * spread)), spread)
  })

  World { transfers: track.map(_ => Seconds(Sim.below(spread + 1))), trips }
}

// A few trains follow each other along most of one long track, and may overtake. A change takes
// about as long as the gaps between them.
pub fn random_corridor(spread: Int) -> World {
  track = List.filled_by(15 + Sim.below(15), i => StationId(i))
  trips = List.filled_by(2 + Sim.below(5), _ => {
    path = track[Sim.below(2) * Sim.below(4)..track.size - Sim.below(4)]
    random_trip(path, Seconds(Sim.below(12 * spread)), spread)
  })

  least = 1 + Sim.below(6 * spread)
  World { transfers: track.map(_ => Seconds(least + Sim.below(2) * Sim.below(spread))), trips }
}

fn random_trip(path: [StationId], start: Seconds, spread: Int) -> List<Call> {
  var calls = List<Call>(), time = start
  for station in path {
    departs = Seconds(time + Sim.below(2) * Sim.below(spread))
    calls.push((station, time, departs))
    time = Seconds(departs + Sim.below(spread))
  }

  calls
}
