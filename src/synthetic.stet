// Makes up networks and queries to time the two methods on. A seed always gives the same ones.
import random { Rng }
import ./journey { Query }
import ./times { Seconds }
import ./timetable { Connection, Station, StationId, Timetable, TripId }

// A station has about 75 connections, and their ids have to fit in 32 bits.
pub type StationCount = Int where 2 <= it <= 10_000_000

const minute = 60
const first_train = 5 * 60 * minute
const last_train = 23 * 60 * minute
const local_hops = 12
const junction_spacing = 4
const express_spacing = 2 * junction_spacing

type Builder { rng: Rng, trip_names: List<Text> = [], connections: List<Connection> = [] }

// The stations are on a square grid. Local trains run along every row and every fourth column, and
// on every eighth, expresses overtake them and call only at the junctions.
pub fn network(station_count: StationCount, seed: Int) -> Timetable {
  var builder = Builder { rng: random.new(seed) }
  stations = List.filled_by(station_count, id => Station {
    name: "S{id}",
    transfer: Seconds(builder.rng.between(1, 5) * minute),
  })

  width = (station_count - 1).isqrt() + 1
  for row in 0..station_count.ceil_div(width) {
    track = station_range(row * width, min((row + 1) * width, station_count), 1)
    builder.serve(track, has_express: row % express_spacing == 0)
  }

  for column in 0..width by junction_spacing {
    track = station_range(column, station_count, width)
    builder.serve(track, has_express: column % express_spacing == 0)
  }

  Timetable(stations, take builder.trip_names, take builder.connections) catch _ {
    panic("a generated trip is broken")
  }
}

fn station_range(first: Int, end: Int, step: Int) -> List<StationId> {
  List.filled_by((end - first).ceil_div(step), i => StationId(first + i * step))
}

fn Builder.serve(edit self, track: [StationId], has_express: Bool) {
  for first in 0..track.size - 1 by local_hops {
    @add_service(track[first..].first_items(local_hops + 1), 2, 5)
  }

  if has_express {
    @add_service(track.chunks(junction_spacing).map(stops => stops[0]), 5, 8)
  }
}

// Runs trains both ways all day, at a fixed interval. They wait a minute at each stop.
fn Builder.add_service(edit self, stops: [StationId], least_minutes: Int, most_minutes: Int) {
  if stops.size < 2 { return }
  interval = @rng.between(1, 2) * 30 * minute
  for calls in [copy stops, stops.reversed()] {
    runs = List.filled_by(calls.size - 1, _ => @rng.between(least_minutes, most_minutes) * minute)
    offset = @rng.below(interval / minute) * minute
    for start in first_train + offset..last_train by interval { @add_trip(calls, runs, start) }
  }
}

fn Builder.add_trip(edit self, calls: [StationId], runs: [Int], start: Int) {
  trip = TripId(@trip_names.size)
  @trip_names.push("T{trip}")
  var time = start
  for hop, run in runs {
    (departs, arrives) = (Seconds(time), Seconds(time + run))
    @connections.push(Connection { from: calls[hop], departs, to: calls[hop + 1], arrives, trip })
    time += run + minute
  }
}

// Queries between two different stations. Each starts with one of the first half of the day's
// departures, since later ones are more often unreachable.
pub fn queries(timetable: Timetable, count: Size, seed: Int) -> List<Query> {
  require timetable.stations.size >= 2, timetable.connections.size >= 1

  var rng = random.stream(seed, 1)
  station_count = timetable.stations.size
  List.filled_by(count, _ => {
    origin = rng.below(station_count)
    destination = (origin + rng.between(1, station_count - 1)) % station_count
    start = timetable.connections[rng.below(timetable.connections.size.ceil_div(2))].departs
    Query { origin: StationId(origin), start, destination: StationId(destination) }
  })
}
