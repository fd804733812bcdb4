// A slow model of the service over a period, written from the rules for planners.
import sim
import ./journey { Journey }
import ./labels { unreached }
import ./model { World, random_railway, random_world, spread_of }
import ./period { Period, Timing }
import ./times { Seconds, max_seconds }
import ./timetable { StationId, Timetable }

// What a planner is told about a journey, apart from its legs.
pub data Outcome { departs: Seconds, arrives: Seconds, changes: Int }

pub fn Outcome.timing(self) -> Timing { Timing { departs: @departs, arrives: @arrives } }

pub fn outcome_of(timetable: Timetable, journey: Journey) -> Outcome {
  departs = timetable.connections[journey.legs[0].first].departs
  Outcome { departs, arrives: journey.arrives, changes: journey.legs.size - 1 }
}

// The worthwhile journeys that leave in the period, by departure.
pub fn worthwhile(world: World, period: Period) -> List<Outcome> {
  all = every_outcome(world, period.origin, period.destination)
  all
    .filter(outcome => period.start <= outcome.departs <= period.end)
    .filter(outcome => not all.any(other => beats(other, outcome)))
    .sorted_by(outcome => outcome.departs)
}

// The earliest arrival for a rider who sets off after the period, or `unreached`.
pub fn deadline_after(world: World, period: Period) -> u32 {
  start = Seconds.of(period.end + 1) else return unreached
  u32(world.earliest_arrivals(period.origin, start)[period.destination] else unreached)
}

fn beats(other: Outcome, outcome: Outcome) -> Bool {
  (other.departs > outcome.departs and other.arrives <= outcome.arrives)
    or (other.departs == outcome.departs and other.arrives < outcome.arrives)
}

// Every pair of times at which a rider can leave and arrive, all day, with the fewest changes. It
// adds one leg at a time to all the journeys so far, and passes over none for being slow.
fn every_outcome(world: World, origin: StationId, destination: StationId) -> List<Outcome> {
  var seen = Set<(Seconds, StationId, Seconds)>(), outcomes = List<Outcome>(), changes = 0
  var latest = rides_from(world, origin, none)
  while not latest.is_empty() {
    var longer = List<(Seconds, StationId, Seconds)>()
    for (departs, station, arrives) in latest {
      if seen.has((departs, station, arrives)) { continue }
      seen.add((departs, station, arrives))
      if station == destination { outcomes.push(Outcome { departs, arrives, changes }) }
      for (_, to, at) in rides_from(world, station, arrives) { longer.push((departs, to, at)) }
    }

    latest = longer
    changes += 1
  }

  outcomes
}

// Each ride on one train from a station, as (departs, to, arrives). It's a change, if the rider
// arrived there by train.
fn rides_from(
  world: World,
  from: StationId,
  arrived: Seconds?,
) -> List<(Seconds, StationId, Seconds)> {
  var rides = List<(Seconds, StationId, Seconds)>()
  for calls in world.trips {
    for i, (station, _, departs) in calls {
      if station != from { continue }
      if arrived is some(time) and not world.can_change(station, time, departs) { continue }
      for (to, arrives, _) in calls[i + 1..] { rides.push((departs, to, arrives)) }
    }
  }

  rides
}

// A tangle or a railway, and some periods on it.
pub fn random_case(size: u8) -> (World, List<Period>) {
  spread = spread_of(size)
  world = if Sim.below(4) == 0 { random_railway(spread) } else { random_world(spread) }
  (world, random_periods(world, spread))
}

// They may be an instant long, or outlast the trains.
pub fn random_periods(world: World, spread: Int) -> List<Period> {
  count = world.transfers.size
  List.filled_by(12, _ => {
    origin = Sim.below(count)
    start = Sim.below(2) * Sim.below(6 * spread)
    Period {
      origin: StationId(origin),
      start: Seconds(start),
      end: Seconds(sim.one_of([start, start + Sim.below(6 * spread), max_seconds])),
      destination: StationId((origin + 1 + Sim.below(count - 1)) % count),
    }
  })
}
