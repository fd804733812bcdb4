// Runs commands on a model's world, and reads the printed legs back.
import server/scenarios { CommandResult, run_command }
import ../journey { Query }
import ../main { with_day }
import ../model { World }
import ../times { Seconds, time_text }

// A time below a minute, in minutes.
fn minutes_text(seconds: Seconds) -> Text { "0.{Int(seconds * 1000 / 60).zero_pad(3)}" }

// Runs a command for the world's rider.
pub fn run_in(world: World, command: Str) -> CommandResult {
  seconds = world.change_time else return run_command(command)
  run_command("{command} --change-time {minutes_text(seconds)}")
}

// The trips' rows are interleaved: every trip's first connection, then every second, and so on.
pub fn with_world(world: World, scene: fn()) {
  var stations = "station,transfer_minutes\n", connections = "from,departs,to,arrives,trip\n"
  for id, seconds in world.transfers { stations.add("S{id},{minutes_text(seconds)}\n") }

  most_calls = world.trips.map(calls => calls.size).max() else 0
  for hop in 0..most_calls {
    for trip, calls in world.trips {
      (to, arrives, _) = calls.get(hop + 1) else continue
      (from, _, departs) = calls[hop]
      connections.add("S{from},{time_text(departs)},S{to},{time_text(arrives)},T{trip}\n")
    }
  }

  with_day(stations, connections, scene)
}

// A line such as "  08:00 S1 -> 08:20 S2 on T3", read back.
pub data PrintedLeg { departs: Seconds, from: Int, arrives: Seconds, to: Int, trip: Int }

pub fn read_leg(line: Str) -> PrintedLeg? {
  [departs, from, "->", arrives, to, "on", trip] = line.words().list() else return none
  PrintedLeg {
    departs: try times.parse_time(departs),
    from: try from[1..].to_int(),
    arrives: try times.parse_time(arrives),
    to: try to[1..].to_int(),
    trip: try trip[1..].to_int(),
  }
}

// Follows the printed legs on the model's trains. Returns when they reach the destination, if a
// rider can take them all.
pub fn ride(world: World, asked: Query, legs: [PrintedLeg]) -> Seconds? {
  var station = Int(asked.origin), arrived = asked.start
  for i, leg in legs {
    if leg.from != station or leg.departs < arrived { return none }
    if i > 0 and not world.can_change(station, arrived, leg.departs) { return none }
    calls = world.trips[leg.trip]
    boarded = try calls.find_where(call => call.0 == leg.from and call.2 == leg.departs)
    if not calls[boarded + 1..].any(call => call.0 == leg.to and call.1 == leg.arrives) {
      return none
    }

    (station, arrived) = (leg.to, leg.arrives)
  }

  if station == asked.destination { arrived } else { none }
}
