// Compares what `batch` prints with the slow model.
import sim
import server/scenarios { write_file }
import ../journey { Query }
import ../model { World, random_queries, random_railway, random_world, spread_of }
import ../times { Seconds, time_text }
import ./worlds { read_leg, ride, run_in, with_world }

with scenarios

// A short batch, from the first station to each.
fn queries_to_each(world: World) -> List<Query> {
  start = Seconds(Sim.below(10))
  List.filled_by(world.transfers.size, id => Query { origin: 0, start, destination: u32(id) })
}

fn long_batch(world: World, spread: Int) -> List<Query> {
  random_queries(world.timetable(), 256 + Sim.below(20), 10 * spread)
}

fn expect_batch(world: World, queries: [Query]) {
  rows = queries.map(asked => "S{asked.origin},{time_text(asked.start)},S{asked.destination}\n")
  with_world(world, () => {
    write_file("q.csv", "from,time,to\n" + rows.join(""))
    result = run_in(world, "batch day q.csv")
    answers = result.stdout.replace("\n  ", "|").lines().map(line => copy line)
    expect result.exit_code == 0 and answers.size == queries.size

    for at, asked in queries {
      arrival = world.earliest_arrivals(asked.origin, asked.start)[asked.destination]
      outcome = if arrival is some(time) { "arrives {time_text(time)}" } else { "unreachable" }
      lines = answers[at].split('|').list()
      expect lines[0]
        == "S{asked.origin} at {time_text(asked.start)} to S{asked.destination}: {outcome} by both methods"
      expect ride(world, asked, lines.filter_map(read_leg)) == arrival
    }
  })
}

test "a batch prints the model's arrivals" (size: u8) {
  world = random_world(spread_of(size, most: 12))
  expect_batch(world, queries_to_each(world))
}

test "a batch with a change time prints the model's arrivals" (size: u8) {
  spread = spread_of(size, most: 12)
  world = random_world(spread).with_random_change_time(spread)
  expect_batch(world, queries_to_each(world))
}

test "a long batch prints the model's arrivals, with legs that its trains run" (size: u8) {
  spread = spread_of(size, most: 12)
  world = if size % 3 == 0 { random_world(spread) } else { random_railway(spread) }
  expect_batch(world, long_batch(world, spread))
}

test "a long batch with a change time prints the model's arrivals and legs that it allows" (
  size: u8,
) {
  spread = spread_of(size, most: 12)
  world = if Sim.below(3) == 0 { random_world(spread) } else { random_railway(spread) }
  expect_batch(world.with_random_change_time(spread), long_batch(world, spread))
}
