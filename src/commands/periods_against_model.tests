// Compares what `period` and `periods` print with the slow model.
import server/scenarios { CommandResult, write_file }
import ../model { World, spread_of }
import ../period { Period }
import ../period_model { Outcome, random_case, worthwhile }
import ../times { Seconds, duration_text, time_text }
import ./periods { periods_header }
import ./worlds { read_leg, ride, run_in, with_world }

with scenarios

// The fastest, the slowest and the longest gap of at least one journey.
fn model_lengths(period: Period, outcomes: [Outcome]) -> [Seconds; 3] {
  var fastest: Seconds = times.max_seconds, slowest: Seconds = 0, gap: Seconds = 0
  var previous = period.start
  for outcome in outcomes {
    fastest = min(fastest, outcome.arrives - outcome.departs)
    slowest = max(slowest, outcome.arrives - outcome.departs)
    gap = max(gap, outcome.departs - previous)
    previous = outcome.departs
  }

  [fastest, slowest, max(gap, period.end - previous)]
}

fn expect_listing(world: World, period: Period, outcomes: [Outcome]) {
  (start, end) = (time_text(period.start), time_text(period.end))
  result = run_in(world, "period day S{period.origin} {start} {end} S{period.destination}")
  blocks = result.stdout.replace("\n  ", "|").lines().map(line => copy line)
  expect result.exit_code == 0 and blocks.size == outcomes.size + 1 + min(outcomes.size, 1)
  expect blocks[0]
    == "S{period.origin} to S{period.destination}, leaving {start} to {end}: "
      + "{outcomes.size.with_noun("journey")} by both methods"

  for i, outcome in outcomes {
    lines = blocks[i + 1].split('|').list()
    expect lines[0]
      == "{time_text(outcome.departs)} to {time_text(outcome.arrives)}, "
        + "{duration_text(outcome.arrives - outcome.departs)}, {outcome.changes.with_noun("change")}"
    legs = lines.filter_map(read_leg)
    expect legs.size == outcome.changes + 1 and legs[0].departs == outcome.departs
    expect ride(world, period.query_at(period.start), legs) == outcome.arrives
  }

  if outcomes.is_empty() { return }
  lengths = model_lengths(period, outcomes).map(length => duration_text(length))
  expect blocks.last() == "fastest {lengths[0]}, slowest {lengths[1]}, longest gap {lengths[2]}"
}

fn expect_periods(world: World, periods: [Period]) {
  with_world(world, () => {
    var queries = "from,start,end,to\n", expected = "{periods_header}\n"
    for period in periods {
      outcomes = worthwhile(world, period)
      expect_listing(world, period, outcomes)

      asked =
        "S{period.origin},{time_text(period.start)},{time_text(period.end)},S{period.destination}"
      figures = if outcomes.map(outcome => outcome.changes).max() is some(changes) {
        model_lengths(period, outcomes).map(length => time_text(length)).join(",") + ",{changes}"
      } else {
        ",,,"
      }

      queries.add("{asked}\n")
      expected.add("{asked},{outcomes.size},{figures}\n")
    }

    write_file("q.csv", queries)
    expect run_in(world, "periods day q.csv") == CommandResult { stdout: expected }
  })
}

test "period lists the model's journeys, and periods has their figures" (size: u8) {
  (world, periods) = random_case(size)
  expect_periods(world, periods)
}

test "period and periods give the model's journeys and figures with a change time" (size: u8) {
  (world, periods) = random_case(size)
  expect_periods(world.with_random_change_time(spread_of(size)), periods)
}
