import ./journey { follows_rules }
import ./links { links_of }
import ./period_model { deadline_after, outcome_of, random_case, worthwhile }
import ./samples { Call, timetable_of }
import ./times { max_seconds }

test "the period scan lists the model's journeys, with legs that follow the rules" (size: u8) {
  (world, periods) = random_case(size)
  timetable = world.timetable()
  links = links_of(timetable)
  for period in periods {
    found = journeys(timetable, links, period, deadline_after(world, period))
    for journey in found {
      expect follows_rules(timetable, period.query_at(period.start), journey)
    }

    expect found.map(journey => outcome_of(timetable, journey)) == worthwhile(world, period)
  }
}

// The trips that each journey takes, from the first station to the last, at any time.
fn trips_taken(transfers: [Seconds], trips: [List<Call>]) -> List<List<u32>> {
  timetable = timetable_of(transfers, trips)
  period = Period { origin: 0, start: 0, end: max_seconds, destination: u32(transfers.size - 1) }
  journeys(timetable, links_of(timetable), period, unreached)
    .map(journey => journey.legs.map(leg => timetable.connections[leg.first].trip))
}

test "a slower way to the junction wins if it saves a change" {
  trips: List<List<Call>> = [
    [(0, 0, 0), (1, 5, 5)],
    [(1, 7, 7), (2, 15, 15)],
    [(0, 0, 0), (2, 35, 35)],
    [(2, 40, 40), (3, 60, 60)],
  ]
  expect trips_taken([2, 2, 5, 2], trips) == [[2, 3]]
}

test "changes that take no time are made whichever way round they're listed" {
  trips = List<List<Call>>.filled_by(4, i => [(u32(i), 9, 9), (u32(i + 1), 9, 9)])
  expect trips_taken([0, 0, 0, 0, 0], trips) == [[0, 1, 2, 3]]
  expect trips_taken([0, 0, 0, 0, 0], trips.reversed()) == [[3, 2, 1, 0]]
}

test "in a circle that takes no time, going back along the trip takes a change, as for a route" {
  circle: List<Call> = [(1, 9, 9), (2, 9, 9), (0, 9, 9), (1, 9, 9)]
  expect trips_taken([0, 0, 0], [circle]) == [[0, 0]]
  expect trips_taken([0, 1, 0], [circle]) == []
}

test "a rider doesn't ride past the junction to meet a train that calls there" {
  timetable = timetable_of(
    [0, 0, 0, 0],
    [[(0, 0, 0), (1, 10, 10), (2, 20, 20)], [(2, 25, 25), (1, 35, 35), (3, 45, 45)]],
  )
  period = Period { origin: 0, start: 0, end: 0, destination: 3 }
  expect journeys(timetable, links_of(timetable), period, unreached)
    == [Journey { legs: [Leg { first: 0, last: 0 }, Leg { first: 3, last: 3 }], arrives: 45 }]
}
