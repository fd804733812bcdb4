fn hop(from: StationId, departs: Seconds, to: StationId, arrives: Seconds) -> Connection {
  Connection { from, departs, to, arrives, trip: 0 }
}

fn one_trip(connections: [Connection]) -> Timetable {
  stations = ["A", "B", "C", "D"].map(name => Station { name, transfer: 0 })
  Timetable(stations, ["T"], copy connections)
}

// The two connections between which a trip breaks.
fn break_in(connections: [Connection]) -> (Connection, Connection)? {
  stations = ["A", "B", "C", "D"].map(name => Station { name, transfer: 0 })
  _ = Timetable(stations, ["T", "U"], copy connections) catch broken {
    hops = in_order(connections.filter(each => each.trip == broken.trip), each => each)
    return (hops[broken.hop - 1], hops[broken.hop])
  }

  none
}

test "connections are put in order of departure, and then of arrival" {
  ordered = [hop(0, 10, 1, 20), hop(1, 20, 2, 20), hop(2, 20, 3, 30)]
  expect one_trip(ordered.reversed()).connections == ordered
}

test "connections at the same instant keep their order" {
  ordered = [hop(3, 10, 2, 10), hop(2, 10, 1, 10), hop(1, 10, 0, 10)]
  expect one_trip(ordered).connections == ordered
}

test "a trip can't jump to another station, or leave before it has arrived" {
  previous = hop(0, 10, 1, 20)
  next = each(hop(2, 20, 3, 30), hop(1, 19, 2, 30), previous)
  expect break_in([next, previous]) == (previous, next)
}

test "a timetable may be empty" { expect one_trip([]).connections.is_empty() }

test "a break is found even if another trip leaves from there in between" {
  (previous, next) = (hop(0, 10, 1, 20), hop(2, 40, 0, 50))
  between = Connection { ..hop(1, 25, 2, 30), trip: 1 }
  expect break_in([previous, between, next]) == (previous, next)
}
