// Why no journey beats the scan. The scan settles each connection in turn, and a later one never
// unsettles it. Once all are settled, the labels keep up with any journey, leg by leg.
part of scan

// No label has got worse, and any that has improved has an arrival at `time` or later.
spec fn improves_from(timetable: Timetable, before: [u32], after: [u32], time: Int) -> Bool {
  before.size == after.size == timetable.stations.size and every id, station in timetable.stations {
    after[id] == before[id]
      or (after[id] < before[id] and time <= after[id] - station.transfer <= times.max_seconds)
  }
}

// If a rider can board this connection, its trip is boarded by then. If it is, its arrival counts.
spec fn is_settled(timetable: Timetable, scan: Scan, at: Int) -> Bool {
  if not (scan.fits(timetable) and 0 <= at < timetable.connections.size) { return false }
  connection = timetable.connections[at]
  if scan.boarded[connection.trip] > at {
    scan.labels.ready[connection.from] > connection.departs
  } else {
    scan.labels.ready[connection.to]
      <= connection.arrives + timetable.stations[connection.to].transfer
  }
}

// Work on the connections that leave at `time` has left the earlier ones settled.
spec fn is_progress(timetable: Timetable, before: Scan, after: Scan, time: Int) -> Bool {
  after.fits(timetable)
    and improves_from(timetable, before.labels.ready, after.labels.ready, time)
    and every i, connection in timetable.connections {
      if connection.departs < time and is_settled(timetable, before, i) {
        is_settled(timetable, after, i)
      }
    }
}

// These legs end no earlier than the query starts, and the scan gets there at least as soon.
spec fn covers(timetable: Timetable, query: Query, scan: Scan, legs: [Leg]) -> Bool {
  leg = legs.last() else return true
  alighting = timetable.connections.get(leg.last) else return false
  ready = scan.labels.ready.get(alighting.to) else return false
  query.start <= alighting.arrives
    and ready <= alighting.arrives + timetable.stations[alighting.to].transfer
}

proof fn covers_every_ride(timetable: Timetable, query: Query, scan: Scan, legs: [Leg]) {
  require scan.fits(timetable), query.fits(timetable)
  require scan.labels.ready[query.origin] <= query.start
  require every i in 0..timetable.connections.size { is_settled(timetable, scan, i) }
  require can_ride(timetable, query, legs)
  claim covers(timetable, query, scan, legs)

  if legs.last() is some(leg) {
    covers_every_ride(timetable, query, scan, legs[..legs.size - 1])

    // The rider is in time for the leg's first connection, so its trip is boarded by its last.
    prove is_settled(timetable, scan, leg.first) and is_settled(timetable, scan, leg.last)
  }
}
