// The connection scan: one pass over the connections, in order of departure.
part scan_proof

import ./journey { Journey, Leg, Query, can_ride, is_journey, is_unbeaten }
import ./labels { Labels, unreached }
import ./times { Seconds }
import ./timetable { ConnectionId, Timetable }

const not_boarded: ConnectionId = 0xffff_ffff

// The scan's working memory, which is made once for a timetable and used for every query.
pub type Scan {
  labels: Labels,
  // For each trip, the first of its connections that a rider can be on. A flag wouldn't do, since
  // `settle_instant` goes back over connections, and a rider can't ride a trip backward.
  boarded: List<ConnectionId>,
}

pub fn Scan.new(timetable: Timetable) -> Scan {
  Scan { labels: Labels(timetable), boarded: List.filled(timetable.trip_names.size, not_boarded) }
}

fn Scan.fits(self, timetable: Timetable) -> Bool {
  @labels.fits(timetable) and @boarded.size == timetable.trip_names.size
}

pub fn Scan.journey(edit self, timetable: Timetable, query: Query) -> Journey? {
  require @fits(timetable), query.fits(timetable)
  claim is_unbeaten(timetable, query, result?.arrives)

  arrives = try scan_window(timetable, query, edit self)
  @labels.journey(timetable, query, arrives)
}

// Returns the earliest arrival. It skips the connections that left before the query's start, and
// stops at the first that leaves too late to help.
fn scan_window(timetable: Timetable, query: Query, edit scan: Scan) -> Seconds? {
  require scan.fits(timetable), query.fits(timetable)
  claim same as scan_everything except [scan]
  claim never allocates
  claim never frees

  scan.start(query)
  first = timetable.count_before(query.start)

  // The plain version can't board anything before the query's start.
  prove every at in 0..first + 1 { identical(scan_everything.after(at).scan, scan) }

  transfer = timetable.stations[query.destination].transfer
  for at in first..timetable.connections.size {
    invariant identical(scan, scan_everything.after(at).scan)

    if timetable.connections[at].departs + transfer >= scan.labels.ready[query.destination] {
      // Nor can the rest of its run improve the arrival.
      prove every later in at..timetable.connections.size + 1 {
        scan_everything.after(later).scan.fits(timetable)
          and scan_everything.after(later).scan.labels.ready[query.destination]
            == scan.labels.ready[query.destination]
      }

      break
    }

    scan.visit(timetable, at)
  }

  scan.labels.arrival(timetable, query)
}

// The plain version, which looks at every connection of the day. The program doesn't run it.
fn scan_everything(timetable: Timetable, query: Query, edit scan: Scan) -> Seconds? {
  require scan.fits(timetable), query.fits(timetable)
  claim is_unbeaten(timetable, query, result)
  claim never panics
  claim terminates

  scan.start(query)
  spec at_start = scan.labels.ready
  for at in 0..timetable.connections.size {
    // The labels only get better,
    invariant scan.fits(timetable) and improves_from(timetable, at_start, scan.labels.ready, 0)

    // and each connection stays settled once it has been visited.
    invariant every i in 0..at { is_settled(timetable, scan, i) }

    scan.visit(timetable, at)
  }

  prove every journey: Journey {
    if is_journey(timetable, query, journey) { covers(timetable, query, scan, journey.legs) }
  } by {
    if is_journey(timetable, query, journey) {
      covers_every_ride(timetable, query, scan, journey.legs)
    }
  }

  scan.labels.arrival(timetable, query)
}

fn Scan.start(edit self, query: Query) {
  @labels.start(query.origin, query.start)
  @boarded.fill(not_boarded)
}

inline fn Scan.visit(edit self, timetable: Timetable, at: Size) {
  proved require @fits(timetable), at < timetable.connections.size
  claim @fits(timetable)
  claim improves_from(
    timetable,
    old @labels.ready,
    @labels.ready,
    timetable.connections[at].departs,
  )
  claim if (every i in 0..at { is_settled(timetable, old self, i) }) {
    every i in 0..at + 1 { is_settled(timetable, self, i) }
  }

  if @relax(timetable, at) {
    @settle_instant(timetable, timetable.connections[at].departs)
  }
}

// Takes a connection, if a rider can be on it. Returns true if that lets them board at its far end
// at the very time that it left, which takes a run and a transfer that both last no time.
inline fn Scan.relax(edit self, timetable: Timetable, at: Size) -> Bool {
  proved require @fits(timetable), at < timetable.connections.size
  spec time = timetable.connections[at].departs
  claim @fits(timetable) and improves_from(timetable, old @labels.ready, @labels.ready, time)
  claim result or is_settled(timetable, self, at)
  claim every i in 0..at {
    if is_settled(timetable, old self, i)
        and (not result or timetable.connections[i].departs < time) {
      is_settled(timetable, self, i)
    }
  }

  claim @labels.ready.sum() + Int(result) <= (old @labels.ready).sum()

  connection = timetable.connections[at]
  if @boarded[connection.trip] > at {
    if @labels.ready[connection.from] > connection.departs { return false }
    @boarded[connection.trip] = ConnectionId(at)
  }

  ready = connection.arrives + timetable.stations[connection.to].transfer
  if ready >= @labels.ready[connection.to] { return false }
  @labels.ready[connection.to] = ready
  @labels.via[connection.to] = Leg { first: @boarded[connection.trip], last: ConnectionId(at) }
  ready == connection.departs
}

// Connections that leave at one time can feed each other in any order, and even in a circle, so no
// sort suits them all. This goes over them until that stops happening.
fn Scan.settle_instant(edit self, timetable: Timetable, time: Seconds) {
  proved require @fits(timetable)
  claim is_progress(timetable, old self, self, time)
  claim every i, connection in timetable.connections {
    if connection.departs == time { is_settled(timetable, self, i) }
  }

  claim never panics
  claim terminates

  first = timetable.count_before(time)
  end = timetable.count_before(time + 1)
  loop {
    decreases @labels.ready.sum()

    spec total = @labels.ready.sum()
    var needs_another_pass = false
    for at in first..end {
      invariant needs_another_pass or every i in first..at { is_settled(timetable, self, i) }
      invariant @labels.ready.sum() + Int(needs_another_pass) <= total

      if @relax(timetable, at) { needs_another_pass = true }
    }

    if not needs_another_pass { return }
  }
}
