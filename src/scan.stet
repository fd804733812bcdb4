// The connection scan: one pass over the connections, in order of departure.
import ./journey { Journey, Leg, Query }
import ./labels { Labels }
import ./times { Seconds }
import ./timetable { ConnectionId, Timetable }

const not_boarded: ConnectionId = 0xffff_ffff

// The scan's working memory, which is made once for a timetable and used for every query.
pub type Scan {
  labels: Labels,
  // For each trip, the first of its connections that a rider can be on. A flag wouldn't do, since
  // `settle_instant` goes back over connections, and a rider can't ride a trip backward.
  boarded: List<ConnectionId>,
}

pub fn Scan.new(timetable: Timetable) -> Scan {
  Scan { labels: Labels(timetable), boarded: List.filled(timetable.trip_names.size, not_boarded) }
}

fn Scan.fits(self, timetable: Timetable) -> Bool {
  @labels.fits(timetable) and @boarded.size == timetable.trip_names.size
}

pub fn Scan.journey(edit self, timetable: Timetable, query: Query) -> Journey? {
  require @fits(timetable), query.fits(timetable)

  arrives = try scan_window(timetable, query, edit self)
  @labels.journey(timetable, query, arrives)
}

// Returns the earliest arrival. It skips the connections that left before the query's start, and
// stops at the first that leaves too late to help.
fn scan_window(timetable: Timetable, query: Query, edit scan: Scan) -> Seconds? {
  require scan.fits(timetable), query.fits(timetable)
  claim same as scan_everything except [scan]
  claim never allocates
  claim never frees

  scan.start(query)
  first = timetable.count_before(query.start)

  // The plain version can't board anything before the query's start.
  prove every at in 0..first + 1 { identical(scan_everything.after(at).scan, scan) }

  transfer = timetable.stations[query.destination].transfer
  for at in first..timetable.connections.size {
    invariant identical(scan, scan_everything.after(at).scan)

    if timetable.connections[at].departs + transfer >= scan.labels.ready[query.destination] {
      // Nor can the rest of its run improve the arrival.
      prove every later in at..timetable.connections.size + 1 {
        scan_everything.after(later).scan.fits(timetable)
          and scan_everything.after(later).scan.labels.ready[query.destination]
            == scan.labels.ready[query.destination]
      }

      break
    }

    scan.visit(timetable, at)
  }

  scan.labels.arrival(timetable, query)
}

// The plain version, which looks at every connection of the day. The program doesn't run it.
fn scan_everything(timetable: Timetable, query: Query, edit scan: Scan) -> Seconds? {
  require scan.fits(timetable), query.fits(timetable)

  scan.start(query)
  for at in 0..timetable.connections.size { scan.visit(timetable, at) }
  scan.labels.arrival(timetable, query)
}

fn Scan.start(edit self, query: Query) {
  @labels.start(query)
  @boarded.fill(not_boarded)
}

// No label has got worse, and any that has improved has an arrival at `time` or later.
spec fn improves_from(timetable: Timetable, before: [u32], after: [u32], time: Int) -> Bool {
  after.size == before.size and every station in 0..min(after.size, timetable.stations.size) {
    after[station] == before[station]
      or time + timetable.stations[station].transfer <= after[station] < before[station]
  }
}

inline fn Scan.visit(edit self, timetable: Timetable, at: Size) {
  claim if (old self).fits(timetable) { @fits(timetable) }
  claim improves_from(
    timetable,
    old @labels.ready,
    @labels.ready,
    timetable.connections[at].departs,
  )

  if @relax(timetable, at) {
    @settle_instant(timetable, timetable.connections[at].departs)
  }
}

// Takes a connection, if a rider can be on it. Returns true if that lets them board at its far end
// at the very time that it left, which takes a run and a transfer that both last no time.
inline fn Scan.relax(edit self, timetable: Timetable, at: Size) -> Bool {
  connection = timetable.connections[at]
  if @boarded[connection.trip] > at {
    if @labels.ready[connection.from] > connection.departs { return false }
    @boarded[connection.trip] = ConnectionId(at)
  }

  ready = connection.arrives + timetable.stations[connection.to].transfer
  if ready >= @labels.ready[connection.to] { return false }
  @labels.ready[connection.to] = ready
  @labels.via[connection.to] = Leg { first: @boarded[connection.trip], last: ConnectionId(at) }
  ready == connection.departs
}

// Connections that leave at one time can feed each other in any order, and even in a circle, so no
// sort suits them all. This goes over them until that stops happening.
fn Scan.settle_instant(edit self, timetable: Timetable, time: Seconds) {
  claim improves_from(timetable, old @labels.ready, @labels.ready, time)

  first = timetable.count_before(time)
  end = timetable.count_before(time + 1)
  loop {
    invariant improves_from(timetable, old @labels.ready, @labels.ready, time)

    var is_settled = true
    for at in first..end {
      invariant improves_from(timetable, old @labels.ready, @labels.ready, time)

      if @relax(timetable, at) { is_settled = false }
    }

    if is_settled { return }
  }
}
