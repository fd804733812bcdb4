// What a search knows about each station: how soon a rider can leave it, and how they got there.
import ./journey { Journey, Leg, Query }
import ./times { Seconds }
import ./timetable { StationId, Timetable }

// Later than any time plus any transfer time.
pub const unreached: u32 = 0xffff_ffff

pub data Labels {
  // When a rider can board a trip here. It includes the transfer time, except at the origin.
  ready: List<u32>,
  // The leg that brought them. It only means something at a station that this search has reached.
  via: List<Leg>,
}

pub fn Labels.new(timetable: Timetable) -> Labels {
  count = timetable.stations.size
  Labels {
    ready: List.filled(count, unreached),
    via: List.filled(count, Leg { first: 0, last: 0 }),
  }
}

pub fn Labels.fits(self, timetable: Timetable) -> Bool {
  @ready.size == timetable.stations.size and @via.size == timetable.stations.size
}

pub fn Labels.start(edit self, origin: StationId, time: u32) {
  @ready.fill(unreached)
  @ready[origin] = time
}

pub fn Labels.arrival(self, timetable: Timetable, query: Query) -> Seconds? {
  if query.destination == query.origin { return query.start }
  ready = @ready[query.destination]
  if ready == unreached { return none }
  Seconds(ready - timetable.stations[query.destination].transfer)
}

// Follows the legs back from the destination.
pub fn Labels.journey(self, timetable: Timetable, query: Query, arrives: Seconds) -> Journey {
  var legs = List<Leg>(), station = query.destination
  while station != query.origin {
    if legs.size == @via.size { panic("the legs go round in a circle") }
    legs.push(@via[station])
    station = timetable.connections[@via[station].first].from
  }

  legs.reverse()
  Journey { legs, arrives }
}
