// Plans for a rider who needs longer to change trains. To them, each station has a longer transfer
// time, so every search, check and report works as it does for anyone else.
import ./journey { Journey, Leg, Query, is_journey }
import ./times { Seconds }
import ./timetable { Station, Timetable }

// The time that a rider asks to have for each change.
pub data ChangeTime { seconds: Seconds }

pub ChangeTime is Shown {
  // Three decimals are finer than a second, so this reads back as the same time.
  fn text(self) -> Text {
    "{@seconds / 60}.{(Int(@seconds % 60) * 1000 / 60).zero_pad(3)}"
  }
}

pub ChangeTime is FromText {
  misfit = times.minutes_hint

  fn read(text: Str) -> ChangeTime? {
    claim result?.seconds == times.parse_minutes(text)

    ChangeTime { seconds: try times.parse_minutes(text) }
  }
}

// Nobody changes in less than a station's own transfer time, whatever they ask for.
pub fn ChangeTime.applied_to(self, take stations: List<Station>) -> List<Station> {
  claim are_for_rider(result, stations, @seconds)

  for edit station in stations { station.transfer = max(station.transfer, @seconds) }
  stations
}

// They're the `usual` stations, but each transfer time is at least `seconds`.
pub spec fn are_for_rider(stations: [Station], usual: [Station], seconds: Int) -> Bool {
  stations.size == usual.size and every id, station in stations {
    station.name == usual[id].name and station.transfer == max(Int(usual[id].transfer), seconds)
  }
}

// The rider has this long between getting off each train and boarding the next.
spec fn is_unhurried(timetable: Timetable, legs: [Leg], seconds: Int) -> Bool {
  every i in 1..legs.size {
    timetable.connections.get(legs[i - 1].last) is some(alighting)
      and timetable.connections.get(legs[i].first) is some(boarding)
      and boarding.departs - alighting.arrives >= seconds
  }
}

// A rider's timetable has just the usual journeys in which no change hurries them. So what's proved
// of its answers, such as that nothing beats them, is about the journeys that this rider can make.
pub proof fn journeys_are_the_unhurried_ones(
  timetable: Timetable,
  usual: Timetable,
  seconds: Int,
  query: Query,
  journey: Journey,
) {
  require timetable.connections == usual.connections
  require are_for_rider(timetable.stations, usual.stations, seconds)
  claim is_journey(timetable, query, journey)
    == (is_journey(usual, query, journey) and is_unhurried(usual, journey.legs, seconds))
}
