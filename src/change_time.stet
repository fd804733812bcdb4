// Plans for a rider who needs longer to change trains. To them, each station has a longer transfer
// time, so every search, check and report works as it does for anyone else.
import ./times { Seconds }
import ./timetable { Station }

// The time that a rider asks to have for each change.
pub data ChangeTime { seconds: Seconds }

pub ChangeTime is Shown {
  // Three decimals are finer than a second, so this reads back as the same time.
  fn text(self) -> Text {
    "{@seconds / 60}.{(Int(@seconds % 60) * 1000 / 60).zero_pad(3)}"
  }
}

pub ChangeTime is FromText {
  misfit = times.minutes_hint

  fn read(text: Str) -> ChangeTime? { ChangeTime { seconds: try times.parse_minutes(text) } }
}

// Nobody changes in less than a station's own transfer time, whatever they ask for.
pub fn ChangeTime.applied_to(self, take stations: List<Station>) -> List<Station> {
  for edit station in stations { station.transfer = max(station.transfer, @seconds) }
  stations
}
