// Finds stations and trips by their names.
import ./timetable { Station, StationId, TripId }

pub type StationIndex { ids: Map<Text, StationId>, pub readonly stations: ProofOnly<List<Station>> }
  claim every name, id in @ids { @stations.get(id) is some(station) and station.name == name }

pub spec fn StationIndex.is_named(self, id: Int, name: [u8]) -> Bool {
  @stations.get(id) is some(station) and station.name.bytes == name
}

pub fn StationIndex.new(stations: [Station]) -> StationIndex {
  claim result.stations == stations

  var ids = Map<Text, StationId>()
  for id, station in stations { ids[station.name] = StationId(id) }
  StationIndex { ids, stations: proof_only(stations) }
}

pub fn StationIndex.get(self, name: Str) -> StationId? {
  claim if result is some(id) { @is_named(id, name) }

  @ids.get(name)
}

// Trips are numbered in the order in which they first come up, so no two have the same name.
pub type TripIndex { pub readonly ids: Map<Text, TripId> }
  claim every id, entry in @ids.entry_list() { entry.value == id }

pub fn TripIndex.new() -> TripIndex { TripIndex { ids: Map() } }

pub spec fn TripIndex.is_named(self, id: Int, name: [u8]) -> Bool {
  @ids.entry_list().get(id) is some(entry) and entry.key.bytes == name
}

pub spec fn TripIndex.extends(self, earlier: TripIndex) -> Bool {
  every id, entry in earlier.ids.entry_list() { @is_named(id, entry.key) }
}

pub fn TripIndex.id_of(edit self, name: Str) -> TripId {
  claim @is_named(result, name) and @extends(old self)

  unused_id = TripId(@ids.size)
  @ids.get_or_insert(name, unused_id)
}
