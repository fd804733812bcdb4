// Each station's departures in order of time, as on the board in its hall.
//
// Trains that vary their stops can't share a line, so a busy station may have thousands of edges.
// A search that only wants a few minutes' trains finds their edges here, and passes over the rest.
import ./station_graph { StationGraph }
import ./times { Seconds }
import ./timetable { StationId, Timetable }

// `edge` is the id of the edge that the train leaves along.
pub data Departure { time: Seconds, edge: u32 }

pub type Departures { by_station: List<List<Departure>> }

pub fn Departures.new(timetable: Timetable, graph: StationGraph) -> Departures {
  var edges = List<u32>.filled(timetable.connections.size, 0)
  for edge in graph.edges {
    for trip in 0..edge.trip_count {
      edges[graph.connections[graph.arrival_index(edge, trip)]] = edge.id
    }
  }

  var by_station = List<List<Departure>>.filled(timetable.stations.size, [])
  for id, edit board in by_station {
    board.reserve_exact(graph.edges_from[id].sum(edge => Int(edge.trip_count)))
  }

  for at, connection in timetable.connections {
    by_station[connection.from].push(Departure { time: connection.departs, edge: edges[at] })
  }

  Departures { by_station }
}

// Those that leave from `start` on, and before `end`. Earliest first.
pub inline fn Departures.between(self, station: StationId, start: Int, end: Int) -> [Departure] {
  board = @by_station[station][..]
  later = board[board.partition_point(departure => departure.time < start)..]
  later[..later.partition_point(departure => departure.time < end)]
}
