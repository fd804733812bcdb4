// What makes a schedule right for a timetable. Above all, no row is lent again while it's needed.
part of wide_scan

spec fn ready_time(timetable: Timetable, at: Int) -> Int {
  connection = timetable.connections.get(at) else return 0
  connection.arrives + timetable.stations[connection.to].transfer
}

spec fn Schedule.departure_step(self, at: Int) -> Int { @departure_steps.get(at) else 0 }
spec fn Schedule.arrival_step(self, at: Int) -> Int { @arrival_steps.get(at) else -1 }
spec fn Schedule.has_arrived(self, at: Int) -> Bool { @arrival_step(at) >= 0 }

spec fn Schedule.row_of(self, at: Int) -> RowId { @steps.get(@departure_step(at))?.target else 0 }

// The row that this connection's departure wrote is untouched until the step at `end`.
spec fn Schedule.keeps_row(self, at: Int, end: Int) -> Bool {
  @departure_step(at) < end <= @steps.size
    and every n in @departure_step(at) + 1..end { @steps[n].target != @row_of(at) }
}

// Its step reads the rows of its station and of its trip's previous connection.
spec fn Schedule.is_right_departure(self, timetable: Timetable, at: Int) -> Bool {
  connection = timetable.connections.get(at) else return false
  step = @steps.get(@departure_step(at)) else return false
  previous = last_on_trip(timetable.connections, connection.trip, at)
  step.target > @station_count
    and step.other == connection.from
    and (previous == -1
      or (step.one == @row_of(previous) and @keeps_row(previous, @departure_step(at))))
}

// Its step adds the connection's row to its far end's.
spec fn Schedule.is_right_arrival(self, timetable: Timetable, at: Int) -> Bool {
  connection = timetable.connections.get(at) else return false
  step = @steps.get(@arrival_step(at)) else return false
  at < @departure_steps.size
    and step.target == connection.to
    and step.other == @row_of(at)
    and @keeps_row(at, @arrival_step(at))
}

// Every arrival whose transfer is over before `time` comes before the step at `end`.
spec fn Schedule.has_arrivals(self, timetable: Timetable, time: Int, end: Int) -> Bool {
  every at in 0..timetable.connections.size {
    if ready_time(timetable, at) < time { 0 <= @arrival_step(at) < end }
  }
}

spec fn Schedule.is_done_before(self, timetable: Timetable, time: Int) -> Bool {
  every at in 0..timetable.connections.size {
    if ready_time(timetable, at) < time { @has_arrived(at) }
  }
}

spec fn Schedule.is_in_order(self, timetable: Timetable) -> Bool {
  @departure_steps.size <= timetable.connections.size
    and (every j in 0..@departure_steps.size {
      every i in 0..j { @departure_steps[i] < @departure_steps[j] }
    })
    and (every at, step in @departure_steps {
      @has_arrivals(timetable, timetable.connections[at].departs + 1, step)
    })
    and every moment in @moments { @has_arrivals(timetable, moment.time, moment.first_step) }
}

spec fn Schedule.is_right_so_far(self, timetable: Timetable) -> Bool {
  @station_count == timetable.stations.size
    and @arrival_steps.size == timetable.connections.size
    and (every step in @steps { step.target >= @station_count or step.one == step.target })
    and (every at in 0..@departure_steps.size { @is_right_departure(timetable, at) })
    and (every at in 0..@arrival_steps.size {
      not @has_arrived(at) or @is_right_arrival(timetable, at)
    })
    and @is_in_order(timetable)
}

spec fn Schedule.is_for(self, timetable: Timetable) -> Bool {
  @is_right_so_far(timetable) and every at in 0..timetable.connections.size { @has_arrived(at) }
}

// A trip's latest departure so far, or -1.
spec fn Draft.latest(self, timetable: Timetable, trip: Int) -> Int {
  last_on_trip(
    timetable.connections,
    trip,
    min(@schedule.departure_steps.size, timetable.connections.size),
  )
}

// How many more steps will read the row of a connection that has departed.
spec fn Draft.uses(self, timetable: Timetable, at: Int) -> Int {
  connection = timetable.connections.get(at) else return 0
  Int(not @schedule.has_arrived(at))
    + Int(@latest(timetable, connection.trip) == at and @last_of_trip.get(connection.trip) != at)
}

spec fn Draft.is_for(self, timetable: Timetable) -> Bool {
  @schedule.is_right_so_far(timetable)
    and @lender.first_row == @schedule.station_count + 1
    and @trip_rows.size == @last_of_trip.size == timetable.trip_names.size
    and (every at, connection in timetable.connections { at <= @last_of_trip[connection.trip] })
    and (every trip, row in @trip_rows {
      latest = @latest(timetable, trip)
      row == if latest == -1 { @schedule.station_count } else { @schedule.row_of(latest) }
    })
    and every at in 0..@schedule.departure_steps.size {
      if @uses(timetable, at) > 0 {
        @lender.uses(@schedule.row_of(at)) >= @uses(timetable, at)
          and @schedule.keeps_row(at, @schedule.steps.size)
      }
    }
}
