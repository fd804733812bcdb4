import sim
import ./journey { Leg }
import ./plain_report
import ./timetable { Connection, Station, StationId, TripId }

fn any_name() -> Text {
  odd = sim.one_of(["", "é", "\t", "\u{7f}", "\u{202e}", " ~"])
  "x".repeat(sim.one_of([1, 29, 31, 32, 33, 5000])) + odd
}

fn any_length() -> Int {
  unit = sim.one_of([1, 60, 3600])
  Sim.below(sim.one_of([2, 61, 200])) * unit
    + sim.one_of([0, 0, 0, 10_799, 10_800, 359_999, 20_000_000])
}

test "answers read as the plain report's do" (leg_count: u8) {
  count = Int(leg_count) % 6
  stations =
    List.filled_by(count + 1, _ => Station { name: any_name(), transfer: Seconds(any_length()) })
  var connections = List<Connection>(), time = any_length()
  asked = Query { origin: 0, start: Seconds(time), destination: StationId(count) }
  for i in 0..count {
    departs = Seconds(time + any_length())
    time = departs + any_length()
    (from, to) = (StationId(i), StationId(i + 1))
    connections.push(Connection { from, departs, to, arrives: Seconds(time), trip: TripId(i) })
  }

  timetable = Timetable(stations, List.filled_by(count, _ => any_name()), connections)
  legs = List.filled_by(count, i => Leg { first: u32(i), last: u32(i) })
  answers: List<Journey?> = [Journey { legs, arrives: Seconds(time) }, none]
  var page = Page(0), expected = ""
  for answer in answers.repeat(2) {
    Report(timetable).write(edit page, timetable, asked, answer)
    expected.add(plain_report.answer_text(timetable, asked, answer))
  }

  expect page.into_bytes().into_text() == expected
}
