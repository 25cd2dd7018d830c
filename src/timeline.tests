import ./schedule { Pulse }

// Returns each stop, with the changes that each switch has made by then.
fn stops(schedules: [Schedule], end: Instant) -> List<(Int, List<Int>)> {
  var clock = Timeline(schedules, end), seen = List<(Int, List<Int>)>()
  loop {
    seen.push((clock.now, List.filled_by(schedules.size, at => clock.changes(at))))
    if clock.now == end { return seen }
    _ = clock.advance(clock.next_stop())
  }
}

test "changes at the start, together, a picosecond apart, at the end and after it" {
  pulse = Pulse { delay: 0, period: 10, width: 1 }
  expect stops([:repeating(pulse), :listed([4, 10, 20, 25])], 20)
    == [(0, [1, 0]), (1, [2, 0]), (4, [2, 1]), (10, [3, 2]), (11, [4, 2]), (20, [4, 2])]
}

test "the longest run doesn't overflow" {
  last = units.last_instant
  expect stops([:repeating(Pulse { delay: last - 1, period: last, width: last - 1 })], last)
    == [(0, [0]), (last - 1, [1]), (last, [1])]
}
