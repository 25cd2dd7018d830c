// Returns when cycles with a ripple of 1 at these levels settled, if they have.
fn settled_since(levels: [F64]) -> Instant? {
  var state = Settling(0.01, 0)
  for start, low in levels {
    state.add(Cycle { start, shapes: [Shape { low, high: low + 1.0, mean: low + 0.5, last: low }] })
  }

  _ = try state.settled()
  state.since
}

test "four cycles have to agree, and they have to be the last" {
  expect settled_since([]) is none
  expect settled_since([5.0, 5.0, 5.0]) is none
  expect settled_since([5.0, 5.0, 5.0, 5.0]) == 0
  expect settled_since([1.0, 4.0, 5.0, 5.009, 5.0, 5.0, 5.0]) == 2
  expect settled_since([5.0, 5.0, 5.0, 5.0, 6.0]) is none
  expect settled_since([5.0, 5.0, 6.0, 6.0, 5.0, 5.0]) is none
}

test "a drift that's small beside the level, but not beside the ripple, isn't settled" {
  expect settled_since([1000.0, 1000.02, 1000.04, 1000.06]) is none
}

test "what isn't a number never agrees" { expect settled_since([F64.nan(); 4]) is none }
