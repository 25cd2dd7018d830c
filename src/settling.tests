// Takes in cycles of a second each, with a ripple of 1 at these levels.
fn settling_of(levels: [F64], capacitors: [Capacitor]) -> Settling {
  var state = Settling(Criteria { tolerance: 0.01, cycle_length: 1_000_000_000_000, capacitors }, 0)
  for start, low in levels {
    state.add(Cycle { start, shapes: [Shape { low, high: low + 1.0, mean: low + 0.5, last: low }] })
  }

  state
}

// Returns when those cycles settled, if they have.
fn settled_since(levels: [F64], capacitors: [Capacitor] = []) -> Instant? {
  state = settling_of(levels, capacitors)
  _ = try state.settled()
  state.since
}

test "four cycles have to agree, and they have to be the last" {
  expect settled_since([]) is none
  expect settled_since([5.0, 5.0, 5.0]) is none
  expect settled_since([5.0, 5.0, 5.0, 5.0]) == 0
  expect settled_since([1.0, 4.0, 5.0, 5.009, 5.0, 5.0, 5.0]) == 2
  expect settled_since([5.0, 5.0, 5.0, 5.0, 6.0]) is none
  expect settled_since([5.0, 5.0, 6.0, 6.0, 5.0, 5.0]) is none
}

test "a drift that's small beside the level, but not beside the ripple, isn't settled" {
  expect settled_since([1000.0, 1000.02, 1000.04, 1000.06]) is none
}

test "what isn't a number never agrees" { expect settled_since([F64.nan(); 4]) is none }

// At 10 MV, a change of 0.5 V is under a ten-millionth of the level, and one of 5 V isn't.
test "the later of a changed value and a charging capacitor is what counts" {
  capacitors = [Capacitor { name: "C", farads: 2.0, signal: 0 }]
  changed_last = [0.0, -0.5, 4.5, 4.5, 4.5, 4.5].map(volts => 1e7 + volts)
  expect settled_since(changed_last, capacitors) == 2
  expect settling_of(changed_last, capacitors).last_disagreement is some(:changed(_))

  drained_last = [0.0, 5.0, 4.5, 4.5, 4.5, 4.5].map(volts => 1e7 + volts)
  expect settled_since(drained_last) == 1
  expect settled_since(drained_last, capacitors) == 2
  expect settling_of(drained_last, capacitors).last_disagreement
    == :charging(Charging { name: "C", amps: -1.0 })
}

test "a mean current of exactly 100 uA is forgiven, and no more" {
  levels = [0.0, 0.5, 1.0, 1.5].map(volts => 1e7 + volts)
  expect settled_since(levels, [Capacitor { name: "C", farads: 200e-6, signal: 0 }]) == 0
  expect settled_since(levels, [Capacitor { name: "C", farads: 200.001e-6, signal: 0 }]) is none
}
