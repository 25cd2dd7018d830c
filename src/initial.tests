import ./helpers { job_of }

// Returns the first sentence of each message.
fn conflicts(parts: Str) -> List<Text> {
  check(job_of("{parts}; run 1").circuit) catch e {
    return e.messages.map(message => "{message.cut_text(". ").0}")
  }

  []
}

test "a capacitor straight across a source has to start at its voltage" {
  expect conflicts("capacitor C1 a 0 1u; source V1 a 0 12")
    == ["C1 starts at 0 V, but is held at 12.000 V by V1"]
  expect conflicts("capacitor C1 0 a 1u initial=-12; source V1 a 0 12").is_empty()
  expect conflicts("capacitor C1 a 0 1u; source V1 a 0 sine=300 frequency=50 phase=180").is_empty()
  expect conflicts("capacitor C1 b 0 1u; resistor R1 a b 1m; source V1 a 0 12").is_empty()
}

test "the voltages around a longer loop are added with their signs" {
  parts = "source V1 a 0 0.3; capacitor C1 b a 1u initial=-0.1; capacitor C2 b 0 1u"
  expect conflicts("{parts} initial=0.2").is_empty()
  expect conflicts("{parts} initial=0.4")
    == ["C2 starts at 400.00 mV, but is held at 200.00 mV by C1, V1"]
  expect conflicts("capacitor C1 0 0 1u initial=1")
    == ["C1 starts at 1.0000 V, but is held at 0 V by joining its ends"]
}

test "inductors in series have to start with one current" {
  parts = "inductor L1 0 a 1m initial=2; resistor R1 a b 1; inductor L2 0 b 1m"
  expect conflicts(parts) == ["the initial currents of L1, L2 don't add up to zero at node a"]
  expect conflicts("{parts} initial=-2").is_empty()
  expect conflicts("{parts.replace("L2 0 b", "L2 b 0")} initial=2").is_empty()
  expect conflicts("{parts}; resistor R2 b 0 1k").is_empty()
}
