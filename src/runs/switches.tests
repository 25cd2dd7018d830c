// The changes that switches make, and what waiting for them costs.
import random
import server/scenarios
import ../helpers { is_close, visits_of }
import ../main { section, transients }

test "a change keeps its own picosecond in the longest run" with scenarios {
  parts = "source V a 0 1; resistor R a b 1; run 1M; switch S b 0"
  expect section(transients("{parts} at=999999.999999999999"), "Switches")[1] == "S made 1 change"
  expect section(transients("{parts} at=100000,100000.000000000001"), "Switches")[1]
    == "S made 2 changes"

  // The fourth period begins in the last picosecond.
  expect section(transients("{parts} frequency=3u duty=50%"), "Switches")[1] == "S made 7 changes"
}

// Steps of a hundredth of the switch's period would take half a billion rows.
test "a switch that never starts doesn't slow the run" with scenarios {
  parts = "source V1 a 0 12; switch S1 a b frequency=1M duty=45% delay=10; resistor RL b 0 50"
  expect transients("{parts}; run 100u", "--csv").stdout.lines().size < 200

  outcome = transients("{parts}; run 5")
  expect outcome.exit_code == 0 and section(outcome, "Switches")[1] == "S1 made 0 changes"
}

// The switch may not start until after the end.
test "a late switch costs no more, and gives the same, as its changes listed" (seed: u32) {
  var rng = random.new(seed)
  period = 100_000 + rng.below(10_000_000)
  delay = period * (50 + rng.below(200)) + rng.below(period)
  end = delay + period * (rng.below(8) - 2) + 1
  parts = "source V a 0 12; resistor R a in 10; capacitor Cin in 0 {delay / 50}p; diode D 0 sw; "
    + "inductor L sw out {10 * period}p; capacitor C out 0 {period}p; resistor RL out 0 5; "
    + "watch v(in) v(out) i(L); run {end}p; switch S in sw"
  times = List.filled_by(12, at => "{delay + at / 2 * period + at % 2 * 45_000}p")

  (listed_steps, listed) = visits_of("{parts} at={times.join(",")}")
  (steps, findings) = visits_of("{parts} period={period}p width=45n delay={delay}p")
  expect steps.size <= listed_steps.size + 600
  expect findings.changes == listed.changes
  for at, seen in findings.peaks {
    expect is_close(seen.high.value, listed.peaks[at].high.value)
  }
}
