// Peaks, and the ratings on them, take in every crest and judge it closely.
import math { tau }
import random
import server/scenarios
import ../helpers { between, expect_peak, findings_of, is_close, random_device }
import ../main { section, transients }

test "peaks come from every step, and not just the printed rows" with scenarios {
  outcome = transients(
    "source V1 a 0 2; switch S1 a b at=1.1m,1.1001m,5m resistance=1; resistor R1 b 0 1; "
      + "run 3m; every 1m; watch i(V1)"
  )

  expect section(outcome, "Peaks")[2] == "i(V1) -1.0000 A 1.1000 ms -2.0000 nA 0 s -2.0000 nA"
  expect section(outcome, "Switches")
    == ["Switches", "S1 made 2 changes, and the run ended before the other 1"]
}

test "a part that's over its rating for a nanosecond, and backwards, is reported" with scenarios {
  outcome = transients(
    "source V1 a 0 3; switch S1 a b at=1,1.000000001 resistance=1; "
      + "resistor R1 0 b 2 max_voltage=1.9 max_current=1.1 max_power=1.9; run 2; watch v(a)"
  )

  timing = "over for 1.0000 ns in all, first at 1.0000 s"
  expect outcome.exit_code == 1
  expect section(outcome, "Ratings") == [
    "Ratings",
    "OVER R1 voltage reached 2.0000 V at 1.0000 s, rated 1.9000 V; {timing}",
    "ok R1 current reached 1.0000 A, rated 1.1000 A",
    "OVER R1 power reached 2.0000 W at 1.0000 s, rated 1.9000 W; {timing}",
  ]
}

test "a part that only reaches its rating is fine" with scenarios {
  parts = "source V1 a 0 12; resistor R1 a b 3 max_current=4; capacitor C1 b 0 1u max_voltage=12"
  expect transients("{parts}; run {each("1m", "1")}").exit_code == 0
}

test "a crest that falls between two steps is reported" with scenarios {
  outcome = transients(
    "source V1 a 0 sine=10 frequency=50 phase=1; resistor R1 a 0 1 max_voltage=9.9999; run 10m"
  )

  expect outcome.exit_code == 1
  expect section(outcome, "Ratings")[1].starts_with("OVER R1 voltage reached 10.000 V at 4.944")
}

test "a sine's one crest is judged to a millionth, wherever it falls" (seed: u32) {
  var rng = random.new(seed)
  (volts, phase) = (1.0 + 300.0 * rng.float(), 360.0 * rng.float())
  lines = "source V a 0 sine={volts} frequency=50 phase={phase}; run 10m; resistor R a 0 4"
  expect_peak("{lines} max_voltage=LIMIT", volts)
  expect_peak("{lines} max_current=LIMIT", volts / 4.0)
  expect_peak("{lines} max_power=LIMIT", volts * volts / 4.0)
}

test "a huge phase doesn't flatten a sine" {
  expect_peak("source V a 0 sine=1 frequency=50 phase=3.6e18 max_voltage=LIMIT; run 20m", 1.0)
}

test "two crests in one step are both found" (phase: u8) {
  findings = findings_of(
    "source V a 0 sine=10 frequency=50 phase={phase}.2 max_voltage=11; "
      + "source W b 0 sine=10 frequency=50 phase={phase}.6 max_voltage=11; run 10m"
  )

  expect findings.stresses.all(stress => stress.peak.value.is_near(10.0, 1e-6))
}

// The load's large current loosens the tolerance on the capacitor's, so the steps grow long.
test "a capacitor that levels off at its rating isn't carried over it" {
  expect_peak(
    "source V a 0 12; resistor R a b {each("77k", "300k", "1M")}; resistor Load a 0 0.1; "
      + "capacitor C b 0 1u max_voltage=LIMIT; run {each(100, 10_000)}",
    12.0,
  )
}

test "the crest of a sine of any speed is judged to a millionth" (seed: u32) {
  var rng = random.new(seed)
  hertz = between(edit rng, 1e7, 1e10)
  expect_peak(
    "source V a 0 sine=10 frequency={hertz} phase={360.0 * rng.float()}; run {0.6 / hertz}; "
      + "resistor R a 0 4 max_voltage=LIMIT",
    10.0,
  )
}

// The tank rings to twice its source's 0.25 V. The other loop shares only ground with it.
test "a small overload is found beside 60 kA" {
  findings = findings_of(
    "source V a 0 0.25; switch S a b at=1m; inductor L b c 1m; capacitor C c 0 1n max_voltage=0.49; "
      + "resistor X c 0 1M; source W p 0 12; resistor Big p 0 0.2m; diode D 0 p; run 1.1m"
  )

  expect findings.has_overload()
}

// A series circuit whose damping ratio is z overshoots a step by exp(-pi z / sqrt(1 - z^2)).
test "an overshoot is the textbook's, whatever current flows elsewhere" (seed: u32) {
  var rng = random.new(seed)
  (volts, ohms) = (between(edit rng, 0.1, 10.0), between(edit rng, 1.0, 1000.0))
  damping = 0.05 + 0.5 * rng.float()
  findings = findings_of(
    "source V a 0 {volts}; switch S a b at=1u resistance={2.0 * damping * ohms}; "
      + "inductor L b c {ohms}u; capacitor C c 0 {1.0 / ohms}u max_voltage=100; run 1m; "
      + "source W p 0 12; resistor Big p 0 {between(edit rng, 1e-6, 1.0)}; {random_device(edit rng, "P p q")}"
  )

  overshoot = (-tau / 2.0 * damping / (1.0 - damping * damping).sqrt()).exp()
  expect is_close(findings.stresses[0].peak.value, volts * (1.0 + overshoot))
}
