// Warnings about wiring, and about circuits that are too fast to follow.
import math { tau }
import random
import server/scenarios
import ../helpers { between, findings_of, is_close, random_string, visits_of }
import ../main { section, transients }
import ./lists { chopper }

test "a misspelled node gets a warning" with scenarios {
  outcome = transients("source V1 a 0 1; resistor R1 a out 1; resistor R2 Out 0 1; run 1")
  expect section(outcome, "Warnings") == [
    "Warnings",
    "Only R1 touches node out, so no current flows in R1.",
    "Only R2 touches node Out, so no current flows in R2.",
  ]
}

// 1 A into these resistors is just under and just over a thousand times the capacitor's 5 V.
test "a kick is measured against the largest voltage that's supplied" with scenarios {
  parts = "capacitor C1 c 0 1 initial=-5; resistor R2 c 0 1; inductor L1 a 0 1 initial=1; "
    + "switch S1 a 0 at=1; run 1u; resistor R1 a 0"
  expect section(transients("{parts} 4.99k"), "Warnings").is_empty()
  expect section(transients("{parts} 5.01k"), "Warnings")[1].starts_with("S1 had 5.0100 kV")
}

test "with no source, a diode that sees over a kilovolt gets a warning" with scenarios {
  outcome = transients(
    "inductor L1 a 0 1 initial=1; resistor R1 a 0 2k; diode D1 a 0; run 1u; every 1u; watch v(0)"
  )

  expect outcome.exit_code == 0
  expect outcome.stdout == """
            time          v(0)
            1 ps           0 V
            1 us           0 V

    Peaks
            lowest   at  highest   at  final
      v(0)     0 V  0 s      0 V  0 s    0 V

    No ripple is reported
      Nothing repeats: there's no sine source or repeating switch.

    Warnings
      D1 had 2.0000 kV across it at 0 s. A real part would break down first. If it cuts off an inductor's current, give that a path through a diode or a snubber.

    """
}

test "a switch that cuts off an inductor gets a warning, until a diode is added" with scenarios {
  parts = "source V1 a 0 12; switch S1 a b at=0,1m; inductor L1 b c 1m; resistor R1 c 0 10; run 2m"
  expect section(transients(parts), "Warnings")[1]
    .starts_with("S1 had 1.1987 GV across it at 1.0000 ms.")
  expect section(transients("{parts}; diode D1 0 b"), "Warnings").is_empty()
}

// The resonance really takes C1 to 860 V, but it's only followed as far as 41 V.
test "a run that was too fast to follow doesn't pass a part" with scenarios {
  parts = "source V1 a 0 sine=1 frequency=5G; resistor R1 a b 0.1; inductor L1 b c 10.132n; "
    + "run 64n; capacitor C1 c 0 0.1p"
  unsure = transients("{parts} max_voltage=100")
  expect unsure.exit_code == 3
  expect section(unsure, "Ratings")[1].starts_with("? C1 voltage reached 41.5")
  expect section(unsure, "Ratings")[1].ends_with("rated 100.00 V, but a peak may have been missed")

  // Its peaks and ripple are as doubtful, but an overload that was seen still counts.
  expect transients(parts).exit_code == 3
  expect transients("{parts} max_voltage=30").exit_code == 1
}

test "a settled run that was too fast to follow has its figures, but passes no part"
    with scenarios {
  parts = "inductor L1 a c 1p; capacitor C1 c 0 0.1p; power; {chopper}"
  unsure = transients("{parts} max_mean_power=8")
  expect unsure.exit_code == 3
  expect section(unsure, "Power").last() == "RL 720.00 mA 1.2000 A 7.2000 W"
  expect section(unsure, "Ratings")[1]
    == "? RL mean power is 7.2000 W, rated 8.0000 W, but a peak may have been missed"
  expect transients("{parts} max_mean_power=7").exit_code == 1
}

// Steps of backward Euler would damp it, and never reach twice the source's voltage.
test "a very fast ringing has its first crest found, and a warning for the rest" {
  findings = findings_of(
    "source V a 0 10; inductor L a b {each("1n", "1p")}; capacitor C b 0 0.1p max_voltage=19.99; run 10n"
  )

  expect findings.stresses[0].peak.value.is_near(20.0, 0.002)
  expect findings.has_overload()
  expect findings.warnings is [warning] and warning.contains("too fast to follow")
}

// The resonance builds up to 195 V in these hundred cycles.
test "a resonance near 2 GHz isn't damped below its rating" {
  findings = findings_of(
    "source V a 0 sine=1 frequency=2.08333G; resistor R a b 0.25465; inductor L b c 5.83611n; "
      + "capacitor C c 0 1p max_voltage=150; run 48n"
  )

  expect findings.has_overload() and findings.warnings.is_empty()
}

// A lossless tank swings between 0 and twice its source's voltage for ever.
test "a ringing of any speed keeps its height, or else there's a warning" (seed: u32) {
  var rng = random.new(seed)
  period = between(edit rng, 200e-12, 4e-9)
  (visits, findings) = visits_of(
    "source V a 0 10; inductor L a b {(period / tau).powi(2) / 1e-12}; capacitor C b 0 1p; "
      + "run {20.0 * period}; watch v(b) i(L)"
  )

  last = visits[visits.size - 1].values
  height = (last[0] - 10.0).hypot(last[1] * period / tau / 1e-12)
  expect is_close(height, 10.0) or (period < 500e-12 and not findings.warnings.is_empty())
}

test "a power line doesn't make a string of LEDs too fast to follow" with scenarios {
  led = "drop=3 saturation=1e-20"
  outcome = transients(
    "source V1 a 0 sine=170 frequency=60; resistor R1 a b 22k; diode D1 b c {led} max_current=30m; "
      + "diode D2 c d {led}; diode D3 d 0 {led}; diode D4 0 d {led}; run 200m; power"
  )

  expect outcome.exit_code == 0 and section(outcome, "Warnings").is_empty()
  expect section(outcome, "Ratings")[1..] == ["ok D1 current reached 7.3618 mA, rated 30.000 mA"]
}

test "a circuit that stores nothing is never too fast to follow" (seed: u32) {
  var rng = random.new(seed)
  findings = findings_of("{random_string(edit rng)}; power")
  expect findings.means is not none and findings.warnings.is_empty()
}

// Random circuits found these. The rating's search for a crest uses up the pieces on what's only
// the solver's own error.
test "a circuit isn't too fast to follow if its pieces run out while nothing stored is changing" {
  findings = findings_of(
    each(
      "source V 1 0 sine=264 frequency=1k; switch P2 0 2 period=500u duty=88% delay=100u; "
        + "inductor P3 2 3 1.66m; capacitor P4 4 0 20.1n; diode P5 0 2 drop=0.65 saturation=4e-18; "
        + "switch P6 3 1 period=500u duty=55% delay=100u max_power=6.62u; "
        + "diode P7 2 3 drop=2 saturation=2u; capacitor P8 4 1 4.55n; run 5m",
      "source V 1 0 sine=128 frequency=1k; resistor P2 2 1 2.75m; "
        + "switch P3 3 0 period=500u duty=31% delay=100u max_voltage=31n; "
        + "diode P4 3 4 drop=1.6 saturation=2e-14; inductor P5 3 5 42.3u; resistor P6 2 4 2.81; "
        + "inductor P7 5 0 8.21m; switch P8 0 5 period=500u duty=43% delay=100u; run 5m",
    )
  )

  expect findings.first_blur is none
}
