// When cycles agree, and the ripple that they then give.
import random
import server/scenarios
import ../helpers { between, findings_of, is_close, spread, visits_of }
import ../main { number_in, section, transients }
import ./lists { filtered_square }

// Cycle k and the next differ by 0.2387 V / e^k, which is within 0.1% of the ripple from k = 7.
test "the settled ripple of a filtered square wave is tanh(1/4)" with scenarios {
  expect section(transients("{filtered_square}; run 20.5m"), "Ripple") == [
    "Ripple over the last cycle of 1.0000 ms, settled since 7.0000 ms",
    "peak to peak mean lowest highest",
    "v(out) 244.92 mV 500.00 mV 377.54 mV 622.46 mV",
  ]
}

// Each cycle takes 100 pF to 12 V, which is 1.2 nC, and R1 draws 12 mA for a tenth of it.
test "a cycle's ripple takes in the surge at a change, and its mean the charge" with scenarios {
  outcome = transients(
    "source V1 a 0 12; switch S1 a b period=10u width=1u; capacitor C1 b 0 100p; "
      + "resistor R1 b 0 1k; run 60u; watch i(S1)"
  )

  expect section(outcome, "Ripple")[2].starts_with("i(S1) 1.2000 kA 1.3200 mA")
}

// The tolerance is loose, so cycles that agree still differ, and any other cycle would show.
test "the ripple is that of the last whole cycle's steps" {
  (delay, cycles) = (each(0, 300), each(5, 6))
  end = (delay + 1000 * cycles) * 1_000_000
  (visits, findings) = visits_of(
    "source V a 0 1; switch S a b period=1m duty=50% delay={delay}u resistance=2k; "
      + "capacitor C b 0 1u; resistor R b 0 1k; tolerance 90%; watch i(R) v(b); "
      + "run {end + each(0, 1, 999_999_999)}p"
  )

  last_cycle = visits.filter(visit => end - 1_000_000_000 <= visit.time <= end)
  :settled(settled) = findings.ripple else panic("not settled")
  expect settled.shapes.size == 2
  for at, shape in settled.shapes {
    values = last_cycle.map(visit => visit.values[at])
    expect shape.ripple().is_near(spread(values), 1e-12)
    expect shape.last == values.last()
  }
}

// A square wave into an RC filter swings evenly about half its height, by tanh(T / 4RC) of it.
test "a capacitor of any size that starts in its steady state gets its ripple" (seed: u32) {
  var rng = random.new(seed)
  (volts, farads) = (between(edit rng, 1.0, 50.0), between(edit rng, 1e-5, 3000.0))
  swing = volts * (10e-6 / (4.0 * farads)).tanh()
  switch = "period=10u duty=50% resistance=1"
  findings = findings_of(
    "source V a 0 {volts}; switch S a c {switch}; switch T c 0 {switch} normally=closed; "
      + "capacitor C c 0 {farads} initial={(volts - swing) / 2.0}; run 60u; watch v(c)"
  )

  :settled(settled) = findings.ripple else panic("not settled")
  expect settled.since == 0 and is_close(settled.shapes[0].ripple(), swing)
}

test "ripple is withheld until the cycles agree, and the report says why" with scenarios {
  early = transients("{filtered_square}; run 8m")
  expect section(early, "Ripple").is_empty()
  expect section(early, "No ripple")[1].starts_with("Not settled: v(out) changed by 591.5")
  expect section(transients("{filtered_square}; run 8m; tolerance 10%"), "Ripple").size == 3
  expect section(transients("{filtered_square}; run 3.9m"), "No ripple")[1]
    == "The run is too short for 4 whole cycles of 1.0000 ms, counted from 0 s."
  expect section(transients("source V1 a 0 1; run 1"), "No ripple")[1]
    .starts_with("Nothing repeats")
}

test "cycles that agreed before a late load step don't count" with scenarios {
  outcome = transients("{filtered_square}; switch S3 out 0 at=29.9m resistance=1k; run 30m")
  expect section(outcome, "Ripple").is_empty()
  expect section(outcome, "No ripple")[1].ends_with("counted from 29.900 ms.")
}

test "an unwatched inductor whose current is still rising holds the ripple back" with scenarios {
  outcome = transients("{filtered_square}; inductor L1 a 0 1; run 30m")
  expect section(outcome, "No ripple")[1].starts_with("Not settled: the current in L1 changed")
}

// The two are a quarter turn apart for now, which gives 2.83 V. Over a second they give 0 to 4 V.
test "two sines that slowly beat aren't taken to have settled" with scenarios {
  outcome = transients(
    "source V1 a 0 sine=1 frequency=1M; source V2 b a sine=1 frequency=1.000001M phase=90; "
      + "resistor R1 b 0 1; run 20u"
  )

  expect section(outcome, "No ripple")[1]
    == "The frequencies have no common cycle that fits in the run."
}

test "sines of 50 and 50.1 Hz have no common cycle in a second, and that's no failure"
    with scenarios {
  outcome = transients(
    "source V1 a 0 sine=1 frequency=50; source V2 b a sine=1 frequency=50.1; resistor R1 b 0 1k; "
      + "run 1; every 1; watch v(0)"
  )

  expect outcome.exit_code == 0
  expect outcome.stdout == """
            time          v(0)
            1 ps           0 V
             1 s           0 V

    Peaks
            lowest   at  highest   at  final
      v(0)     0 V  0 s      0 V  0 s    0 V

    No ripple is reported
      The frequencies have no common cycle that fits in the run.

    """
}

// The converter's period is rounded up, so the load changes 50 ps sooner in each cycle of 150.
test "a steady buck with a pulsed load gets its ripple" with scenarios {
  outcome = transients(
    "source V1 in 0 12; switch S1 in sw frequency=150k duty=45% resistance=50m; "
      + "diode D1 0 sw drop=0.4 saturation=10u; inductor L1 sw out 47u; inductor Lesl out e 5n; "
      + "capacitor C1 e 0 100u; resistor RL out 0 5; "
      + "switch S2 out 0 frequency=1k duty=50% resistance=5; watch v(out); run 8.1m"
  )

  [title, _, row] = section(outcome, "Ripple")[..] else panic("not settled")
  expect title.ends_with("settled since 4.0000 ms")
  expect number_in(row, 1, :volt).is_near(7.367, 0.002)
  expect number_in(row, 3, :volt).is_near(5.131, 0.002)
}

// A switch or a sine at a multiple of a slower switch's frequency, so that their periods are
// rounded differently. Each of the slower one's changes sets off a transient of nanoseconds in L.
fn two_speeds(edit rng: random.Rng) -> Text {
  hertz = 1000 * (1 + rng.below(200))
  fast = "frequency={hertz * (2 + rng.below(12))}"
  delays = ["0", "0", "0", "{rng.below(5000)}p", "{rng.below(50)}u"]
  drive = if rng.below(3) == 0 {
    "source W w 0 sine=1 {fast}"
  } else {
    "switch W a 0 {fast} duty=45% resistance=1k delay={delays[rng.below(5)]}"
  }

  "source V a 0 12; {drive}; resistor R a b 5; inductor L b 0 {1 + rng.below(20)}n; "
    + "switch S a b frequency={hertz} duty={10 + rng.below(81)}% resistance=5 "
    + "delay={delays[rng.below(5)]}; watch v(b); run {50e-6 + F64(7 + rng.below(5)) / F64(hertz)}"
}

test "a circuit that repeats is settled at once, however its periods are rounded" (seed: u32) {
  var rng = random.new(seed)
  :settled(settled) = findings_of(two_speeds(edit rng)).ripple else panic("not settled")
  expect settled.since <= settled.rhythm.start + settled.rhythm.length
  expect is_close(settled.shapes[0].ripple(), 18.0)
}

test "a circuit that repeats isn't settled while a part of it charges, rises or rings" (seed: u32) {
  var rng = random.new(seed)
  moving = [
    "resistor Rx a x 100; capacitor Cx x 0 1 initial=5",
    "inductor Lx a 0 1",
    "inductor Lx x 0 1; capacitor Cx x 0 1u initial=1",
  ][rng.below(3)]

  expect findings_of("{two_speeds(edit rng)}; {moving}").ripple is :changing(_, _) | :charging(_)
}
