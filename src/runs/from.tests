// A from line hides the startup, and changes nothing else.
import math { tau }
import random
import server/scenarios { CommandResult }
import ../helpers { Visit, between, expect_peak, findings_of, is_close, random_circuit, visits_of }
import ../main { number_in, section, transients }
import ../peaks { Reading }

// v(b) is 2.3 V until 1 ms and then 10 V, but dips to 6 V from 3 ms to 4 ms.
const dip = "source V1 a 0 12; resistor R1 a b 2; resistor RL b 0 10; "
  + "switch S0 b 0 at=1m normally=closed resistance=0.5; switch S1 b 0 at=3m,4m resistance=2.5; "
  + "run 5m; every 1m; watch v(b)"

// R1 carries 4.8462 A until 1 ms, and then 1 A, but 3 A during the dip.
fn dip_rated(amps: Str) -> Text { dip.replace("a b 2", "a b 2 max_current={amps}") }

test "a from line leaves the startup out of the rows and the peaks" with scenarios {
  outcome = transients("{dip}; from 2ms")
  expect outcome.exit_code == 0
  expect outcome.stdout == """
            time          v(b)
            2 ms      10.000 V
            3 ms      10.000 V
            4 ms      6.0000 V
            5 ms      10.000 V

    Peaks from 2.0000 ms
              lowest         at   highest         at     final
      v(b)  6.0000 V  3.0000 ms  10.000 V  2.0000 ms  10.000 V

    No ripple is reported
      Nothing repeats: there's no sine source or repeating switch.

    Switches
      S0 made 1 change
      S1 made 2 changes

    """
}

test "from a switch's change, the row is from before it, and the peaks from both sides"
    with scenarios {
  outcome = transients("from 4m; {dip}")
  expect section(outcome, "        time")[1..] == ["4 ms 6.0000 V", "5 ms 10.000 V"]
  expect section(outcome, "Peaks")[2] == "v(b) 6.0000 V 4.0000 ms 10.000 V 4.0000 ms 10.000 V"

  later = transients("from 4.000000001m; {dip}")
  expect section(later, "Peaks")[2] == "v(b) 10.000 V 4.0000 ms 10.000 V 4.0000 ms 10.000 V"
}

test "by default the rows divide the time that's left by twenty" with scenarios {
  outcome = transients("source V1 a 0 12; inductor L1 a 0 1; run 4m; from 1.5m; watch i(L1)")
  expect section(outcome, "        time")[1..] == List.filled_by(21, at => {
    "{1.5 + 0.125 * F64(at)} ms {(18.0 + 1.5 * F64(at)).to_fixed(3)} mA"
  })

  expect section(outcome, "Peaks")[2] == "i(L1) 18.000 mA 1.5000 ms 48.000 mA 4.0000 ms 48.000 mA"
}

test "the CSV begins at the from time, even in the first or last picosecond" with scenarios {
  time = each("0.000000000001", "0.002500000000", "0.003000000000", "0.004999999999")
  rows = transients("{dip}; from {time}", "--csv").stdout.lines()
  expect rows[1].starts_with("{time},")
  expect rows[2..] == transients(dip, "--csv").stdout.lines()[1..].filter(row => row[..14] > time)
}

test "the last cycle is measured whole, though it begins before the from time" with scenarios {
  outcome = transients(
    "source V1 a 0 12; switch S1 a b frequency=100k duty=36% resistance=1; "
      + "resistor RL b 0 5 max_mean_power=10; power RL; run 102u; from 95u; every 4u; watch v(b)"
  )

  expect outcome.exit_code == 0
  expect outcome.stdout == """
            time          v(b)
           95 us     60.000 nV
           99 us     60.000 nV
          102 us      10.000 V

    Peaks from 95.000 us
               lowest         at   highest         at     final
      v(b)  60.000 nV  95.000 us  10.000 V  100.00 us  10.000 V

    Ripple over the last cycle of 10.000 us, settled since 0 s
            peak to peak      mean     lowest   highest
      v(b)      10.000 V  3.6000 V  60.000 nV  10.000 V

    Power over the last cycle
          mean current  RMS current  mean power
      V1    -720.00 mA     1.2000 A   -8.6400 W
      S1     720.00 mA     1.2000 A    1.4400 W
      RL     720.00 mA     1.2000 A    7.2000 W
      Efficiency 83.33%: 7.2000 W out of 8.6400 W

    Switches
      S1 made 21 changes

    Ratings
      ok    RL mean power is 7.2000 W, rated 10.000 W

    """
}

// The surge's time constant is a picosecond, so 1,200 A has fallen to 441.5 A after the first.
test "no piece of the picosecond before the from time is among the peaks" with scenarios {
  outcome = transients(
    "source V1 a 0 12; switch S1 a b at=5p; capacitor C1 b 0 100p; run 1n; from 6p; watch i(S1)"
  )

  expect number_in(section(outcome, "Peaks")[2], 5, :ampere).is_near(441.5, 0.2)
}

test "the values at the from time are the textbook's, and count as peaks" (seed: u32) {
  var rng = random.new(seed)
  from = 1 + rng.below(3_999_999_999)
  (visits, findings) = visits_of(
    "source V a 0 10; resistor R a b 1k; capacitor C b 0 1u; run 4m; from {from}p; watch v(b)"
  )

  Visit { time, values } = visits[0]
  expect time == from and values[0].is_near(10.0 - 10.0 * (-F64(from) / 1e9).exp(), 2e-4)
  expect findings.peaks[0].low == Reading { value: values[0], time }
}

test "a ramp has its own value at a from time on a step's end, or just after it" {
  lines = "source V a 0 1; inductor L a 0 1; run 1; watch i(L)"
  from = visits_of(lines).0[50].time + each(0, 1, 1000, 100_000, 10_000_000)
  expect visits_of("{lines}; from {from}p").0[0].values[0].is_near(F64(from) / 1e12, 1e-14)
}

// The period is rounded down, so the ninth cycle, and with it a step, ends 3 ps before 300 ms.
test "a from time just after a step's end isn't spoiled by rounding" {
  (visits, findings) = visits_of(
    "source V a 0 48 sine=10m frequency=30; capacitor C a 0 1m initial=48 max_current=1.9m; "
      + "run 350m; watch i(C); from {300_000_000_000 + each(0, 1, 30, 3000, 30_000, 300_000)}p"
  )

  expect visits[0].values[0].is_near(1e-5 * tau * 30.0, 2e-7)
  expect findings.stresses[0].peak.value.is_near(1e-5 * tau * 30.0, 2e-7)
}

// Returns a time that's on the end of a step before the last, just after it, or anywhere in the
// next.
fn random_time(edit rng: random.Rng, visits: [Visit]) -> Int {
  at = rng.below(visits.size - 1)
  (start, end) = (visits[at].time, visits[at + 1].time)
  start + rng.below(if rng.below(2) == 0 { min(3, end - start) } else { end - start })
}

test "in any circuit, a from line changes no later step, and hides the earlier ones" (seed: u32) {
  var rng = random.new(seed)
  lines = random_circuit(edit rng)
  (all, whole) = visits_of(lines)
  from = random_time(edit rng, all)
  (shown, findings) = visits_of("{lines}; from {from}p")

  expect shown[0].time == from
  expect shown[1..] == all.filter(visit => visit.time > from)
  expect findings.changes == whole.changes and findings.warnings == whole.warnings
  for at, seen in findings.peaks {
    expect seen.low.time >= from and seen.high.time >= from and seen.last == whole.peaks[at].last
    for visit in shown {
      noise = 2e-12 * visit.values[at].abs()
      expect seen.low.value - noise <= visit.values[at] <= seen.high.value + noise
    }
  }
}

// The tolerance is so tight that cycles only agree if their steps fall alike.
test "a from line in the last cycles changes neither the ripple nor the power" (seed: u32) {
  var rng = random.new(seed)
  lines = "source V a 0 sine=10 frequency=1k phase=7; diode D a b; capacitor C b 0 1u; "
    + "resistor R b 0 1k; run 8m; tolerance 0.0001%; watch v(b) i(D); power"
  (whole, shown) =
    (findings_of(lines), findings_of("{lines}; from {4_000_000_000 + rng.below(4_000_000_000)}p"))

  (:settled(expected), :settled(found)) = (whole.ripple, shown.ripple) else panic("not settled")
  expect found.since == expected.since and found.shapes == expected.shapes
  expect shown.means == whole.means
}

test "a warning from before the from time is still given" with scenarios {
  parts = "source V1 a 0 12; switch S1 a b at=0,1m; inductor L1 b c 1m; resistor R1 c 0 10; run 2m"
  expect section(transients("{parts}; from 1.5m"), "Warnings")[1].starts_with("S1 had 1.1987 GV")
}

test "from 0 is the same as no line" with scenarios {
  options = each("", "--csv")
  expect transients("{dip_rated("5")}; from 0", options) == transients(dip_rated("5"), options)
  expect section(transients("{dip_rated("5")}; from 0"), "Ratings")[1]
    == "ok R1 current reached 4.8462 A, rated 5.0000 A"
}

test "a from line at the end of the run is refused before anything is printed" with scenarios {
  expect transients("source V1 a 0 12; resistor R1 a 0 5; from 1ms; run 1000us") == CommandResult {
    exit_code: 2,
    stderr: "transients: line 3: from has to be before the end of the run, at 1 ms\n",
  }
}

test "a peak that's within its rating is the largest since the from time" with scenarios {
  (time, reached) = each(
    ("2m", "3.0000 A since 2.0000 ms"),
    ("1m", "4.8462 A since 1.0000 ms"),
    ("4m", "3.0000 A since 4.0000 ms"),
    ("4.5m", "1.0000 A since 4.5000 ms"),
  )

  outcome = transients("{dip_rated("5")}; from {time}")
  expect outcome.exit_code == 0
  expect outcome.stdout.ends_with("Ratings\n  ok    R1 current reached {reached}, rated 5.0000 A\n")
}

test "an overload after the from time has its usual line" with scenarios {
  outcome = transients("{dip.replace("=2.5", "=2.5 max_current=2")}; from 2m")
  expect outcome.exit_code == 1
  expect section(outcome, "Ratings")[1]
    == "OVER S1 current reached 2.4000 A at 3.0000 ms, rated 2.0000 A; "
      + "over for 1.0000 ms in all, first at 3.0000 ms"
}

test "an overload before the from time is reported, whether or not there's a later one"
    with scenarios {
  (amps, span) = each(("4", "1"), ("2", "2"))
  outcome = transients("{dip_rated(amps)}; from 2m")
  expect outcome.exit_code == 1
  expect section(outcome, "Ratings")[1]
    == "OVER R1 current reached 4.8462 A at 0 s, rated {amps}.0000 A; "
      + "over for {span}.0000 ms in all, first at 0 s"
}

test "a run that was too fast to follow before the from time still passes no part" with scenarios {
  outcome = transients("{dip_rated("5")}; inductor L1 a c 1p; capacitor C1 c 0 0.1p; from 2m")
  expect outcome.exit_code == 3
  expect section(outcome, "Ratings")[1]
    == "? R1 current reached 3.0000 A since 2.0000 ms, rated 5.0000 A, but a peak may have been missed"
}

test "a falling current's peak is the one at the from time" (seed: u32) {
  var rng = random.new(seed)
  from = 1 + rng.below(3_999_999_999)
  findings =
    findings_of("inductor L a 0 1m initial=2 max_current=3; resistor R a 0 1; run 4m; from {from}p")

  peak = findings.stresses[0].peak
  expect peak.time == from and is_close(peak.value, 2.0 * (-F64(from) / 1e9).exp())
}

test "wherever the from time falls, a crest is still judged to a millionth" (seed: u32) {
  var rng = random.new(seed)
  expect_peak(
    "source V a 0 sine=10 frequency=50 phase={360.0 * rng.float()}; run 10m; "
      + "resistor R a 0 4 max_power=LIMIT; from {rng.below(10_000_000_000)}p",
    25.0,
  )
}

// The steps are long here, and a part of one has a different error from the whole.
test "a from line doesn't carry a capacitor that levels off at its rating over it" (seed: u32) {
  var rng = random.new(seed)
  expect_peak(
    "source V a 0 12; resistor R a b {between(edit rng, 77.0, 1001.0)}k; resistor Load a 0 0.1; "
      + "capacitor C b 0 1u max_voltage=LIMIT; run 100; from {between(edit rng, 1.0, 99.0)}",
    12.0,
  )
}
