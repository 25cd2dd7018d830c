// There's no ripple while a capacitor is charging or draining.
import random
import server/scenarios
import ../helpers { between }
import ../main { section, transients }
import ../units
import ./lists { charger, filtered_square }

// The report on a run that only a capacitor's mean current holds back.
fn still_charging(name: Str, current: Str) -> List<Text> {
  [
    "No ripple is reported",
    "Not settled: {name} is still charging or draining, with a mean current of {current}.",
    "Run for longer, or start it nearer its final voltage.",
  ]
}

const settled_at_once = "Ripple over the last cycle of 10.000 us, settled since 0 s"

test "an unwatched capacitor that's still charging holds the ripple back" with scenarios {
  outcome = transients("{filtered_square}; resistor R2 a c 1k; capacitor C2 c 0 1m; run 30m")
  expect section(outcome, "No ripple")[1].starts_with("Not settled: the voltage on C2 changed")
}

test "a supercapacitor that's still charging holds back the ripple, and nothing else"
    with scenarios {
  outcome = transients(
    "source V1 a 0 12; {charger}=100; capacitor C1 c 0 1 initial=5 max_voltage=5.5; "
      + "run 102u; every 102u; watch v(c)"
  )

  expect outcome.exit_code == 0
  expect outcome.stdout == """
            time          v(c)
            1 ps      5.0000 V
          102 us      5.0000 V

    Peaks
              lowest   at   highest         at     final
      v(c)  5.0000 V  0 s  5.0000 V  102.00 us  5.0000 V

    No ripple is reported
      Not settled: C1 is still charging or draining, with a mean current of 35.000 mA.
      Run for longer, or start it nearer its final voltage.

    Switches
      S1 made 21 changes

    Ratings
      ok    C1 voltage reached 5.0000 V, rated 5.5000 V

    """
}

test "an empty supercapacitor that gains under a nanovolt a cycle holds the ripple back"
    with scenarios {
  outcome = transients("source V1 a 0 12; {charger}=100; capacitor C1 c 0 3000; run 102u")
  expect section(outcome, "No ripple") == still_charging("C1", "60.000 mA")
}

// The inductor's current rises to 40.4 mA in 2 us, and falls to nothing in 6.2 us.
test "a supercapacitor that a buck converter is charging holds the ripple back" with scenarios {
  outcome = transients(
    "source V1 in 0 12; switch S1 in sw frequency=100k duty=20%; diode D1 0 sw; "
      + "inductor L1 sw out 470u; capacitor C1 out 0 1 initial=2.5; run 102u; watch v(out)"
  )

  expect section(outcome, "No ripple")[1]
    .starts_with("Not settled: C1 is still charging or draining, with a mean current of 16.5")
}

test "of two draining capacitors the first is named, though it's slower and unwatched"
    with scenarios {
  outcome = transients(
    "capacitor Cb b 0 10 initial=2.5; switch S1 b 0 frequency=500k duty=20% resistance=4; "
      + "capacitor Ca a 0 10 initial=2.5; switch S2 a 0 frequency=500k duty=20% resistance=2; "
      + "run 20.2u; watch v(a)"
  )

  expect section(outcome, "No ripple") == still_charging("Cb", "-125.00 mA")
}

test "a capacitor that takes 120 uA is charging, and one that takes 75 uA isn't" with scenarios {
  parts = "source V1 a 0 11; capacitor C1 c 0 10m initial=5; run 102u; watch v(a); {charger}"
  expect section(transients("{parts}=25k"), "No ripple") == still_charging("C1", "120.00 uA")
  expect section(transients("{parts}=40k"), "Ripple")
    == [settled_at_once, "peak to peak mean lowest highest", "v(a) 0 V 11.000 V 11.000 V 11.000 V"]
}

// About 1 A flows in for half of each cycle, and out for the other half.
test "a drift that's within the tolerance of a capacitor's own ripple is settled" with scenarios {
  parts = "source V1 a 0 12; {charger}=7; capacitor C1 c 0 20m initial=5; run 102u; watch v(a); "
    + "switch S2 c 0 frequency=100k duty=50% resistance=5.002 normally=closed"
  expect section(transients(parts), "Ripple")
    == [settled_at_once, "peak to peak mean lowest highest", "v(a) 0 V 12.000 V 12.000 V 12.000 V"]
  expect section(transients("{parts}; tolerance 0.01%"), "No ripple")
    == still_charging("C1", "178.36 uA")
}

test "a value that changed too much is explained before a charging capacitor" with scenarios {
  outcome = transients(
    "source V1 a 0 12; {charger}=100; capacitor C1 c 0 100m initial=5; run 102u; watch v(c)"
  )

  expect section(outcome, "No ripple") == [
    "No ripple is reported",
    "Not settled: v(c) changed by 3.5000 uV from one cycle to the next, where 504.50 nV is allowed.",
    "Run for longer, or raise the tolerance.",
  ]
}

// C1's current falls from 1 mA by e in each millisecond, and so passes 100 uA at 2.3026 ms.
test "a run has settled since the last cycle in which a capacitor was charging" with scenarios {
  parts = "source V1 a 0 12; switch S1 a 0 frequency=100k duty=50% resistance=1k; "
    + "resistor R1 a c 10m; capacitor C1 c 0 100m initial=11.99999"
  expect section(transients("{parts}; run 2.33m"), "Ripple")[0].ends_with("since 2.2900 ms")

  // A cycle sooner, the last two cycles agree, so the report goes back to the two that didn't.
  expect section(transients("{parts}; run 2.32m"), "No ripple") == still_charging("C1", "100.76 uA")
}

// A capacitor that's fed `amps` through a resistor, from a source a volt above or below it. It's so
// large that in a cycle of `seconds` it moves by less than a ten-millionth of its level, or than a
// nanovolt if it's empty. It stands on ground or on the node `rail`, and may be watched.
fn slow_charger(edit rng: random.Rng, name: Str, amps: F64, seconds: F64) -> Text {
  level = F64(rng.below(3) - 1) * between(edit rng, 1.0, 100.0)
  drift = max(5e-8 * level.abs(), 5e-10) / between(edit rng, 1.0, 10.0)
  base = if rng.below(2) == 0 { "0" } else { "rail" }
  "source V{name} s{name} {base} {level + amps / amps.abs()}; "
    + "resistor R{name} s{name} c{name} {1.0 / amps.abs()}; "
    + "capacitor {name} c{name} {base} {amps.abs() * seconds / drift} initial={level}"
    + if rng.below(2) == 0 { "; watch v(c{name},{base})" } else { "" }
}

test "ripple is withheld just when some capacitor takes or gives over 100 uA" (seed: u32)
    with scenarios {
  var rng = random.new(seed)
  seconds = between(edit rng, 1e-6, 1e-2)
  var lines: List<Text> = [
    "source V rail 0 5; switch S rail 0 period={seconds} duty=50% resistance=1k; watch v(rail)",
    "inductor L rail y 1 initial=5m; resistor R y 0 1k; run {5.5 * seconds}",
  ]

  var charging = List<(Text, F64)>()
  for at in 0..=rng.below(3) {
    size = if rng.below(2) == 0 {
      between(edit rng, 0.99e-6, 99e-6)
    } else {
      between(edit rng, 101e-6, 1.01)
    }

    amps = if rng.below(2) == 0 { size } else { -size }
    lines.push(slow_charger(edit rng, "C{at}", amps, seconds))
    if size > 100e-6 { charging.push(("C{at}", amps)) }
  }

  outcome = transients(lines.join("; "))
  expect section(outcome, "Ripple").is_empty() == not charging.is_empty()
  if charging.first() is some((name, amps)) {
    reason = section(outcome, "No ripple")[1]
    shown = reason.cut_text("a mean current of ").1?.trim_suffix(".") else panic("{reason}")
    expect section(outcome, "No ripple") == still_charging(name, shown)
    expect units.parse(shown.replace(" ", ""), :ampere) is some(found)
      and found.is_near(amps, 1e-3 * amps.abs())
  }
}
