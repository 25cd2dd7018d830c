// Surges and crests that last for picoseconds, or less, are found.
import random
import server/scenarios
import ../helpers { between, findings_of, is_close }
import ../main { number_in, section, transients }

// 12 V across 10 milliohms is 1,200 A, however small the capacitor is.
test "the surge at the very instant of a change, or of the start, is reported" with scenarios {
  (part, time) = each(("switch P a b at=1u", "1.0000 us"), ("resistor P a b 10m", "0 s"))
  outcome = transients(
    "source V1 a 0 12; {part} max_current=1000; capacitor C1 b 0 {each("100p", "0.1p")}; "
      + "resistor R1 b 0 1k; run 2u; watch i(P)"
  )

  expect outcome.exit_code == 1
  expect section(outcome, "Peaks")[2].contains("1.2000 kA {time}")
  expect section(outcome, "Ratings")[1]
    == "OVER P current reached 1.2000 kA at {time}, "
      + "rated 1.0000 kA; over for less than 1 ps in all, first at {time}"
}

// What's left is 10 kilohms beside the open switch's gigaohm.
test "an inductor's whole current is forced through what's left when a switch opens"
    with scenarios {
  outcome = transients(
    "inductor L1 a 0 1n initial=1; switch S1 a 0 at=0,1n resistance=1n; "
      + "resistor R1 a 0 10k max_voltage=5k; run 2n"
  )

  expect section(outcome, "Ratings")[1]
    .starts_with("OVER R1 voltage reached 9.9999 kV at 1.0000 ns")
}

// R's current is the difference of two exponentials, and crests at 604.6 mA within a picosecond.
const stray_edge = "source V1 in 0 48; switch S in a at=1u resistance=5m; run 2u; watch i(R); "
  + "capacitor C1 a 0 470p initial=47.952; capacitor C2 b 0 47p initial=47.952; resistor R a b 10m"

test "a brief crest that hardly moves any voltage is reported" with scenarios {
  (limit, word, code) = each(("500m", "OVER", 1), ("606m", "ok", 0))
  outcome = transients("{stray_edge} max_current={limit}")
  expect outcome.exit_code == code
  expect section(outcome, "Ratings")[1].starts_with("{word} R current reached 604.")
  expect number_in(section(outcome, "Peaks")[2], 5, :ampere).is_near(0.6046, 0.0006)
}

test "a diode's brief crest, late in a surge, is reported" with scenarios {
  outcome = transients(
    "source V1 in 0 12; switch S in a at=1n resistance=100m; capacitor C1 a 0 220p; "
      + "diode D a b max_current=720m; capacitor C2 b 0 47p initial=10.8; run 20n"
  )

  expect outcome.exit_code == 1
  expect section(outcome, "Ratings")[1].starts_with("OVER D current reached 734.")
}

// The power is 0 as the switch closes and again a picosecond later. At half charge it's 6 V * 600
// A.
test "a crest that comes and goes within a picosecond is found" {
  findings = findings_of(
    "source V a 0 12; switch S a b at=1p; capacitor C b 0 {each("100p", "1p", "0.01p")} max_power=3500; run 1n"
  )

  expect findings.stresses[0].peak.value.is_near(3600.0, 0.001)
  expect findings.has_overload() and findings.warnings.is_empty()
}

test "an inductor's crest within a picosecond is found, in each of a hundred surges" {
  findings = findings_of(
    "source V a 0 12; switch S a b period=1n duty=50% resistance=1n; resistor R b c 10k; "
      + "resistor T b 0 1; inductor L c 0 1n max_power=3.5m; run 50n"
  )

  // As the switch opens, the inductor gives its 1.2 mA to both resistors.
  expect findings.stresses[0].peak.value.is_near(1.2e-3 * 1.2e-3 * 10_001.0, 1e-8)
  expect findings.stresses[0].first_over == 0
  expect findings.warnings.is_empty()
}

test "the crest of the fastest sine is found between two picoseconds" {
  findings = findings_of(
    "source V a 0 sine=10 frequency=10G phase=1.8; resistor R a 0 1 max_voltage=9.999; run 100n"
  )

  expect findings.has_overload() and findings.warnings.is_empty()
}

// A circuit in which something crests within picoseconds, or `slowness` times later. It watches
// that value, and rates it where it says RATED.
fn brief_crest(kind: Int, seed: u32, slowness: F64) -> Text {
  var rng = random.new(seed)
  (volts, share) = (between(edit rng, 3.0, 400.0), between(edit rng, 1e-5, 1.0))
  (ohms, other) = (between(edit rng, 5e-3, 0.5), between(edit rng, 5e-3, 0.5))
  (first, second) =
    (slowness * between(edit rng, 2e-11, 1e-9), slowness * between(edit rng, 2e-11, 1e-9))
  (start, ns) = (volts * (1.0 - share), 1e-9 * slowness)
  supply = "source V in 0 {volts}; run {40.0 * ns}; watch i(X)"
  match kind {
    // A switch tops up one capacitor, which feeds another.
    0 => "{supply}; switch S in a at={ns} resistance={ohms}; capacitor C1 a 0 {first} initial={start}; "
      + "resistor X a b {other} max_current=RATED; capacitor C2 b 0 {second} initial={start}"
    // It does so in every cycle, after a light load has drained them.
    1 => "{supply}; switch S in a period={8.0 * ns} duty=90% resistance={ohms / 5.0}; "
      + "capacitor C1 a 0 {first} initial={volts}; resistor RL a 0 {ns / first / share}; "
      + "resistor X a b {other / 5.0} max_current=RATED; capacitor C2 b 0 {second} initial={volts}"
    // A diode comes on partway through a surge, or in its tail.
    2 => "{supply}; resistor R in a {30.0 * ohms}; capacitor C1 a 0 {first / 20.0}; "
      + "diode X a b max_current=RATED; "
      + "capacitor C2 b 0 {second / 20.0} initial={(volts - 0.7) * (1.0 - share)}"
    // A small part of an inductor's current has to find another way.
    3 =>
      "inductor L0 0 a {slowness} initial=10; run {ns}; watch v(a,b); resistor R a 0 {1e4 * ohms}; "
        + "inductor L1 a 0 {first} initial={10.0 * (1.0 - share)}; "
        + "resistor X a b {1e4 * other} max_voltage=RATED; inductor L2 b 0 {second}"
    // A diode goes off between two inductors, long after the start.
    else =>
      "source V in 0 12; run {2.0 * ns}; watch v(b); inductor L1 in a {10.0 * ns} initial=10; "
        + "inductor L0 a 0 {slowness} initial=11.2; diode D 0 a; resistor R a 0 {1e5 * ohms}; "
        + "resistor R2 a c 10k; inductor L2 c b {100.0 * second}; resistor X b 0 10k max_voltage=RATED"
  }
}

fn largest_size(low: F64, high: F64) -> F64 { max(low.abs(), high.abs()) }

// The slow circuit is followed in whole steps, which other tests hold to the textbook.
test "a crest of picoseconds is as high as in the same circuit a million times slower" (seed: u32) {
  kind = each(0..5)
  slow = findings_of(brief_crest(kind, seed, 1e6).replace("RATED", "1G"))
  crest = slow.stresses[0].peak.value

  // A step is cut short at a crest only if that's near a rating, so this tries both ways.
  for limit in [1e9, 0.999 * crest] {
    fast = findings_of(brief_crest(kind, seed, 1.0).replace("RATED", "{limit}"))
    expect fast.has_overload() == (limit < crest) and fast.first_blur is none
    expect is_close(fast.stresses[0].peak.value, crest)
    expect is_close(largest_size(fast.peaks[0].low.value, fast.peaks[0].high.value), crest)
    if slow.ripple is :settled(expected) {
      :settled(found) = fast.ripple else panic("not settled")
      expect is_close(found.shapes[0].ripple(), expected.shapes[0].ripple())
    }
  }
}
