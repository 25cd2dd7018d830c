// When a part first went over its rating, and for how long.
import math { tau }
import random
import server/scenarios
import ../helpers { between, findings_of }
import ../main { section, transients }

// `lines` has one rating, which is first crossed after `first` seconds, and passed for `total`.
fn expect_times(lines: Str, first: F64, total: F64) {
  stress = findings_of(lines).stresses[0]
  allowed = max(0.01 * total * 1e12, 1.0)
  expect stress.first_over is some(time) and F64(time).is_near(first * 1e12, allowed)
  expect stress.time_over.is_near(total * 1e12, allowed)
}

// How many times its rating a value reaches. The least is the hardest to time, so it's drawn often.
fn random_excess(edit rng: random.Rng) -> F64 {
  if rng.below(2) == 0 { 1.01 } else { between(edit rng, 1.01, 20.0) }
}

fn random_sign(edit rng: random.Rng) -> F64 { F64(2 * rng.below(2) - 1) }

// It takes 100 s * ln(25.2 / 25) to drain to its rating, which is less than one step.
test "the time over a rating ends when the value crosses back" with scenarios {
  outcome =
    transients("capacitor C a 0 1000u initial=25.2 max_voltage=25; resistor R a 0 100k; run 100")

  line = section(outcome, "Ratings")[1]
  expect line.contains("; over for 796.8") and line.ends_with(" ms in all, first at 0 s")
}

// L2 is over backwards until 1.25 ms, and forwards from 3.75 ms.
test "a ramp's times are exact, with either sign and whatever from says" with scenarios {
  outcome = transients(
    "source V1 a 0 12; inductor L1 a 0 1 max_current=27m; "
      + "inductor L2 a 0 1 initial=-30m max_current=15m; run 4m; "
      + "from {each("0", "1.24m", "1.26m", "2.249m", "2.25m", "2.251m", "3.9m")}"
  )

  expect section(outcome, "Ratings")[1..] == [
    "OVER L1 current reached 48.000 mA at 4.0000 ms, rated 27.000 mA; "
      + "over for 1.7500 ms in all, first at 2.2500 ms",
    "OVER L2 current reached 30.000 mA at 0 s, rated 15.000 mA; "
      + "over for 1.5000 ms in all, first at 0 s",
  ]
}

test "a first time has more digits if five would misplace the overload" with scenarios {
  (end, timing) = each(
    ("1.23457", "over for 2.2000 us in all, first at 1.2345678 s"),
    ("1.3345678", "over for 100.00 ms in all, first at 1.2346 s"),
  )

  outcome = transients("source V a 0 1; switch S a 0 at=1.2345678,{end} max_current=1; run 2")
  expect section(outcome, "Ratings")[1].ends_with(timing)
}

test "a brief, late overload has five digits for its peak and all for its start" with scenarios {
  outcome = transients(
    "source V1 a 0 12; switch S1 a b at=1.2345678,1.23457,5 resistance=1 max_current=2; "
      + "resistor R1 b 0 3; run 2; every 2; watch v(0)"
  )

  expect outcome.exit_code == 1
  expect outcome.stdout == """
            time          v(0)
            1 ps           0 V
             2 s           0 V

    Peaks
            lowest   at  highest   at  final
      v(0)     0 V  0 s      0 V  0 s    0 V

    No ripple is reported
      Nothing repeats: there's no sine source or repeating switch.

    Switches
      S1 made 2 changes, and the run ended before the other 1

    Ratings
      OVER  S1 current reached 3.0000 A at 1.2346 s, rated 2.0000 A; over for 2.2000 us in all, first at 1.2345678 s

    """
}

// The open switch's leak puts the current a few billionths past the rating.
test "time that's spent at the rating doesn't count toward an overload" {
  expect_times(
    "source V a 0 12 max_current=4; resistor R a 0 3; switch S a 0 at=1,1.001 resistance=1; run 2",
    1.0,
    1e-3,
  )
}

// The current goes from -start to its end, and the rating may be passed on either side, or both.
test "a straight line gives its times exactly" (seed: u32) {
  var rng = random.new(seed)
  (start, limit) = (0.9 * rng.float(), between(edit rng, 1e-4, 0.49))
  stress = findings_of(
    "source V a 0 1; inductor L a 0 1 initial={-start} max_current={limit}; run 1; "
      + "from {rng.below(1000)}m"
  ).stresses[0]

  (early, late) = (max(start - limit, 0.0), max(1.0 - start - limit, 0.0))
  first = if early > 0.0 { 0.0 } else { start + limit }
  expect stress.first_over is some(time) and F64(time).is_near(first * 1e12, 1.0)
  expect stress.time_over.is_near((early + late) * 1e12, 1.0)
}

test "the times of an overload that rises or falls are the textbook's, at any speed" (seed: u32) {
  var rng = random.new(seed)
  (volts, ohms) = (between(edit rng, 1.0, 400.0), between(edit rng, 0.1, 1e4))
  (decay, excess) = (between(edit rng, 1e-13, 10.0), random_excess(edit rng))
  end = (decay * between(edit rng, 6.0, 1e4) * 1e12).ceil() / 1e12
  (falling, rising) = (decay * excess.ln(), decay * (excess / (excess - 1.0)).ln())
  supply = "source V a 0 {volts * random_sign(edit rng)}; run {end}; "
    + "source W p 0 400; resistor Big p 0 {between(edit rng, 4.0, 1e6)}"

  inrush = "{supply}; capacitor C b 0 {decay / ohms}; resistor R a b {ohms}"
  expect_times("{inrush} max_current={volts / ohms / excess}", 0.0, falling)
  expect_times("{inrush} max_power={volts * volts / ohms / excess}", 0.0, falling / 2.0)

  coil = "{supply}; resistor R a b {ohms}; inductor L b 0 {decay * ohms}"
  expect_times("{coil} max_current={volts / ohms / excess}", rising, end - rising)
}

// The current is all but steady, and both of the inductor's ends are far from ground.
test "a small voltage between two large ones is over for the textbook's time" (seed: u32) {
  var rng = random.new(seed)
  (volts, share) = (between(edit rng, 12.0, 400.0), between(edit rng, 1e-4, 0.1))
  (decay, excess) = (between(edit rng, 1e-9, 1.0), random_excess(edit rng))
  start = "source V a 0 {volts}; resistor R b 0 1; run {decay * between(edit rng, 6.0, 1e4)}; "
    + "inductor L a b {decay} initial={volts * (1.0 - share)}"
  expect_times("{start} max_voltage={volts * share / excess}", 0.0, decay * excess.ln())
}

test "a sine's crests of both signs are over for the textbook's time" (seed: u32) {
  var rng = random.new(seed)
  (period, cycles) = (between(edit rng, 100.0, 1e12).round() / 1e12, F64(1 + rng.below(5)))
  excess = random_excess(edit rng)
  first = period * (1.0 / excess).asin() / tau
  expect_times(
    "source V a 0 sine={excess * random_sign(edit rng)} frequency={1.0 / period}; "
      + "resistor R a 0 1 max_voltage=1; run {cycles * period}",
    first,
    cycles * (period - 4.0 * first),
  )
}

// The first cycle follows a jump, so it's the later ones that could be passed over.
test "the fastest sine is over for the textbook's time, in every cycle" {
  (quantity, excess) = (each("voltage", "power"), each(1.01, 20.0))
  level = if quantity == "power" { excess.sqrt() } else { excess }
  first = 100e-12 * (1.0 / level).asin() / tau
  expect_times(
    "source V a 0 sine={level} frequency=10G; resistor R a 0 1 max_{quantity}=1; run 10n",
    first,
    100.0 * (100e-12 - 4.0 * first),
  )
}

// R's current is the difference of two exponentials, whose rates are per picosecond. There's no
// picosecond of slack here, since thousands of these crests could add up.
test "a crest of about a picosecond is over for the textbook's time" (seed: u32) {
  var rng = random.new(seed)
  (ohms, other) = (between(edit rng, 5e-3, 0.1), between(edit rng, 5e-3, 0.1))
  (first, second) = (between(edit rng, 10.0, 300.0), between(edit rng, 10.0, 100.0))
  middle = (1.0 / (ohms * first) + 1.0 / (other * first) + 1.0 / (other * second)) / 2.0
  gap = (middle * middle - 1.0 / (ohms * first * other * second)).sqrt()
  (slow, fast) = (middle - gap, middle + gap)
  tick = (fast / slow).ln() / (2.0 * gap) / 10_000.0
  amps = List.filled_by(30_000, at => {
    time = tick * F64(at)
    48.0 / (ohms * other * first) * ((-slow * time).exp() - (-fast * time).exp()) / (2.0 * gap)
  })

  limit = other * amps[10_000].powi(2) / 1.01
  expected = tick * F64(amps.count(value => other * value * value > limit))
  findings = findings_of(
    "source V a 0 48; switch S a b at=0 resistance={ohms}; capacitor C1 b 0 {first}p; "
      + "resistor R b c {other} max_power={limit}; capacitor C2 c 0 {second}p; run 1n"
  )

  expect findings.stresses[0].time_over.is_near(expected, 0.01 * expected)
}
