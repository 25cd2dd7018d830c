// Waveforms are compared with their textbook solutions at every step.
import math { tau }
import random
import ./helpers { simulation_of }

// Calls `visit` with the time in seconds and the solution after each step.
fn each_step(lines: Str, visit: fn(F64, Point)) {
  var run = simulation_of(lines)
  while run.clock.now < run.clock.end {
    run.step(run.clock.end)
    visit(units.seconds(run.clock.now), run.point)
  }

  expect run.clock.now == run.clock.end
}

test "a capacitor charges through a resistor, from its initial voltage" {
  each_step(
    "source V1 a 0 10; resistor R1 a b 1k; capacitor C1 b 0 1u initial=2; run 8m",
    (t, point) => {
      left = 8.0 * (-t / 1e-3).exp()
      expect point.volts[2].is_near(10.0 - left, 2e-4)
      expect point.amps[2].is_near(left / 1e3, 2e-7)
    },
  )
}

test "an inductor's initial current dies away" {
  each_step("inductor L1 a 0 10m initial=2; resistor R1 a 0 5; run 10m", (t, point) => {
    expect point.amps[0].is_near(2.0 * (-t / 2e-3).exp(), 4e-5)
    expect point.volts[1].is_near(-10.0 * (-t / 2e-3).exp(), 2e-4)
  })
}

test "a series RLC circuit rings" {
  (decay, angular) = (500.0, (1e8 - 500.0 * 500.0).sqrt())
  each_step(
    "source V1 a 0 1; resistor R1 a b 1; inductor L1 b c 1m; capacitor C1 c 0 10u; run 10m",
    (t, point) => {
      wave = (angular * t).cos() + decay / angular * (angular * t).sin()
      expect point.volts[3].is_near(1.0 - (-decay * t).exp() * wave, 5e-4)
    },
  )
}

test "a lossless tank keeps its energy for a hundred cycles" {
  each_step("capacitor C1 a 0 1u initial=1; inductor L1 a 0 1u; run 630u", (_, point) => {
    expect point.volts[1].hypot(point.amps[1]).is_near(1.0, 1e-3)
  })
}

test "a capacitor straight across a sine source draws its derivative" {
  each_step("source V1 a 0 sine=10 frequency=50; capacitor C1 a 0 1m; run 60m", (t, point) => {
    expect point.volts[1].is_near(10.0 * (tau * 50.0 * t).sin(), 1e-9)
    expect point.amps[1].is_near(1e-2 * tau * 50.0 * (tau * 50.0 * t).cos(), 1e-3)
  })
}

test "a nanosecond's transient is followed in a run of a thousand seconds" {
  var steps = 0
  each_step("source V1 a 0 1; resistor R1 a b 1; capacitor C1 b 0 1n; run 1k", (t, point) => {
    expect point.volts[2].is_near(1.0 - (-t / 1e-9).exp(), 1e-4)
    steps += 1
  })

  expect steps < 2000
}

test "values too large for a float are reported" {
  var run = simulation_of("source V1 a 0 1e300; resistor R1 a 0 1e-300; run 1")
  expect run.step(run.clock.end) fails Stuck { time: 0 }
}

test "a capacitor discharges through a diode as Shockley's equation says" {
  (saturation, per_e) = (1e-9, 0.7 / 1e9.ln())
  each_step("capacitor C1 a 0 1m initial=0.6; diode D1 a 0 resistance=1n; run 1", (t, point) => {
    exact = -per_e * ((-0.6 / per_e).exp() + saturation * t / (1e-3 * per_e)).ln()
    expect point.volts[1].is_near(exact, 2e-5)
  })
}

// The voltage jumps as the current ends, which is where a second-order method would overshoot.
test "a diode ends an inductor's current without a spike" {
  var last = 0.0
  each_step("source V1 a 0 5; inductor L1 b a 1m initial=1; diode D1 0 b; run 1m", (_, point) => {
    expect -0.72 < point.volts[2] < 5.001
    last = point.volts[2]
  })

  expect last.is_near(5.0, 1e-3)
}

test "a bridge's output is solved while all four diodes block" {
  bridge = "diode D1 a p; diode D2 0 p; diode D3 n a; diode D4 n 0"
  load = "resistor R1 p x 1u; capacitor C1 x n 1m; resistor R2 p n 1k"
  each_step("source V1 a 0 sine=20 frequency=50; {bridge}; {load}; run 100m", (t, point) => {
    if t > 5e-3 { expect 18.4 < point.volts[2] - point.volts[3] < 19.0 }
  })
}

test "a switch charges a capacitor only while it's closed" {
  parts = "source V1 a 0 1; switch S1 a b at=1u,2u,5u resistance=1; capacitor C1 b 0 1u"
  each_step("{parts}; run 8u", (t, point) => {
    closed_for = (t - 1e-6).clamp(0.0, 1e-6) + max(t - 5e-6, 0.0)
    expect point.volts[2].is_near(1.0 - (-closed_for / 1e-6).exp(), 2e-5)
  })
}

test "a closing of one picosecond in a long run delivers its charge" {
  var last = 0.0
  parts =
    "source V1 a 0 1; switch S1 a b at=1,1.000000000001 resistance=1; capacitor C1 b 0 1m initial=0"
  each_step(
    "{parts}; source V2 c 0 1; switch S2 c d at=3 resistance=1; capacitor C2 d 0 1m; run 2",
    (_, point) => { last = point.volts[2] - point.volts[4] },
  )

  expect last.is_near(1e-9, 1e-11)
}

test "two switches that change together are never closed together" {
  timing = "frequency=300k duty=33.3% delay=1u"
  parts = "source V1 a 0 1; switch S1 a b {timing}; switch S2 b 0 {timing} normally=closed"
  each_step("{parts}; run 100u", (_, point) => { expect point.amps[0].abs() < 1e-8 })
}

// This follows a schedule from its text to the current that flows, one picosecond at a time.
test "switches conduct exactly when their lines say" (seed: u32) {
  var rng = random.new(seed), times = List<Int>()
  for time in 0..600 {
    if rng.below(40) == 0 or time == 599 { times.push(time) }
  }

  (delay, width) = (rng.below(50), 1 + rng.below(200))
  period = width + 1 + rng.below(400)

  listed = "switch S1 a 0 resistance=1 normally=closed at={times.map(time => "{time}p").join(",")}"
  pulsed = "switch S2 a 0 resistance=1 period={period}p width={width}p delay={delay}p"
  var from = 0
  each_step("source V1 a 0 1; {listed}; {pulsed}; run 2n", (t, point) => {
    to = (t * 1e12).round().to_int_clamped()
    for now in from..to {
      expect (point.amps[1] > 0.5) == (times.count(time => time <= now) % 2 == 0)
      expect (point.amps[2] > 0.5) == (now >= delay and (now - delay) % period < width)
    }

    from = to
  })
}

// Random circuits found these. A switch cuts off an inductor, which throws both ends of a
// conducting diode so far from ground that their difference is mostly rounding.
test "a diode is solved while an inductor's kick carries it to gigavolts" {
  kicked = each(
    "source V n1 0 sine=388 frequency=1k phase=90; switch S0 n2 n1 period=.5m duty=32% delay=.1m; "
      + "diode D1 n3 n2 drop=0.307 saturation=1e-12; inductor L2 0 n3 9.09e-05; "
      + "switch S3 n2 0 period=1m duty=32% delay=.1m; switch S4 n2 0 period=.5m duty=20%",
    "source V n1 0 206; switch S0 n1 n2 period=.5m duty=70%; switch S1 n3 0 period=1m duty=85%; "
      + "inductor L2 0 n4 263u; diode D3 n3 n4 drop=0.432 saturation=5.21u; "
      + "switch S4 n4 n1 period=.5m duty=92%; diode D5 n3 n4 drop=1.99 saturation=120n; "
      + "inductor L6 n2 n3 10.6u; switch S7 n4 n3 period=1m duty=79% delay=.1m; resistor R8 n3 n4 91.4",
  )

  each_step("{kicked}; run 3m", (_, _) => {})
}

// Random circuits found this too. In the shortest steps, P5's voltage has 0.2 uV of noise.
test "a tiny rating doesn't hold the steps down to a picosecond" {
  var steps = 0
  each_step(
    "source V 1 0 sine=293 frequency=1k; inductor P2 0 2 26.2m; capacitor P4 4 2 0.948; "
      + "switch P3 0 3 period=500u duty=52%; inductor P5 2 5 111u max_voltage=196n; "
      + "switch P6 5 1 period=500u duty=58% delay=100u; run 1m",
    (_, _) => {
      steps += 1
      expect steps < 20_000
    },
  )
}

test "supercapacitors in parallel share a current by size, even in the shortest steps" {
  bank = "capacitor C1 b 0 100; capacitor C2 b 0 3000; source V1 a 0 12; resistor R1 a b 10m"
  each_step("{bank}; switch S1 b 0 period=100 duty=10% resistance=1; run 500", (_, point) => {
    expect point.amps[1].is_near(30.0 * point.amps[0], 1e-6)
  })
}

// Returns the solution at time 0.
fn start_of(lines: Str) -> Point {
  var run = simulation_of("{lines}; run 1")
  run.step(run.clock.end)
  expect run.samples[0].time == 0
  run.samples[0].point
}

test "at a jump, tied capacitors share a current by size, and tied inductors a voltage" {
  shared_amps =
    start_of("capacitor C1 b 0 1p; capacitor C2 0 b 3p; source V a 0 8; resistor R a b 1").amps
  expect shared_amps[0].is_near(2.0, 1e-12) and shared_amps[1].is_near(-6.0, 1e-12)

  chain = "inductor L1 a b 1n initial=2; resistor R b c 1; inductor L2 0 c 3n initial=-2"
  expect start_of("source V a 0 10; {chain}").volts[3].is_near(6.0, 1e-12)

  driven = start_of("source V a 0 sine=10 frequency=50; capacitor C1 a b 2m; capacitor C2 0 b 2m")
  expect driven.amps[1].is_near(1e-3 * 10.0 * tau * 50.0, 1e-12)
}

// The smaller capacitor is tied to the other, and in most pieces has no row of its own.
test "the fastest sine is followed through a filter, in pieces of picoseconds" {
  parts = "resistor R a b 10; capacitor C1 b 0 0.99p; capacitor C2 b 0 0.01p; resistor Load a 0 1"
  each_step("source V a 0 sine=1 frequency=10G; {parts}; run 300p", (t, point) => {
    (angle, lag) = (tau * 1e10 * t, tau * 0.1)
    exact = (angle.sin() - lag * angle.cos() + lag * (-t / 1e-11).exp()) / (1.0 + lag * lag)
    expect point.volts[2].is_near(exact, 2e-4)
  })
}
