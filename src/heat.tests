// Means are compared with their textbook values.
import math { tau }
import random
import ./helpers { between, is_close, random_circuit, simulation_of }

// Returns the means over the last fifth of a run.
fn means_of(lines: Str) -> List<Means> {
  var simulated = simulation_of(lines)
  means = measure(edit simulated, simulated.clock.end / 5 * 4, simulated.clock.end)
  expect simulated.first_blur is none
  means
}

// README.md promises this much of a figure.
const promised = 1e-3

// A rating forgives no more than this, and a part may be run at exactly its rating.
test "a sine's heat in a resistor is measured to a millionth" (seed: u32) {
  var rng = random.new(seed)
  (dc, peak) = (10.0 * rng.float() - 5.0, between(edit rng, 1.0, 300.0))
  means = means_of(
    "source V a 0 {dc} sine={peak} frequency=50 phase={360.0 * rng.float()}; "
      + "resistor R a 0 4; run 100m"
  )

  watts = (dc * dc + peak * peak / 2.0) / 4.0
  expect means[1].amps.is_near(dc / 4.0, 1e-7 * peak)
  expect means[1].squared_amps.is_near(watts / 4.0, 1e-6 * watts / 4.0)
  expect means[1].watts.is_near(watts, 1e-6 * watts)
  expect means[0].watts.is_near(-watts, 1e-6 * watts)
}

test "a source's mean power leaves out what a capacitor gives back" {
  means =
    means_of("source V a 0 sine=325 frequency=50; capacitor C a b 1u; resistor R b 0 100; run 100m")

  squared_amps = 325.0 * 325.0 / 2.0 / (100.0 * 100.0 + (tau * 50.0 * 1e-6).powi(-2))
  expect is_close(means[1].squared_amps, squared_amps, promised)
  expect is_close(means[0].watts, -100.0 * squared_amps, promised)
}

test "a switch that shorts a capacitor takes its energy, in a tenth of a picosecond" {
  means = means_of(
    "source V a 0 100; resistor R a b 1k; capacitor C b 0 10p; "
      + "switch S b 0 frequency=100k duty=50%; run 50u"
  )

  expect is_close(means[3].watts, 5.055e-3, promised)
    and is_close(means[3].squared_amps.sqrt(), 0.7106, promised)
}

// While the switch is open, the capacitor droops by anything from most of its voltage to 0.001%.
// Then the current is a steady one, plus a spike that decays in anything from 1 fs to 10 ns.
test "a spike is measured however short it is, and however slight" (seed: u32) {
  var rng = random.new(seed)
  (ohms, decay, sag) =
    (between(edit rng, 1e-3, 1.0), between(edit rng, 1e-15, 1e-8), between(edit rng, 1e-5, 1.0))
  (half, farads) = (1e4 * decay + 100e-12, decay / ohms)
  width = (half * 1e12).round()
  load = half / farads / sag
  means = means_of(
    "source V a 0 12; switch S a b period={2.0 * width}p duty=50% resistance={ohms}; "
      + "capacitor C b 0 {farads} initial=12; resistor R b 0 {load}; run {10.0 * width}p"
  )

  (seconds, steady) = (width / 1e12, 12.0 / (load + ohms))
  droop = 12.0 * 1e9 / (1e9 + load) * (1.0 - (-seconds / farads / parallel(load, 1e9)).exp())
  (spike, share) = (droop / ohms - steady, farads * parallel(load, ohms) / (2.0 * seconds))
  squared_amps = steady * steady / 2.0 + share * spike * (2.0 * steady + spike / 2.0)
  expect is_close(means[1].amps, means[3].amps, promised)
  expect is_close(means[1].squared_amps, squared_amps, promised)
}

fn parallel(ohms: F64, other: F64) -> F64 { ohms * other / (ohms + other) }

test "a switch that cuts off an inductor takes its energy" {
  henries = each(1e-9, 1e-6, 1e-4)
  means = means_of(
    "source V a 0 1; inductor L a b {henries}; switch S b 0 period=10u width=1u resistance=1n; "
      + "run 50u"
  )

  expect is_close(means[2].watts, henries * (1e-6 / henries).powi(2) / 2.0 / 10e-6, promised)
}

fn joules_in(part: Part, at: Size, point: Point) -> F64? {
  match part.device {
    :capacitor(farads, _) => farads * point.across(part).powi(2) / 2.0
    :inductor(henries, _) => henries * point.amps[at].powi(2) / 2.0
    else => none
  }
}

// These are far from settled, so much of the energy is stored. Some lose almost none, and there the
// error is held to a millionth of the power that circulates, as README.md says.
test "in any circuit, what the source gives is taken or stored, and nothing else gives" (
  seed: u32,
) {
  var rng = random.new(seed)
  var simulated = simulation_of(random_circuit(edit rng))
  means = measure(edit simulated, 0, simulated.clock.end)

  var given = 0.0, used = 0.0, circulating = 0.0
  for at, part in simulated.circuit.parts {
    if part.device is :source(source) {
      given -= means[at].watts
      circulating += source.crest() * means[at].squared_amps.sqrt()
    } else if joules_in(part, at, simulated.point) is some(joules) {
      used += joules / units.seconds(simulated.clock.end)
    } else {
      expect means[at].watts >= 0.0
      used += means[at].watts
    }
  }

  expect simulated.first_blur is none
  expect used.is_near(given, max(1e-3 * given, 1e-6 * circulating) + 1e-12)
}

test "a power that's too large for a float is reported" {
  expect means_of(
    "source V a 0 1e159 sine=1e160 frequency=50; resistor R a 0 1; run 100m"
  ) fails Stuck { .. }
}
