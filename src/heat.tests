// Means are compared with their textbook values.
import math { tau }
import random
import ./helpers { job_of }
import ./wiring

// Returns the means over the last fifth of a run.
fn means_of(lines: Str) -> List<Means> {
  job = job_of(lines)
  var simulated = Simulation(wiring.check(job.circuit), job.duration)
  means = measure(edit simulated, job.duration / 5 * 4, job.duration)
  expect simulated.first_blur is none
  means
}

fn is_close(found: F64, expected: F64) -> Bool { found.is_near(expected, 1e-3 * expected.abs()) }

// A rating forgives no more than this, and a part may be run at exactly its rating.
test "a sine's heat in a resistor is measured to a millionth" (seed: u32) {
  var rng = random.new(seed)
  (dc, peak) = (10.0 * rng.float() - 5.0, 300.0.pow(rng.float()))
  means = means_of(
    "source V a 0 {dc} sine={peak} frequency=50 phase={360.0 * rng.float()}; "
      + "resistor R a 0 4; run 100m"
  )

  watts = (dc * dc + peak * peak / 2.0) / 4.0
  expect means[1].amps.is_near(dc / 4.0, 1e-7 * peak)
  expect means[1].squared_amps.is_near(watts / 4.0, 1e-6 * watts / 4.0)
  expect means[1].watts.is_near(watts, 1e-6 * watts)
  expect means[0].watts.is_near(-watts, 1e-6 * watts)
}

test "a source's mean power leaves out what a capacitor gives back" {
  means =
    means_of("source V a 0 sine=325 frequency=50; capacitor C a b 1u; resistor R b 0 100; run 100m")

  squared_amps = 325.0 * 325.0 / 2.0 / (100.0 * 100.0 + (tau * 50.0 * 1e-6).powi(-2))
  expect is_close(means[1].squared_amps, squared_amps)
  expect is_close(means[0].watts, -100.0 * squared_amps)
}

test "a switch that shorts a capacitor takes its energy, in a tenth of a picosecond" {
  means = means_of(
    "source V a 0 100; resistor R a b 1k; capacitor C b 0 10p; "
      + "switch S b 0 frequency=100k duty=50%; run 50u"
  )

  expect is_close(means[3].watts, 5.055e-3) and is_close(means[3].squared_amps.sqrt(), 0.7106)
}

test "a power that's too large for a float is reported" {
  expect means_of(
    "source V a 0 1e159 sine=1e160 frequency=50; resistor R a 0 1; run 100m"
  ) fails Stuck { .. }
}
