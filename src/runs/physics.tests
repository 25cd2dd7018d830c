// Whole runs, checked against physics that's worked out here with none of the solver's code.
import math { tau }
import random
import ../circuit { Device }
import ../diode { Diode }
import ../helpers { findings_of, is_close, random_circuit, random_string, simulation_of, spread }

// The default diode's voltage at a current.
fn diode_volts(amps: F64) -> F64 { 0.7 * (amps / 1e-9).log1p() / 1e9.ln() + 0.01 * amps }

// The current that `volts` drives through a default diode and `ohms`, by bisection.
fn diode_amps(volts: F64, ohms: F64) -> F64 {
  var low = 0.0, high = max(volts, 0.0) / ohms
  for _ in 0..40 {
    middle = (low + high) / 2.0
    if diode_volts(middle) + ohms * middle > volts { high = middle } else { low = middle }
  }

  low
}

fn shockley(volts: F64, diode: Diode) -> F64 {
  diode.saturation_amps * (volts / diode.volts_per_e).expm1() + volts / 1e9
}

test "a rectifier's surge and ripple match a plain model with tiny explicit steps" {
  var volts = 0.0, surge = 0.0, last_cycle = List<F64>()
  for step in 0..160_000 {
    amps = diode_amps(17.0 * (tau * 50.0 * (F64(step) + 0.5) * 1e-6).sin() - volts, 0.5)
    volts += (amps - volts / 100.0) * 1e-6 / 1e-3
    surge = max(surge, amps)
    if step >= 140_000 { last_cycle.push(volts) }
  }

  findings = findings_of(
    "source V1 a 0 sine=17 frequency=50; resistor R1 a b 0.5; diode D1 b out; "
      + "capacitor C1 out 0 1m; resistor R2 out 0 100; run 160m; watch v(out) i(D1)"
  )

  :settled(settled) = findings.ripple else panic("not settled")
  expect is_close(findings.peaks[1].high.value, surge)
  expect is_close(settled.shapes[0].ripple(), spread(last_cycle))
  expect is_close(settled.shapes[0].mean, last_cycle.sum() / 20_000.0)
}

// With the lighter load, the inductor's current stops in each cycle.
test "a buck converter's overshoot and ripple match a plain model with tiny explicit steps" {
  load = each(5.0, 50.0)
  var volts = 0.0, amps = 0.0, overshoot = 0.0, last_cycle = List<F64>()
  for step in 0..2_000_000 {
    switched = if step % 10_000 < 4000 { 12.0 - 0.01 * amps } else { -diode_volts(amps) }
    amps = max(amps + (switched - volts) * 1e-9 / 47e-6, 0.0)
    volts += (amps - volts / load) * 1e-9 / 4.7e-6
    overshoot = max(overshoot, volts)
    if step >= 1_990_000 { last_cycle.push(volts) }
  }

  findings = findings_of(
    "source V1 in 0 12; switch S1 in sw period=10u width=4u; diode D1 0 sw; inductor L1 sw out 47u; "
      + "capacitor C1 out 0 4.7u; resistor R1 out 0 {load}; run 2m; watch v(out)"
  )

  :settled(settled) = findings.ripple else panic("not settled")
  expect findings.changes[1] == 400
  expect is_close(findings.peaks[0].high.value, overshoot)
  expect is_close(settled.shapes[0].ripple(), spread(last_cycle))
  expect is_close(settled.shapes[0].mean, last_cycle.sum() / 10_000.0)
}

test "in any circuit, currents add up at each node and capacitors keep their charge" (seed: u32) {
  var rng = random.new(seed)
  var simulated = simulation_of(random_circuit(edit rng))
  parts = simulated.circuit.parts
  var charges = parts.map(_ => 0.0), traffic = 0.0
  while simulated.clock.now < simulated.clock.end {
    var before = copy simulated.point
    simulated.step(simulated.clock.end)
    for sample in simulated.samples {
      point = sample.point
      var leaving = simulated.circuit.nodes.map(_ => 0.0)
      for at, part in parts {
        leaving[part.from] += point.amps[at]
        leaving[part.to] -= point.amps[at]
        amps = if sample.approach is :level {
          point.amps[at]
        } else {
          (before.amps[at] + point.amps[at]) / 2.0
        }

        charges[at] += amps * sample.span / 1e12
        traffic += amps.abs() * sample.span / 1e12
      }

      flow = point.amps.sum(amps => amps.abs())
      rounding = 1e-15 * point.volts.sum(volts => volts.abs())
      expect leaving.all(amps => amps.abs() <= 1e-9 * flow + rounding + 1e-15)
      before = point
    }
  }

  for at, part in parts {
    :capacitor(farads, _) = part.device else continue
    expect charges[at].is_near(farads * simulated.point.across(part), 1e-4 * traffic + 1e-11)
  }
}

// Says whether a part that stores nothing has this voltage and current at `time`, give or take
// `slack` volts. A switch is as it was in the picosecond that begins at `from`.
fn obeys(device: Device, volts: F64, amps: F64, from: Int, time: Int, slack: F64) -> Bool {
  match device {
    :resistor(ohms) => volts.is_near(amps * ohms, slack)
    :source(source) =>
      volts.is_near(source.crest() * (tau * F64(time) / 1e9).sin(), slack + 1e-8 * source.crest())
    :switch(switch) => {
      :repeating(pulse) = switch.schedule else panic("these switches repeat")
      is_closed = from >= pulse.delay and (from - pulse.delay) % pulse.period < pulse.width
      volts.is_near(amps * if is_closed { 0.01 } else { 1e9 }, slack)
    }
    :diode(diode) => {
      (junction, error) = (volts - 0.01 * amps, 1e-4 * amps.abs() + 1e-11)
      shockley(junction - slack, diode) - error <= amps
        and amps <= shockley(junction + slack, diode) + error
    }
    :capacitor(_, _) | :inductor(_, _) => true
  }
}

test "in any circuit, each part obeys its law and inductors keep their flux" (seed: u32) {
  var rng = random.new(seed)
  var simulated = simulation_of(random_circuit(edit rng))
  parts = simulated.circuit.parts
  var fluxes = parts.map(_ => 0.0), traffic = 0.0
  while simulated.clock.now < simulated.clock.end {
    from = simulated.clock.now
    var before = copy simulated.point
    simulated.step(simulated.clock.end)
    for sample in simulated.samples {
      slack = 1e-12 * sample.point.volts.sum(volts => volts.abs()) + 1e-15
      for at, part in parts {
        volts = sample.point.across(part)
        expect obeys(part.device, volts, sample.point.amps[at], from, sample.time, slack)

        mean = if sample.approach is :level { volts } else { (before.across(part) + volts) / 2.0 }
        fluxes[at] += mean * sample.span / 1e12
        traffic += mean.abs() * sample.span / 1e12
      }

      before = sample.point
    }
  }

  for at, part in parts {
    :inductor(henries, _) = part.device else continue
    expect fluxes[at].is_near(henries * simulated.point.amps[at], 1e-4 * traffic)
  }
}

// A step that starts from a wrong voltage seems to have a jump in it, however short it's made.
test "a diode's voltage goes with its current, even where it only leaks" (seed: u32) {
  var rng = random.new(seed)
  var simulated = simulation_of(random_string(edit rng))
  while simulated.clock.now < simulated.clock.end / 4 {
    simulated.step(simulated.clock.end)
    point = simulated.point
    slack = 2e-8 + 2e-6 * point.volts[1].abs()
    for at, part in simulated.circuit.parts {
      :diode(diode) = part.device else continue
      junction = point.across(part) - 0.01 * point.amps[at]
      expect shockley(junction - slack, diode)
        <= point.amps[at]
        <= shockley(junction + slack, diode)
    }
  }
}
