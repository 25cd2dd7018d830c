// Measures each part's mean current, RMS current and mean power over one cycle.
import ./circuit { Circuit, Part }
import ./curve { Curve }
import ./nodal { Point }
import ./ratings { Figure }
import ./sample { Sample }
import ./simulation { Simulation, Stuck }
import ./units { Instant, Interval }

// One part's current, the square of its current and its power, each averaged over the same time.
pub data Means { amps: F64 = 0.0, squared_amps: F64 = 0.0, watts: F64 = 0.0 }

pub fn Means.value(self, figure: Figure) -> F64 {
  match figure {
    :mean_current => @amps
    :rms_current => @squared_amps.sqrt()
    :mean_power => @watts
  }
}

// The claims use this, which shares nothing with `value`.
pub spec fn Means.figure(self, figure: Figure) -> F64 {
  match figure {
    :mean_current => @amps
    :rms_current => @squared_amps.sqrt()
    :mean_power => @watts
  }
}

// The watts that the loads take, and that the sources supply.
pub data Efficiency { taken: F64, supplied: F64 }

// Returns none if next to nothing is supplied.
pub fn efficiency(wired: Circuit, loads: [Size], means: [Means]) -> Efficiency? {
  var taken = 0.0, supplied = 0.0
  for at, part in wired.parts {
    watts = means[at].watts
    if part.device is :source(_) and watts < 0.0 {
      supplied -= watts
    } else if loads.has(at) {
      taken += watts
    }
  }

  if supplied < 1e-9 { return none }
  Efficiency { taken, supplied }
}

pub spec fn is_heat_never_negative(wired: Circuit, means: [Means]) -> Bool {
  means.size == wired.parts.size and every at, part in wired.parts {
    if part.device is :resistor(_) | :switch(_) | :diode(_) { not (means[at].watts < 0.0) }
  }
}

// Runs a simulation on to `end`, and returns each part's means from `start` until then.
pub fn measure(edit simulated: Simulation, start: Instant, end: Instant) -> List<Means> {
  require simulated.clock.now <= start < end <= simulated.clock.end
  claim if succeeds { is_heat_never_negative((old simulated).circuit, result) }

  simulated.follow_strictly()
  while simulated.clock.now < start { simulated.step(start) }

  var totals = simulated.circuit.parts.map(_ => Means {})
  while simulated.clock.now < end {
    simulated.step(end)
    for sample in simulated.samples {
      add_sample(edit totals, simulated.circuit, sample, end - start)
    }
  }

  // A product that overflows can leave a NaN, which would pass any rating.
  if not totals.all(means => means.is_finite()) { fail Stuck { time: start } }
  totals
}

fn add_sample(edit totals: [Means], wired: Circuit, sample: Sample, cycle: Interval) {
  claim if is_heat_never_negative(wired, old totals) { is_heat_never_negative(wired, totals) }

  share = sample.span / F64(cycle)
  prove not (share < 0.0)
  for at, part in wired.parts { totals[at].add(means_over(part, at, sample), share) }
}

fn Means.add(edit self, other: Means, share: F64) {
  claim if @watts < 0.0 { old @watts < 0.0 or share < 0.0 or other.watts < 0.0 }

  @amps += share * other.amps
  @squared_amps += share * other.squared_amps
  @watts += share * other.watts
}

fn Means.is_finite(self) -> Bool { @squared_amps.is_finite() and @watts.is_finite() }

// Returns the means over a sample's span. Straight lines, which do for the ripple's mean, overstate
// every spike that decays, and its square more so.
fn means_over(part: Part, at: Size, sample: Sample) -> Means {
  claim if part.device is :resistor(_) | :switch(_) | :diode(_) { not (result.watts < 0.0) }

  end = means_at(part, at, sample.point)
  :curved(course) = sample.approach else return end
  (start, inner) = (means_at(part, at, course.start), means_at(part, at, course.inner))
  Means {
    amps: Curve { start: start.amps, inner: inner.amps, end: end.amps }.mean(),
    squared_amps: Curve {
      start: start.squared_amps,
      inner: inner.squared_amps,
      end: end.squared_amps,
    }.mean(),
    watts: Curve { start: start.watts, inner: inner.watts, end: end.watts }.mean(),
  }
}

fn means_at(part: Part, at: Size, point: Point) -> Means {
  (volts, amps) = (point.across(part), point.amps[at])
  watts = match part.device {
    // These parts' laws give the voltage the sign of the current. The nodes may not, when they
    // differ by no more than their rounding.
    :resistor(_) | :switch(_) | :diode(_) => (volts * amps).abs()
    :source(_) | :capacitor(_, _) | :inductor(_, _) => volts * amps
  }

  Means { amps, squared_amps: amps * amps, watts }
}
