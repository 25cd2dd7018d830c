// Runs a job from start to end, and measures every step of it.
import ./circuit { Circuit }
import ./parts_list { Job }
import ./peaks { Peaks, Reading }
import ./ratings { Stress }
import ./rhythm { NoRhythm }
import ./ripple { Meter, Ripple }
import ./simulation { Sample, Simulation }
import ./units { Instant }
import ./warnings
import ./wiring { Solvable }

pub data Findings {
  // One for each watched signal.
  peaks: List<Peaks>,
  // How many times each part changed, which is 0 unless it's a switch.
  changes: List<Int>,
  // One for each rating.
  stresses: List<Stress>,
  ripple: Ripple,
  warnings: List<Text>,
}

type Metering = metered(Meter) | unmetered(NoRhythm)

pub fn Findings.has_overload(self) -> Bool {
  @stresses.any(stress => stress.first_over is not none)
}

// Calls `visit` with the time and the watched values after each step.
pub fn run<E>(job: Job, solvable: Solvable, visit: fn(Instant, [F64]) fails E) -> Findings {
  var simulated = Simulation(solvable, job.duration), seen = List<Peaks>()
  var stresses = rated_stresses(job.circuit), kick_watches = warnings.kick_watches(job.circuit)
  var metering = Metering.metered(Meter(job)) catch reason { Metering.unmetered(reason) }
  while simulated.clock.now < job.duration {
    edge = if metering is :metered(meter) { meter.next_edge() } else { job.duration }
    simulated.step(min(edge, job.duration))
    for sample in simulated.samples {
      add_to_peaks(edit seen, job, sample)
      add_to_stresses(edit stresses, job.circuit, sample)
      add_to_stresses(edit kick_watches, job.circuit, sample)
    }

    time = simulated.clock.now
    if edit metering is :metered(meter) { meter.add(time, simulated.samples) }
    visit(time, job.watched.map(signal => signal.probe.read(simulated.point)))
  }

  changes = List.filled_by(job.circuit.parts.size, at => simulated.clock.changes(at))
  verdict = match metering {
    :metered(meter) => meter.verdict()
    :unmetered(reason) => Ripple.no_rhythm(reason)
  }

  noticed = warnings.loose_ends(job.circuit)
    + warnings.kicks(job.circuit, kick_watches)
    + warnings.blur(simulated.first_blur)
  Findings { peaks: seen, changes, stresses, ripple: verdict, warnings: noticed }
}

fn rated_stresses(wired: Circuit) -> List<Stress> {
  var stresses = List<Stress>()
  for at, part in wired.parts {
    for rating in part.ratings { stresses.push(Stress(at, rating)) }
  }

  stresses
}

fn add_to_peaks(edit seen: List<Peaks>, job: Job, sample: Sample) {
  for at, signal in job.watched {
    reading = Reading { value: signal.probe.read(sample.point), time: sample.time }
    if at < seen.size { seen[at].add(reading) } else { seen.push(Peaks(reading)) }
  }
}

fn add_to_stresses(edit stresses: [Stress], wired: Circuit, sample: Sample) {
  for edit stress in stresses {
    volts = sample.point.across(wired.parts[stress.part])
    stress.add(volts, sample.point.amps[stress.part], sample.time, sample.span)
  }
}
