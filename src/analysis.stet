// Runs a job from start to end, and measures every step of it.
import ./cycle_stresses { CycleStress }
import ./heat { Means }
import ./parts_list { Job }
import ./peaks { Peaks }
import ./rerun { Rerun }
import ./ripple { Metering, Ripple }
import ./sample { Sample }
import ./simulation { Simulation }
import ./stresses { Stress }
import ./timeline { changes_before }
import ./units { Instant }
import ./warnings
import ./window { Window, is_split_at }
import ./wiring { Solvable }

pub data Findings {
  // One for each watched signal, from the time that the job is shown from.
  peaks: List<Peaks>,
  // How many times each part changed, which is 0 unless it's a switch.
  changes: List<Int>,
  // One for each rating on a peak. It covers the same time as the peaks, or the whole run if it's
  // over.
  stresses: List<Stress>,
  // One for each rating on the settled cycle.
  cycle_stresses: List<CycleStress>,
  ripple: Ripple,
  // One for each part, over the ripple's cycle, if there is one and the job asks for them.
  means: List<Means>?,
  warnings: List<Text>,
  // When the circuit first changed too fast to follow. Nothing after that can be relied on.
  first_blur: Instant?,
  // Every sample of the run, and the same split at the time that it's shown from.
  history: ProofOnly<List<Sample>>,
  hidden: ProofOnly<List<Sample>>,
  shown: ProofOnly<List<Sample>>,
}

pub fn Findings.has_overload(self) -> Bool {
  claim result
    == (@has_peak_overload() or any stress in @cycle_stresses {
      stress.size is some(size) and stress.rating.is_passed_by(size)
    })

  @has_peak_overload() or @cycle_stresses.any(stress => stress.is_over())
}

pub fn Findings.has_peak_overload(self) -> Bool {
  claim result == any stress in @stresses { stress.rating.is_passed_by(stress.peak.value) }

  @stresses.any(stress => stress.first_over is not none)
}

// Returns true if a rating needed a settled cycle, and there was none.
pub fn Findings.has_unjudged_rating(self) -> Bool {
  @cycle_stresses.any(stress => stress.size is none)
}

// Calls `visit` with the time and the watched values at the time that the job is shown from, unless
// that's 0, and after each later step.
pub fn run<E>(job: Job, solvable: Solvable, visit: fn(Instant, [F64]) fails E) -> Findings {
  proved require identical(solvable.circuit, job.circuit)

  // Each switch has made just the changes that were due before the end.
  claim if succeeds {
    every at, part in job.circuit.parts {
      if part.device is :switch(switch) {
        result.changes.get(at) == changes_before(switch.schedule, job.duration)
      }
    }
  }

  // Ripple is that of the run's last whole cycle, which settled within the job's tolerance.
  claim if succeeds and result.ripple is :settled(settled) {
    settled.is_last_before(job.duration)
      and settled.shapes.size == job.watched.size
      and identical(settled.criteria.tolerance, job.tolerance)
  }

  // There's no ripple while any capacitor in the list is still charging or draining.
  claim if succeeds and result.ripple is :settled(settled) {
    every part in job.circuit.parts {
      if part.device is :capacitor(farads, _) { settled.shows_steady(part, farads, job.tolerance) }
    }
  }

  // What's shown starts at the job's time. No peak is earlier, and nothing later is hidden.
  claim if succeeds {
    every found in result.peaks { found.is_since(job.shown_from) }
  }

  claim if succeeds {
    is_split_at(job.shown_from, result.history, result.hidden, result.shown)
  }

  // Every rating is held against every sample, shown or not, up to the end of the run.
  claim if succeeds {
    result.shown.last() is some(last) and last.time == job.duration
  }

  claim if succeeds {
    result.has_peak_overload() == stresses.is_overloaded(job.circuit, result.hidden + result.shown)
  }

  // Looking past the startup never hides an overload.
  claim if succeeds and stresses.is_overloaded(job.circuit, result.history) {
    result.has_peak_overload()
  }

  claim if succeeds { stresses.are_ratings_of(result.stresses, job.circuit) }
  claim if succeeds {
    every stress in result.stresses {
      stresses.has_due_peak(stress, job.circuit, result.hidden, result.shown)
    }
  }

  // There are no means without a settled cycle, and every rating on one is held against those.
  claim if succeeds {
    (result.means is not none) == (job.needs_means() and result.ripple is :settled(_))
  }

  claim if succeeds {
    cycle_stresses.are_stresses_of(result.cycle_stresses, job.circuit, result.means)
  }

  // No resistor, switch or diode is found to give power.
  claim if succeeds and result.means is some(measured) {
    heat.is_heat_never_negative(job.circuit, measured)
  }

  var simulated = Simulation(solvable, job.duration), window = Window(job), metering = Metering(job)
  var rerun = Rerun(job, metering.rhythm()), kick_watches = warnings.kick_watches(job.circuit)
  while simulated.clock.now < job.duration {
    invariant identical(simulated.circuit, job.circuit) and simulated.clock.end == job.duration
    invariant window.has_followed(job, simulated)
    invariant metering.has_measured(job, simulated.clock.now)
    invariant rerun.is_of(job)

    rerun.save_if_due(simulated)
    window.follow_step(job, edit simulated, metering.next_stop(job.duration), visit)
    metering.add(simulated.clock.now, simulated.samples)
    stresses.add(edit kick_watches, job.circuit, simulated.samples)
  }

  verdict = metering.verdict()
  means = rerun.measure(job, verdict)
  first_blur = window.first_blur else simulated.first_blur else rerun.first_blur()
  Findings {
    peaks: window.peaks,
    changes: List.filled_by(job.circuit.parts.size, at => simulated.clock.changes(at)),
    stresses: window.stresses,
    cycle_stresses: cycle_stresses.of_ratings(job.circuit, means),
    ripple: verdict,
    means,
    warnings: warnings.all(job.circuit, kick_watches, first_blur),
    first_blur,
    history: simulated.history,
    hidden: window.hidden,
    shown: window.shown,
  }
}
