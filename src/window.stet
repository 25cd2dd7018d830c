// Follows a run's peaks and peak ratings, and shows its values from the job's `from` time on.
import ./nodal { Point }
import ./parts_list { Job }
import ./peaks { Peaks, Reading }
import ./sample { Sample }
import ./simulation { Simulation }
import ./stresses { Stress }
import ./units { Instant }

pub type Window {
  // One for each watched signal, once any are shown.
  pub readonly peaks: List<Peaks> = [],
  pub readonly stresses: List<Stress>,
  // That of the branch which found the first values to show.
  pub readonly first_blur: Instant? = none,
  pub readonly hidden: ProofOnly<List<Sample>> = proof_only([]),
  pub readonly shown: ProofOnly<List<Sample>> = proof_only([]),
}

// After time 0, the shown samples begin with an extra one that's solved at that very time.
pub spec fn is_split_at(time: Int, all: [Sample], hidden: [Sample], shown: [Sample]) -> Bool {
  shown.first()?.time == time
    and (if time == 0 {
      hidden.is_empty() and identical(all, shown)
    } else {
      identical(all, hidden + shown[1..])
    })
    and (every sample in hidden { sample.time <= time })
    and every sample in shown { sample.time >= time }
}

// The window has taken in all of the simulation's samples so far.
pub spec fn Window.has_followed(self, job: Job, simulated: Simulation) -> Bool {
  opaque
  now = simulated.clock.now
  if now > job.shown_from {
    @is_showing(job)
      and is_split_at(job.shown_from, simulated.history, @hidden, @shown)
      and @shown.last()?.time == now
  } else {
    @is_hiding(job)
      and identical(@hidden, simulated.history)
      and (now > 0 or @hidden.is_empty())
      and every sample in @hidden { sample.time <= job.shown_from }
  }
}

spec fn Window.is_hiding(self, job: Job) -> Bool {
  @shown.is_empty()
    and @peaks.is_empty()
    and stresses.are_ratings_of(@stresses, job.circuit)
    and every stress in @stresses { stresses.has_peak_of(stress, job.circuit, @hidden) }
}

spec fn Window.is_showing(self, job: Job) -> Bool {
  (every found in @peaks { found.is_since(job.shown_from) })
    and stresses.are_ratings_of(@stresses, job.circuit)
    and every stress in @stresses { stresses.has_due_peak(stress, job.circuit, @hidden, @shown) }
}

pub fn Window.new(job: Job) -> Window {
  claim result.is_hiding(job) and result.hidden.is_empty()

  Window { stresses: stresses.of_ratings(job.circuit) }
}

// Steps the simulation towards `limit`, and takes in what it passed through.
pub fn Window.follow_step<E>(
  edit self,
  job: Job,
  edit simulated: Simulation,
  limit: Instant,
  visit: fn(Instant, [F64]) fails E,
) {
  proved require @has_followed(job, simulated)
  claim if succeeds { @has_followed(job, simulated) }

  // The same run moves on, and no further than the limit.
  claim if succeeds { (old simulated).clock.now < simulated.clock.now <= limit }
  claim simulated.clock.end == (old simulated).clock.end
  claim identical(simulated.circuit, (old simulated).circuit)

  var branch = branch_off(simulated, job.shown_from)
  simulated.step(limit)

  // This goes by steps, since a sample inside a picosecond has its time rounded.
  if simulated.clock.now <= job.shown_from {
    @hide(job, simulated.samples)
    return
  }

  if edit branch is some(branched) {
    first = branched.sample_at(job.shown_from, simulated)
    @first_blur = branched.first_blur
    stresses.forget_safe_peaks(edit @stresses)
    @show(job, [first])
    report_values(job, first.time, first.point, visit)
  }

  @show(job, simulated.samples)
  report_values(job, simulated.clock.now, simulated.point, visit)
}

// Returns a copy of the simulation if its next step may pass `time`. The copy can stop there, where
// cutting the step itself short would move all the later ones, which can unsettle the ripple.
fn branch_off(simulated: Simulation, time: Instant) -> Simulation? {
  if time == 0 or simulated.clock.now > time or not simulated.may_pass(time) { return none }
  simulated
}

// A sample that's hidden can still be an overload.
fn Window.hide(edit self, job: Job, samples: [Sample]) {
  proved require @is_hiding(job)
  claim @is_hiding(job) and identical(@hidden, old @hidden + samples)

  stresses.add(edit @stresses, job.circuit, samples)
  @hidden = proof_only(@hidden + samples)
}

fn Window.show(edit self, job: Job, samples: [Sample]) {
  proved require @is_showing(job) and every sample in samples { sample.time >= job.shown_from }
  claim @is_showing(job)
  claim identical(@shown, old @shown + samples) and identical(@hidden, old @hidden)

  stresses.add(edit @stresses, job.circuit, samples)
  for sample in samples { add_to_peaks(edit @peaks, job, sample) }
  @shown = proof_only(@shown + samples)
}

fn report_values<E>(job: Job, time: Instant, point: Point, visit: fn(Instant, [F64]) fails E) {
  proved require time >= job.shown_from

  visit(time, job.watched.map(signal => signal.probe.read(point)))
}

fn add_to_peaks(edit seen: List<Peaks>, job: Job, sample: Sample) {
  claim if sample.time >= job.shown_from
      and every found in old seen { found.is_since(job.shown_from) } {
    every found in seen { found.is_since(job.shown_from) }
  }

  for at, signal in job.watched {
    reading = Reading { value: signal.probe.read(sample.point), time: sample.time }
    if at < seen.size { seen[at].add(reading) } else { seen.push(Peaks(reading)) }
  }
}
