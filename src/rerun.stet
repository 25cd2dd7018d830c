// Runs a job's last cycles a second time, more strictly, to measure its means. Asking for those
// then changes no other value.
import ./heat { Means }
import ./parts_list { Job }
import ./rhythm { Rhythm }
import ./ripple { Ripple }
import ./simulation { Simulation }
import ./units { Instant }

// How many cycles before the measured one the second run begins. A resonance remembers the errors
// of ordinary steps for about as many cycles as its Q.
const lead_in_cycles = 100

// `saved` is a copy of the first run, from when it got to `start`. A job that needs no means, or
// has no cycle, has neither.
pub type Rerun { start: Int?, saved: Simulation? = none }

pub spec fn Rerun.is_of(self, job: Job) -> Bool {
  if @saved is some(saved) { identical(saved.circuit, job.circuit) } else { true }
}

pub fn Rerun.new(job: Job, cycle: Rhythm?) -> Rerun {
  if not job.needs_means() { return Rerun { start: none } }
  Rerun { start: cycle?.start_of_last(lead_in_cycles + 1, job.duration) }
}

pub fn Rerun.save_if_due(edit self, simulated: Simulation) {
  if simulated.clock.now == @start { @saved = copy simulated }
}

// Returns each part's means over the ripple's cycle, if there is one and the job needs them.
pub fn Rerun.measure(edit self, job: Job, verdict: Ripple) -> List<Means>? {
  :settled(settled) = verdict else return none
  if not job.needs_means() { return none }

  edit again = @saved else panic("a step starts on the edge of every cycle")
  start = settled.rhythm.start_of_last(1, job.duration)
  heat.measure(edit again, start, start + settled.rhythm.length)
}

pub fn Rerun.first_blur(self) -> Instant? { @saved?.first_blur }
