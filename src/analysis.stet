// Runs a job from start to end.
import ./parts_list { Job }
import ./simulation { Simulation }
import ./units { Instant }
import ./wiring { Solvable }

// Calls `visit` with the time and the watched values after each step.
pub fn run<E>(job: Job, solvable: Solvable, visit: fn(Instant, [F64]) fails E) {
  var simulated = Simulation(solvable, job.duration)
  while simulated.clock.now < job.duration {
    simulated.step(job.duration)
    visit(simulated.clock.now, job.watched.map(signal => signal.probe.read(simulated.point)))
  }
}
