// Runs a job from start to end, and measures every step of it.
import ./parts_list { Job }
import ./peaks { Peaks, Reading }
import ./simulation { Simulation }
import ./units { Instant }
import ./wiring { Solvable }

pub data Findings {
  // One for each watched signal.
  peaks: List<Peaks>,
  // How many times each part changed, which is 0 unless it's a switch.
  changes: List<Int>,
}

// Calls `visit` with the time and the watched values after each step.
pub fn run(job: Job, solvable: Solvable, visit: fn(Instant, [F64])) -> Findings {
  var simulated = Simulation(solvable, job.duration), seen = List<Peaks>()
  while simulated.clock.now < job.duration {
    simulated.step(job.duration)
    time = simulated.clock.now
    values = job.watched.map(signal => signal.probe.read(simulated.point))
    for at, value in values {
      reading = Reading { value, time }
      if at < seen.size { seen[at].add(reading) } else { seen.push(Peaks(reading)) }
    }

    visit(time, values)
  }

  changes = List.filled_by(job.circuit.parts.size, at => simulated.clock.changes(at))
  Findings { peaks: seen, changes }
}
