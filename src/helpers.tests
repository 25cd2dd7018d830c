// What the tests of several modules share.
import random
import ./analysis { Findings }
import ./parts_list { Job }
import ./simulation { Simulation }
import ./units { Instant }
import ./wiring

// Reads a parts list whose lines are separated by semicolons.
pub fn job_of(lines: Str) -> Job {
  parts_list.parse(lines.replace("; ", "\n")) catch e { panic("{e.messages.join("\n")}") }
}

pub fn simulation_of(lines: Str) -> Simulation {
  job = job_of(lines)
  Simulation(wiring.check(job.circuit), job.duration)
}

// The watched values after a step.
pub data Visit { time: Instant, values: List<F64> }

pub fn visits_of(lines: Str) -> (List<Visit>, Findings) {
  job = job_of(lines)
  var visits = List<Visit>()
  findings = analysis.run(job, wiring.check(job.circuit), (time, values) => visits.push(Visit {
    time,
    values,
  }))

  (visits, findings)
}

pub fn findings_of(lines: Str) -> Findings { visits_of(lines).1 }

// `share` is how far off a value may be. By default it's five times what one step is allowed.
pub fn is_close(found: F64, expected: F64, share: F64 = 5e-4) -> Bool {
  found.is_near(expected, share * expected.abs())
}

pub fn random_device(edit rng: random.Rng, ends: Str) -> Text {
  size = rng.float()
  match rng.below(5) {
    0 => "resistor {ends} {10.0.pow(10.0 * size - 3.0)}"
    1 => "capacitor {ends} {10.0.pow(8.0 * size - 8.0)}"
    2 => "inductor {ends} {10.0.pow(6.0 * size - 5.0)}"
    3 => "diode {ends} drop={0.2 + 3.0 * size}"
    else => "switch {ends} period=500u duty={5.0 + 90.0 * size}% delay={rng.below(2) * 100}u"
  }
}

// A tree of parts joins every node to the source, and then others close loops.
pub fn random_circuit(edit rng: random.Rng) -> Text {
  nodes = 3 + rng.below(4)
  var lines: List<Text> = ["source V 1 0 sine={1 + rng.below(300)} frequency=1k", "run 1m"]
  for at in 2..nodes + 1 + rng.below(5) {
    (from, to) = (if at < nodes { at } else { rng.below(nodes) }, rng.below(min(at, nodes)))
    ends = if rng.below(2) == 0 { "P{at} {from} {to}" } else { "P{at} {to} {from}" }
    lines.push(random_device(edit rng, ends))
  }

  lines.join("; ")
}
