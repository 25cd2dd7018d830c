// What the tests of several modules share.
import random
import ./analysis { Findings }
import ./parts_list { Job }
import ./simulation { Simulation }
import ./units { Instant }
import ./wiring

// Reads a parts list whose lines are separated by semicolons.
pub fn job_of(lines: Str) -> Job {
  parts_list.parse(lines.replace("; ", "\n")) catch e { panic("{e.messages.join("\n")}") }
}

pub fn simulation_of(lines: Str) -> Simulation {
  job = job_of(lines)
  Simulation(wiring.check(job.circuit), job.duration)
}

// The watched values after a step.
pub data Visit { time: Instant, values: List<F64> }

pub fn visits_of(lines: Str) -> (List<Visit>, Findings) {
  job = job_of(lines)
  var visits = List<Visit>()
  findings = analysis.run(job, wiring.check(job.circuit), (time, values) => visits.push(Visit {
    time,
    values,
  }))

  (visits, findings)
}

pub fn findings_of(lines: Str) -> Findings { visits_of(lines).1 }

// `share` is how far off a value may be. By default it's five times what one step is allowed.
pub fn is_close(found: F64, expected: F64, share: F64 = 5e-4) -> Bool {
  found.is_near(expected, share * expected.abs())
}

pub fn spread(values: [F64]) -> F64 { (values.max() else 0.0) - (values.min() else 0.0) }

// `lines` has a rating whose value is LIMIT. It has to hold at the true peak, and not just below.
pub fn expect_peak(lines: Str, peak: F64) {
  expect not findings_of(lines.replace("LIMIT", "{peak}")).has_overload()
  expect findings_of(lines.replace("LIMIT", "{peak * (1.0 - 1.1e-6)}")).has_overload()
}

// Returns a number between two others, with each decade as likely as any other.
pub fn between(edit rng: random.Rng, low: F64, high: F64) -> F64 { partway(low, high, rng.float()) }

fn partway(low: F64, high: F64, share: F64) -> F64 { low * (high / low).pow(share) }

pub fn random_device(edit rng: random.Rng, ends: Str) -> Text {
  size = rng.float()
  match rng.below(5) {
    0 => "resistor {ends} {partway(1e-3, 1e7, size)}"
    1 => "capacitor {ends} {partway(1e-8, 1.0, size)}"
    2 => "inductor {ends} {partway(1e-5, 10.0, size)}"
    3 => "diode {ends} drop={0.2 + 3.0 * size}"
    else => "switch {ends} period=500u duty={5.0 + 90.0 * size}% delay={rng.below(2) * 100}u"
  }
}

// A tree of parts joins every node to the source, and then others close loops.
pub fn random_circuit(edit rng: random.Rng) -> Text {
  nodes = 3 + rng.below(4)
  var lines: List<Text> = ["source V 1 0 sine={1 + rng.below(300)} frequency=1k", "run 1m"]
  for at in 2..nodes + 1 + rng.below(5) {
    (from, to) = (if at < nodes { at } else { rng.below(nodes) }, rng.below(min(at, nodes)))
    ends = if rng.below(2) == 0 { "P{at} {from} {to}" } else { "P{at} {to} {from}" }
    lines.push(random_device(edit rng, ends))
  }

  lines.join("; ")
}

// A mains sine, a resistor and a string of diodes, with one more reversed across the last.
pub fn random_string(edit rng: random.Rng) -> Text {
  count = 2 + rng.below(4)
  led = "drop={between(edit rng, 0.7, 3.5)} saturation={between(edit rng, 1e-24, 1e-12)}"
  var lines: List<Text> = [
    "source V a 0 sine={between(edit rng, 12.0, 400.0)} frequency=60; run 70m",
    "resistor R a {count} {between(edit rng, 100.0, 1e5)}; diode Back 0 1 {led}",
  ]

  for at in 0..count { lines.push("diode D{at} {at + 1} {at} {led}") }
  lines.join("; ")
}
