import ./helpers { job_of }

// Returns the first sentence of each message.
fn faults(parts: Str) -> List<Text> {
  job = job_of("{parts}; run 1")
  _ = check(job.circuit) catch e { return e.messages.map(message => "{message.cut('.').0}") }
  []
}

test "each floating group is named with its parts" {
  expect faults("resistor R1 a 0 1; resistor R2 b c 1; capacitor C1 x x 1; inductor L1 d c 1")
    == ["no path to ground from nodes b, c, d, on R2, L1", "no path to ground from node x, on C1"]
  expect faults("source V1 a b 5; resistor R1 a b 1")
    == ["no path to ground from nodes a, b, on V1, R1"]
}

test "a loop of sources is named without the sources that only touch it" {
  expect faults(
    "source V1 a 0 1; resistor R1 a 0 1; source V2 c a 1; source V3 b a 1; source V4 0 b 1"
  ) == ["a loop is made only of voltage sources: V1, V3, V4"]
  expect faults("source V1 a 0 5; source V2 a 0 5")
    == ["a loop is made only of voltage sources: V1, V2"]
  expect faults("source V1 0 gnd 5") == ["a loop is made only of voltage sources: V1"]
}

test "both kinds of fault are reported together" {
  expect faults("source V1 a b 5; source V2 b a 5").size == 2
}

test "other loops and paths are fine" {
  expect faults("source V1 a 0 5; source V2 b 0 4; resistor R1 a b 1").is_empty()
  expect faults("source V1 a 0 5; inductor L1 a 0 1").is_empty()
  expect faults("capacitor C1 a b 1; capacitor C2 b 0 1").is_empty()
}

type Node = Int where 0 <= it <= 6
data Wire { is_source: Bool, from: Node, to: Node }
type Wires = List<Wire> where 1 <= it.size <= 9

// Labels each node with the lowest that it's joined to.
fn labels_of(wires: [Wire]) -> List<Int> {
  var labels: List<Int> = List.filled_by(7, node => node)
  for wire in wires {
    (one, other) = (labels[wire.from], labels[wire.to])
    labels = labels.map(label => if label == max(one, other) { min(one, other) } else { label })
  }

  labels
}

fn joins_ends(wires: [Wire], of: Wire) -> Bool {
  labels = labels_of(wires)
  labels[of.from] == labels[of.to]
}

fn expected_islands(wires: [Wire]) -> List<Text> {
  labels = labels_of(wires)
  floating = Set.of(wires.flat_map(wire => [wire.from, wire.to])).filter(node => labels[node] != 0)
  Set.of(floating.map(node => labels[node])).map(label => {
    nodes = floating.filter(node => labels[node] == label).map(node => "{node}")
    parts = List.filled_by(wires.size, at => at).filter(at => labels[wires[at].to] == label)
    "no path to ground from node{if nodes.size > 1 { "s" } else { "" }} {nodes.join(", ")}, "
      + "on {numbered(parts)}"
  })
}

// A source is in the loop that another closes if that one's ends come apart without it.
fn expected_loops(wires: [Wire]) -> List<Text> {
  var messages = List<Text>(), earlier = List<Int>()
  for at, wire in wires {
    if not wire.is_source { continue }
    if not joins_ends(earlier.map(other => wires[other]), wire) {
      earlier.push(at)
      continue
    }

    members = earlier.filter(left_out => {
      not joins_ends(earlier.filter(other => other != left_out).map(other => wires[other]), wire)
    })

    messages.push("a loop is made only of voltage sources: {numbered(members + [at])}")
  }

  messages
}

fn numbered(parts: [Int]) -> Text { parts.map(at => "P{at}").join(", ") }

test "any wiring gets just the messages, and the names, that a plain model gives" (wires: Wires) {
  lines = List.filled_by(wires.size, at => {
    ends = "P{at} {wires[at].from} {wires[at].to}"
    others: List<Text> = [
      "resistor {ends} 1",
      "capacitor {ends} 1",
      "inductor {ends} 1",
      "diode {ends}",
      "switch {ends} at=1",
    ]
    if wires[at].is_source { "source {ends} 1" } else { others[at % 5] }
  })

  expect faults(lines.join("; ")) == expected_islands(wires) + expected_loops(wires)
}
