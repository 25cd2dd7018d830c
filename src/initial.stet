// Refuses starting values that contradict each other. They'd have to jump at time 0, which takes
// an infinite current or voltage, so any surge that was printed would only reflect the step size.
import graph { UnionFind }
import ./circuit { Circuit, Part, ground }
import ./routes
import ./units
import ./wiring { Unsolvable, links_of, names }

pub fn check(wired: Circuit) {
  messages = voltage_conflicts(wired) + current_conflicts(wired)
  if not messages.is_empty() { fail Unsolvable { messages } }
}

// Only rounding is forgiven, since even a nanovolt's jump would show as a surge.
const rounding = 1e-14

// Around a loop of sources and capacitors, the voltages have to add up to zero.
fn voltage_conflicts(wired: Circuit) -> List<Text> {
  // With the sources first, each loop is closed by a capacitor.
  parts = wired.parts.filter(part => part.device is :source(_))
    + wired.parts.filter(part => part.device is :capacitor(_, _))

  var messages = List<Text>(), groups = UnionFind(), tree = List<Part>()
  for part in parts {
    if groups.union(part.from, part.to) {
      tree.push(part)
      continue
    }

    route = routes.from(part.from, links_of(tree), wired.nodes.size)[part.to]
      else panic("joined nodes have a route")
    others = route.map(at => tree[at])
    held = volts_along(others, part.from)
    if not held.is_near(starting_volts(part), rounding * others.sum(other => swing(other))) {
      messages.push(explain_voltage(part, others, held))
    }
  }

  messages
}

fn starting_volts(part: Part) -> F64 {
  if part.device is :source(source) {
    source.volts(0)
  } else {
    part.device.initial_value() else 0.0
  }
}

fn swing(part: Part) -> F64 {
  if part.device is :source(source) { source.crest() } else { starting_volts(part).abs() }
}

fn volts_along(route: [Part], start: Size) -> F64 {
  var node = start, total = 0.0
  for part in route {
    is_forward = part.from == node
    total += if is_forward { starting_volts(part) } else { -starting_volts(part) }
    node = if is_forward { part.to } else { part.from }
  }

  total
}

fn explain_voltage(capacitor: Part, others: [Part], held: F64) -> Text {
  holder = if others.is_empty() { "joining its ends" } else { names(others) }
  "{capacitor.name} starts at {units.show(starting_volts(capacitor), :volt)}, but is held at "
    + "{units.show(held, :volt)} by {holder}. With no resistance in that loop the surge is "
    + "infinite, so put a resistor in series, or write initial={held}"
}

// Where only inductors lead out of a group of nodes, their currents have to add up to zero.
fn current_conflicts(wired: Circuit) -> List<Text> {
  var groups = UnionFind()
  for part in wired.parts {
    if part.device is not :inductor(_, _) { _ = groups.union(part.from, part.to) }
  }

  group_of = List.filled_by(wired.nodes.size, node => groups.find(node))
  var messages = List<Text>()
  for node, group in group_of {
    // Ground's group balances if all the others do.
    if group != node or group == group_of[ground] { continue }
    crossing =
      wired.parts.filter(part => (group_of[part.from] == group) != (group_of[part.to] == group))
    outflows = crossing.map(part => {
      amps = part.device.initial_value() else panic("only inductors join groups")
      if group_of[part.from] == group { amps } else { -amps }
    })

    if outflows.sum().abs() > rounding * outflows.sum(amps => amps.abs()) {
      messages.push(
        "the initial currents of {names(crossing)} don't add up to zero at node "
          + "{wired.nodes[node]}. The rest has nowhere to go, so match them or give it a path"
      )
    }
  }

  messages
}
