// Refuses starting values that contradict each other. They'd have to jump at time 0, which takes
// an infinite current or voltage, so any surge that was printed would only reflect the step size.
import ./circuit { Circuit, Part }
import ./ties { Cut, Loop, Ties }
import ./units
import ./wiring { Unsolvable, names }

pub fn check(wired: Circuit) {
  tied = Ties(wired)
  messages = tied.loops.filter_map(around => voltage_conflict(wired, around))
    + tied.cuts.filter_map(cut => current_conflict(wired, cut))
  if not messages.is_empty() { fail Unsolvable { messages } }
}

// Only rounding is forgiven, since even a nanovolt's jump would show as a surge.
const rounding = 1e-14

fn voltage_conflict(wired: Circuit, around: Loop) -> Text? {
  capacitor = wired.parts[around.capacitor]
  others = around.others.map(term => wired.parts[term.part])
  held = around.others.sum(term => term.sign * starting_value(wired.parts[term.part]))
  if held.is_near(starting_value(capacitor), rounding * others.sum(other => swing(other))) {
    return none
  }

  holder = if others.is_empty() { "joining its ends" } else { names(others) }
  "{capacitor.name} starts at {units.show(starting_value(capacitor), :volt)}, but is held at "
    + "{units.show(held, :volt)} by {holder}. With no resistance in that loop the surge is "
    + "infinite, so put a resistor in series, or write initial={held}"
}

fn current_conflict(wired: Circuit, cut: Cut) -> Text? {
  outflows = cut.inductors.map(term => term.sign * starting_value(wired.parts[term.part]))
  if outflows.sum().abs() <= rounding * outflows.sum(amps => amps.abs()) { return none }

  crossing = cut.inductors.map(term => wired.parts[term.part])
  "the initial currents of {names(crossing)} don't add up to zero at node "
    + "{wired.nodes[cut.node]}. The rest has nowhere to go, so match them or give it a path"
}

fn starting_value(part: Part) -> F64 {
  if part.device is :source(source) { return source.volts(0) }
  part.device.initial_value() else panic("only sources, capacitors and inductors are tied")
}

fn swing(part: Part) -> F64 {
  if part.device is :source(source) { source.crest() } else { starting_value(part).abs() }
}
