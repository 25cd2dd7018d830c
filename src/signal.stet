// A voltage or a current to measure.
import ./circuit { Circuit }
import ./nodal { Point }
import ./units { Unit }

pub data Signal { label: Text, probe: Probe }

pub type Probe = voltage(from: Size, to: Size) | current(part: Size)

pub fn Probe.unit(self) -> Unit {
  match self {
    :voltage(_, _) => :volt
    :current(_) => :ampere
  }
}

pub fn Probe.read(self, point: Point) -> F64 {
  match self {
    :voltage(from, to) => point.volts[from] - point.volts[to]
    :current(part) => point.amps[part]
  }
}

// Each capacitor's voltage and each inductor's current, which are all that a circuit remembers.
pub fn stored_values(wired: Circuit) -> List<Signal> {
  var signals = List<Signal>()
  for at, part in wired.parts {
    match part.device {
      :capacitor(_, _) => signals.push(Signal {
        label: "the voltage on {part.name}",
        probe: :voltage(part.from, part.to),
      })
      :inductor(_, _) =>
        signals.push(Signal { label: "the current in {part.name}", probe: :current(at) })
      else => {}
    }
  }

  signals
}
