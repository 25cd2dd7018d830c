// A voltage or a current that the user chose to watch.
import ./nodal { Point }
import ./units { Unit }

pub data Signal { label: Text, probe: Probe }

pub type Probe = voltage(from: Size, to: Size) | current(part: Size)

pub fn Probe.unit(self) -> Unit {
  match self {
    :voltage(_, _) => :volt
    :current(_) => :ampere
  }
}

pub fn Probe.read(self, point: Point) -> F64 {
  match self {
    :voltage(from, to) => point.volts[from] - point.volts[to]
    :current(part) => point.amps[part]
  }
}
