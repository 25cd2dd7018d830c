// Reads the values that each kind of part takes.
import ./circuit { Device, Sine, Source }
import ./diode { Diode }
import ./fields { Fields, Mistake }
import ./units { Unit }

pub type Kind = resistor | capacitor | inductor | source | diode

pub fn read(kind: Kind, edit given: Fields) -> Device {
  match kind {
    :resistor => :resistor(main_value(edit given, :ohm))
    :capacitor =>
      :capacitor(main_value(edit given, :farad), given.number("initial", :volt) else 0.0)
    :inductor =>
      :inductor(main_value(edit given, :henry), given.number("initial", :ampere) else 0.0)
    :source => :source(read_source(edit given))
    :diode => :diode(read_diode(edit given))
  }
}

fn main_value(edit given: Fields, unit: Unit) -> F64 {
  text = given.value() else fail Mistake { message: "expected a name, two nodes and a value" }
  fields.positive(text, unit)
}

fn read_source(edit given: Fields) -> Source {
  level = given.value()
  dc = if level is some(text) { fields.number(text, :volt) } else { 0.0 }
  phase = given.number("phase", :degree)
  match (given.number("sine", :volt), given.text("frequency")) {
    (some(amplitude), some(frequency)) => {
      period = fields.period_of_frequency(frequency)
      Source { dc, sine: Sine { amplitude, period, phase_degrees: phase else 0.0 } }
    }
    (none, none) if level is not none and phase is none => Source { dc }
    else => fail Mistake { message: "a source needs a voltage, or both sine= and frequency=" }
  }
}

// The defaults suit a small silicon rectifier.
fn read_diode(edit given: Fields) -> Diode {
  Diode(
    drop_volts: given.positive("drop", :volt) else 0.7,
    saturation_amps: given.positive("saturation", :ampere) else 1e-9,
    ohms: given.positive("resistance", :ohm) else 0.01,
  )
}
