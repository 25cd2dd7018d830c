// Reads the values that each kind of part takes.
import ./circuit { Device, Sine, Source, Switch }
import ./diode { Diode }
import ./fields { Fields, Mistake }
import ./ratings { CycleRating, Figure, Quantity, Rating }
import ./schedule { Pulse, Schedule }
import ./units { Interval, Unit }

pub type Kind = resistor | capacitor | inductor | source | diode | switch

pub fn read(kind: Kind, edit given: Fields) -> Device {
  match kind {
    :resistor => :resistor(main_value(edit given, :ohm))
    :capacitor =>
      :capacitor(main_value(edit given, :farad), given.number("initial", :volt) else 0.0)
    :inductor =>
      :inductor(main_value(edit given, :henry), given.number("initial", :ampere) else 0.0)
    :source => :source(read_source(edit given))
    :diode => :diode(read_diode(edit given))
    :switch => :switch(read_switch(edit given))
  }
}

pub fn read_ratings(edit given: Fields) -> List<Rating> {
  Quantity.all.filter_map(quantity => {
    Rating { quantity, limit: try given.positive("max_{quantity.name}", quantity.unit) }
  })
}

pub fn read_cycle_ratings(name: Str, device: Device, edit given: Fields) -> List<CycleRating> {
  Figure.all.filter_map(figure => {
    key = "max_{figure.name}"
    if device.has(figure) {
      return CycleRating { figure, limit: try given.positive(key, figure.unit) }
    }

    if given.has(key) {
      fail Mistake { message: "{name} can't have {key}=, since its {figure.title} isn't reported" }
    }

    none
  })
}

fn main_value(edit given: Fields, unit: Unit) -> F64 {
  text = given.value() else fail Mistake { message: "expected a name, two nodes and a value" }
  fields.positive(text, unit)
}

fn read_source(edit given: Fields) -> Source {
  level = given.value()
  dc = if level is some(text) { fields.number(text, :volt) } else { 0.0 }
  phase = given.number("phase", :degree)
  match (given.number("sine", :volt), given.text("frequency")) {
    (some(amplitude), some(frequency)) => {
      period = fields.period_of_frequency(frequency)
      if period < 100 {
        fail Mistake { message: "a sine above 10GHz can't be followed in steps of 1ps" }
      }

      // Whole turns are taken out, or they'd round away the time that's added to them.
      phase_degrees = (phase else 0.0).floor_mod(360.0)
      Source { dc, sine: Sine { amplitude, period, phase_degrees } }
    }
    (none, none) if level is not none and phase is none => Source { dc }
    else => fail Mistake { message: "a source needs a voltage, or both sine= and frequency=" }
  }
}

// The defaults suit a small silicon rectifier.
fn read_diode(edit given: Fields) -> Diode {
  Diode(
    drop_volts: given.positive("drop", :volt) else 0.7,
    saturation_amps: given.positive("saturation", :ampere) else 1e-9,
    ohms: given.positive("resistance", :ohm) else 0.01,
  )
}

fn read_switch(edit given: Fields) -> Switch {
  is_normally_closed = match given.text("normally") else "open" {
    "open" => false
    "closed" => true
    else => fail Mistake { message: "normally= is either open or closed" }
  }

  planned: Schedule = match (given.text("at"), given.text("period"), given.text("frequency")) {
    (some(times), none, none) => read_times(times)
    (none, some(period), none) => read_pulse(edit given, fields.interval(period))
    (none, none, some(frequency)) => read_pulse(edit given, fields.period_of_frequency(frequency))
    else => fail Mistake { message: "a switch needs just one of at=, period= and frequency=" }
  }

  closed_ohms = given.positive("resistance", :ohm) else 0.01
  Switch { schedule: planned, is_normally_closed, closed_ohms }
}

// Two changes in one picosecond would come to none, so they're refused.
fn read_times(text: Str) -> Schedule {
  times = text.split(',').map(time => fields.instant(time))
  if any at in 1..times.size { times[at - 1] >= times[at] } {
    fail Mistake { message: "each time in at= has to be later than the one before" }
  }

  :listed(times)
}

fn read_pulse(edit given: Fields, period: Interval) -> Schedule {
  width = match (given.text("duty"), given.text("width")) {
    (some(duty), none) => fields.part_of(period, duty)
    (none, some(time)) => fields.interval(time)
    else => fail Mistake { message: "a repeating switch needs either duty= or width=" }
  }

  delay = fields.instant(given.text("delay") else "0")
  if width is some(length) and length < period {
    return :repeating(Pulse { delay, period, width: length })
  }

  fail Mistake { message: "each period has to leave the switch open and closed for at least 1ps" }
}
