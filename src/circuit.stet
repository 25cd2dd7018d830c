// What a parts list describes. All values are in volts, amperes, ohms, farads and henries.
import math { tau }
import ./diode { Diode }
import ./ratings { CycleRating, Figure, Rating }
import ./schedule { Schedule }
import ./units { Interval }

// A node is its position in Circuit.nodes.
pub const ground = 0

pub data Circuit { nodes: List<Text>, parts: List<Part> }
  where nodes.size > 0 and every part in parts { part.from < nodes.size and part.to < nodes.size }

// A part's voltage is that of `from` less that of `to`. Its current is positive when it flows
// through the part from `from` to `to`.
pub data Part {
  name: Text,
  from: Size,
  to: Size,
  device: Device,
  ratings: List<Rating> = [],
  cycle_ratings: List<CycleRating> = [],
}

pub type Device =
  | resistor(ohms: F64)
  | capacitor(farads: F64, initial_volts: F64)
  | inductor(henries: F64, initial_amps: F64)
  | source(Source)
  | diode(Diode)  // `from` is the anode.
  | switch(Switch)

pub fn Device.initial_value(self) -> F64? {
  match self {
    :capacitor(_, value) | :inductor(_, value) => value
    else => none
  }
}

// In a steady state, what these parts store comes back, so those figures would show only error.
pub fn Device.has(self, figure: Figure) -> Bool {
  match self {
    :capacitor(_, _) => figure is :rms_current
    :inductor(_, _) => figure is not :mean_power
    :resistor(_) | :source(_) | :diode(_) | :switch(_) => true
  }
}

// Returns the period with which this part drives the circuit, if it has one.
pub fn Device.period(self) -> Interval? {
  match self {
    :source(source) => source.sine?.period
    :switch(Switch { schedule: :repeating(pulse), .. }) => pulse.period
    else => none
  }
}

// Only a switch has any changes.
pub fn Device.schedule(self) -> Schedule {
  if self is :switch(switch) { switch.schedule } else { :listed([]) }
}

pub data Switch { schedule: Schedule, is_normally_closed: Bool, closed_ohms: F64 }

// A switch starts in its normal state, and each change takes it to the other one.
spec fn Switch.is_closed_after(self, changes: Int) -> Bool {
  if changes <= 0 { @is_normally_closed } else { not @is_closed_after(changes - 1) }
}

proof fn even_changes_cancel(switch: Switch, changes: Int) {
  require changes >= 0
  claim switch.is_closed_after(changes) == (switch.is_normally_closed == (changes % 2 == 0))

  if changes > 0 { even_changes_cancel(switch, changes - 1) }
}

pub fn Switch.ohms_after(self, changes: Int) -> F64 {
  require changes >= 0
  claim identical(result, if @is_closed_after(changes) { @closed_ohms } else { 1e9 })

  proof even_changes_cancel(self, changes)
  is_closed = @is_normally_closed == (changes % 2 == 0)
  if is_closed { @closed_ohms } else { diode.leak_ohms }
}

pub data Source { dc: F64, sine: Sine? = none }
pub data Sine { amplitude: F64, period: Interval, phase_degrees: F64 }

// Returns the angle `later` picoseconds after `time`. Whole periods are taken out before the time
// becomes a float, so that a late cycle is as exact as the first.
fn Sine.radians(self, time: Int, later: F64) -> F64 {
  turns = (F64(time % @period) + later) / F64(@period) + @phase_degrees / 360.0
  tau * turns.floor_mod(1.0)
}

pub fn Source.volts(self, time: Int, later: F64 = 0.0) -> F64 {
  sine = @sine else return @dc
  @dc + sine.amplitude * sine.radians(time, later).sin()
}

// In volts per second.
pub fn Source.slope(self, time: Int, later: F64) -> F64 {
  sine = @sine else return 0.0
  sine.amplitude * tau / units.seconds(sine.period) * sine.radians(time, later).cos()
}

// The largest voltage that the source reaches, of either sign.
pub fn Source.crest(self) -> F64 { @dc.abs() + (@sine?.amplitude else 0.0).abs() }
