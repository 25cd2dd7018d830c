// A junction that follows Shockley's equation, in series with a resistance.

// What isn't conducting still leaks this much, so that the nodes behind it keep a voltage.
pub const leak_ohms = 1e9

// The junction's current grows e times for each `volts_per_e` across it.
pub data Diode { saturation_amps: F64, volts_per_e: F64, ohms: F64 }

// Fits the junction to the voltage that it drops at 1 A, which is what a datasheet gives.
pub fn Diode.new(drop_volts: F64, saturation_amps: F64, ohms: F64) -> Diode {
  Diode { saturation_amps, volts_per_e: drop_volts / (1.0 / saturation_amps).log1p(), ohms }
}

// Returns the current at a junction voltage, and the current's slope there.
pub fn Diode.conduct(self, volts: F64) -> (F64, F64) {
  forward = @saturation_amps * (volts / @volts_per_e).exp()
  (forward - @saturation_amps + volts / leak_ohms, forward / @volts_per_e + 1.0 / leak_ohms)
}

// Returns the junction voltage for Newton's next round. The tangent at `last` can propose a rise
// that the exponential would turn into an absurd current, so a rise only goes as far as gives the
// current that the tangent expected.
pub fn Diode.next_guess(self, last: F64, proposed: F64) -> F64 {
  base = max(last, 0.0)
  if proposed <= base { return proposed }
  base + @volts_per_e * ((proposed - base) / @volts_per_e).log1p()
}

// A solved current may miss the junction's law by this share of itself, plus this floor.
const law_share = 1e-5
const law_floor_amps = 1e-11

// Returns true if the junction really passes `amps` at `volts`, and would do so exactly within
// `slack` of that voltage. Where it only leaks, a few picoamperes are several millivolts.
pub fn Diode.obeys(self, volts: F64, amps: F64, slack: F64) -> Bool {
  (real_amps, siemens) = @conduct(volts)
  real_amps.is_near(amps, min(law_share * amps.abs() + law_floor_amps, siemens * slack))
}
