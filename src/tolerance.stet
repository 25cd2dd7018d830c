// The error that's allowed in a value: a share of its size, plus a floor for values near zero.

// A voltage and a current that play the same part, as the circuit's largest of each do.
pub data Sizes { volts: F64, amps: F64 }

pub const usual_share = 1e-4

pub data Tolerance {
  share: F64 = usual_share,
  floor: Sizes,
  // A rated value gets this lower floor, which comes nearer to the noise.
  rated_floor: Sizes,
}

// No floor is lower than this, even in a circuit that's at rest.
const lowest_floor = Sizes { volts: 1e-8, amps: 1e-11 }

// The share of the circuit's largest value that goes into each floor.
const floor_share = 1e-6
const rated_floor_share = 1e-8

// The floors follow the circuit's largest values, and stay above the noise of rounding. That noise
// grows as steps get shorter, so chasing it would shorten them for ever.
pub fn Tolerance.new(largest: Sizes, noise: Sizes) -> Tolerance {
  Tolerance {
    floor: floor_for(floor_share, largest, noise),
    rated_floor: floor_for(rated_floor_share, largest, noise),
  }
}

fn floor_for(share: F64, largest: Sizes, noise: Sizes) -> Sizes {
  Sizes {
    volts: lowest_floor.volts + share * largest.volts + noise.volts,
    amps: lowest_floor.amps + share * largest.amps + noise.amps,
  }
}

// The floors stay. What's below them may be only noise, and what's above may be a small crest.
pub fn Tolerance.with_share(self, share: F64) -> Tolerance { Tolerance { ..self, share } }

// These return 1 for an error that's just tolerable.
pub fn Tolerance.volts_ratio(self, error: F64, value: F64) -> F64 {
  error.abs() / (@share * value.abs() + @floor.volts)
}

pub fn Tolerance.amps_ratio(self, error: F64, value: F64) -> F64 {
  error.abs() / (@share * value.abs() + @floor.amps)
}
