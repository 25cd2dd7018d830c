// What one value does within a step: the parabola through its start, its inner point and its end.

// The share of a step at which the inner point is solved.
pub const inner_share = 2.0 - 2.0.sqrt()

pub data Curve { start: F64, inner: F64, end: F64 }

// How far the inner point is from the straight line between the ends.
pub fn Curve.bend(self) -> F64 { @inner - @start - inner_share * (@end - @start) }

// All three weights are positive, so a value that's never negative can't have a negative mean.
const inner_weight = 1.0 / (6.0 * inner_share * (1.0 - inner_share))
const end_weight = 0.5 - inner_share * inner_weight
const start_weight = 1.0 - inner_weight - end_weight

pub fn Curve.mean(self) -> F64 {
  start_weight * @start + inner_weight * @inner + end_weight * @end
}

// The curve is above the straight line between its ends by this, times `share * (1 - share)`.
fn Curve.bulge(self) -> F64 { @bend() / (inner_share * (1.0 - inner_share)) }

pub fn Curve.value_at(self, share: F64) -> F64 {
  @start + share * (@end - @start + @bulge() * (1.0 - share))
}

pub data Turn { share: F64, value: F64 }

// Returns where the value turns back, if it does so inside the step.
pub fn Curve.turn(self) -> Turn? {
  share = 0.5 + (@end - @start) / (2.0 * @bulge())
  if not (0.0 < share < 1.0) { return none }
  Turn { share, value: @value_at(share) }
}

// Returns the shares inside the step at which the value passes `level`, in any order.
pub fn Curve.crossings(self, level: F64) -> List<F64> {
  (gap, slope) = (level - @start, @end - @start + @bulge())

  // This form of the roots stays exact for a straight line. One that doesn't exist isn't finite.
  lever = (slope + (slope * slope - 4.0 * @bulge() * gap).sqrt().copysign(slope)) / 2.0
  [gap / lever, lever / @bulge()].filter(share => 0.0 < share < 1.0)
}
