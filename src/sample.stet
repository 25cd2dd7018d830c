// The solutions that a simulation passes through, which are all that's ever measured.
import ./circuit { Part }
import ./curve { Curve }
import ./nodal { Point }
import ./ratings { Quantity }
import ./units { Instant }

// A solution, `span` picoseconds after the one before it.
pub data Sample { point: Point, time: Instant, span: F64, approach: Approach }
  where not (span < 0.0)

// How a sample was reached.
pub type Approach =
  | instant         // No time passed.
  | level           // Its values stand for its whole span.
  | curved(Course)  // Each value followed a curve.

// The solutions at the start of a step or a piece, and at its inner point.
pub data Course { start: Point, inner: Point }

pub fn Sample.at_instant(take point: Point, time: Instant) -> Sample {
  Sample { point, time, span: 0.0, approach: :instant }
}

// Returns what a quantity of `part`, whose position is `at`, did over the sample's span.
pub fn Sample.curve(self, part: Part, at: Size, quantity: Quantity) -> Curve {
  if @approach is :curved(course) { return course.curve(@point, part, at, quantity) }
  level = quantity.value(@point.across(part), @point.amps[at])
  Curve { start: level, inner: level, end: level }
}

pub fn Course.curve(self, end: Point, part: Part, at: Size, quantity: Quantity) -> Curve {
  Curve {
    start: quantity.value(@start.across(part), @start.amps[at]),
    inner: quantity.value(@inner.across(part), @inner.amps[at]),
    end: quantity.value(end.across(part), end.amps[at]),
  }
}
