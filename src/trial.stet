// Judges a step or a piece that's been solved, before it's taken. An error of 1 is just tolerable.
import ./circuit { Circuit }
import ./curve { Curve }
import ./nodal { Point }
import ./sample { Course, Sample }
import ./tolerance { Tolerance, usual_share }
import ./units { Instant }

// How far a value may bend in a trial, as a share of its size. That's `share` at a rating, and
// `leeway` times as much elsewhere, or `crest_leeway` times where the value turns.
pub data Accuracy { share: F64, leeway: F64, crest_leeway: F64 }

pub fn Accuracy.of_step(share: F64) -> Accuracy {
  Accuracy { share, leeway: 1.0, crest_leeway: 1.0 }
}

// Without leeway in its pieces, a small capacitor on a converter's switch would take most of the
// run's time. There's less at a crest, since a peak is read from a piece's ends.
pub fn Accuracy.of_piece(share: F64) -> Accuracy {
  Accuracy { share, leeway: piece_leeway, crest_leeway: 3.0 }
}

const piece_leeway = 10.0

fn Accuracy.share_for(self, followed: Curve) -> F64 {
  is_crest = @crest_leeway < @leeway and followed.turn() is not none
  @share * if is_crest { @crest_leeway } else { @leeway }
}

// There's no leeway at the rating, where the error in every cycle's time over would add up.
fn Accuracy.rated_error(self, limit: F64, value: F64) -> F64 {
  @share * (limit + @leeway * max(value.abs() - limit, 0.0))
}

// What TR-BDF2 makes of a step or a piece, and the tolerance that its last solve met.
pub data Trial { course: Course, end: Point, tolerance: Tolerance }

pub fn Trial.into_sample(take self, time: Instant, span: F64) -> Sample {
  Sample { point: @end, time, span, approach: :curved(@course) }
}

// Even if the error is tolerable, a rating may need just a share of the trial taken.
pub data Verdict { error: F64, shorter_share: F64? }

// How many times longer the next try should be. The error grows as the square of the length.
pub fn Verdict.growth(self) -> F64 { (0.9 / @error.sqrt()).clamp(0.1, 8.0) }

pub fn Trial.judge(self, wired: Circuit, accuracy: Accuracy) -> Verdict {
  rated = @judge_ratings(wired, accuracy)
  Verdict { ..rated, error: max(@bend(accuracy), rated.error) }
}

// Returns true if no value bends by more than an ordinary piece may. What crests and ratings ask
// for is left out, since they need pieces all the more.
pub fn Trial.is_smooth(self) -> Bool { @bend(Accuracy.of_step(usual_share)) <= piece_leeway }

// Returns the worst bend of any value. Keeping that small keeps the step accurate, and keeps any
// peak within the tolerance of one of its ends.
fn Trial.bend(self, accuracy: Accuracy) -> F64 {
  var worst = 0.0
  for at, volts in @course.inner.volts {
    followed = Curve { start: @course.start.volts[at], inner: volts, end: @end.volts[at] }
    allowed = @tolerance.with_share(accuracy.share_for(followed))
    worst = max(worst, allowed.volts_ratio(followed.bend(), volts))
  }

  for at, amps in @course.inner.amps {
    followed = Curve { start: @course.start.amps[at], inner: amps, end: @end.amps[at] }
    allowed = @tolerance.with_share(accuracy.share_for(followed))
    worst = max(worst, allowed.amps_ratio(followed.bend(), amps))
  }

  worst
}

// Returns the worst bend of any rated value, and the smallest share that any rating asks for. Such
// a value can be a small difference between two nodes, or tiny beside the rest of the circuit, so
// it's measured against its own rating.
fn Trial.judge_ratings(self, wired: Circuit, accuracy: Accuracy) -> Verdict {
  floor = @tolerance.rated_floor
  var worst = 0.0, least: F64? = none
  for at, part in wired.parts {
    for rating in part.ratings {
      followed = @course.curve(@end, part, at, rating.quantity)
      error = accuracy.rated_error(rating.limit, followed.inner)
      allowed = match rating.quantity {
        :voltage => error + floor.volts
        :current => error + floor.amps
        // A product bends up to four times as much as its factors.
        :power =>
          4.0 * error + floor.volts * @end.amps[at].abs() + floor.amps * @end.across(part).abs()
      }

      worst = max(worst, followed.bend().abs() / allowed)
      if rating.shorter_share(followed) is some(share) { least = min(share, least else 1.0) }
    }
  }

  Verdict { error: worst, shorter_share: least }
}

// What backward Euler makes of a picosecond, or of the rest of one.
pub data EulerTrial { end: Point, error: F64, is_abrupt: Bool }

pub fn EulerTrial.new(
  wired: Circuit,
  start: Point,
  take end: Point,
  seconds: F64,
  tolerance: Tolerance,
) -> EulerTrial {
  EulerTrial {
    error: euler_error(wired, start, end, seconds, tolerance),
    is_abrupt: is_abrupt(wired, start, end, tolerance),
    end,
  }
}

// An inductor's current settles into a leak in far less than a picosecond, which isn't worth
// following.
const leak_amps = 1e-6

// Backward Euler gives a whole step the slope of its end. So it misses a stored value by half of
// what the slope's change would add.
fn euler_error(
  wired: Circuit,
  start: Point,
  end: Point,
  seconds: F64,
  tolerance: Tolerance,
) -> F64 {
  var worst = 0.0
  for at, part in wired.parts {
    stored = end.stored_in(part, at)
    missed = (end.drive_of(part, at) - start.drive_of(part, at)).abs() * seconds / 2.0
    ratio = match part.device {
      :capacitor(farads, _) => tolerance.volts_ratio(missed / farads, stored)
      :inductor(henries, _) if max(start.amps[at].abs(), stored.abs()) > leak_amps =>
        tolerance.amps_ratio(missed / henries, stored)
      else => 0.0
    }

    worst = max(worst, ratio)
  }

  worst
}

// Returns true if any capacitor's current or inductor's voltage has moved by more than the
// tolerance. In a picosecond it can do that and leave what's stored all but unchanged.
fn is_abrupt(wired: Circuit, start: Point, end: Point, tolerance: Tolerance) -> Bool {
  for at, part in wired.parts {
    if start.amps[at].is_near(end.amps[at], leak_amps) { continue }
    drive = end.drive_of(part, at)
    change = drive - start.drive_of(part, at)
    ratio = match part.device {
      :capacitor(_, _) => tolerance.amps_ratio(change, drive)
      :inductor(_, _) => tolerance.volts_ratio(change, drive)
      else => 0.0
    }

    if ratio > 1.0 { return true }
  }

  false
}
