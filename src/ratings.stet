// The limits that a part can be given, and what it takes to pass one. stresses.stet holds those on
// peaks against a run, and cycle_stresses.stet those on the settled cycle.
import ./curve { Curve }
import ./units { Unit }

pub table Quantity | unit: Unit {
  voltage          | :volt
  current          | :ampere
  power            | :watt
}

// What's measured of a part over a settled cycle.
pub table Figure | title: Str     | unit: Unit {
  mean_current   | "mean current" | :ampere
  rms_current    | "RMS current"  | :ampere
  mean_power     | "mean power"   | :watt
}

// The limit is on the instantaneous size, in either direction.
pub data Rating { quantity: Quantity, limit: F64 } where limit > 0.0

// The limit is on the size of a figure over the settled cycle, so startup doesn't count.
pub data CycleRating { figure: Figure, limit: F64 } where limit > 0.0

// The claims use these three, which are worded from README.md and share nothing with the code
// below.
pub spec fn Rating.load(self, volts: F64, amps: F64) -> F64 {
  match @quantity {
    :voltage => volts.abs()
    :current => amps.abs()
    :power => (volts * amps).abs()
  }
}

pub spec fn Rating.is_passed_by(self, load: F64) -> Bool { load > @limit * 1.000001 }

pub spec fn CycleRating.is_passed_by(self, size: F64) -> Bool { size > @limit * 1.000001 }

// Rounding shouldn't fail a part that's run exactly at its rating.
const allowance = 1.000001

pub fn exceeds(size: F64, limit: F64) -> Bool { size > limit * allowance }

pub fn Rating.is_exceeded_by(self, size: F64) -> Bool { exceeds(size, @limit) }

pub fn Quantity.value(self, volts: F64, amps: F64) -> F64 {
  match self {
    :voltage => volts
    :current => amps
    :power => volts * amps
  }
}

// A rating is judged at the ends of steps. If this step's ends could misjudge it, returns the share
// of the step to take instead.
pub fn Rating.shorter_share(self, followed: Curve) -> F64? {
  (start, end) = (followed.start.abs(), followed.end.abs())

  // End on a crest, unless it's too slight to matter, or so small that it may be only noise.
  if followed.turn() is some(turn)
      and turn.value.abs() > max(max(start, end) * (1.0 + 1e-8), @limit / 100.0) {
    return turn.share
  }

  // A value that levels off at its rating can be carried over it by the step's own error.
  is_newly_over = @is_exceeded_by(end) and not @is_exceeded_by(start)
  if is_newly_over and not @is_exceeded_by(end - followed.bend().abs()) { return 0.5 }

  none
}

// The share of a step that passed before a value went over its rating, and the share that it was
// over.
pub data Spell { before: F64, over: F64 }

// A step only counts if one of its ends is over, so resting on the rating takes no time.
pub fn Rating.spell_in(self, followed: Curve) -> Spell? {
  if not @is_exceeded_by(max(followed.start.abs(), followed.end.abs())) { return none }

  edges = (followed.crossings(@limit) + followed.crossings(-@limit) + [0.0, 1.0]).sorted()
  var spell = Spell { before: 1.0, over: 0.0 }
  for at in 1..edges.size {
    (from, to) = (edges[at - 1], edges[at])
    if followed.value_at((from + to) / 2.0).abs() > @limit {
      spell = Spell { before: min(spell.before, from), over: spell.over + (to - from) }
    }
  }

  spell
}
