// Follows how hard a part is pushed, against a limit that was given for it.
import ./curve { Curve }
import ./peaks { Reading }
import ./units { Instant, Unit }

pub table Quantity | unit: Unit {
  voltage          | :volt
  current          | :ampere
  power            | :watt
}

// What's measured of a part over a settled cycle.
pub table Figure | title: Str     | unit: Unit {
  mean_current   | "mean current" | :ampere
  rms_current    | "RMS current"  | :ampere
  mean_power     | "mean power"   | :watt
}

// The limit is on the instantaneous size, in either direction.
pub data Rating { quantity: Quantity, limit: F64 } where limit > 0.0

// The claims use these two, which are worded from NOTES.md and share nothing with the code below.
pub spec fn Rating.load(self, volts: F64, amps: F64) -> F64 {
  match @quantity {
    :voltage => volts.abs()
    :current => amps.abs()
    :power => (volts * amps).abs()
  }
}

pub spec fn Rating.is_passed_by(self, load: F64) -> Bool { load > @limit * 1.000001 }

// Rounding shouldn't fail a part that's run exactly at its rating.
const allowance = 1.000001

pub fn Quantity.value(self, volts: F64, amps: F64) -> F64 {
  match self {
    :voltage => volts
    :current => amps
    :power => volts * amps
  }
}

fn Rating.size_of(self, volts: F64, amps: F64) -> F64 { @quantity.value(volts, amps).abs() }

pub fn Rating.is_exceeded_by(self, size: F64) -> Bool { size > @limit * allowance }

// A rating is judged at the ends of steps. If this step's ends could misjudge it, returns the share
// of the step to take instead.
pub fn Rating.shorter_share(self, followed: Curve) -> F64? {
  (start, end) = (followed.start.abs(), followed.end.abs())

  // End on a crest, unless it's too slight to matter, or so small that it may be only noise.
  if followed.turn() is some(turn)
      and turn.value.abs() > max(max(start, end) * (1.0 + 1e-8), @limit / 100.0) {
    return turn.share
  }

  // A value that levels off at its rating can be carried over it by the step's own error.
  is_newly_over = @is_exceeded_by(end) and not @is_exceeded_by(start)
  if is_newly_over and not @is_exceeded_by(end - followed.bend().abs()) { return 0.5 }

  none
}

// The share of a step that passed before a value went over its rating, and the share that it was
// over.
data Spell { before: F64, over: F64 }

// A step only counts if one of its ends is over, so resting on the rating takes no time.
fn Rating.spell_in(self, followed: Curve) -> Spell? {
  if not @is_exceeded_by(max(followed.start.abs(), followed.end.abs())) { return none }

  edges = (followed.crossings(@limit) + followed.crossings(-@limit) + [0.0, 1.0]).sorted()
  var spell = Spell { before: 1.0, over: 0.0 }
  for at in 1..edges.size {
    (from, to) = (edges[at - 1], edges[at])
    if followed.value_at((from + to) / 2.0).abs() > @limit {
      spell = Spell { before: min(spell.before, from), over: spell.over + (to - from) }
    }
  }

  spell
}

pub type Stress {
  pub readonly part: Size,
  pub readonly rating: Rating,
  pub readonly peak: Reading,
  // When the value first crossed the rating, and the picoseconds that it has spent beyond it.
  pub readonly first_over: Instant?,
  pub readonly time_over: F64,
}
  claim @peak.value >= 0.0

  // The verdict never contradicts the peak that's printed beside it.
  claim (@first_over is not none) == @rating.is_passed_by(@peak.value)

pub fn Stress.new(part: Size, rating: Rating) -> Stress {
  claim result.first_over is none and result.peak.value == 0.0
  claim result.part == part and identical(result.rating, rating)

  Stress { part, rating, peak: Reading { value: 0.0, time: 0 }, first_over: none, time_over: 0.0 }
}

// Takes in the part's voltage and current at `time`.
pub fn Stress.add(edit self, volts: F64, amps: F64, time: Instant) {
  // One sample over the rating is enough, and nothing later clears it.
  claim (@first_over is not none)
    == (old @first_over is not none or @rating.is_passed_by(@rating.load(volts, amps)))
  claim if @rating.load(volts, amps) > old @peak.value {
    identical(@peak, Reading { value: @rating.load(volts, amps), time })
  } else {
    identical(@peak, old @peak)
  }

  claim @part == old @part and identical(@rating, old @rating)

  size = @rating.size_of(volts, amps)
  if size > @peak.value { @peak = Reading { value: size, time } }
  if @rating.is_exceeded_by(size) { @first_over = @first_over else time }
}

// Takes in what the rated value did in the `span` picoseconds up to `time`, after `add` has had
// both ends.
pub fn Stress.add_span(edit self, followed: Curve, time: Instant, span: F64) {
  claim identical(@peak, old @peak) and @part == old @part and identical(@rating, old @rating)

  (some(first), some(spell)) = (@first_over, @rating.spell_in(followed)) else return
  @first_over = min(first, time - ((1.0 - spell.before) * span).round().to_int_clamped(0, time))
  @time_over += spell.over * span
}

// The limit is on the size of a figure over the settled cycle, so startup doesn't count.
pub data CycleRating { figure: Figure, limit: F64 } where limit > 0.0

pub spec fn CycleRating.is_passed_by(self, size: F64) -> Bool { size > @limit * 1.000001 }

// `size` is none if there was no settled cycle.
pub data CycleStress { part: Size, rating: CycleRating, size: F64? }

pub fn CycleStress.is_over(self) -> Bool {
  claim result == (@size is some(found) and @rating.is_passed_by(found))

  @size is some(size) and size > @rating.limit * allowance
}
