// Follows how hard a part is pushed, against a limit that was given for it.
import ./peaks { Reading }
import ./units { Instant, Unit }

pub table Quantity | unit: Unit {
  voltage          | :volt
  current          | :ampere
  power            | :watt
}

// The limit is on the instantaneous size, in either direction.
pub data Rating { quantity: Quantity, limit: F64 }

// Rounding shouldn't fail a part that's run exactly at its rating.
const allowance = 1.000001

pub fn Rating.size_of(self, volts: F64, amps: F64) -> F64 {
  match @quantity {
    :voltage => volts.abs()
    :current => amps.abs()
    :power => (volts * amps).abs()
  }
}

pub fn Rating.is_exceeded_by(self, size: F64) -> Bool { size > @limit * allowance }

pub type Stress {
  pub readonly part: Size,
  pub readonly rating: Rating,
  pub readonly peak: Reading,
  // The first sample that was past the rating, and the picoseconds that led up to such samples.
  pub readonly first_over: Instant?,
  pub readonly time_over: F64,
}

pub fn Stress.new(part: Size, rating: Rating) -> Stress {
  claim result.first_over is none

  Stress { part, rating, peak: Reading { value: 0.0, time: 0 }, first_over: none, time_over: 0.0 }
}

// Takes in the part's voltage and current at `time`, `span` picoseconds after the last ones.
pub fn Stress.add(edit self, volts: F64, amps: F64, time: Instant, span: F64) {
  // One step over the rating is enough, and nothing later clears it.
  claim (@first_over is not none)
    == (old @first_over is not none
      or (old @rating).is_exceeded_by((old @rating).size_of(volts, amps)))
  claim identical(@rating, old @rating)

  size = @rating.size_of(volts, amps)
  if size > @peak.value { @peak = Reading { value: size, time } }
  if @rating.is_exceeded_by(size) {
    @first_over = @first_over else time
    @time_over += span
  }
}
