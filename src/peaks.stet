// The lowest and highest that a value has been, and when it first got there.
import ./units { Instant }

pub data Reading { value: F64, time: Instant }

pub data Peaks { low: Reading, high: Reading, last: Reading }

pub spec fn Peaks.is_since(self, time: Int) -> Bool {
  @low.time >= time and @high.time >= time and @last.time >= time
}

pub fn Peaks.new(first: Reading) -> Peaks { Peaks { low: first, high: first, last: first } }

pub fn Peaks.add(edit self, reading: Reading) {
  // Otherwise the noise of rounding would choose the time of a flat peak.
  noise = 1e-12 * reading.value.abs()
  if reading.value < @low.value - noise { @low = reading }
  if reading.value > @high.value + noise { @high = reading }
  @last = reading
}
