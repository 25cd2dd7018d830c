// Finds the cycle in which a circuit's sine sources and switches all repeat.
import ./circuit { Circuit, Device }
import ./units { Instant, Interval }

// Cycles are counted from `start`, after which nothing happens just once.
pub data Rhythm { start: Instant, length: Interval }

// Returns the start of the last `count` cycles that are over by `time`, or of all if there are
// fewer.
pub fn Rhythm.start_of_last(self, count: Size, time: Instant) -> Int {
  @start + max((time - @start) / @length - count, 0) * @length
}

pub type NoRhythm = nothing_repeats | no_common_cycle

pub fn find(wired: Circuit, duration: Interval) -> Rhythm {
  var start = 0, periods = List<Interval>()
  for part in wired.parts {
    joins_at = last_one_off(part.device, duration) else continue
    start = max(start, joins_at)
    if part.device.period() is some(period) { periods.push(period) }
  }

  Rhythm { start, length: common_cycle(periods, duration) }
}

// Returns when a part is done with what it does only once, or none if it does nothing in this run.
fn last_one_off(device: Device, duration: Interval) -> Instant? {
  :switch(switch) = device else return 0
  match switch.schedule {
    :listed(times) => times.filter(time => time < duration).last()
    :repeating(pulse) => if pulse.delay < duration { pulse.delay } else { none }
  }
}

// Periods were rounded to picoseconds, so 60 Hz and 120 Hz only fit to within that rounding. The
// result is an exact multiple of the shortest period, whose phase would drift the most.
fn common_cycle(periods: [Interval], duration: Interval) -> Interval {
  (some(shortest), some(longest)) =
    (periods.min(), periods.max()) else fail NoRhythm.nothing_repeats
  for count in 1..=max(duration / longest, 1) {
    length = nearest_multiple(count * longest, shortest)
    if length > units.last_instant { break }
    if periods.all(period => fits(period, length, shortest)) { return length }
  }

  fail NoRhythm.no_common_cycle
}

fn nearest_multiple(time: Int, period: Interval) -> Int { (time + period / 2) / period * period }

// Each period that's counted, on either side, may be off by half a picosecond. A half always rounds
// up, so the two sides can't both be off by that much in opposite directions.
fn fits(period: Interval, length: Int, shortest: Interval) -> Bool {
  whole = nearest_multiple(length, period)
  2 * (whole - length).abs() < whole / period + length / shortest
}
