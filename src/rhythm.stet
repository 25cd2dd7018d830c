// Finds the cycle in which a circuit's sine sources and switches all repeat.
import ./circuit { Circuit, Device }
import ./schedule { Schedule }
import ./units { Instant, Interval }

// Cycles are counted from `start`, after which nothing happens just once. Each one's last values
// are read `margin` before its end.
pub data Rhythm { start: Instant, length: Interval, margin: Instant = 0 } where margin < length

// Returns the start of the last `count` cycles that are over by `time`, or of all if there are
// fewer.
pub fn Rhythm.start_of_last(self, count: Size, time: Instant) -> Int {
  @start + max((time - @start) / @length - count, 0) * @length
}

pub type NoRhythm = nothing_repeats | no_common_cycle

pub fn find(wired: Circuit, duration: Interval) -> Rhythm {
  var start = 0, periods = List<Interval>()
  for part in wired.parts {
    joins_at = last_one_off(part.device, duration) else continue
    start = max(start, joins_at)
    if part.device.period() is some(period) { periods.push(period) }
  }

  length = common_cycle(periods, duration)
  Rhythm { start, length, margin: quiet_margin(wired, Rhythm { start, length }, duration) }
}

// Returns when a part is done with what it does only once, or none if it does nothing in this run.
fn last_one_off(device: Device, duration: Interval) -> Instant? {
  :switch(switch) = device else return 0
  match switch.schedule {
    :listed(times) => times.filter(time => time < duration).last()
    :repeating(pulse) => if pulse.delay < duration { pulse.delay } else { none }
  }
}

// Periods were rounded to picoseconds, so 60 Hz and 120 Hz only fit to within that rounding. The
// result is an exact multiple of the shortest period, whose phase would drift the most.
fn common_cycle(periods: [Interval], duration: Interval) -> Interval {
  (some(shortest), some(longest)) =
    (periods.min(), periods.max()) else fail NoRhythm.nothing_repeats
  for count in 1..=max(duration / longest, 1) {
    length = nearest_multiple(count * longest, shortest)
    if length > units.last_instant { break }
    if periods.all(period => fits(period, length, shortest)) { return length }
  }

  fail NoRhythm.no_common_cycle
}

fn nearest_multiple(time: Int, period: Interval) -> Int { (time + period / 2) / period * period }

// Each period that's counted, on either side, may be off by half a picosecond. A half always rounds
// up, so the two sides can't both be off by that much in opposite directions.
fn fits(period: Interval, length: Int, shortest: Interval) -> Bool {
  whole = nearest_multiple(length, period)
  2 * (whole - length).abs() < whole / period + length / shortest
}

// A switch whose period only nearly fits the cycle changes a little earlier or later in each one.
// Just after such a change, even a steady circuit's values differ from cycle to cycle. So this
// returns how far before a cycle's end is the last moment that's never soon after one.
fn quiet_margin(wired: Circuit, cycle: Rhythm, duration: Interval) -> Int {
  sliding = wired.parts.filter_map(part => {
    :repeating(pulse) = part.device.schedule() else return none
    if pulse.delay < duration and cycle.length % pulse.period != 0 { pulse } else { none }
  })

  later_cycles = (duration - cycle.start) / cycle.length - 1
  shortest = sliding.map(pulse => pulse.period).min() else return 0
  if later_cycles < 1 { return 0 }

  // In that period each switch changes twice at most, so there's a gap of at least twice this.
  rest = shortest / (4 * sliding.size)
  end = cycle.start + cycle.length
  var moment = end
  while moment > cycle.start {
    var earliest = moment
    for pulse in sliding {
      slide = (nearest_multiple(cycle.length, pulse.period) - cycle.length) * later_cycles
      from = max(moment - rest - max(slide, 0), 0)
      change = Schedule.repeating(pulse).first_change(from, duration)
      earliest = min(earliest, change + min(slide, 0))
    }

    if earliest == moment { return end - moment }
    moment = earliest
  }

  0  // In the course of the run they slide over the whole cycle.
}
