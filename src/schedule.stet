// When a switch changes. Each change takes it from open to closed, or back.
import ./units { Instant, Interval }

pub type Schedule = listed(Times) | repeating(Pulse)

pub type Times = List<Instant> where it.is_sorted()

// The switch changes at `delay`, changes back `width` later, and does so again every `period`.
pub data Pulse { delay: Instant, period: Interval, width: Interval } where width < period

pub spec fn Schedule.changes_at(self, time: Int) -> Bool {
  match self {
    :listed(times) => any listed in times { listed == time }
    :repeating(pulse) => pulse.changes_at(time)
  }
}

spec fn Pulse.changes_at(self, time: Int) -> Bool {
  time >= @delay and ((time - @delay) % @period == 0 or (time - @delay) % @period == @width)
}

// Returns the first change that's at or after `from` and before `end`, or else `end`.
pub fn Schedule.first_change(self, from: Instant, end: Instant) -> Instant {
  require from <= end
  claim from <= result <= end
  claim result == end or @changes_at(result)
  claim every time in from..result { not @changes_at(time) }

  match self {
    :listed(times) => min(times.get(times.partition_point(time => time < from)) else end, end)
    :repeating(pulse) => min(pulse.first_change(from), end)
  }
}

fn Pulse.first_change(self, from: Instant) -> Int {
  claim from <= result and @changes_at(result)
  claim every time in from..result { not @changes_at(time) }

  if from <= @delay { return @delay }
  phase = (from - @delay) % @period
  if phase == 0 { return from }
  from - phase + if phase <= @width { @width } else { @period }
}
