// Cuts a run into cycles, measures each one, and gives the ripple once they've settled.
import ./circuit { Circuit, Part }
import ./parts_list { Job }
import ./rhythm { NoRhythm, Rhythm }
import ./settling { Capacitor, Criteria, Cycle, Settling, Shape, cycles_agree, is_charging }
import ./signal { Signal }
import ./sample { Sample }
import ./units { Instant }

pub type Ripple =
  | settled(Settled)
  | changing(signal: Signal, mismatch: settling.Mismatch)
  | charging(settling.Charging)
  | too_few_cycles(Rhythm)
  | no_rhythm(NoRhythm)

// There's a shape for each watched signal, from the last whole cycle.
pub type Settled {
  pub readonly rhythm: Rhythm,
  pub readonly since: Instant,
  pub readonly shapes: List<Shape>,
  pub readonly criteria: ProofOnly<Criteria>,
  pub readonly signals: ProofOnly<List<Signal>>,
  pub readonly cycles: ProofOnly<List<Cycle>>,
}
  // Four cycles in a row agreed, and the shapes are those of the last.
  claim @cycles.size == 4
  claim every at in 1..4 {
    @cycles[at].start == @cycles[at - 1].start + @rhythm.length
      and cycles_agree(@cycles[at - 1], @cycles[at], @criteria)
  }

  claim identical(@shapes, @cycles[3].shapes.first_items(@shapes.size))

// The cycle was over by `time`, and the next one wasn't.
pub spec fn Settled.is_last_before(self, time: Int) -> Bool {
  @cycles[3].start + @rhythm.length <= time < @cycles[3].start + 2 * @rhythm.length
}

// The voltage across `part` was measured, and shows that it was neither charging nor draining.
pub spec fn Settled.shows_steady(self, part: Part, farads: F64, tolerance: F64) -> Bool {
  any at, measured in @signals {
    measured.probe == :voltage(part.from, part.to) and every next in 1..4 {
      @cycles[next - 1].shapes.get(at) is some(earlier)
        and @cycles[next].shapes.get(at) is some(later)
        and not is_charging(earlier, later, farads, @rhythm.length, tolerance)
    }
  }
}

// What a run's steps go to. A circuit with no cycle has no meter, but the reason why.
pub type Metering = metered(Meter) | unmetered(NoRhythm)

pub spec fn Metering.has_measured(self, job: Job, time: Int) -> Bool {
  if self is :metered(meter) { meter.has_measured(job, time) } else { true }
}

pub fn Metering.new(job: Job) -> Metering {
  Metering.metered(Meter(job)) catch reason { Metering.unmetered(reason) }
}

pub fn Metering.rhythm(self) -> Rhythm? {
  if self is :metered(meter) { meter.rhythm } else { none }
}

// Returns the time that the next step mustn't pass, in a run that ends at `end`.
pub fn Metering.next_stop(self, end: Instant) -> Int {
  if self is :metered(meter) { min(meter.next_edge(), end) } else { end }
}

pub fn Metering.add(edit self, time: Instant, samples: [Sample]) {
  if edit self is :metered(meter) { meter.add(time, samples) }
}

pub fn Metering.verdict(self) -> Ripple {
  match self {
    :metered(meter) => meter.verdict()
    :unmetered(reason) => :no_rhythm(reason)
  }
}

pub type Meter {
  rhythm: Rhythm,
  // The watched signals, and then every stored value. Those have to agree too, since a watched one
  // can look steady while a capacitor behind it is still charging.
  signals: List<Signal>,
  watched_count: Size,
  // The cycle in progress. Its means are only complete at its end.
  cycle: Cycle,
  last_time: Instant,
  last_values: List<F64>,
  whole_cycles: Int,
  settling: Settling,
}
  // The cycles that are compared lead up to the one in progress, with none left out.
  claim @last_time < @cycle.start + @rhythm.length
  claim @settling.latest().is_empty() or @cycle.start <= @last_time
  claim every at, whole in @settling.latest() {
    whole.start + @rhythm.length == (@settling.latest().get(at + 1) else @cycle).start
  }

spec fn Meter.has_measured(self, job: Job, time: Int) -> Bool {
  @last_time == time
    and @watched_count == job.watched.size
    and identical(@settling.criteria.tolerance, job.tolerance)
    and @settling.criteria.cycle_length == @rhythm.length
    and has_every_capacitor(@settling.criteria.capacitors, job.circuit, @signals)
}

spec fn has_every_capacitor(capacitors: [Capacitor], wired: Circuit, signals: [Signal]) -> Bool {
  every part in wired.parts {
    if part.device is :capacitor(farads, _) {
      any capacitor in capacitors {
        identical(capacitor.farads, farads)
          and signals.get(capacitor.signal)?.probe == :voltage(part.from, part.to)
      }
    }
  }
}

// Fails if the circuit has no cycle.
fn Meter.new(job: Job) -> Meter {
  claim if succeeds { result.has_measured(job, 0) }

  found = rhythm.find(job.circuit, job.duration)
  signals = job.watched + signal.stored_values(job.circuit)
  criteria = Criteria {
    tolerance: job.tolerance,
    cycle_length: found.length,
    capacitors: find_capacitors(job.circuit, signals),
  }

  Meter {
    rhythm: found,
    signals,
    watched_count: job.watched.size,
    cycle: Cycle { start: found.start, shapes: signals.map(_ => empty_shape) },
    last_time: 0,
    last_values: signals.map(_ => 0.0),
    whole_cycles: 0,
    settling: Settling(criteria, found.start),
  }
}

fn find_capacitors(wired: Circuit, signals: [Signal]) -> List<Capacitor> {
  claim has_every_capacitor(result, wired, signals)

  wired.parts.filter_map(part => {
    :capacitor(farads, _) = part.device else return none
    at = signals.find_where(measured => measured.probe == :voltage(part.from, part.to))
      else panic("every capacitor's voltage is measured")
    Capacitor { name: part.name, farads, signal: at }
  })
}

const empty_shape = Shape { low: F64.infinity(), high: -F64.infinity(), mean: 0.0, last: 0.0 }

// When the last values of the cycle in progress are read.
fn Meter.reading_time(self) -> Int { @cycle.start + @rhythm.length - @rhythm.margin }

// Returns the next edge of a cycle, or of its margin. A step has to end there.
fn Meter.next_edge(self) -> Int {
  if @last_time < @cycle.start { return @cycle.start }
  if @last_time < @reading_time() { @reading_time() } else { @cycle.start + @rhythm.length }
}

// Takes in the samples of the step that ended at `time`.
//
// The mean is added up along straight lines between samples. That's cheap, as it has to be for
// every step of the run, and is about as good as the steps' own 0.01%. heat.stet follows each
// step's curve instead, since it squares the values, and a rating on its figures is judged to a
// millionth.
fn Meter.add(edit self, time: Instant, samples: [Sample]) {
  require @last_time < time <= @next_edge()

  is_reading = time == @reading_time()
  for sample in samples {
    share = sample.span / F64(@rhythm.length)
    for at, measured in @signals {
      value = measured.probe.read(sample.point)
      edit shape = @cycle.shapes[at]
      if time > @cycle.start {
        shape.low = min(shape.low, value)
        shape.high = max(shape.high, value)
        mean = if sample.approach is :level { value } else { (@last_values[at] + value) / 2.0 }
        shape.mean += share * mean
      }

      if is_reading { shape.last = value }
      @last_values[at] = value
    }
  }

  @last_time = time
  if time == @cycle.start + @rhythm.length {
    next = Cycle { start: time, shapes: @cycle.shapes.map(_ => empty_shape) }
    @settling.add(replace(edit @cycle, next))
    @whole_cycles += 1
  }
}

fn Meter.verdict(self) -> Ripple {
  claim (result is :settled(_)) == (@settling.settled() is not none)
  claim if result is :settled(settled) { settled.is_last_before(@last_time) }

  if @settling.settled() is some(cycle) {
    shapes = copy cycle.shapes[..@watched_count]
    return :settled(Settled {
      rhythm: @rhythm,
      since: @settling.since,
      shapes,
      criteria: proof_only(@settling.criteria),
      signals: proof_only(@signals),
      cycles: proof_only(@settling.latest()),
    })
  }

  if @whole_cycles < settling.cycles_needed { return :too_few_cycles(@rhythm) }
  reason = @settling.last_disagreement else panic("enough cycles have settled unless two disagreed")
  match reason {
    :changed(mismatch) => :changing(@signals[mismatch.signal], mismatch)
    :charging(capacitor) => :charging(capacitor)
  }
}
