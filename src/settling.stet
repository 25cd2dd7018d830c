// Decides whether successive cycles agree, and so whether their ripple may be reported.
import ./units { Instant, Interval }

// What one value did in one cycle.
pub data Shape { low: F64, high: F64, mean: F64, last: F64 }

pub fn Shape.ripple(self) -> F64 { @high - @low }

pub data Cycle { start: Instant, shapes: List<Shape> }

// `signal` says which of a cycle's shapes is the capacitor's voltage.
pub data Capacitor { name: Text, farads: F64, signal: Size }

// What a run's cycles are judged by. The capacitors are in the order of the parts list.
pub data Criteria { tolerance: F64, cycle_length: Interval, capacitors: List<Capacitor> }

// Two cycles can match by chance, as they do on either side of a slow swing's crest.
pub const cycles_needed = 4

// The tolerance is a share of the ripple. The other terms let a value that has no ripple agree
// with itself despite the solver's own error.
fn allowed_change(shape: Shape, tolerance: F64) -> F64 {
  tolerance * shape.ripple() + 1e-7 * shape.mean.abs() + 1e-9
}

spec fn shapes_agree(earlier: Shape, later: Shape, tolerance: F64) -> Bool {
  allowed = tolerance * (later.high - later.low) + 1e-7 * later.mean.abs() + 1e-9
  (later.low - earlier.low).abs() <= allowed
    and (later.high - earlier.high).abs() <= allowed
    and (later.mean - earlier.mean).abs() <= allowed
    and (later.last - earlier.last).abs() <= allowed
}

spec fn values_agree(earlier: Cycle, later: Cycle, tolerance: F64) -> Bool {
  earlier.shapes.size == later.shapes.size
    and every at, shape in later.shapes { shapes_agree(earlier.shapes[at], shape, tolerance) }
}

pub spec fn is_charging(
  earlier: Shape,
  later: Shape,
  farads: F64,
  length: Int,
  tolerance: F64,
) -> Bool {
  change = later.last - earlier.last
  (farads * change / (F64(length) / 1e12)).abs() > 100e-6
    and change.abs() > tolerance * (later.high - later.low)
}

spec fn none_is_charging(earlier: Cycle, later: Cycle, criteria: Criteria) -> Bool {
  every capacitor in criteria.capacitors {
    earlier.shapes.get(capacitor.signal) is some(before)
      and later.shapes.get(capacitor.signal) is some(after)
      and not is_charging(
        before, after, capacitor.farads, criteria.cycle_length, criteria.tolerance,
      )
  }
}

pub spec fn cycles_agree(earlier: Cycle, later: Cycle, criteria: Criteria) -> Bool {
  values_agree(earlier, later, criteria.tolerance) and none_is_charging(earlier, later, criteria)
}

// A value that changed too much from one cycle to the next.
pub data Mismatch { signal: Size, change: F64, allowed: F64 }

// A capacitor that's still charging or draining, and its mean current.
pub data Charging { name: Text, amps: F64 }

pub type Disagreement = changed(Mismatch) | charging(Charging)

fn excess_change(earlier: Shape, later: Shape, tolerance: F64) -> F64? {
  claim (result is none) == shapes_agree(earlier, later, tolerance)

  allowed = allowed_change(later, tolerance)
  low = (later.low - earlier.low).abs()
  high = (later.high - earlier.high).abs()
  mean = (later.mean - earlier.mean).abs()
  last = (later.last - earlier.last).abs()
  if low <= allowed and high <= allowed and mean <= allowed and last <= allowed { return none }
  max(max(low, high), max(mean, last))
}

fn first_mismatch(earlier: Cycle, later: Cycle, tolerance: F64) -> Mismatch? {
  require earlier.shapes.size == later.shapes.size
  claim (result is none) == values_agree(earlier, later, tolerance)

  for signal, shape in later.shapes {
    if excess_change(earlier.shapes[signal], shape, tolerance) is some(change) {
      return Mismatch { signal, change, allowed: allowed_change(shape, tolerance) }
    }
  }

  none
}

// A capacitor that only creeps through a leak takes no more than this, and still settles.
const creep_amps = 100e-6

// A large capacitor can take amperes and yet move by less than `allowed_change` forgives.
fn first_charging(earlier: Cycle, later: Cycle, criteria: Criteria) -> Charging? {
  claim (result is none) == none_is_charging(earlier, later, criteria)

  // However large they are, capacitors that come back to the same voltage never hold a ripple back.
  claim if result is not none {
    any at, shape in later.shapes { earlier.shapes.get(at)?.last != shape.last }
  }

  for capacitor in criteria.capacitors {
    shape = later.shapes[capacitor.signal]
    change = shape.last - earlier.shapes[capacitor.signal].last
    amps = capacitor.farads * change / units.seconds(criteria.cycle_length)
    if amps.abs() > creep_amps and change.abs() > criteria.tolerance * shape.ripple() {
      return Charging { name: capacitor.name, amps }
    }
  }

  none
}

fn disagreement(earlier: Cycle, later: Cycle, criteria: Criteria) -> Disagreement? {
  claim (result is none) == cycles_agree(earlier, later, criteria)

  // A capacitor's current is only given as the reason if there's no other.
  claim (result is some(:changed(_))) == not values_agree(earlier, later, criteria.tolerance)

  if first_mismatch(earlier, later, criteria.tolerance) is some(mismatch) {
    return :changed(mismatch)
  }

  :charging(try first_charging(earlier, later, criteria))
}

pub type Settling {
  pub readonly criteria: Criteria,
  // The latest cycles, back to the last disagreement, but no more than are needed.
  agreeing: List<Cycle>,
  // When the cycles began to agree, and what kept them from it before.
  pub readonly since: Instant,
  pub readonly last_disagreement: Disagreement?,
}
  claim @agreeing.size <= cycles_needed
  claim every at in 1..@agreeing.size { cycles_agree(@agreeing[at - 1], @agreeing[at], @criteria) }

pub spec fn Settling.latest(self) -> [Cycle] { @agreeing }

pub fn Settling.new(criteria: Criteria, start: Instant) -> Settling {
  claim result.agreeing.is_empty()

  Settling { criteria, agreeing: [], since: start, last_disagreement: none }
}

pub fn Settling.add(edit self, take cycle: Cycle) {
  // What's kept is always the latest cycles, and only a disagreement starts the count again.
  claim identical(@agreeing, (old @agreeing + [cycle]).last_items(@agreeing.size))
  claim @agreeing.size
    == if (old @agreeing).last() is some(previous)
        and cycles_agree(previous, cycle, old @criteria) {
          min(old @agreeing.size + 1, cycles_needed)
        } else {
          1
        }

  claim identical(@criteria, old @criteria)

  if @agreeing.last() is some(previous)
      and disagreement(previous, cycle, @criteria) is some(reason) {
    @last_disagreement = reason
    @since = cycle.start
    @agreeing.clear()
  }

  if @agreeing.size == cycles_needed { _ = @agreeing.remove(0) }
  @agreeing.push(cycle)
}

// Returns the latest cycle if it's settled. This is the only way to get at a cycle's ripple.
pub fn Settling.settled(self) -> Cycle? {
  claim (result is not none) == (@agreeing.size == 4)
  claim if result is some(cycle) { identical(cycle, @agreeing[3]) }

  if @agreeing.size == cycles_needed { @agreeing.last() } else { none }
}
