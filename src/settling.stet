// Decides whether successive cycles agree, and so whether their ripple may be reported.
import ./units { Instant }

// What one value did in one cycle.
pub data Shape { low: F64, high: F64, mean: F64, last: F64 }

pub fn Shape.ripple(self) -> F64 { @high - @low }

pub data Cycle { start: Instant, shapes: List<Shape> }

// Two cycles can match by chance, as they do on either side of a slow swing's crest.
pub const cycles_needed = 4

// The tolerance is a share of the ripple. The other terms let a value that has no ripple agree
// with itself despite the solver's own error.
fn allowed_change(shape: Shape, tolerance: F64) -> F64 {
  tolerance * shape.ripple() + 1e-7 * shape.mean.abs() + 1e-9
}

spec fn shapes_agree(earlier: Shape, later: Shape, tolerance: F64) -> Bool {
  allowed = tolerance * (later.high - later.low) + 1e-7 * later.mean.abs() + 1e-9
  (later.low - earlier.low).abs() <= allowed
    and (later.high - earlier.high).abs() <= allowed
    and (later.mean - earlier.mean).abs() <= allowed
    and (later.last - earlier.last).abs() <= allowed
}

pub spec fn cycles_agree(earlier: Cycle, later: Cycle, tolerance: F64) -> Bool {
  earlier.shapes.size == later.shapes.size
    and every at, shape in later.shapes { shapes_agree(earlier.shapes[at], shape, tolerance) }
}

// A value that changed too much from one cycle to the next.
pub data Mismatch { signal: Size, change: F64, allowed: F64 }

fn excess_change(earlier: Shape, later: Shape, tolerance: F64) -> F64? {
  claim (result is none) == shapes_agree(earlier, later, tolerance)

  allowed = allowed_change(later, tolerance)
  low = (later.low - earlier.low).abs()
  high = (later.high - earlier.high).abs()
  mean = (later.mean - earlier.mean).abs()
  last = (later.last - earlier.last).abs()
  if low <= allowed and high <= allowed and mean <= allowed and last <= allowed { return none }
  max(max(low, high), max(mean, last))
}

fn first_mismatch(earlier: Cycle, later: Cycle, tolerance: F64) -> Mismatch? {
  require earlier.shapes.size == later.shapes.size
  claim (result is none) == cycles_agree(earlier, later, tolerance)

  for signal, shape in later.shapes {
    if excess_change(earlier.shapes[signal], shape, tolerance) is some(change) {
      return Mismatch { signal, change, allowed: allowed_change(shape, tolerance) }
    }
  }

  none
}

pub type Settling {
  pub readonly tolerance: F64,
  // The latest cycles, back to the last disagreement, but no more than are needed.
  agreeing: List<Cycle>,
  // When the cycles began to agree, and what kept them from it before.
  pub readonly since: Instant,
  pub readonly last_mismatch: Mismatch?,
}
  claim @agreeing.size <= cycles_needed
  claim every at in 1..@agreeing.size { cycles_agree(@agreeing[at - 1], @agreeing[at], @tolerance) }

pub spec fn Settling.latest(self) -> [Cycle] { @agreeing }

pub fn Settling.new(tolerance: F64, start: Instant) -> Settling {
  claim result.agreeing.is_empty()

  Settling { tolerance, agreeing: [], since: start, last_mismatch: none }
}

pub fn Settling.add(edit self, take cycle: Cycle) {
  // What's kept is always the latest cycles, and only a disagreement starts the count again.
  claim identical(@agreeing, (old @agreeing + [cycle]).last_items(@agreeing.size))
  claim @agreeing.size
    == if (old @agreeing).last() is some(previous)
        and cycles_agree(previous, cycle, old @tolerance) {
          min(old @agreeing.size + 1, cycles_needed)
        } else {
          1
        }

  claim identical(@tolerance, old @tolerance)

  if @agreeing.last() is some(previous)
      and first_mismatch(previous, cycle, @tolerance) is some(mismatch) {
    @last_mismatch = mismatch
    @since = cycle.start
    @agreeing.clear()
  }

  if @agreeing.size == cycles_needed { _ = @agreeing.remove(0) }
  @agreeing.push(cycle)
}

// Returns the latest cycle if it's settled. This is the only way to get at a cycle's ripple.
pub fn Settling.settled(self) -> Cycle? {
  claim (result is not none) == (@agreeing.size == 4)
  claim if result is some(cycle) { identical(cycle, @agreeing[3]) }

  if @agreeing.size == cycles_needed { @agreeing.last() } else { none }
}
