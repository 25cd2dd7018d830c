// Steps a circuit through time, choosing the length of each step.
//
// Steps use TR-BDF2, a trapezoidal stage and then a second-order backward difference, which keeps
// ringing alive and still damps what's much faster than the step. Where a value jumps, the step
// shrinks to one picosecond and uses backward Euler, which needs no starting slope and can't
// overshoot. An overshoot would be reported as a peak.
import ./circuit { Circuit, Part }
import ./curve { Curve, inner_share }
import ./nodal { Point, Stage, Tolerance }
import ./timeline { Timeline }
import ./units { Instant, Interval }
import ./wiring { Solvable }

// The equations couldn't be solved just after this time, even with the shortest step.
pub data Stuck { time: Instant }

// A solution that a step passed through, `span` picoseconds after the one before it. If it
// `is_level`, its values stand for that whole span, and otherwise they were reached along a line.
pub data Sample { point: Point, time: Instant, span: F64, is_level: Bool = false }

pub type Simulation {
  circuit: Circuit,
  pub readonly clock: Timeline,
  // This is only a solution once a step has been taken.
  pub readonly point: Point,
  // All that the last step passed through, ending with `point`.
  pub readonly samples: List<Sample> = [],
  // True at the start and after a switch's change, when the values may have jumped from `point`.
  has_jumped: Bool = true,
  // Each capacitor's voltage and inductor's current, and 0 for other parts.
  stored: List<F64>,
  wanted_step: Interval,
  longest_step: Interval,
  solver: nodal.Solver,
}

pub fn Simulation.new(solvable: Solvable, duration: Interval) -> Simulation {
  wired = solvable.circuit

  // Without the limit, a step could pass over a whole wave, or over the crest of a small ripple.
  shortest_period = wired.parts.filter_map(part => part.device.period()).min() else duration
  Simulation {
    circuit: wired,
    clock: Timeline(wired.parts.map(part => part.device.schedule()), duration),
    point: Point.zero(wired),
    stored: wired.parts.map(part => part.device.initial_value() else 0.0),
    wanted_step: 1,
    longest_step: max(min(shortest_period, duration) / 100, 1),
    solver: nodal.Solver(wired),
  }
}

// Takes one step, which ends at `limit` or before it. If it ends on a switching instant, `point` is
// the solution just before that change.
pub fn Simulation.step(edit self, limit: Instant) {
  require @clock.now < limit <= @clock.end
  claim if succeeds { old @clock.now < @clock.now <= limit }
  claim @clock.end == old @clock.end and @clock.schedules() == old @clock.schedules()

  // No step passes over a change.
  claim every planned in @clock.schedules() {
    every time in old @clock.now + 1..@clock.now { not planned.changes_at(time) }
  }

  // A surge can be mostly over within a picosecond, so the instant of the jump is solved too.
  @samples.clear()
  if @has_jumped {
    @point = @backward_euler(0) else fail Stuck { time: @clock.now }
    @samples.push(Sample { point: @point, time: @clock.now, span: 0.0 })
  }

  length = @solve_step(min(limit, @clock.next_stop()) - @clock.now)
  end = @clock.now + length
  @samples.push(Sample { point: @point, time: end, span: F64(length), is_level: length == 1 })
  for at, part in @circuit.parts { @stored[at] = stored_in(part, at, @point) }

  // The slopes from before a change say nothing about what follows it.
  @has_jumped = @clock.advance(end)
  if @has_jumped { @wanted_step = 1 }
}

// Moves `point` on by the longest step that's accurate and fits in `room`, and returns its length.
fn Simulation.solve_step(edit self, room: Interval) -> Interval {
  claim if succeeds { result <= room }
  claim @clock == old @clock

  var longest = room
  loop {
    length = min(@wanted_step, longest)
    if length == 1 {
      @point = @backward_euler(1) else fail Stuck { time: @clock.now }
      @wanted_step = min(max(@wanted_step, 2), @longest_step)
      return 1
    }

    trial = @tr_bdf2(length) else {
      @wanted_step = max(length / 8, 1)
      continue
    }

    // The error grows as the square of the length.
    scale = (0.9 / trial.error.sqrt()).clamp(0.1, 8.0)
    fitting = (F64(length) * scale).to_int_clamped(1, @longest_step)
    if trial.error > 1.0 {
      @wanted_step = min(fitting, length - 1)
      continue
    }

    // A step that was cut short says nothing against a longer one.
    @wanted_step = if length < @wanted_step { max(fitting, @wanted_step) } else { fitting }
    if trial.shorter_share is some(share) {
      longest = (F64(length) * share).round().to_int_clamped(1, length - 1)
      continue
    }

    @point = trial.point
    return length
  }
}

// The shortest step has nothing to fall back on, so its solve gets many more rounds.
const last_resort_rounds = 500
const ordinary_rounds = 12

fn Simulation.backward_euler(edit self, length: Instant) -> Point? {
  var point = copy @point
  carried = @stored.map(_ => 0.0)
  stage = Stage {
    clock: @clock,
    later: F64(length),
    seconds: units.seconds(length),
    stored: @stored,
    carried,
  }

  _ = try @solver.solve(@circuit, stage, edit point, last_resort_rounds)
  point
}

// An error of 1 is just tolerable. Even then, a rating may need just a share of the step taken.
data Trial { point: Point, error: F64, shorter_share: F64? }

// The weight that the second stage gives to the two earlier slopes, against 1 for its own.
const earlier_weight = (2.0.sqrt() + 1.0) / 2.0

fn Simulation.tr_bdf2(edit self, length: Interval) -> Trial? {
  seconds = units.seconds(length) * inner_share / 2.0

  var carried = copy @stored, inner = copy @point
  for at, part in @circuit.parts { carried[at] = drive_of(part, at, @point) }
  first = Stage {
    clock: @clock,
    later: F64(length) * inner_share,
    seconds,
    stored: @stored,
    carried,
  }

  _ = try @solver.solve(@circuit, first, edit inner, ordinary_rounds)

  for at, part in @circuit.parts {
    carried[at] = earlier_weight * (carried[at] + drive_of(part, at, inner))
  }

  var point = copy inner
  second = Stage { clock: @clock, later: F64(length), seconds, stored: @stored, carried }
  tolerance = try @solver.solve(@circuit, second, edit point, ordinary_rounds)
  Trial {
    error: bend(@point, inner, point, tolerance),
    shorter_share: shorter_share(@circuit, @point, inner, point),
    point,
  }
}

// Returns the worst bend of any value. Keeping that small keeps the step accurate, and keeps any
// peak within the tolerance of one of its ends.
fn bend(start: Point, inner: Point, end: Point, tolerance: Tolerance) -> F64 {
  var worst = 0.0
  for at, volts in inner.volts {
    followed = Curve { start: start.volts[at], inner: volts, end: end.volts[at] }
    worst = max(worst, tolerance.volts_ratio(followed.bend(), volts))
  }

  for at, amps in inner.amps {
    followed = Curve { start: start.amps[at], inner: amps, end: end.amps[at] }
    worst = max(worst, tolerance.amps_ratio(followed.bend(), amps))
  }

  worst
}

// Returns the smallest share of a step that any rating asks for.
fn shorter_share(wired: Circuit, start: Point, inner: Point, end: Point) -> F64? {
  var least: F64? = none
  for at, part in wired.parts {
    for rating in part.ratings {
      followed = Curve {
        start: rating.quantity.value(start.across(part), start.amps[at]),
        inner: rating.quantity.value(inner.across(part), inner.amps[at]),
        end: rating.quantity.value(end.across(part), end.amps[at]),
      }

      if rating.shorter_share(followed) is some(share) { least = min(share, least else 1.0) }
    }
  }

  least
}

fn stored_in(part: Part, at: Size, point: Point) -> F64 {
  match part.device {
    :capacitor(_, _) => point.across(part)
    :inductor(_, _) => point.amps[at]
    else => 0.0
  }
}

// What changes a part's stored value: a capacitor's current, or an inductor's voltage.
fn drive_of(part: Part, at: Size, point: Point) -> F64 {
  match part.device {
    :capacitor(_, _) => point.amps[at]
    :inductor(_, _) => point.across(part)
    else => 0.0
  }
}
