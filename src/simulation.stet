// Steps a circuit through time, choosing the length of each step.
//
// Steps use TR-BDF2, a trapezoidal stage and then a second-order backward difference, which keeps
// ringing alive and still damps what's much faster than the step. Where a value jumps, the step
// shrinks to one picosecond, which is solved by TR-BDF2 in one or more pieces. What isn't worth
// following, or can't be followed, is passed over by backward Euler, which needs no starting slope
// and can't overshoot. An overshoot would be reported as a peak.
part picosecond

import ./circuit { Circuit }
import ./curve { inner_share }
import ./nodal { Point, Stage }
import ./sample { Course, Sample }
import ./timeline { Timeline }
import ./tolerance { usual_share }
import ./trial { Accuracy, EulerTrial, Trial }
import ./units { Instant, Interval }
import ./wiring { Solvable }

// The equations couldn't be solved just after this time, even with the shortest step.
pub data Stuck { time: Instant }

// How closely a run is followed. Strict pieces are shorter, so the same surge takes more of them.
table Rigor | share: F64        | pieces: Size {
  ordinary  | usual_share       | most_pieces
  strict    | usual_share * 0.1 | 4 * most_pieces
}

pub type Simulation {
  pub readonly circuit: Circuit,
  pub readonly clock: Timeline,
  // This is only a solution once a step has been taken.
  pub readonly point: Point,
  // All that the last step passed through, ending with `point`.
  pub readonly samples: List<Sample> = [],
  // The samples of all the steps so far.
  pub readonly history: ProofOnly<List<Sample>> = proof_only([]),
  // True at the start and after a switch's change, when the values may have jumped from `point`.
  has_jumped: Bool = true,
  last_jump: Instant = 0,
  // Each capacitor's voltage and inductor's current, and 0 for other parts.
  stored: List<F64>,
  wanted_step: Interval,
  longest_step: Interval,
  solver: nodal.Solver,
  rigor: Rigor = :ordinary,
  burst: Burst = Burst(:ordinary),
  // When the pieces first ran out, so that something went by too fast to follow.
  pub readonly first_blur: Instant? = none,
}
  claim if @clock.is_at_change() { @has_jumped }

  // The clock counts for each switch by that switch's own schedule.
  claim @clock.schedules().size == @circuit.parts.size
  claim every at, part in @circuit.parts {
    if part.device is :switch(switch) { @clock.schedules()[at] == switch.schedule }
  }

pub fn Simulation.new(solvable: Solvable, duration: Interval) -> Simulation {
  wired = solvable.circuit
  Simulation {
    circuit: wired,
    clock: Timeline(wired.parts.map(part => part.device.schedule()), duration),
    point: Point.zero(wired),
    stored: wired.parts.map(part => part.device.initial_value() else 0.0),
    wanted_step: 1,
    longest_step: longest_step(wired, 0, duration),
    solver: nodal.Solver(wired),
  }
}

// Without a limit, a step could pass over a whole wave, or over the crest of a small ripple. A
// switch that hasn't started by `now` makes neither.
fn longest_step(wired: Circuit, now: Instant, duration: Interval) -> Interval {
  var shortest = duration
  for part in wired.parts {
    if part.device is :switch(switch)
        and switch.schedule is :repeating(pulse)
        and now < pulse.delay {
      continue
    }

    shortest = min(shortest, part.device.period() else duration)
  }

  max(shortest / 100, 1)
}

// From now on, takes steps and pieces about a third as long.
pub fn Simulation.follow_strictly(edit self) {
  @rigor = :strict
  @burst.renew(@rigor)
}

// Returns false if the next step is sure to end at `time` or before it.
pub fn Simulation.may_pass(self, time: Instant) -> Bool { time < @clock.now + @wanted_step }

// Over less than this share of a step, a straight line is good to far better than a millionth. A
// step so short could be spoiled by rounding.
const sliver_share = 1e-4

// Returns the solution at `time`, from just before any change that's due then, and may step on to
// it. `ahead` is the same simulation a step later.
pub fn Simulation.sample_at(edit self, time: Instant, ahead: Simulation) -> Sample {
  require @clock.now <= time < ahead.clock.now <= @clock.end and time > 0

  share = F64(time - @clock.now) / F64(ahead.clock.now - @clock.now)
  if share < sliver_share {
    return Sample.at_instant(@point.toward(ahead.point, share), time)
  }

  while @clock.now < time { @step(time) }
  Sample.at_instant(@point, time)
}

// Takes one step, which ends at `limit` or before it. If it ends on a switching instant, `point` is
// the solution just before that change.
pub fn Simulation.step(edit self, limit: Instant) {
  require @clock.now < limit <= @clock.end
  claim if succeeds { old @clock.now < @clock.now <= limit }
  claim @clock.end == old @clock.end and @clock.schedules() == old @clock.schedules()
  claim identical(@circuit, old @circuit)

  // The samples take in the step's end, and the instant of a change that it starts from.
  claim if succeeds { @has_reached(@clock.now) }
  claim if succeeds and (old @clock).is_at_change() {
    @samples[0].time == old @clock.now and @samples[0].span == 0.0
  }

  claim if succeeds { identical(@history, old @history + @samples) }
  claim if succeeds {
    every sample in @samples { @clock.now - 1 <= sample.time <= @clock.now }
  }

  claim if succeeds { (old self).may_pass(@clock.now - 1) }

  // No step passes over a change.
  claim every planned in @clock.schedules() {
    every time in old @clock.now + 1..@clock.now { not planned.changes_at(time) }
  }

  // A surge can be mostly over within a picosecond, so the instant of the jump is solved too.
  @samples.clear()
  if @has_jumped {
    @solve_instant()
    @wanted_step = 1
  }

  length = @solve_step(min(limit, @clock.next_stop()) - @clock.now)
  @history = proof_only(@history + @samples)

  // The slopes from before a change say nothing about what follows it.
  @has_jumped = @clock.advance(@clock.now + length)
  if @has_jumped {
    @last_jump = @clock.now
    @longest_step = longest_step(@circuit, @clock.now, @clock.end)
  }

  if @has_jumped or length > 1 { @burst = Burst(@rigor) }
}

spec fn Simulation.has_reached(self, time: Int) -> Bool {
  @samples.last() is some(last) and last.time == time and identical(last.point, @point)
}

// The samples are the earlier ones, and then others from the picosecond that ends at `time`.
spec fn are_added_by(samples: [Sample], earlier: [Sample], time: Int) -> Bool {
  samples.size >= earlier.size
    and (every at, sample in earlier { identical(samples[at], sample) })
    and every at in earlier.size..samples.size { time - 1 <= samples[at].time <= time }
}

fn Simulation.reach(edit self, take sample: Sample) {
  claim identical(@samples, old @samples + [sample]) and identical(@point, sample.point)

  @point = sample.point
  for at, part in @circuit.parts { @stored[at] = @point.stored_in(part, at) }
  @samples.push(sample)
}

fn Simulation.solve_instant(edit self) {
  @reach(Sample.at_instant(@backward_euler(0.0, 0.0).end, @clock.now))
}

// Moves `point` on by the longest step that's accurate and fits in `room`, and returns its length.
fn Simulation.solve_step(edit self, room: Interval) -> Interval {
  claim if succeeds {
    result <= min(room, old @wanted_step) and @has_reached(@clock.now + result)
  }

  claim if succeeds { are_added_by(@samples, old @samples, @clock.now + result) }
  claim @clock == old @clock

  var longest = room
  loop {
    length = min(@wanted_step, longest)
    if length == 1 {
      @solve_picosecond()
      @wanted_step = min(max(@wanted_step, 2), @longest_step)
      return 1
    }

    trial = @tr_bdf2(0.0, F64(length)) else {
      @wanted_step = max(length / 8, 1)
      continue
    }

    verdict = trial.judge(@circuit, Accuracy.of_step(@rigor.share))
    fitting = (F64(length) * verdict.growth()).to_int_clamped(1, @longest_step)
    if verdict.error > 1.0 {
      @wanted_step = min(fitting, length - 1)
      continue
    }

    // A step that was cut short says nothing against a longer one.
    @wanted_step = if length < @wanted_step { max(fitting, @wanted_step) } else { fitting }
    if verdict.shorter_share is some(share) {
      longest = (F64(length) * share).round().to_int_clamped(1, length - 1)
      continue
    }

    @reach(trial.into_sample(@clock.now + length, F64(length)))
    return length
  }
}

// The shortest step has nothing to fall back on, so its solve gets many more rounds.
const last_resort_rounds = 500
const ordinary_rounds = 12

// Like `tr_bdf2`, this tries `length` picoseconds, starting `from` that many after the clock's
// time.
fn Simulation.backward_euler(edit self, from: F64, length: F64) -> EulerTrial {
  var point = copy @point
  (seconds, carried) = (length / 1e12, @stored.map(_ => 0.0))
  stage = Stage { clock: @clock, later: from + length, seconds, stored: @stored, carried }
  tolerance = @solver.solve(@circuit, stage, edit point, last_resort_rounds)
    else fail Stuck { time: @clock.now }
  EulerTrial(@circuit, @point, point, seconds, tolerance)
}

// The weight that the second stage gives to the two earlier slopes, against 1 for its own.
const earlier_weight = (2.0.sqrt() + 1.0) / 2.0

fn Simulation.tr_bdf2(edit self, from: F64, length: F64) -> Trial? {
  seconds = length / 1e12 * inner_share / 2.0

  var carried = copy @stored, inner = copy @point
  for at, part in @circuit.parts { carried[at] = @point.drive_of(part, at) }
  first = Stage {
    clock: @clock,
    later: from + length * inner_share,
    seconds,
    stored: @stored,
    carried,
  }

  _ = try @solver.solve(@circuit, first, edit inner, ordinary_rounds)

  for at, part in @circuit.parts {
    carried[at] = earlier_weight * (carried[at] + inner.drive_of(part, at))
  }

  var point = copy inner
  second = Stage { clock: @clock, later: from + length, seconds, stored: @stored, carried }
  tolerance = try @solver.solve(@circuit, second, edit point, ordinary_rounds)
  Trial { course: Course { start: @point, inner }, end: point, tolerance }
}
