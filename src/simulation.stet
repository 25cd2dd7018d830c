// Steps a circuit through time, choosing the length of each step.
//
// Steps use TR-BDF2, a trapezoidal stage and then a second-order backward difference, which keeps
// ringing alive and still damps what's much faster than the step. Where a value jumps, the step
// shrinks to one picosecond, which is solved by TR-BDF2 in one or more pieces. What isn't worth
// following, or can't be followed, is passed over by backward Euler, which needs no starting slope
// and can't overshoot. An overshoot would be reported as a peak.
import ./circuit { Circuit, Part }
import ./curve { Curve, inner_share }
import ./nodal { Point, Stage }
import ./sample { Course, Sample }
import ./timeline { Timeline }
import ./tolerance { Tolerance }
import ./units { Instant, Interval }
import ./wiring { Solvable }

// The equations couldn't be solved just after this time, even with the shortest step.
pub data Stuck { time: Instant }

pub type Simulation {
  pub readonly circuit: Circuit,
  pub readonly clock: Timeline,
  // This is only a solution once a step has been taken.
  pub readonly point: Point,
  // All that the last step passed through, ending with `point`.
  pub readonly samples: List<Sample> = [],
  // The samples of all the steps so far.
  pub readonly history: ProofOnly<List<Sample>> = proof_only([]),
  // True at the start and after a switch's change, when the values may have jumped from `point`.
  has_jumped: Bool = true,
  last_jump: Instant = 0,
  // Each capacitor's voltage and inductor's current, and 0 for other parts.
  stored: List<F64>,
  wanted_step: Interval,
  longest_step: Interval,
  solver: nodal.Solver,
  pieces_left: Size = most_pieces,
  // The pieces that have been tried since the last jump, or step of more than a picosecond.
  burst_pieces: Int = 0,
  is_strict: Bool = false,
  // When the pieces first ran out, so that something went by too fast to follow.
  pub readonly first_blur: Instant? = none,
}
  claim if @clock.is_at_change() { @has_jumped }

  // The clock counts for each switch by that switch's own schedule.
  claim @clock.schedules().size == @circuit.parts.size
  claim every at, part in @circuit.parts {
    if part.device is :switch(switch) { @clock.schedules()[at] == switch.schedule }
  }

pub fn Simulation.new(solvable: Solvable, duration: Interval) -> Simulation {
  wired = solvable.circuit
  Simulation {
    circuit: wired,
    clock: Timeline(wired.parts.map(part => part.device.schedule()), duration),
    point: Point.zero(wired),
    stored: wired.parts.map(part => part.device.initial_value() else 0.0),
    wanted_step: 1,
    longest_step: longest_step(wired, 0, duration),
    solver: nodal.Solver(wired),
  }
}

// Without a limit, a step could pass over a whole wave, or over the crest of a small ripple. A
// switch that hasn't started by `now` makes neither.
fn longest_step(wired: Circuit, now: Instant, duration: Interval) -> Interval {
  var shortest = duration
  for part in wired.parts {
    if part.device is :switch(switch)
        and switch.schedule is :repeating(pulse)
        and now < pulse.delay {
      continue
    }

    shortest = min(shortest, part.device.period() else duration)
  }

  max(shortest / 100, 1)
}

// From now on, takes steps and pieces about a third as long.
pub fn Simulation.follow_strictly(edit self) {
  @is_strict = true
  @restore_pieces()
}

// Returns false if the next step is sure to end at `time` or before it.
pub fn Simulation.may_pass(self, time: Instant) -> Bool { time < @clock.now + @wanted_step }

// Over less than this share of a step, a straight line is good to far better than a millionth. A
// step so short could be spoiled by rounding.
const sliver_share = 1e-4

// Returns the solution at `time`, from just before any change that's due then, and may step on to
// it. `ahead` is the same simulation a step later.
pub fn Simulation.sample_at(edit self, time: Instant, ahead: Simulation) -> Sample {
  require @clock.now <= time < ahead.clock.now <= @clock.end and time > 0

  share = F64(time - @clock.now) / F64(ahead.clock.now - @clock.now)
  if share < sliver_share {
    return Sample.at_instant(@point.toward(ahead.point, share), time)
  }

  while @clock.now < time { @step(time) }
  Sample.at_instant(@point, time)
}

// Takes one step, which ends at `limit` or before it. If it ends on a switching instant, `point` is
// the solution just before that change.
pub fn Simulation.step(edit self, limit: Instant) {
  require @clock.now < limit <= @clock.end
  claim if succeeds { old @clock.now < @clock.now <= limit }
  claim @clock.end == old @clock.end and @clock.schedules() == old @clock.schedules()
  claim identical(@circuit, old @circuit)

  // The samples take in the step's end, and the instant of a change that it starts from.
  claim if succeeds { @has_reached(@clock.now) }
  claim if succeeds and (old @clock).is_at_change() {
    @samples[0].time == old @clock.now and @samples[0].span == 0.0
  }

  claim if succeeds { identical(@history, old @history + @samples) }
  claim if succeeds {
    every sample in @samples { @clock.now - 1 <= sample.time <= @clock.now }
  }

  claim if succeeds { (old self).may_pass(@clock.now - 1) }

  // No step passes over a change.
  claim every planned in @clock.schedules() {
    every time in old @clock.now + 1..@clock.now { not planned.changes_at(time) }
  }

  // A surge can be mostly over within a picosecond, so the instant of the jump is solved too.
  @samples.clear()
  if @has_jumped {
    @solve_instant()
    @wanted_step = 1
  }

  length = @solve_step(min(limit, @clock.next_stop()) - @clock.now)
  @history = proof_only(@history + @samples)

  // The slopes from before a change say nothing about what follows it.
  @has_jumped = @clock.advance(@clock.now + length)
  if @has_jumped {
    @last_jump = @clock.now
    @longest_step = longest_step(@circuit, @clock.now, @clock.end)
  }

  if @has_jumped or length > 1 {
    @burst_pieces = 0
    @restore_pieces()
  }
}

spec fn Simulation.has_reached(self, time: Int) -> Bool {
  @samples.last() is some(last) and last.time == time and identical(last.point, @point)
}

// The samples are the earlier ones, and then others from the picosecond that ends at `time`.
spec fn are_added_by(samples: [Sample], earlier: [Sample], time: Int) -> Bool {
  samples.size >= earlier.size
    and (every at, sample in earlier { identical(samples[at], sample) })
    and every at in earlier.size..samples.size { time - 1 <= samples[at].time <= time }
}

fn Simulation.reach(edit self, take sample: Sample) {
  claim identical(@samples, old @samples + [sample]) and identical(@point, sample.point)

  @point = sample.point
  for at, part in @circuit.parts { @stored[at] = stored_in(part, at, @point) }
  @samples.push(sample)
}

fn Simulation.solve_instant(edit self) {
  @reach(Sample.at_instant(@backward_euler(0.0, 0.0).end, @clock.now))
}

// Moves `point` on by the longest step that's accurate and fits in `room`, and returns its length.
fn Simulation.solve_step(edit self, room: Interval) -> Interval {
  claim if succeeds {
    result <= min(room, old @wanted_step) and @has_reached(@clock.now + result)
  }

  claim if succeeds { are_added_by(@samples, old @samples, @clock.now + result) }
  claim @clock == old @clock

  var longest = room
  loop {
    length = min(@wanted_step, longest)
    if length == 1 {
      @solve_picosecond()
      @wanted_step = min(max(@wanted_step, 2), @longest_step)
      return 1
    }

    trial = @tr_bdf2(0.0, F64(length), @is_strict, leeway: 1.0) else {
      @wanted_step = max(length / 8, 1)
      continue
    }

    fitting = (F64(length) * growth(trial.error)).to_int_clamped(1, @longest_step)
    if trial.error > 1.0 {
      @wanted_step = min(fitting, length - 1)
      continue
    }

    // A step that was cut short says nothing against a longer one.
    @wanted_step = if length < @wanted_step { max(fitting, @wanted_step) } else { fitting }
    if trial.shorter_share is some(share) {
      longest = (F64(length) * share).round().to_int_clamped(1, length - 1)
      continue
    }

    @reach(trial.into_sample(@clock.now + length, F64(length)))
    return length
  }
}

// The pieces that may be tried in one burst of picoseconds that are too fast for backward Euler.
// That follows a surge, or the first crests of a fast ringing. Following all of it could take
// hours.
const most_pieces = 3000

// Strict pieces are shorter, so the same surge takes more of them.
fn Simulation.restore_pieces(edit self) {
  @pieces_left = if @is_strict { 4 * most_pieces } else { most_pieces }
}

// Away from its crests, a value may bend this many times more in a piece than in a step, or a small
// capacitor on a converter's switch would take most of the run's time.
const piece_leeway = 10.0

fn Simulation.solve_picosecond(edit self) {
  claim if succeeds { @has_reached(@clock.now + 1) }
  claim are_added_by(@samples, old @samples, @clock.now + 1)

  var rest = @backward_euler(0.0, 1.0), left = 1.0
  if rest.error <= 1.0 { @restore_pieces() }

  // However slight its error, backward Euler always loses energy, and it can't find a crest.
  if rest.error > 1.0 or @may_hide_spike(rest) or @is_next_picosecond_smooth() {
    left = @solve_pieces()
    if left == 0.0 { return }
    if left < 1.0 { rest = @backward_euler(1.0 - left, left) }

    // Noise can use up the pieces too, but only what's stored can be too fast.
    if rest.error > 1.0 or rest.is_abrupt { @first_blur = @first_blur else @clock.now }
  }

  @reach(Sample { point: rest.end, time: @clock.now + 1, span: left, approach: :level })
}

// A spike that's too sharp to count as smooth has mostly died away this many picoseconds after its
// jump.
const spike_length = 100

// Backward Euler spreads a spike over the picosecond, which keeps its charge but not its crest or
// its RMS current. A jump can set one off, and so can a diode. Both tests run out, since a faint
// ringing would pass them for ever.
fn Simulation.may_hide_spike(self, euler: EulerTrial) -> Bool {
  @clock.now - @last_jump < spike_length or (euler.is_abrupt and @burst_pieces < most_pieces)
}

// What crests and ratings ask for is left out, since they need pieces all the more.
fn Simulation.is_next_picosecond_smooth(edit self) -> Bool {
  @tr_bdf2(0.0, 1.0, is_strict: false, leeway: 1.0) is some(trial) and trial.bend <= piece_leeway
}

// Follows a picosecond for as long as the pieces last, and returns how much of it is left.
fn Simulation.solve_pieces(edit self) -> F64 {
  claim are_added_by(@samples, old @samples, @clock.now + 1)

  // Pieces need to start from slopes that keep the ties exactly.
  if @pieces_left > 0 { @solve_instant() }

  var left = 1.0, wanted = 1.0
  while left > 0.0 and @pieces_left > 0 {
    @pieces_left -= 1
    @burst_pieces += 1
    span = min(wanted, left)
    trial = @tr_bdf2(1.0 - left, span, @is_strict, piece_leeway) else {
      wanted = span / 8.0
      continue
    }

    wanted = span * growth(trial.error)
    if trial.error > 1.0 { continue }
    if trial.shorter_share is some(share) {
      wanted = span * share
      continue
    }

    left -= span
    @reach(trial.into_sample(@clock.now + if left > 0.5 { 0 } else { 1 }, span))
  }

  left
}

// The shortest step has nothing to fall back on, so its solve gets many more rounds.
const last_resort_rounds = 500
const ordinary_rounds = 12

// What backward Euler makes of a picosecond, or of the rest of one.
data EulerTrial { end: Point, error: F64, is_abrupt: Bool }

// Like `tr_bdf2`, this tries `length` picoseconds, starting `from` that many after the clock's
// time.
fn Simulation.backward_euler(edit self, from: F64, length: F64) -> EulerTrial {
  var point = copy @point
  (seconds, carried) = (length / 1e12, @stored.map(_ => 0.0))
  stage = Stage { clock: @clock, later: from + length, seconds, stored: @stored, carried }
  tolerance = @solver.solve(@circuit, stage, edit point, last_resort_rounds)
    else fail Stuck { time: @clock.now }
  EulerTrial {
    error: euler_error(@circuit, @point, point, seconds, tolerance),
    is_abrupt: is_abrupt(@circuit, @point, point, tolerance),
    end: point,
  }
}

// An inductor's current settles into a leak in far less than a picosecond, which isn't worth
// following.
const leak_amps = 1e-6

// Backward Euler gives a whole step the slope of its end. So it misses a stored value by half of
// what the slope's change would add.
fn euler_error(
  wired: Circuit,
  start: Point,
  end: Point,
  seconds: F64,
  tolerance: Tolerance,
) -> F64 {
  var worst = 0.0
  for at, part in wired.parts {
    stored = stored_in(part, at, end)
    missed = (drive_of(part, at, end) - drive_of(part, at, start)).abs() * seconds / 2.0
    ratio = match part.device {
      :capacitor(farads, _) => tolerance.volts_ratio(missed / farads, stored)
      :inductor(henries, _) if max(start.amps[at].abs(), stored.abs()) > leak_amps =>
        tolerance.amps_ratio(missed / henries, stored)
      else => 0.0
    }

    worst = max(worst, ratio)
  }

  worst
}

// Returns true if any capacitor's current or inductor's voltage has moved by more than the
// tolerance. In a picosecond it can do that and leave what's stored all but unchanged.
fn is_abrupt(wired: Circuit, start: Point, end: Point, tolerance: Tolerance) -> Bool {
  for at, part in wired.parts {
    if start.amps[at].is_near(end.amps[at], leak_amps) { continue }
    drive = drive_of(part, at, end)
    change = drive - drive_of(part, at, start)
    ratio = match part.device {
      :capacitor(_, _) => tolerance.amps_ratio(change, drive)
      :inductor(_, _) => tolerance.volts_ratio(change, drive)
      else => 0.0
    }

    if ratio > 1.0 { return true }
  }

  false
}

// What TR-BDF2 makes of a step or a piece. An error of 1 is just tolerable. Even then, a rating may
// need just a share of it taken. `bend` is the error with the ratings left out.
data Trial { course: Course, end: Point, error: F64, bend: F64, shorter_share: F64? }

fn Trial.into_sample(take self, time: Instant, span: F64) -> Sample {
  Sample { point: @end, time, span, approach: :curved(@course) }
}

// How many times longer the next try should be. The error grows as the square of the length.
fn growth(error: F64) -> F64 { (0.9 / error.sqrt()).clamp(0.1, 8.0) }

// The weight that the second stage gives to the two earlier slopes, against 1 for its own.
const earlier_weight = (2.0.sqrt() + 1.0) / 2.0

fn Simulation.tr_bdf2(edit self, from: F64, length: F64, is_strict: Bool, leeway: F64) -> Trial? {
  seconds = length / 1e12 * inner_share / 2.0

  var carried = copy @stored, inner = copy @point
  for at, part in @circuit.parts { carried[at] = drive_of(part, at, @point) }
  first = Stage {
    clock: @clock,
    later: from + length * inner_share,
    seconds,
    stored: @stored,
    carried,
  }

  _ = try @solver.solve(@circuit, first, edit inner, ordinary_rounds)

  for at, part in @circuit.parts {
    carried[at] = earlier_weight * (carried[at] + drive_of(part, at, inner))
  }

  var point = copy inner
  second = Stage { clock: @clock, later: from + length, seconds, stored: @stored, carried }
  tolerance = try @solver.solve(@circuit, second, edit point, ordinary_rounds)
  allowed = if is_strict { tolerance.scaled(0.1) } else { tolerance }
  course = Course { start: @point, inner }
  worst = bend(course.start, course.inner, point, allowed, leeway)
  Trial {
    error: max(worst, rated_bend(@circuit, course, point, allowed, leeway)),
    bend: worst,
    shorter_share: shorter_share(@circuit, course, point),
    end: point,
    course,
  }
}

// Returns the worst bend of any value. Keeping that small keeps the step accurate, and keeps any
// peak within the tolerance of one of its ends.
fn bend(start: Point, inner: Point, end: Point, tolerance: Tolerance, leeway: F64) -> F64 {
  var worst = 0.0
  for at, volts in inner.volts {
    followed = Curve { start: start.volts[at], inner: volts, end: end.volts[at] }
    worst = max(worst, loosened(tolerance, followed, leeway).volts_ratio(followed.bend(), volts))
  }

  for at, amps in inner.amps {
    followed = Curve { start: start.amps[at], inner: amps, end: end.amps[at] }
    worst = max(worst, loosened(tolerance, followed, leeway).amps_ratio(followed.bend(), amps))
  }

  worst
}

// A value gets less leeway where it turns, since its peak is read from the ends.
const crest_leeway = 3.0

fn loosened(tolerance: Tolerance, followed: Curve, leeway: F64) -> Tolerance {
  is_crest = leeway > crest_leeway and followed.turn() is not none
  tolerance.scaled(if is_crest { crest_leeway } else { leeway })
}

// Returns the worst bend of any rated value. That can be a small difference between two nodes, or
// tiny beside the rest of the circuit, so it's measured against its own rating.
fn rated_bend(
  wired: Circuit,
  course: Course,
  end: Point,
  tolerance: Tolerance,
  leeway: F64,
) -> F64 {
  var worst = 0.0
  for at, part in wired.parts {
    for rating in part.ratings {
      followed = course.curve(end, part, at, rating.quantity)

      // There's no leeway at the rating, where the error in every cycle's time over would add up.
      excess = max(followed.inner.abs() - rating.limit, 0.0)
      error = tolerance.share * (rating.limit + leeway * excess)
      allowed = match rating.quantity {
        :voltage => error + tolerance.rated_floor.volts
        :current => error + tolerance.rated_floor.amps
        // A product bends up to four times as much as its factors.
        :power => 4.0 * error
          + tolerance.rated_floor.volts * end.amps[at].abs()
          + tolerance.rated_floor.amps * end.across(part).abs()
      }

      worst = max(worst, followed.bend().abs() / allowed)
    }
  }

  worst
}

// Returns the smallest share of a step that any rating asks for.
fn shorter_share(wired: Circuit, course: Course, end: Point) -> F64? {
  var least: F64? = none
  for at, part in wired.parts {
    for rating in part.ratings {
      followed = course.curve(end, part, at, rating.quantity)
      if rating.shorter_share(followed) is some(share) { least = min(share, least else 1.0) }
    }
  }

  least
}

fn stored_in(part: Part, at: Size, point: Point) -> F64 {
  match part.device {
    :capacitor(_, _) => point.across(part)
    :inductor(_, _) => point.amps[at]
    else => 0.0
  }
}

// What changes a part's stored value: a capacitor's current, or an inductor's voltage.
fn drive_of(part: Part, at: Size, point: Point) -> F64 {
  match part.device {
    :capacitor(_, _) => point.amps[at]
    :inductor(_, _) => point.across(part)
    else => 0.0
  }
}
