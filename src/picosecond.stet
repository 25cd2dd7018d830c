// Solves a step of one picosecond. It's followed in pieces by TR-BDF2 where that's worth it, and
// backward Euler passes over the rest.
part of simulation

// These pieces follow a surge, or the first crests of a fast ringing. Following all of that could
// take hours.
const most_pieces = 3000

// Counts the pieces that have been tried since the last jump, or step of more than a picosecond.
// They've run out when that reaches `limit`.
type Burst { tried: Int = 0, limit: Int }

fn Burst.new(rigor: Rigor) -> Burst { Burst { limit: rigor.pieces } }

// Allows as many more pieces as a new burst has. Only pieces that are needed in a row should run
// out, so this is done whenever backward Euler can follow a picosecond, and when the rigor changes.
fn Burst.renew(edit self, rigor: Rigor) { @limit = @tried + rigor.pieces }

fn Burst.has_pieces(self) -> Bool { @tried < @limit }

// A burst that's been renewed can go on for ever, but it doesn't stay young.
fn Burst.is_young(self) -> Bool { @tried < most_pieces }

fn Simulation.solve_picosecond(edit self) {
  claim if succeeds { @has_reached(@clock.now + 1) }
  claim are_added_by(@samples, old @samples, @clock.now + 1)

  var rest = @backward_euler(0.0, 1.0), left = 1.0
  if rest.error <= 1.0 { @burst.renew(@rigor) }

  // However slight its error, backward Euler always loses energy, and it can't find a crest.
  if rest.error > 1.0 or @may_hide_spike(rest) or @is_next_picosecond_smooth() {
    left = @solve_pieces()
    if left == 0.0 { return }
    if left < 1.0 { rest = @backward_euler(1.0 - left, left) }

    // Noise can use up the pieces too, but only what's stored can be too fast.
    if rest.error > 1.0 or rest.is_abrupt { @first_blur = @first_blur else @clock.now }
  }

  @reach(Sample { point: rest.end, time: @clock.now + 1, span: left, approach: :level })
}

// A spike that's too sharp to count as smooth has mostly died away this many picoseconds after its
// jump.
const spike_length = 100

// Backward Euler spreads a spike over the picosecond, which keeps its charge but not its crest or
// its RMS current. A jump can set one off, and so can a diode. Both tests run out, since a faint
// ringing would pass them for ever.
fn Simulation.may_hide_spike(self, euler: EulerTrial) -> Bool {
  @clock.now - @last_jump < spike_length or (euler.is_abrupt and @burst.is_young())
}

fn Simulation.is_next_picosecond_smooth(edit self) -> Bool {
  @tr_bdf2(0.0, 1.0) is some(trial) and trial.is_smooth()
}

// Follows a picosecond for as long as the pieces last, and returns how much of it is left.
fn Simulation.solve_pieces(edit self) -> F64 {
  claim are_added_by(@samples, old @samples, @clock.now + 1)

  // Pieces need to start from slopes that keep the ties exactly.
  if @burst.has_pieces() { @solve_instant() }

  var left = 1.0, wanted = 1.0
  while left > 0.0 and @burst.has_pieces() {
    @burst.tried += 1
    span = min(wanted, left)
    trial = @tr_bdf2(1.0 - left, span) else {
      wanted = span / 8.0
      continue
    }

    verdict = trial.judge(@circuit, Accuracy.of_piece(@rigor.share))
    wanted = span * verdict.growth()
    if verdict.error > 1.0 { continue }
    if verdict.shorter_share is some(share) {
      wanted = span * share
      continue
    }

    left -= span
    @reach(trial.into_sample(@clock.now + if left > 0.5 { 0 } else { 1 }, span))
  }

  left
}
