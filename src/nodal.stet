// Builds and solves the nodal equations for one moment.
//
// Each part is replaced by a straight line that relates its voltage to its current. The unknowns
// are corrections to a guess, so repeating the solve also removes the last one's rounding errors.
// A diode's line is its tangent at the guess, which makes the repetition Newton's iteration.
import ./circuit { Circuit, Part, ground }
import ./linear
import ./ties { Cut, Loop, Term, Ties }
import ./timeline { Timeline }
import ./tolerance { Sizes, Tolerance }

// The voltage of each node and the current through each part. `junctions` has an entry for each
// part too, which for a diode is where Newton's iteration takes its next tangent.
pub data Point { volts: List<F64>, amps: List<F64>, junctions: List<F64> }

pub fn Point.zero(wired: Circuit) -> Point {
  zeros = wired.parts.map(_ => 0.0)
  Point { volts: List.filled(wired.nodes.size, 0.0), amps: zeros, junctions: zeros }
}

pub fn Point.across(self, part: Part) -> F64 { @volts[part.from] - @volts[part.to] }

// A capacitor's voltage or an inductor's current, and 0 for any other part. `at` is its position.
pub fn Point.stored_in(self, part: Part, at: Size) -> F64 {
  match part.device {
    :capacitor(_, _) => @across(part)
    :inductor(_, _) => @amps[at]
    else => 0.0
  }
}

// What changes a part's stored value: a capacitor's current, or an inductor's voltage.
pub fn Point.drive_of(self, part: Part, at: Size) -> F64 {
  match part.device {
    :capacitor(_, _) => @amps[at]
    :inductor(_, _) => @across(part)
    else => 0.0
  }
}

// Returns the voltages and currents that are `share` of the way to those of `other`.
pub fn Point.toward(self, other: Point, share: F64) -> Point {
  Point { ..self, volts: blend(@volts, other.volts, share), amps: blend(@amps, other.amps, share) }
}

fn blend(start: [F64], end: [F64], share: F64) -> List<F64> {
  List.filled_by(start.size, at => start[at] + share * (end[at] - start[at]))
}

// One implicit solve, `later` picoseconds after the clock's time. A capacitor's voltage there is
// `stored + seconds * (carried + its current) / farads`, and an inductor's current likewise follows
// its voltage. `carried` is kept apart from `stored`, which in a short step would round it away.
pub data Stage { clock: read Timeline, later: F64, seconds: F64, stored: [F64], carried: [F64] }

// A stage is brief if it's shorter than any in a step of whole picoseconds. With no length at all,
// it finds the values that go with the stored ones.
fn Stage.is_brief(self) -> Bool { @seconds < 0.5e-12 }

// A part's law, as the line through (volts, amps) whose slope is `ohms`.
data Line { volts: F64 = 0.0, amps: F64 = 0.0, ohms: F64 }

// A low resistance gets its current as an unknown of its own. As a conductance it would be added
// to the far smaller ones at its nodes and round them away, or for a source be infinite.
fn Line.needs_own_row(self) -> Bool { @ohms < 1.0 }

// Weighting a row by its conductance makes elimination use the lowest resistances first, before
// higher ones can be added to them. A power of two does that with no rounding of its own.
fn Line.row_weight(self) -> F64 { 1.0.ldexp(-max(@ohms, 1e-100).frexp().1) }

fn Line.amps_at(self, volts: F64) -> F64 { @amps + (volts - @volts) / @ohms }

// The nearly equal voltages are subtracted first, so that they don't round away the last term.
fn Line.missing_volts(self, volts: F64, amps: F64) -> F64 {
  (@volts - volts) + (amps - @amps) * @ohms
}

// The share of a value that may be only rounding.
const rounding = 16.0 * F64.epsilon()

fn Solver.tolerance_at(self, wired: Circuit, stage: Stage, point: Point) -> Tolerance {
  most = Sizes { volts: largest(point.volts), amps: largest(point.amps) }

  // A rounding error in a voltage drives the most current through the lowest resistance.
  amps_noise = rounding * most.volts / @lowest_ohms(wired, stage)
  Tolerance(most, Sizes { volts: @volts_noise(), amps: amps_noise })
}

// Returns the most that rounding the currents may have moved any node.
fn Solver.volts_noise(self) -> F64 {
  var most = 0.0
  for place in @places.of_node { most = max(most, @equations.noise(place).abs()) }
  most
}

fn Solver.lowest_ohms(self, wired: Circuit, stage: Stage) -> F64 {
  var lowest = F64.infinity()
  for at, line in @lines {
    // The ties keep these parts from making any noise.
    if stage.is_brief() and wired.parts[at].device.initial_value() is not none { continue }
    if line.ohms > 0.0 { lowest = min(lowest, line.ohms) }
  }

  lowest
}

fn largest(values: [F64]) -> F64 {
  var most = 0.0
  for value in values { most = max(most, value.abs()) }
  most
}

// Where each unknown and its equation stand. A part's place only counts if it needs its own row.
type Places { of_node: List<Size> = [], of_part: List<Size> = [], count: Size = 0 }

// Puts each current straight after the later of its part's nodes. With all the currents last,
// elimination would tie each one in a chain to all the others, and take the cube of their number.
fn Places.assign(edit self, wired: Circuit, lines: [Line]) {
  // At first these count the currents that follow each node.
  @of_node.clear()
  @of_node.grow_by(wired.nodes.size, 0)
  @of_part.clear()
  for at, part in wired.parts {
    edit followers = @of_node[max(part.from, part.to)]
    if lines[at].needs_own_row() { followers += 1 }
    @of_part.push(followers)
  }

  @count = 0
  for edit place in @of_node { (place, @count) = (@count, @count + 1 + place) }
  for at, part in wired.parts { @of_part[at] += @of_node[max(part.from, part.to)] }
}

pub type Solver {
  equations: linear.System,
  ties: Ties,
  lines: List<Line> = [],
  places: Places = Places {},
}

pub fn Solver.new(wired: Circuit) -> Solver {
  Solver { equations: linear.System(), ties: Ties(wired) }
}

// Improves the guess in `point` until it's the solution, and returns the tolerance that it met.
// Returns none if it isn't there after `rounds` tries.
pub fn Solver.solve(
  edit self,
  wired: Circuit,
  stage: Stage,
  edit point: Point,
  rounds: Size,
) -> Tolerance? {
  for _ in 0..rounds {
    @lines.clear()
    for at, part in wired.parts { @lines.push(line_of(part, at, stage, point)) }

    @build_equations(wired, point)
    if stage.is_brief() { @apply_ties(wired, stage, point) }
    @equations.pin(@places.of_node[ground])
    if not @equations.solve() { return none }

    tolerance = @tolerance_at(wired, stage, point)
    is_close = @correct(wired, edit point, tolerance)
    diodes_agree = move_junctions(wired, edit point, tolerance)
    if is_close and diodes_agree { return tolerance }
  }

  none
}

fn line_of(part: Part, at: Size, stage: Stage, guess: Point) -> Line {
  claim if part.device is :switch(switch) {
    identical(result, Line { ohms: switch.ohms_after(stage.clock.changes(at)) })
  }

  match part.device {
    :resistor(ohms) => Line { ohms }
    :capacitor(farads, _) => Line {
      volts: stage.stored[at],
      amps: -stage.carried[at],
      ohms: stage.seconds / farads,
    }
    :inductor(henries, _) => Line {
      volts: -stage.carried[at],
      amps: stage.stored[at],
      ohms: henries / stage.seconds,
    }
    :source(source) => Line { volts: source.volts(stage.clock.now, stage.later), ohms: 0.0 }
    :switch(switch) => Line { ohms: switch.ohms_after(stage.clock.changes(at)) }
    :diode(diode) => {
      junction = guess.junctions[at]
      (amps, siemens) = diode.conduct(junction)
      Line { volts: junction + amps * diode.ohms, amps, ohms: diode.ohms + 1.0 / siemens }
    }
  }
}

// A node's row says that the currents leaving it add up to zero. A part's row says that it's on
// its line.
fn Solver.build_equations(edit self, wired: Circuit, guess: Point) {
  @places.assign(wired, @lines)
  edit equations = @equations
  equations.reset(@places.count)

  for at, part in wired.parts {
    line = @lines[at]
    (from, to) = (@places.of_node[part.from], @places.of_node[part.to])
    volts = guess.across(part)
    amps = if line.needs_own_row() { guess.amps[at] } else { line.amps_at(volts) }
    equations.add_right(from, -amps)
    equations.add_right(to, amps)

    // A current into any node raises every voltage, so these can't cancel.
    equations.add_noise(from, rounding * amps.abs())
    equations.add_noise(to, rounding * amps.abs())

    if line.needs_own_row() {
      row = @places.of_part[at]
      equations.add(from, row, 1.0)
      equations.add(to, row, -1.0)
      weight = line.row_weight()
      equations.add(row, from, weight)
      equations.add(row, to, -weight)
      equations.add(row, row, -weight * line.ohms)
      equations.add_right(row, weight * line.missing_volts(volts, amps))
    } else {
      siemens = 1.0 / line.ohms
      equations.add(from, from, siemens)
      equations.add(from, to, -siemens)
      equations.add(to, from, -siemens)
      equations.add(to, to, siemens)
    }
  }
}

// As a stage shrinks to nothing, one equation in each loop or cut only repeats the others, and the
// current around the loop or the voltage across the cut is left to rounding. So that equation is
// replaced by one which says that the tied values change together.
fn Solver.apply_ties(edit self, wired: Circuit, stage: Stage, guess: Point) {
  for around in copy @ties.loops { @tie_loop(wired, around, stage, guess) }
  for cut in copy @ties.cuts { @tie_cut(wired, cut, guess) }
}

fn Solver.tie_loop(edit self, wired: Circuit, around: Loop, stage: Stage, guess: Point) {
  terms = around.others + [Term { part: around.capacitor, sign: -1.0 }]

  // An ohm anywhere in the loop is enough to fix its current.
  if not terms.all(term => @lines[term.part].needs_own_row()) { return }

  (row, scale) = (@places.of_part[around.capacitor], smallest_store(wired, terms))
  @equations.clear_row(row)
  for term in terms {
    match wired.parts[term.part].device {
      :capacitor(farads, _) => {
        factor = term.sign * scale / farads
        @equations.add(row, @places.of_part[term.part], factor)
        @equations.add_right(row, -factor * guess.amps[term.part])
      }
      :source(source) =>
        @equations.add_right(row, -term.sign * scale * source.slope(stage.clock.now, stage.later))
      else => panic("a loop has only capacitors and sources")
    }
  }
}

fn Solver.tie_cut(edit self, wired: Circuit, cut: Cut, guess: Point) {
  (row, scale) = (@places.of_node[cut.node], smallest_store(wired, cut.inductors))
  @equations.clear_row(row)
  for term in cut.inductors {
    part = wired.parts[term.part]
    :inductor(henries, _) = part.device else panic("a cut has only inductors")
    factor = term.sign * scale / henries
    @equations.add(row, @places.of_node[part.from], factor)
    @equations.add(row, @places.of_node[part.to], -factor)
    @equations.add_right(row, -factor * guess.across(part))
  }
}

// The fewest farads or henries among some parts. Scaling by it makes a tie's largest factor 1.
fn smallest_store(wired: Circuit, terms: [Term]) -> F64 {
  var least = F64.infinity()
  for term in terms {
    if wired.parts[term.part].device is :capacitor(size, _) | :inductor(size, _) {
      least = min(least, size)
    }
  }

  least
}

// Applies the solved corrections, and returns true if all of them were within tolerance.
fn Solver.correct(self, wired: Circuit, edit point: Point, tolerance: Tolerance) -> Bool {
  var is_close = true
  for node in 0..wired.nodes.size {
    change = @equations.solution(@places.of_node[node])
    point.volts[node] += change
    is_close = is_close and tolerance.volts_ratio(change, point.volts[node]) <= 1.0
  }

  for at, part in wired.parts {
    before = point.amps[at]
    if @lines[at].needs_own_row() {
      point.amps[at] += @equations.solution(@places.of_part[at])
    } else {
      point.amps[at] = @lines[at].amps_at(point.across(part))
    }

    is_close = is_close and tolerance.amps_ratio(point.amps[at] - before, point.amps[at]) <= 1.0
  }

  is_close
}

// Returns true if every diode's real current matches the one that its tangent gave.
fn move_junctions(wired: Circuit, edit point: Point, tolerance: Tolerance) -> Bool {
  var all_agree = true
  for at, part in wired.parts {
    :diode(diode) = part.device else continue

    // The tangent gives this more exactly than the nodes do, when both are far from ground.
    (amps, siemens) = diode.conduct(point.junctions[at])
    proposed = point.junctions[at] + (point.amps[at] - amps) / siemens
    all_agree = all_agree and diode.obeys(proposed, point.amps[at], tolerance.floor.volts)
    point.junctions[at] = diode.next_guess(point.junctions[at], proposed)
  }

  all_agree
}
