// The simulation's clock, and the switches that change as it moves.
import ./schedule { Schedule }
import ./units { Instant }

// How many changes the schedule has before `end`, found by looking at every picosecond.
pub spec fn changes_before(planned: Schedule, end: Int) -> Int {
  range_list(0, end).count(time => planned.changes_at(time))
}

// One switch's place in its schedule. `next` is its next change, or the end of the run.
type Cursor { planned: Schedule, changes: Instant, next: Instant }

pub type Timeline { pub readonly now: Instant, pub readonly end: Instant, cursors: List<Cursor> }
  claim @now <= @end
  claim every cursor in @cursors { cursor.is_up_to_date(@now, @end) }

spec fn Cursor.is_up_to_date(self, now: Int, end: Int) -> Bool {
  min(now + 1, end) <= @next <= end
    and (@next == end or @planned.changes_at(@next))
    and (every time in now + 1..@next { not @planned.changes_at(time) })
    and @changes == changes_before(@planned, min(now + 1, end))
}

fn Cursor.new(planned: Schedule, end: Instant) -> Cursor {
  claim result.is_up_to_date(0, end) and result.planned == planned

  var cursor = Cursor { planned, changes: 0, next: planned.first_change(0, end) }
  if cursor.next == 0 and end > 0 { cursor.change(end) }
  cursor
}

fn Cursor.advance(edit self, from: Instant, to: Instant, end: Instant) -> Bool {
  proved require @is_up_to_date(from, end) and from < to <= @next
  claim @is_up_to_date(to, end) and @planned == old @planned
  claim result == (to < end and @planned.changes_at(to))

  if to < @next or to == end { return false }
  @change(end)
  true
}

fn Cursor.change(edit self, end: Instant) {
  @changes += 1
  @next = @planned.first_change(@next + 1, end)
}

// Starts at time 0, with the changes that are due then already made.
pub fn Timeline.new(schedules: [Schedule], end: Instant) -> Timeline {
  claim result.now == 0 and result.end == end and result.schedules() == schedules

  Timeline { now: 0, end, cursors: schedules.map(planned => Cursor(planned, end)) }
}

pub spec fn Timeline.schedules(self) -> [Schedule] { @cursors.map(cursor => cursor.planned) }

// The start counts too, since that's when the sources come on.
pub spec fn Timeline.is_at_change(self) -> Bool {
  @now == 0 or (@now < @end and any planned in @schedules() { planned.changes_at(@now) })
}

// How many times a switch has changed. A change at the end of the run has no effect, and isn't
// made.
pub fn Timeline.changes(self, switch: Size) -> Int {
  require switch < @cursors.size
  claim result == changes_before(@schedules()[switch], min(@now + 1, @end))

  @cursors[switch].changes
}

// Returns the next switching instant, or the end of the run. No step may go past it.
pub fn Timeline.next_stop(self) -> Instant {
  claim min(@now + 1, @end) <= result <= @end
  claim every cursor in @cursors { result <= cursor.next }

  var stop = @end
  for cursor in @cursors { stop = min(stop, cursor.next) }
  stop
}

// Moves the clock on, makes the changes that are due at the new time, and returns true if any were.
pub fn Timeline.advance(edit self, to: Instant) -> Bool {
  proved require @now < to <= @next_stop()
  claim result == @is_at_change()
  claim @now == to and @end == old @end and @schedules() == old @schedules()
  claim every planned in @schedules() {
    every time in old @now + 1..to { not planned.changes_at(time) }
  }

  var has_changed = false
  for at in 0..@cursors.size {
    invariant has_changed
      == (to < @end and any done in 0..at { @cursors[done].planned.changes_at(to) })

    if @cursors[at].advance(@now, to, @end) { has_changed = true }
  }

  @now = to
  has_changed
}
