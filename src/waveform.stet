// Prints the watched values as the simulation goes, so that a long run needs no more memory.
import ./parts_list { Job }
import ./units { Instant }

// Rows at evenly spaced times. The first is at the time that the job is shown from, or the first
// step if that's 0, and the last is the end of the run.
pub type Table { last_time: Instant = 0, last_values: List<F64> = [], next_row: Instant }

pub fn Table.new(job: Job) -> Table { Table { next_row: max(job.shown_from, 1) } }

const time_width = 12
const value_width = 12

fn cell(text: Str, label: Str) -> Text {
  "  " + text.pad_start(max(value_width, label.char_count()))
}

pub fn heading(job: Job) -> Text {
  labels = job.watched.map(signal => cell(signal.label, signal.label))
  "{"time".pad_start(time_width)}{labels.join("")}"
}

// Prints the rows that fall within the step that ended at `time`.
pub fn Table.add<E>(edit self, job: Job, time: Instant, values: [F64], print: fn(Str) fails E) {
  while @last_time < @next_row <= time {
    print(@row(job, time, values))
    if @next_row == job.duration { break }
    offset = (@next_row + 1 - job.shown_from).round_up(job.row_spacing)
    @next_row = min(job.shown_from + offset, job.duration)
  }

  @last_time = time
  @last_values = values
}

fn Table.row(self, job: Job, time: Instant, values: [F64]) -> Text {
  share = F64(@next_row - @last_time) / F64(time - @last_time)
  var line = units.show_exact_time(@next_row).pad_start(time_width)
  for at, signal in job.watched {
    value = if @next_row == time {
      values[at]
    } else {
      @last_values[at] + share * (values[at] - @last_values[at])
    }

    line.add(cell(units.show(value, signal.probe.unit()), signal.label))
  }

  line
}

// A name can't hold a quote, but a label such as v(a,b) has a comma.
pub fn csv_heading(job: Job) -> Text {
  "time" + job.watched.map(signal => ",\"{signal.label}\"").join("")
}

// One step, in seconds, volts and amperes.
pub fn csv_row(time: Instant, values: [F64]) -> Text {
  picoseconds = 1_000_000_000_000
  "{time / picoseconds}.{(time % picoseconds).zero_pad(12)}"
    + values.map(value => ",{value}").join("")
}
