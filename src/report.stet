// The summary that follows the waveforms.
import unicode
import ./analysis { Findings }
import ./circuit { Part }
import ./cycle_stresses { CycleStress }
import ./heat { Means }
import ./parts_list { Job }
import ./ratings { Figure }
import ./ripple { Settled }
import ./settling { Shape, cycles_needed }
import ./signal { Signal }
import ./stresses { Stress }
import ./units { Instant, show, show_time }

pub fn summary(job: Job, findings: Findings) -> Text {
  sections = [
    peaks_section(job, findings),
    ripple_section(job, findings),
    power_section(job, findings),
    switches_section(job, findings),
    ratings_section(job, findings),
    section("Warnings", findings.warnings),
  ]
  sections.filter(text => not text.is_empty()).join("\n")
}

// Returns nothing if there are no lines.
fn section(title: Str, lines: [Text]) -> Text {
  if lines.is_empty() { return "" }
  "{title}\n" + lines.map(line => "  {line}\n").join("")
}

// Names go on the left, and numbers on the right.
fn aligned(rows: [List<Text>]) -> List<Text> {
  alignments: List<unicode.Align> =
    List.filled_by(rows[0].size, at => if at == 0 { :left } else { :right })
  unicode.format_table(rows, alignments).lines().map(line => "{line}")
}

fn peaks_section(job: Job, findings: Findings) -> Text {
  var rows: List<List<Text>> = [["", "lowest", "at", "highest", "at", "final"]]
  for at, signal in job.watched {
    (seen, unit) = (findings.peaks[at], signal.probe.unit())
    rows.push([
      signal.label,
      show(seen.low.value, unit),
      show_time(seen.low.time),
      show(seen.high.value, unit),
      show_time(seen.high.time),
      show(seen.last.value, unit),
    ])
  }

  title = if job.shown_from == 0 { "Peaks" } else { "Peaks from {show_time(job.shown_from)}" }
  section(title, aligned(rows))
}

fn ripple_section(job: Job, findings: Findings) -> Text {
  reasons: List<Text> = match findings.ripple {
    :settled(settled) => return settled_section(job, settled)
    :changing(signal, mismatch) => [
      "Not settled: {signal.label} changed by {show(mismatch.change, signal.probe.unit())} from "
        + "one cycle to the next, where {show(mismatch.allowed, signal.probe.unit())} is allowed.",
      "Run for longer, or raise the tolerance.",
    ]
    :charging(capacitor) => [
      "Not settled: {capacitor.name} is still charging or draining, with a mean current of "
        + "{show(capacitor.amps, :ampere)}.",
      "Run for longer, or start it nearer its final voltage.",
    ]
    :too_few_cycles(rhythm) => [
      "The run is too short for {cycles_needed} whole cycles of {show_time(rhythm.length)}, "
        + "counted from {show_time(rhythm.start)}.",
    ]
    :no_rhythm(:nothing_repeats) => ["Nothing repeats: there's no sine source or repeating switch."]
    :no_rhythm(:no_common_cycle) => ["The frequencies have no common cycle that fits in the run."]
  }

  section("No ripple is reported", reasons)
}

fn settled_section(job: Job, settled: Settled) -> Text {
  var rows: List<List<Text>> = [["", "peak to peak", "mean", "lowest", "highest"]]
  for at, signal in job.watched { rows.push(ripple_row(signal, settled.shapes[at])) }

  title = "Ripple over the last cycle of {show_time(settled.rhythm.length)}, "
    + "settled since {show_time(settled.since)}"
  section(title, aligned(rows))
}

fn ripple_row(signal: Signal, shape: Shape) -> List<Text> {
  claim result[0] == signal.label and result[1] == show(shape.high - shape.low, signal.probe.unit())

  unit = signal.probe.unit()
  [
    signal.label,
    show(shape.ripple(), unit),
    show(shape.mean, unit),
    show(shape.low, unit),
    show(shape.high, unit),
  ]
}

fn power_section(job: Job, findings: Findings) -> Text {
  if not job.shows_power { return "" }
  means = findings.means
    else return section("No power is reported", ["There's no settled cycle to measure."])

  var rows: List<List<Text>> = [[""] + Figure.all.map(figure => "{figure.title}")]
  for at, part in job.circuit.parts { rows.push(power_row(part, means[at])) }
  var lines = aligned(rows)
  if not job.loads.is_empty() { lines.push(efficiency_line(job, means)) }
  section("Power over the last cycle", lines)
}

fn efficiency_line(job: Job, means: [Means]) -> Text {
  found = heat.efficiency(job.circuit, job.loads, means)
    else return "No efficiency: the sources supply no power."
  "Efficiency {(100.0 * found.taken / found.supplied).to_fixed(2)}%: "
    + "{show(found.taken, :watt)} out of {show(found.supplied, :watt)}"
}

fn power_row(part: Part, means: Means) -> List<Text> {
  [part.name] + Figure.all.map(figure => power_cell(part, means, figure))
}

fn power_cell(part: Part, means: Means, figure: Figure) -> Text {
  claim if part.device.has(figure) { result == show(means.figure(figure), figure.unit) }

  if part.device.has(figure) { show(means.value(figure), figure.unit) } else { "-" }
}

fn switches_section(job: Job, findings: Findings) -> Text {
  var lines = List<Text>()
  for at, part in job.circuit.parts {
    if describe_changes(part, findings.changes[at]) is some(line) { lines.push(line) }
  }

  section("Switches", lines)
}

fn describe_changes(part: Part, made: Int) -> Text? {
  :switch(switch) = part.device else return none
  line = "{part.name} made {made.with_noun("change", "changes")}"
  if switch.schedule is :listed(times) and times.size > made {
    return "{line}, and the run ended before the other {times.size - made}"
  }

  line
}

fn ratings_section(job: Job, findings: Findings) -> Text {
  was_followed = findings.first_blur is none
  var lines = List<Text>()
  for at, part in job.circuit.parts {
    for stress in findings.stresses {
      if stress.part == at {
        lines.push(rating_line(part.name, stress, job.shown_from, was_followed))
      }
    }

    for stress in findings.cycle_stresses {
      if stress.part == at {
        lines.push(cycle_rating_line(part.name, stress, was_followed))
      }
    }
  }

  section("Ratings", lines)
}

fn rating_line(name: Str, stress: Stress, shown_from: Instant, was_followed: Bool) -> Text {
  claim if result.starts_with("ok") { was_followed }
  claim result.starts_with("OVER") == stress.rating.is_passed_by(stress.peak.value)
  claim result.bytes[6..].starts_with(
    "{name} {stress.rating.quantity.name} reached {show(stress.peak.value, stress.rating.quantity.unit)}"
  )

  quantity = stress.rating.quantity
  reached = "{name} {quantity.name} reached {show(stress.peak.value, quantity.unit)}"
  rated = "rated {show(stress.rating.limit, quantity.unit)}"
  since = if shown_from == 0 { "" } else { " since {show_time(shown_from)}" }
  first = stress.first_over else return within_rating(reached + since, rated, was_followed)
  "OVER  {reached} at {show_time(stress.peak.time)}, {rated}; "
    + "over for {show_span(stress.time_over)} in all, first at {show_first(first, stress.time_over)}"
}

fn cycle_rating_line(name: Str, stress: CycleStress, was_followed: Bool) -> Text {
  claim if result.starts_with("ok") { was_followed and stress.size is not none }
  claim result.starts_with("OVER")
    == (stress.size is some(value) and stress.rating.is_passed_by(value))
  claim if stress.size is some(value) {
    result.bytes[6..].starts_with(
      "{name} {stress.rating.figure.title} is {show(value, stress.rating.figure.unit)}"
    )
  }

  figure = stress.rating.figure
  rated = "rated {show(stress.rating.limit, figure.unit)}"
  size = stress.size else return "?     {name} {figure.title} needs a settled cycle, {rated}"
  found = "{name} {figure.title} is {show(size, figure.unit)}"
  if stress.is_over() { return "OVER  {found}, {rated}" }
  within_rating(found, rated, was_followed)
}

fn within_rating(found: Str, rated: Str, was_followed: Bool) -> Text {
  if was_followed { return "ok    {found}, {rated}" }
  "?     {found}, {rated}, but a peak may have been missed"
}

fn show_span(picoseconds: F64) -> Text {
  if picoseconds < 1.0 { "less than 1 ps" } else { show(picoseconds / 1e12, :second) }
}

// Five digits can be too few to place a brief overload that comes late in the run.
fn show_first(time: Instant, time_over: F64) -> Text {
  rounded = show_time(time)
  is_close = units.parse_instant(rounded.replace(" ", "")) is some(shown)
    and F64((shown - time).abs()) <= 0.005 * time_over
  if is_close { rounded } else { units.show_exact_time(time) }
}
