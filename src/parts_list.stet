// Reads a parts list: a part or an instruction on each line, and comments after #.
import ./circuit { Circuit, Part, ground }
import ./devices { Kind }
import ./fields { Fields, Mistake }
import ./signal { Probe, Signal }
import ./units { Instant, Interval }

// A circuit, and what to do with it.
pub data Job {
  circuit: Circuit,
  duration: Interval,
  // The rows and peaks leave out what comes before this.
  shown_from: Instant,
  watched: List<Signal>,
  row_spacing: Interval,
  tolerance: F64,
  shows_power: Bool,
  // The parts whose power counts as output.
  loads: List<Size>,
} where shown_from < duration

pub fn Job.needs_means(self) -> Bool {
  @shows_power or @circuit.parts.any(part => not part.cycle_ratings.is_empty())
}

// Everything that's wrong with a parts list.
pub data Invalid { messages: List<Text> }

// What a line said, for a mistake in it that only shows once the whole list has been read.
data Numbered<T> { line_number: Int, value: T }

// Does some work on a line, and puts the line's number on any mistake.
fn on_line<T>(line_number: Int, work: fn() -> T fails Mistake) -> T {
  work() catch mistake {
    fail Mistake { message: "line {line_number}: {mistake.message}" }
  }
}

type Draft {
  nodes: List<Text> = ["0"],
  parts: List<Part> = [],
  duration: Interval? = none,
  row_spacing: Interval? = none,
  tolerance: F64? = none,
  // These may come before the nodes, the parts or the length of the run that they depend on.
  watches: List<Numbered<Text>> = [],
  power_line: Numbered<List<Text>>? = none,
  from_line: Numbered<Instant>? = none,
}

pub fn parse(text: Str) -> Job {
  var draft = Draft {}, messages = List<Text>()
  for index, line in text.trim_prefix("\u{feff}").lines() {
    (line_number, words) = (index + 1, line.cut('#').0.words().list())
    on_line(line_number, () => draft.add_line(line_number, words)) catch mistake {
      messages.push(mistake.message)
    }
  }

  if not messages.is_empty() { fail Invalid { messages } }
  draft.finish() catch mistake { fail Invalid { messages: [mistake.message] } }
}

fn Draft.add_line(edit self, line_number: Int, words: [Str]) {
  match words {
    [] => {}
    ["run", ..] => @duration = fields.interval(only_value(words, @duration is not none))
    ["every", ..] => @row_spacing = fields.interval(only_value(words, @row_spacing is not none))
    ["tolerance", ..] => @tolerance = fields.share(only_value(words, @tolerance is not none))
    ["from", ..] => {
      time = fields.instant(only_value(words, @from_line is not none))
      @from_line = Numbered { line_number, value: time }
    }
    ["watch"] => fail Mistake { message: "say what to watch, as in 'watch v(out) i(R1)'" }
    ["watch", ..] => for label in words[1..] {
      @watches.push(Numbered { line_number, value: label })
    }
    ["power", ..] => {
      check_once(words[0], @power_line is not none)
      @power_line = Numbered { line_number, value: words[1..].map(name => "{name}") }
    }
    [first, ..] => {
      kind = Kind.from_name(first) else {
        known = Kind.all.map(each_kind => each_kind.name).join(", ")
        fail Mistake {
          message: "'{first}' isn't one of {known}, run, watch, every, tolerance, power, from",
        }
      }

      @add_part(kind, words[1..])
    }
  }
}

fn check_once(instruction: Str, was_given: Bool) {
  if was_given { fail Mistake { message: "{instruction} is given twice" } }
}

// Returns the value of an instruction that may only be given once.
fn only_value(words: [Str], was_given: Bool) -> Str {
  check_once(words[0], was_given)
  [_, value] = words else fail Mistake { message: "{words[0]} takes one value" }
  value
}

fn Draft.add_part(edit self, kind: Kind, words: [Str]) {
  [name, from, to, ..] = words else fail Mistake { message: "expected a name and two nodes" }
  for word in words[..3] { check_name(word) }
  if @parts.any(other => other.name == name) {
    fail Mistake { message: "there's already a part named {name}" }
  }

  var given = Fields(words[3..])
  device = devices.read(kind, edit given)
  ratings = devices.read_ratings(edit given)
  cycle_ratings = devices.read_cycle_ratings(name, device, edit given)
  given.finish()
  added = Part { name, from: @add_node(from), to: @add_node(to), device, ratings, cycle_ratings }
  @parts.push(added)
}

const punctuation = ascii_set("(),=\"")

fn check_name(word: Str) {
  if word.find_in(punctuation) is not none or word.chars.any(c => c.is_unsafe_to_print()) {
    fail Mistake { message: "expected a name and two nodes, but '{word}' can't be a name" }
  }
}

fn Draft.find_node(self, name: Str) -> Size? {
  if name.lower_ascii() is "gnd" | "ground" { return ground }
  @nodes.find_where(node => node == name)
}

fn Draft.add_node(edit self, name: Str) -> Size {
  if @find_node(name) is some(node) { return node }
  @nodes.push(name)
  @nodes.size - 1
}

fn Draft.finish(self) -> Job {
  if @parts.is_empty() { fail Mistake { message: "there are no parts" } }
  duration = @duration
    else fail Mistake { message: "say how long to simulate, with a line such as 'run 100ms'" }

  shown_from = @shown_from(duration)
  Job {
    circuit: Circuit { nodes: @nodes, parts: @parts },
    duration,
    shown_from,
    watched: @watched(),
    row_spacing: @row_spacing else (duration - shown_from).ceil_div(20),
    tolerance: @tolerance else 0.001,
    shows_power: @power_line is not none,
    loads: @loads(),
  }
}

fn Draft.shown_from(self, duration: Interval) -> Instant {
  from = @from_line else return 0
  on_line(from.line_number, () => {
    if from.value < duration { return from.value }
    end = units.show_exact_time(duration)
    fail Mistake { message: "from has to be before the end of the run, at {end}" }
  })
}

// With no watch line, every node's voltage is watched.
fn Draft.watched(self) -> List<Signal> {
  if @watches.is_empty() {
    return List.filled_by(@nodes.size - 1, at => {
      Signal { label: "v({@nodes[at + 1]})", probe: :voltage(at + 1, ground) }
    })
  }

  @watches.map(watch => {
    Signal { label: watch.value, probe: on_line(watch.line_number, () => @probe_for(watch.value)) }
  })
}

fn Draft.loads(self) -> List<Size> {
  power = @power_line else return []
  var loads = List<Size>()
  for name in power.value {
    loads.push(on_line(power.line_number, () => @next_load(name, loads)))
  }

  loads
}

fn Draft.next_load(self, name: Str, earlier: [Size]) -> Size {
  load = @known_part(name)
  if earlier.has(load) { fail Mistake { message: "{name} is named twice as a load" } }
  if not @parts[load].device.has(:mean_power) {
    fail Mistake { message: "{name} can't be a load, since it only stores energy" }
  }

  load
}

fn Draft.probe_for(self, label: Str) -> Probe {
  (quantity, rest) = label.cut('(')
  names = rest?.strip_suffix(")")?.split(',').list() else []
  match (quantity, names[..]) {
    ("v" | "V", [node]) => :voltage(@known_node(node), ground)
    ("v" | "V", [from, to]) => :voltage(@known_node(from), @known_node(to))
    ("i" | "I", [name]) => :current(@known_part(name))
    else => fail Mistake { message: "'{label}' isn't v(NODE), v(NODE,NODE) or i(PART)" }
  }
}

fn Draft.known_node(self, name: Str) -> Size {
  @find_node(name) else fail Mistake { message: "there's no node named {name}" }
}

fn Draft.known_part(self, name: Str) -> Size {
  @parts.find_where(part => part.name == name)
    else fail Mistake { message: "there's no part named {name}" }
}
