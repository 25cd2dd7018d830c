// The values on one line of a parts list, as in "100u initial=5".
import ./units { Instant, Interval, Unit }

// Something that's wrong with a line, in words for its author.
pub data Mistake { message: Text }

pub fn number(text: Str, unit: Unit) -> F64 {
  units.parse(text, unit)
    else fail Mistake { message: "'{text}' isn't a number such as 15, 4.7k or 100m{unit.symbol}" }
}

pub fn positive(text: Str, unit: Unit) -> F64 {
  value = number(text, unit)
  if value <= 0.0 {
    fail Mistake { message: "'{text}' has to be more than zero" }
  }

  value
}

pub fn instant(text: Str) -> Instant {
  units.parse_instant(text)
    else fail Mistake { message: "'{text}' isn't a time from 0 to a million seconds, such as 20ms" }
}

pub fn interval(text: Str) -> Interval {
  Interval.of(instant(text)) else fail Mistake { message: "'{text}' has to be at least 1ps" }
}

// Reads a frequency, and returns its period to the nearest picosecond.
pub fn period_of_frequency(text: Str) -> Interval {
  _ = positive(text, :hertz)
  units.parse_period(text)
    else fail Mistake { message: "'{text}' isn't a frequency from 1uHz to 1000GHz" }
}

// Reads a percentage as a share of 1. The sign is required, since 0.5 might mean either.
pub fn share(text: Str) -> F64 {
  value = number(text, :percent) / 100.0
  if not (text.ends_with("%") and 0.0 < value < 1.0) {
    fail Mistake { message: "'{text}' isn't a percentage between 0% and 100%" }
  }

  value
}

// Reads a percentage, and returns that much of `whole`, or none if it rounds to no time at all.
pub fn part_of(whole: Interval, text: Str) -> Interval? {
  _ = share(text)
  units.parse_part_of(whole, text)
}

// Each field is removed as it's read, so that `finish` can refuse one that's misspelled.
pub type Fields { bare: Text?, named: Map<Text, Text>, allowed: List<Text> }

pub fn Fields.new(words: [Str]) -> Fields {
  var fields = Fields { bare: none, named: Map(), allowed: [] }
  for word in words {
    (key, value) = word.cut('=')
    if value is some(text) {
      if key.is_empty() or text.is_empty() {
        fail Mistake { message: "write name=value with no spaces, not '{word}'" }
      }

      if fields.named.has(key) { fail Mistake { message: "{key}= is given twice" } }
      fields.named[key] = text
    } else {
      if fields.bare is not none { fail Mistake { message: "unexpected '{word}'" } }
      fields.bare = word
    }
  }

  fields
}

// Returns the value that has no name.
pub fn Fields.value(edit self) -> Text? { @bare.take() }

// Unlike reading a field, this doesn't add it to the settings that a refusal offers.
pub fn Fields.has(self, key: Str) -> Bool { @named.has(key) }

pub fn Fields.text(edit self, key: Str) -> Text? {
  @allowed.push(key)
  @named.swap_remove(key)
}

pub fn Fields.number(edit self, key: Str, unit: Unit) -> F64? { number(try @text(key), unit) }

pub fn Fields.positive(edit self, key: Str, unit: Unit) -> F64? { positive(try @text(key), unit) }

pub fn Fields.finish(self) {
  if @bare is some(word) { fail Mistake { message: "unexpected '{word}'" } }
  if @named.keys().first() is some(key) {
    fail Mistake { message: "{key}= isn't one of this part's settings: {@allowed.join(", ")}" }
  }
}
