// Numbers as they're written on a schematic, such as 4.7k or 100uF, and the simulation's clock.
import printf
import ./fraction { Fraction }

// A million seconds. The sum of a few instants still fits an Int.
pub const last_instant = 1_000_000_000_000_000_000

// Time is counted in whole picoseconds, so that a step can end exactly on a switching instant.
pub type Instant = Int where 0 <= it <= last_instant
pub type Interval = Int where 1 <= it <= last_instant

pub fn seconds(picoseconds: Int) -> F64 { F64(picoseconds) / 1e12 }

pub table Unit | symbol: Str {
  volt         | "V"
  ampere       | "A"
  watt         | "W"
  ohm          | "ohm"
  farad        | "F"
  henry        | "H"
  second       | "s"
  hertz        | "Hz"
  degree       | "deg"
  percent      | "%"
}

// Returns the power of ten that a prefix stands for.
fn prefix_power(prefix: Str) -> Int? {
  match prefix {
    "p" => -12
    "n" => -9
    "u" | "µ" | "μ" => -6
    "m" => -3
    "" => 0
    "k" | "K" => 3
    "M" | "meg" | "Meg" => 6
    "G" => 9
    else => none
  }
}

const numeral = ascii_set("0123456789.+-eE")

// Splits a number such as "4.7kohm" into its numeral and the power of ten of its prefix.
fn split(text: Str, unit: Unit) -> (Str, Int)? {
  end = text.skip(0, numeral)
  suffix = if unit is :ohm { text[end..].replace("Ω", "ohm") } else { copy text[end..] }
  (text[..end], try prefix_power(suffix.trim_suffix(unit.symbol)))
}

// Reads a number with an optional prefix, and then optionally the symbol of `unit`. The decimal
// point is moved before rounding to a float, so that 0.1m and 100u are the same number.
pub fn parse(text: Str, unit: Unit) -> F64? {
  (written, power) = try split(text, unit)
  (digits, exponent) = try (try written.to_float()).decimal_digits()
  value = F64.from_decimal(digits, exponent + power)
  if value.is_finite() { value } else { none }
}

// Returns the number times 10^shift with all of its digits, or none if it's negative.
fn parse_exactly(text: Str, unit: Unit, shift: Int) -> Fraction? {
  (written, power) = try split(text, unit)
  fraction.parse(written, power + shift)
}

// Reads a time, to the nearest picosecond.
pub fn parse_instant(text: Str) -> Instant? {
  Instant.of(try parse_exactly(text, :second, 12)?.nearest())
}

// Reads a frequency, and returns its period to the nearest picosecond.
pub fn parse_period(frequency: Str) -> Interval? {
  Interval.of(try parse_exactly(frequency, :hertz, -12)?.inverse().nearest())
}

// Reads a percentage, and returns that much of `whole` to the nearest picosecond, if it isn't 0.
pub fn parse_part_of(whole: Interval, percentage: Str) -> Interval? {
  Interval.of(try parse_exactly(percentage, :percent, -2)?.times(u64(whole)).nearest())
}

const prefixes: List<Text> = ["p", "n", "u", "m", "", "k", "M", "G"]

// Writes a value to five significant digits, as in "4.7000 mV". Less than 1e-12 is written as 0.
pub fn show(value: F64, unit: Unit) -> Text {
  if value.abs() < 1e-12 { return "0 {unit.symbol}" }

  // Rounding comes first, since it can carry into the next prefix.
  scientific = printf.format_double(value.abs(), 'e', 4)
  sign = if value < 0.0 { "-" } else { "" }
  (mantissa, exponent) = scientific.cut('e')
  if exponent?.to_int() is some(power) and prefixes.get(power.floor_div(3) + 4) is some(prefix) {
    digits = mantissa.replace(".", "")
    point = power.floor_mod(3) + 1
    return "{sign}{digits[..point]}.{digits[point..]} {prefix}{unit.symbol}"
  }

  "{sign}{scientific} {unit.symbol}"
}

// Writes a time with all of its digits, as in "1.25 ms".
pub fn show_exact_time(time: Instant) -> Text {
  if time == 0 { return "0 s" }
  var scale = 1, group = 0
  while group < 4 and time >= scale * 1000 {
    scale *= 1000
    group += 1
  }

  number = "{time / scale}.{(time % scale).zero_pad(3 * group)}"
  "{number.without_trailing_zeros()} {prefixes[group]}s"
}

// Writes a time to five significant digits.
pub fn show_time(time: Instant) -> Text { show(seconds(time), :second) }
