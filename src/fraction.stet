// Exact numbers, for working out times. A long time has 18 digits, and a float only keeps 15.
import big { Nat }

pub type Fraction { top: Nat, bottom: Nat }

// Returns a numeral such as "1.5e-3" times 10^shift, or none if it's negative or isn't a number.
pub fn parse(numeral: Str, shift: Int) -> Fraction? {
  // This checks the syntax too, and keeps out an exponent that would take for ever to work out.
  rough = try numeral.to_float()
  if rough < 0.0 { return none }
  if rough == 0.0 { return Fraction { top: Nat.zero(), bottom: power_of_ten(0) } }

  lowered = numeral.lower_ascii()
  (mantissa, exponent) = lowered.trim_prefix("+").cut('e')
  (whole, after_point) = mantissa.cut('.')
  places = after_point else ""
  digits = try Nat.parse_decimal(whole + places, numeral.size)
  power = (try (exponent else "0").to_int()) + shift - places.size
  Fraction { top: digits.mul(power_of_ten(max(power, 0))), bottom: power_of_ten(max(-power, 0)) }
}

fn power_of_ten(power: Size) -> Nat { Nat.from_u64(10).pow(power) }

pub fn Fraction.times(self, factor: u64) -> Fraction {
  Fraction { top: @top.mul(Nat.from_u64(factor)), bottom: @bottom }
}

pub fn Fraction.inverse(self) -> Fraction { Fraction { top: @bottom, bottom: @top } }

// A half rounds up. Returns none if the number is too large for an Int, or is the inverse of zero.
pub fn Fraction.nearest(self) -> Int? {
  division = try @top.shl(1).add(@bottom).div_rem(@bottom.shl(1))
  Int.of(try division.quotient.to_u64())
}
