// Exact fractions. A float can't tell that 0.02 Torr is 20 mTorr, and a decimal can't hold a torr
// in pascals.
import big { Integer, Nat }

// A number is expanded in full, so without a limit a few bytes could ask for gigabytes.
const max_exponent = 999

// Always in lowest terms, so `==` compares values.
pub type Ratio { pub readonly numerator: Integer, pub readonly denominator: Nat }
  where not denominator.is_zero()

fn exact_quotient(dividend: Nat, divisor: Nat) -> Nat {
  division = dividend.div_rem(divisor) else panic("a common divisor isn't zero")
  division.quotient
}

fn reduced(numerator: Integer, denominator: Nat) -> Ratio {
  common = numerator.magnitude.gcd(denominator)
  magnitude = exact_quotient(numerator.magnitude, common)
  Ratio {
    numerator: Integer.from_sign_and_magnitude(numerator.negative, magnitude),
    denominator: exact_quotient(denominator, common),
  }
}

pub fn Ratio.new(numerator: Int, denominator: u64 = 1) -> Ratio {
  require denominator > 0

  reduced(Integer.from_int(numerator), Nat.from_u64(denominator))
}

fn times(a: Integer, b: Nat) -> Integer { a.mul(b.to_integer()) }

pub fn Ratio.add(self, other: Ratio) -> Ratio {
  sum = times(@numerator, other.denominator).add(times(other.numerator, @denominator))
  reduced(sum, @denominator.mul(other.denominator))
}

pub fn Ratio.sub(self, other: Ratio) -> Ratio {
  @add(Ratio { ..other, numerator: other.numerator.neg() })
}

pub fn Ratio.mul(self, other: Ratio) -> Ratio {
  reduced(@numerator.mul(other.numerator), @denominator.mul(other.denominator))
}

pub fn Ratio.div(self, other: Ratio) -> Ratio {
  require not other.numerator.is_zero()

  numerator = Integer.from_sign_and_magnitude(other.numerator.negative, other.denominator)
  @mul(Ratio { numerator, denominator: other.numerator.magnitude })
}

pub fn Ratio.is_at_most(self, other: Ratio) -> Bool {
  claim result
    == (@numerator.value() * other.denominator.value()
      <= other.numerator.value() * @denominator.value())

  times(@numerator, other.denominator).compare(times(other.numerator, @denominator)) <= 0
}

fn power_of_ten(exponent: Size) -> Nat { Nat.from_u64(10).pow(exponent) }

// Reads a number such as 12, -0.5, .5 or 1.5e15.
pub fn Ratio.parse(text: Str) -> Ratio? {
  lowered = text.lower_ascii()
  (signed, exponent_text) = lowered.cut('e')
  exponent = if exponent_text is some(written) { try written.to_int() } else { 0 }
  if not (-max_exponent <= exponent <= max_exponent) { return none }

  is_negative = signed.starts_with("-")
  (whole, after_point) = signed.trim_prefix(if is_negative { "-" } else { "+" }).cut('.')
  fraction = after_point else ""
  digits = "{whole}{fraction}"
  magnitude = try Nat.parse_decimal(digits, digits.size)
  scaled = magnitude.mul(power_of_ten(max(exponent, 0)))
  numerator = Integer.from_sign_and_magnitude(is_negative, scaled)
  reduced(numerator, power_of_ten(fraction.size + max(-exponent, 0)))
}

// Writes the number exactly, as `parse` reads it. Returns none if its digits never end.
pub fn Ratio.decimal(self) -> Text? {
  if @numerator.is_zero() { return "0" }

  // A denominator made of twos and fives has fewer of either than it has bits.
  places = @denominator.bit_length()
  scaled = reduced(times(@numerator, power_of_ten(places)), @denominator)
  if scaled.denominator != Nat.from_u64(1) { return none }

  all_digits = scaled.numerator.magnitude.decimal()
  var size = all_digits.size
  while all_digits[size - 1] == '0' { size -= 1 }
  sign = if @numerator.negative { "-" } else { "" }
  "{sign}{with_point(all_digits[..size], all_digits.size - places)}"
}

// Places the decimal point after `point` of the digits, using an exponent to spare many zeros.
fn with_point(digits: Str, point: Int) -> Text {
  require not digits.is_empty()

  exponent = point - 1
  has_many_zeros = point <= -4 or point >= digits.size + 6
  if has_many_zeros and exponent.abs() <= max_exponent {
    return "{with_point(digits, 1)}e{exponent}"
  }

  if point <= 0 { return "0.{"0".repeat(-point)}{digits}" }
  if point >= digits.size { return "{digits}{"0".repeat(point - digits.size)}" }
  "{digits[..point]}.{digits[point..]}"
}
