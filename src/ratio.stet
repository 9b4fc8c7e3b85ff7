// Exact fractions. A float can't tell that 0.02 Torr is 20 mTorr, and a decimal can't hold a torr
// in pascals.
import big { Integer, Nat, NatDivision }

part proofs/ratio, proofs/rounding

// A number is expanded in full, so without a limit a few bytes could ask for gigabytes.
const max_exponent = 999

// The significant digits that a rounded number keeps, unless it needs more.
pub const usual_digits = 4
pub type Digits = Size where it >= usual_digits

// It's always in lowest terms, which is why `==` compares values (`equals_by_value`).
pub type Ratio { pub readonly numerator: Integer, pub readonly denominator: Nat }
  where not denominator.is_zero()
  claim gcd_of(@numerator.magnitude.value(), @denominator.value()) == 1

spec fn gcd_of(a: Int, b: Int) -> Int {
  decreases b

  if a < 0 or b <= 0 { a } else { gcd_of(b, a % b) }
}

// The ratio's value is exactly `top / bottom`.
pub spec fn Ratio.equals(self, top: Int, bottom: Int) -> Bool {
  bottom != 0 and @top() * bottom == top * @bottom()
}

pub spec fn Ratio.top(self) -> Int { @numerator.value() }
pub spec fn Ratio.bottom(self) -> Int { @denominator.value() }

// Two ratios are `==` exactly when they're the same number.
pub proof fn Ratio.equals_by_value(self, other: Ratio) {
  claim (self == other) == @equals(other.top(), other.bottom())

  if @equals(other.top(), other.bottom()) {
    lowest_terms_are_unique(
      @numerator.magnitude.value(),
      @bottom(),
      other.numerator.magnitude.value(),
      other.bottom(),
    )
    @numerator.equals_by_value(other.numerator)
    @denominator.equals_by_value(other.denominator)
  }
}

// A sum is the same however its first term is written.
pub proof fn sum_of_equals(sum: Ratio, a: Ratio, b: Ratio, top: Int, bottom: Int) {
  require a.equals(top, bottom)
  require sum.equals(a.top() * b.bottom() + b.top() * a.bottom(), a.bottom() * b.bottom())
  claim sum.equals(top * b.bottom() + b.top() * bottom, bottom * b.bottom())

  prove a.bottom() * (sum.top() * bottom * b.bottom())
    == a.bottom() * ((top * b.bottom() + b.top() * bottom) * sum.bottom())
}

fn divide(dividend: Nat, divisor: Nat) -> NatDivision {
  dividend.div_rem(divisor) else panic("a divisor isn't zero")
}

// Euclid's algorithm. The library's `Nat.gcd` has no claim, so nothing could be proved from it.
fn gcd(a: Nat, b: Nat) -> Nat {
  claim result.value() == gcd_of(a.value(), b.value())

  var larger = a, smaller = b
  while not smaller.is_zero() {
    remainder = divide(larger, smaller).remainder
    larger = replace(edit smaller, remainder)
  }

  larger
}

fn reduced(numerator: Integer, denominator: Nat) -> Ratio {
  require not denominator.is_zero()
  claim result.equals(numerator.value(), denominator.value())

  common = gcd(numerator.magnitude, denominator)
  proof dividing_by_gcd(numerator.magnitude.value(), denominator.value())
  magnitude = divide(numerator.magnitude, common).quotient
  Ratio {
    numerator: Integer.from_sign_and_magnitude(numerator.negative, magnitude),
    denominator: divide(denominator, common).quotient,
  }
}

pub fn Ratio.new(numerator: Int, denominator: u64 = 1) -> Ratio {
  require denominator > 0
  claim result.equals(numerator, denominator)

  reduced(Integer.from_int(numerator), Nat.from_u64(denominator))
}

fn times(a: Integer, b: Nat) -> Integer { a.mul((copy b).to_integer()) }

pub fn Ratio.add(self, other: Ratio) -> Ratio {
  claim result.equals(@top() * other.bottom() + other.top() * @bottom(), @bottom() * other.bottom())

  sum = times(@numerator, other.denominator).add(times(other.numerator, @denominator))
  reduced(sum, @denominator.mul(other.denominator))
}

pub fn Ratio.sub(self, other: Ratio) -> Ratio {
  claim result.equals(@top() * other.bottom() - other.top() * @bottom(), @bottom() * other.bottom())

  @add(Ratio { ..other, numerator: other.numerator.neg() })
}

pub fn Ratio.mul(self, other: Ratio) -> Ratio {
  claim result.equals(@top() * other.top(), @bottom() * other.bottom())

  reduced(@numerator.mul(other.numerator), @denominator.mul(other.denominator))
}

pub fn Ratio.squared(self) -> Ratio { @mul(self) }

pub fn Ratio.div(self, other: Ratio) -> Ratio {
  require not other.numerator.is_zero()
  claim result.equals(@top() * other.bottom(), @bottom() * other.top())

  numerator = Integer.from_sign_and_magnitude(other.numerator.negative, other.denominator)
  reduced(@numerator.mul(numerator), @denominator.mul(other.numerator.magnitude))
}

pub fn Ratio.is_at_most(self, other: Ratio) -> Bool {
  claim result == (@top() * other.bottom() <= other.top() * @bottom())

  times(@numerator, other.denominator).compare(times(other.numerator, @denominator)) <= 0
}

spec fn ten_to(exponent: Int) -> Int { big.power(10, exponent) }

fn power_of_ten(exponent: Size) -> Nat { Nat.from_u64(10).pow(exponent) }

// Enough decimal places to reach the first digit that rounding drops from this number, or from its
// square root. Unless it's zero, each is at least one over the denominator, which has at most one
// digit for every three bits.
fn Ratio.places_for_rounding(self, kept: Digits) -> Size {
  claim ten_to(result) >= ten_to(kept) * @bottom()

  proof three_bits_fit_a_digit(@denominator.bit_length(), kept)
  @denominator.bit_length().ceil_div(3) + kept
}

// Rounds a number that was cut off at `places` decimal places. A half goes the same way as anything
// above it, so the digits that were cut off can't matter.
fn round_cut_off(is_negative: Bool, digits: Nat, places: Size, kept: Digits) -> Ratio {
  spec size = if digits.value() == 0 { 0 } else { rounded_digits(digits.value(), kept) }
  claim result.equals(if is_negative { -size } else { size }, ten_to(places))

  if digits.is_zero() { return Ratio(0) }
  step = power_of_ten(digits.decimal().size - kept)
  magnitude = divide(digits.add(step.shr(1)), step).quotient.mul(step)
  reduced(Integer.from_sign_and_magnitude(is_negative, magnitude), power_of_ten(places))
}

spec data Place { up: Int, down: Int }  // A digit there is worth 10^up / 10^down.

// The place is that of the last significant digit that's kept of `exact`, or a later one, and this
// number is off by at most a half there.
spec fn Ratio.is_right_at(self, exact: Ratio, kept: Int, place: Place) -> Bool {
  error = (@top() * exact.bottom() - exact.top() * @bottom()).abs()
  place.up >= 0
    and place.down >= 0
    and ten_to(kept - 1) * ten_to(place.up) * exact.bottom()
      <= exact.top().abs() * ten_to(place.down)
    and 2 * error * ten_to(place.down) <= ten_to(place.up) * @bottom() * exact.bottom()
}

spec fn Ratio.is_right_to_digits(self, exact: Ratio, kept: Int) -> Bool {
  if exact.top() == 0 { return @top() == 0 }
  any place: Place { @is_right_at(exact, kept, place) }
}

// Rounds to `kept` significant digits, with halves away from zero.
pub fn Ratio.rounded(self, kept: Digits = usual_digits) -> Ratio {
  // The 4 is README.md's promise, and isn't `usual_digits` so that lowering that fails the proof.
  claim kept >= 4 and result.is_right_to_digits(self, kept)

  places = @places_for_rounding(kept)
  scaled = divide(@numerator.magnitude.mul(power_of_ten(places)), @denominator).quotient
  nearest = round_cut_off(@numerator.negative, scaled, places, kept)
  proof rounding_is_right(self, nearest, scaled.value(), places, kept)
  nearest
}

// The square root, rounded in the same way to the usual digits.
pub fn Ratio.rounded_root(self) -> Ratio {
  require not @numerator.negative

  places = @places_for_rounding(usual_digits)
  scaled = divide(@numerator.magnitude.mul(power_of_ten(2 * places)), @denominator).quotient
  round_cut_off(false, scaled.sqrt(), places, usual_digits)
}

// Reads a number such as 12, -0.5, .5 or 1.5e15.
pub fn Ratio.parse(text: Str) -> Ratio? {
  lowered = text.lower_ascii()
  (signed, exponent_text) = lowered.cut('e')
  exponent = if exponent_text is some(written) { try written.to_int() } else { 0 }
  if not (-max_exponent <= exponent <= max_exponent) { return none }

  is_negative = signed.starts_with("-")
  (whole, after_point) = signed.trim_prefix(if is_negative { "-" } else { "+" }).cut('.')
  fraction = after_point else ""
  digits = "{whole}{fraction}"
  magnitude = try Nat.parse_decimal(digits, digits.size)
  scaled = magnitude.mul(power_of_ten(max(exponent, 0)))
  numerator = Integer.from_sign_and_magnitude(is_negative, scaled)
  reduced(numerator, power_of_ten(fraction.size + max(-exponent, 0)))
}

// Writes the number exactly, as `parse` reads it. Returns none if its digits never end.
pub fn Ratio.decimal(self) -> Text? {
  if @numerator.is_zero() { return "0" }

  // A denominator made of twos and fives has fewer of either than it has bits.
  places = @denominator.bit_length()
  scaled = reduced(times(@numerator, power_of_ten(places)), @denominator)
  if scaled.denominator != Nat.from_u64(1) { return none }

  all_digits = scaled.numerator.magnitude.decimal()
  var size = all_digits.size
  while all_digits[size - 1] == '0' { size -= 1 }
  sign = if @numerator.negative { "-" } else { "" }
  "{sign}{with_point(all_digits[..size], all_digits.size - places)}"
}

// Places the decimal point after `point` of the digits, using an exponent to spare many zeros.
fn with_point(digits: Str, point: Int) -> Text {
  require not digits.is_empty()

  exponent = point - 1
  has_many_zeros = point <= -4 or point >= digits.size + 6
  if has_many_zeros and exponent.abs() <= max_exponent {
    return "{with_point(digits, 1)}e{exponent}"
  }

  if point <= 0 { return "0.{"0".repeat(-point)}{digits}" }
  if point >= digits.size { return "{digits}{"0".repeat(point - digits.size)}" }
  "{digits[..point]}.{digits[point..]}"
}
