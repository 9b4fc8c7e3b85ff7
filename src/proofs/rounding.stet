// Why cutting a number off and then rounding its digits leaves it right to four of them.
part of ratio

spec fn dropped_digits(digits: Int) -> Int { decimal(digits).size - 4 }

spec fn rounded_digits(digits: Int) -> Int {
  step = ten_to(dropped_digits(digits))
  (digits + step / 2) / step * step
}

proof fn three_bits_fit_a_digit(bits: Int) {
  require bits >= 0
  decreases bits
  claim 10_000 * big.power(2, bits) <= ten_to(bits.ceil_div(3) + 4)

  if bits >= 3 { three_bits_fit_a_digit(bits - 3) }
}

// The step is even, so what was cut off can't take the error past half of it.
proof fn digits_round_to_nearest(digits: Int) {
  require digits >= 10_000

  spec step = ten_to(dropped_digits(digits))
  claim dropped_digits(digits) > 0 and 0 < 1000 * step <= digits
  claim 2 - step <= 2 * (rounded_digits(digits) - digits) <= step
}

proof fn rounding_is_right(exact: Ratio, nearest: Ratio, digits: Int, places: Int) {
  require places >= 0, ten_to(places) >= 10_000 * exact.bottom()
  require digits == exact.top().abs() * ten_to(places) / exact.bottom()

  spec size = if digits == 0 { 0 } else { rounded_digits(digits) }

  require nearest.equals(if exact.top() < 0 { -size } else { size }, ten_to(places))

  claim nearest.is_right_to_four_digits(exact)

  if exact.top() != 0 {
    digits_round_to_nearest(digits)
    error = (size * exact.bottom() - exact.top().abs() * ten_to(places)).abs()
    prove 2 * error <= ten_to(dropped_digits(digits)) * exact.bottom()
    prove (nearest.top() * exact.bottom() - exact.top() * nearest.bottom()).abs() * ten_to(places)
      == error * nearest.bottom()
    prove nearest.is_right_at(exact, Place { up: dropped_digits(digits), down: places })
  }
}
