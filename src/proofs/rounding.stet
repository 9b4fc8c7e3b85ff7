// Why cutting a number off and then rounding its digits leaves it right to those that are kept.
part of ratio

spec fn dropped_digits(digits: Int, kept: Int) -> Int { decimal(digits).size - kept }

spec fn rounded_digits(digits: Int, kept: Int) -> Int {
  step = ten_to(dropped_digits(digits, kept))
  (digits + step / 2) / step * step
}

proof fn three_bits_fit_a_digit(bits: Int, kept: Int) {
  require bits >= 0, kept >= 0
  decreases bits
  claim ten_to(kept) * big.power(2, bits) <= ten_to(bits.ceil_div(3) + kept)

  if bits >= 3 { three_bits_fit_a_digit(bits - 3, kept) }
}

proof fn dropped_digits_fit(digits: Int, kept: Int) {
  require kept >= 0, digits >= ten_to(kept)
  decreases digits
  claim dropped_digits(digits, kept) > 0 and ten_to(decimal(digits).size - 1) <= digits

  if digits >= 10 { dropped_digits_fit(digits / 10, max(kept - 1, 0)) }
}

// The step is even, so what was cut off can't take the error past half of it.
proof fn digits_round_to_nearest(digits: Int, kept: Int) {
  require kept > 0, digits >= ten_to(kept)

  spec step = ten_to(dropped_digits(digits, kept))
  claim dropped_digits(digits, kept) > 0 and 0 < ten_to(kept - 1) * step <= digits
  claim 2 - step <= 2 * (rounded_digits(digits, kept) - digits) <= step

  dropped_digits_fit(digits, kept)
  big.exponents_add(10, kept - 1, dropped_digits(digits, kept))
}

proof fn rounding_is_right(exact: Ratio, nearest: Ratio, digits: Int, places: Int, kept: Int) {
  require kept > 0, places >= 0, ten_to(places) >= ten_to(kept) * exact.bottom()
  require digits == exact.top().abs() * ten_to(places) / exact.bottom()

  spec size = if digits == 0 { 0 } else { rounded_digits(digits, kept) }

  require nearest.equals(if exact.top() < 0 { -size } else { size }, ten_to(places))

  claim nearest.is_right_to_digits(exact, kept)

  if exact.top() != 0 {
    digits_round_to_nearest(digits, kept)
    error = (size * exact.bottom() - exact.top().abs() * ten_to(places)).abs()
    prove 2 * error <= ten_to(dropped_digits(digits, kept)) * exact.bottom()
    prove (nearest.top() * exact.bottom() - exact.top() * nearest.bottom()).abs() * ten_to(places)
      == error * nearest.bottom()
    prove nearest.is_right_at(exact, kept, Place { up: dropped_digits(digits, kept), down: places })
  }
}
