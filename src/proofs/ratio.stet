// Why a fraction has just one form in lowest terms.
part of ratio

proof fn gcd_scales(a: Int, b: Int, factor: Int) {
  require a >= 0, b >= 0, factor > 0
  decreases b
  claim gcd_of(a * factor, b * factor) == gcd_of(a, b) * factor

  if b > 0 { gcd_scales(b, a % b, factor) }
}

proof fn gcd_divides(a: Int, b: Int) {
  require a >= 0, b >= 0, a > 0 or b > 0
  decreases b
  claim gcd_of(a, b) > 0
  claim a == a / gcd_of(a, b) * gcd_of(a, b) and b == b / gcd_of(a, b) * gcd_of(a, b)

  if b > 0 {
    gcd_divides(b, a % b)
    common = gcd_of(a, b)
    division_is_unique(a, common, a / b * (b / common) + a % b / common, 0)
  }
}

proof fn dividing_by_gcd(a: Int, b: Int) {
  require a >= 0, b > 0
  claim gcd_of(a, b) > 0
  claim gcd_of(a / gcd_of(a, b), b / gcd_of(a, b)) == 1
  claim a / gcd_of(a, b) * b == a * (b / gcd_of(a, b))

  gcd_divides(a, b)
  common = gcd_of(a, b)
  gcd_scales(a / common, b / common, common)
}

// Over the denominator b * d, both are one fraction. Its gcd is d by the first, and b by the
// second.
proof fn lowest_terms_are_unique(a: Int, b: Int, c: Int, d: Int) {
  require a >= 0, b > 0, c >= 0, d > 0, gcd_of(a, b) == 1, gcd_of(c, d) == 1, a * d == c * b
  claim a == c and b == d

  gcd_scales(a, b, d)
  gcd_scales(c, d, b)
}
