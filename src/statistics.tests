fn noise_of(groups: Str) -> Noise? {
  Noise.pooled(groups.words().map(group => group.bytes.map(digit => Ratio(Int(digit) - '0'))))
}

test "the noise is unknown unless some repeats differ" {
  expect noise_of(each("", "1 5 9", "11 555")) is none
}

test "each group of repeats is measured from its own mean" {
  expect noise_of("13") == Noise { variance: Ratio(2), df: 1 }
  expect noise_of("13 9 55") == Noise { variance: Ratio(1), df: 2 }
  expect noise_of("124 68") == Noise { variance: Ratio(20, 9), df: 3 }
}

test t_in_hundredths {
  1    => 1271
  2    => 430
  3    => 318
  4    => 278
  5    => 257
  6    => 245
  9    => 245
  10   => 223
  19   => 223
  20   => 209
  5000 => 209
}

test "a change that only equals its margin doesn't exceed it" {
  margin = Noise { variance: Ratio(25), df: 2 }.margin(2, 2)
  sign = Ratio(each(1, -1))
  (exact, hair) = (Ratio(43, 2), Ratio(1, 1_000_000_000_000_000_000))
  expect not margin.is_exceeded_by(exact.sub(hair).mul(sign))
  expect not margin.is_exceeded_by(exact.mul(sign))
  expect margin.is_exceeded_by(exact.add(hair).mul(sign))
}
