fn rewritten(text: Str) -> Text? { (try Ratio.parse(text)).decimal() }

test rewritten {
  "350"      => "350"
  "+0350.00" => "350"
  "-.50"     => "-0.5"
  "5."       => "5"
  "-0"       => "0"
  "100000"   => "100000"
  "1.5E15"   => "1.5e15"
  "25e-4"    => "0.0025"
  "0.000002" => "2e-6"
  "1e999"    => "1e999"
  "1e1000"   => none
  ""         => none
  "."        => none
  "-+1"      => none
  "1.2.3"    => none
  "1e"       => none
  "e1"       => none
  "1 000"    => none
  "1_000"    => none
  "nan"      => none
}

expect Ratio(1, 3).decimal() is none
expect Ratio.parse("0.30000000000000000000000000000001") != Ratio.parse("0.3")

type Denominator = u8 where it > 0

test "fractions agree with whole-number arithmetic" (a: i8, b: Denominator, c: i8, d: Denominator) {
  (left, right) = (Ratio(a, b), Ratio(c, d))
  (ad, cb, bd) = (Int(a) * d, Int(c) * b, u64(b) * d)
  expect (left == right) == (ad == cb)
  expect left.is_at_most(right) == (ad <= cb)
  expect left.add(right) == Ratio(ad + cb, bd)
  expect left.sub(right) == Ratio(ad - cb, bd)
  expect left.mul(right) == Ratio(Int(a) * c, bd)
  if c != 0 { expect left.mul(right).div(right) == left }
}

test "a written number reads back the same" (digits: Int, exponent: i8) {
  number = Ratio.parse("{digits}e{exponent}") else panic("that's a number")
  expect Ratio.parse(number.decimal() else "") == number
}

test "a number beyond the largest exponent is written in full" {
  number = Ratio.parse(each("1000e999", "0.001e-999")) else panic("that's a number")
  expect Ratio.parse(number.decimal() else "") == number
}

fn number_of(text: Str) -> Ratio { Ratio.parse(text) else panic("that's a number") }
fn rounded_text(text: Str) -> Text? { number_of(text).rounded().decimal() }

test rounded_text {
  "0"                       => "0"
  "1"                       => "1"
  "21.5001"                 => "21.5"
  "12.345"                  => "12.35"
  "-12.345"                 => "-12.35"
  "12.34499999999999999999" => "12.34"
  "9999.5"                  => "10000"
  "123456"                  => "123500"
  "0.00099995"              => "0.001"
  "1.2345e999"              => "1.235e999"
  "-1.2345e-999"            => "-1.235e-999"
}

expect Ratio(-2, 3).rounded().decimal() == "-0.6667"
expect Ratio(-2, 3).rounded(7).decimal() == "-0.6666667"
expect Ratio(1, 7).rounded().decimal() == "0.1429"
expect Ratio(0).rounded_root().decimal() == "0"
expect Ratio(2).rounded_root().decimal() == "1.414"
expect Ratio(1, 3).rounded_root().decimal() == "0.5774"

type FourDigits = Int where 1000 <= it <= 9999

test "a number or a root rounds up from exactly a half" (digits: FourDigits, exponent: i8) {
  endings = [("", 0), ("4999999999999999999999", 0), ("5", 1), ("9999999999999999999999", 1)]
  for (ending, carry) in endings {
    (exact, expected) = ("{digits}.{ending}e{exponent}", "{digits + carry}e{exponent}")
    expect number_of(exact).rounded() == number_of(expected)
    expect number_of("-{exact}").rounded() == number_of("-{expected}")
    expect number_of(exact).squared().rounded_root() == number_of(expected)
  }
}
