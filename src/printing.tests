import ./helpers { exactly_in, number_labels, quantity, text_of }
import ./limits_reader { read_setting }
import ./units { Quantity }
import ./value_reader { read_value }

fn written_in(unit: Str, text: Str) -> Text {
  result_text(quantity("1 {unit}").unit, quantity(text).amount)
}

test written_in {
  "mTorr", "0.02 Torr"     => "20 mTorr"
  "mTorr", "1.234567 Torr" => "1234.567 mTorr"
  "mTorr", "10 Pa"         => "75.01 mTorr"
  "mTorr", "20 Pa"         => "150 mTorr"
  "Torr", "0.0001 Pa"      => "7.501e-7 Torr"
  "C", "100 F"             => "37.78 °C"
  "C", "31.99999 F"        => "-5.556e-6 °C"
  "min", "90 s"            => "1.5 min"
  "min", "100 s"           => "1.667 min"
  "min", "599.99 s"        => "10 min"
  "rpm", "3e3rpm"          => "3000 rpm"
  "", "7.0"                => "7"
}

fn written_exactly(unit: Str, text: Str) -> Text {
  exactly_in(quantity("1 {unit}").unit, quantity(text).amount)
}

test written_exactly {
  "mTorr", "0.02 Torr" => "20 mTorr"
  "mTorr", "10 Pa"     => "10 Pa"
  "C", "100 F"         => "100 °F"
  "min", "90 s"        => "1.5 min"
  "min", "100 s"       => "100 s"
}

test "what's written exactly reads back as the same amount" (digits: i16, exponent: i8) {
  for source in known_units {
    amount = quantity("{digits}e{exponent / 8} {source.symbol}").amount
    for target in known_units.filter(unit => unit.dimension == source.dimension) {
      expect quantity(exactly_in(target, amount)).amount == amount
    }
  }
}

// The digits end just if the denominator is made of twos and fives.
fn has_last_digit(number: Ratio) -> Bool {
  next = number.mul(Ratio(10))
  if next.denominator != number.denominator { return has_last_digit(next) }
  number.denominator == Ratio(1).denominator
}

fn size_of(number: Ratio) -> Ratio { number.mul(Ratio(number.numerator.sign())) }

// What 1 is worth in the fourth significant digit of a number that isn't zero.
fn fourth_place(number: Ratio) -> Ratio {
  var place = Ratio(1)
  while Ratio(10_000).mul(place).is_at_most(size_of(number)) { place = place.mul(Ratio(10)) }
  while not Ratio(1000).mul(place).is_at_most(size_of(number)) { place = place.div(Ratio(10)) }
  place
}

fn check_printing(given: Quantity) {
  for unit in known_units.filter(known => known.dimension == given.unit.dimension) {
    text = result_text(unit, given.amount)
    expect quantity(text).unit == unit

    exact = given.amount.sub(unit.zero).div(unit.size)
    if has_last_digit(exact) {
      expect quantity(text).amount == given.amount
      expect text == exactly_in(unit, given.amount)
    } else {
      (printed, place) = (quantity(text.cut(' ').0).amount, fourth_place(exact))
      expect printed.div(place).denominator == Ratio(1).denominator
      expect size_of(printed.sub(exact)).is_at_most(place.div(Ratio(2)))
    }
  }
}

test "an amount prints in full, or else as the nearest four digits" (digits: i32, exponent: i8) {
  for unit in known_units {
    check_printing(quantity("{digits}e{exponent / 8} {unit.symbol}"))
  }
}

test "the largest and the smallest amounts print as accurately" {
  check_printing(quantity("{each("9.87654321e999", "-1.23456789e-999")} {each("Pa", "F", "s")}"))
}

test "a choice is printed just as the limits list it" {
  (suffix, others) = (each("", "A", "F", "도", "㎛", " x"), each("99 K", "off", "9B"))
  for numeral in number_labels() {
    choice = "{numeral}{suffix}"
    for limits in [choice, "{choice} | {others}", "{others} | {choice}"] {
      setting = read_setting("x", limits)
      takes_unit = limits == "{numeral} | 99 K"
      listed = if takes_unit { "{numeral} K" } else { choice }
      expect text_of(setting, read_value(setting, listed)) == listed
      expect Printer(setting, []).limits_text()
        == if takes_unit { "{listed} | 99 K" } else { limits }
    }
  }
}

test "a raised minus in a unit that isn't listed is written so that it reads back" {
  expect quantity("5 s⁻¹") == quantity(each("5 s-1", written_in("s⁻¹", "5 s⁻¹")))
}

// A spelling that may be another kind of unit has to be printed as it is, or the report would state
// a guess. C and F are the exceptions, since they're always taken for temperatures.
const safe_renamings = """
  C>°C degC>°C F>°F degF>°F torr>Torr mtorr>mTorr sec>s 초>s us>μs 분>min hr>h 시간>h
  angstrom>Å um>μm mils>mil uA>μA SCCM>sccm SLM>slm slpm>slm cm-2>/cm2 ions/cm2>/cm2 m-2>/m2
  C/s>°C/s K/s>°C/s C/min>°C/min K/min>°C/min °>deg
  """

test "a unit is printed under another spelling only if that means the same" {
  var renamings = List<Text>()
  for spelling in known_units.flat_map(unit => unit.aliases + [unit.symbol]) {
    printed = written_in(spelling, "7 {spelling}")
    if printed != "7 {spelling}".trim() { renamings.push("{spelling}>{printed.trim_prefix("7 ")}") }
  }

  expect renamings.filter(renaming => not safe_renamings.words().has(renaming)) == []
}

test "a difference is converted by its unit's size alone, and only then rounded" {
  (symbol, expected) = each(
    ("K", "5 K"),
    ("C", "5 °C"),
    ("F", "9 °F"),
    ("Å", "50 Å"),
    ("mTorr", "37.5 mTorr"),
    ("min", "0.08333 min"),
    ("m", "5e-9 m"),
    ("", "5"),
  )
  unit = Unit.named(symbol) else panic("that's a unit")
  expect difference_text(unit, Ratio(5)) == expected
  expect spread_text(unit, Ratio(25)) == expected
}

test "x10 with no exponent is part of a label" {
  label = each("x10mm", "x10", "X100", "x1015/cm2", "x10-5", "x10^", "x100^2", "x20^2", "xx10^2")
  expect written_in(label, "5{label}") == "5 {label}"
}
