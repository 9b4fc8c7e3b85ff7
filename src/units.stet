// Units of measure. An amount is kept in its dimension's base unit, exactly, so equal quantities
// are `==` however they were written.
import unicode
import ./ratio { Ratio }
import ./numerals

pub type Dimension =
  | temperature
  | pressure
  | time
  | length
  | power
  | voltage
  | current
  | frequency
  | gas_flow
  | energy
  | energy_per_area
  | count_per_area
  | ramp_rate
  | film_rate
  | angle
  | plain_number
  | other(symbol: Text)  // A unit that isn't listed below, such as rpm, converts only to itself.

// A reading of x in this unit is `x * size + zero` in the base unit.
pub data Unit {
  symbol: Text,
  aliases: List<Text> = [],
  dimension: Dimension,
  size: Ratio,
  zero: Ratio = Ratio(0),
}

// `spellings` begins with the one that's printed. They're in NFKC, which turns ℃ into °C, ㎛ into
// μm and cm² into cm2. Case matters, since mW isn't MW.
fn listed(dimension: Dimension, spellings: Str, size: Ratio, zero: Ratio = Ratio(0)) -> Unit {
  words = spellings.words().map(word => copy word)
  Unit { symbol: words[0], aliases: words[1..], dimension, size, zero }
}

pub const known_units: List<Unit> = [
  listed(:temperature, "°C C degC", Ratio(1), zero: Ratio(27_315, 100)),
  // 도 may also be a degree of angle, so it isn't printed as °C.
  listed(:temperature, "도", Ratio(1), zero: Ratio(27_315, 100)),
  listed(:temperature, "K", Ratio(1)),
  listed(:temperature, "°F F degF", Ratio(5, 9), zero: Ratio(45_967, 180)),
  listed(:pressure, "Pa", Ratio(1)),
  listed(:pressure, "mPa", Ratio(1, 1000)),
  listed(:pressure, "hPa", Ratio(100)),
  listed(:pressure, "kPa", Ratio(1000)),
  listed(:pressure, "MPa", Ratio(1_000_000)),
  listed(:pressure, "mbar", Ratio(100)),
  listed(:pressure, "bar", Ratio(100_000)),
  listed(:pressure, "Torr torr", Ratio(101_325, 760)),
  listed(:pressure, "mTorr mtorr", Ratio(101_325, 760_000)),
  listed(:pressure, "atm", Ratio(101_325)),
  listed(:pressure, "psi", Ratio(44_482_216_152_605, 6_451_600_000)),
  listed(:time, "s sec 초", Ratio(1)),
  listed(:time, "ms", Ratio(1, 1000)),
  listed(:time, "μs us", Ratio(1, 1_000_000)),
  listed(:time, "min 분", Ratio(60)),
  listed(:time, "h hr 시간", Ratio(3600)),
  listed(:length, "nm", Ratio(1)),
  listed(:length, "Å angstrom", Ratio(1, 10)),
  listed(:length, "μm um", Ratio(1000)),
  listed(:length, "mil mils", Ratio(25_400)),
  listed(:length, "mm", Ratio(1_000_000)),
  listed(:length, "cm", Ratio(10_000_000)),
  listed(:length, "m", Ratio(1_000_000_000)),
  listed(:power, "W", Ratio(1)),
  listed(:power, "mW", Ratio(1, 1000)),
  listed(:power, "kW", Ratio(1000)),
  listed(:voltage, "V", Ratio(1)),
  listed(:voltage, "mV", Ratio(1, 1000)),
  listed(:voltage, "kV", Ratio(1000)),
  listed(:current, "A", Ratio(1)),
  listed(:current, "mA", Ratio(1, 1000)),
  listed(:current, "μA uA", Ratio(1, 1_000_000)),
  listed(:frequency, "Hz", Ratio(1)),
  listed(:frequency, "kHz", Ratio(1000)),
  listed(:frequency, "MHz", Ratio(1_000_000)),
  listed(:frequency, "GHz", Ratio(1_000_000_000)),
  listed(:gas_flow, "sccm SCCM", Ratio(1)),
  listed(:gas_flow, "slm SLM slpm", Ratio(1000)),
  listed(:energy, "eV", Ratio(1)),
  listed(:energy, "keV", Ratio(1000)),
  listed(:energy, "MeV", Ratio(1_000_000)),
  listed(:energy_per_area, "mJ/cm2", Ratio(1)),
  listed(:energy_per_area, "J/cm2", Ratio(1000)),
  listed(:energy_per_area, "J/m2", Ratio(1, 10)),
  listed(:count_per_area, "/cm2 cm-2 ions/cm2", Ratio(1)),
  listed(:count_per_area, "/m2 m-2", Ratio(1, 10_000)),
  listed(:ramp_rate, "°C/s C/s K/s", Ratio(1)),
  listed(:ramp_rate, "°C/min C/min K/min", Ratio(1, 60)),
  listed(:film_rate, "nm/s", Ratio(1)),
  listed(:film_rate, "nm/min", Ratio(1, 60)),
  listed(:film_rate, "Å/s", Ratio(1, 10)),
  listed(:film_rate, "Å/min", Ratio(1, 600)),
  listed(:angle, "deg °", Ratio(1)),
  Unit { symbol: "", dimension: :plain_number, size: Ratio(1) },
]

// Returns none if the text couldn't be a unit, as when it's the rest of a mistyped number.
pub fn Unit.named(written: Str) -> Unit? {
  symbol = numerals.with_plain_minus(unicode.nfkc(written))  // NFKC gives cm⁻² a typeset minus.
  if known_units.first_where(unit => unit.symbol == symbol or unit.aliases.has(symbol))
      is some(unit) {
    return unit
  }

  // NFKC can hide a power, by lowering its exponent, or make one out of look-alikes.
  if numerals.starts_with_power(numerals.with_plain_minus(written))
      or numerals.starts_with_power(symbol) {
    return none
  }

  first = try symbol.char_list().first()
  if not (unicode.is_letter(first) or first is '%' | '°' | '/') or symbol.has(' ') { return none }
  Unit { symbol, dimension: :other(symbol), size: Ratio(1) }
}

pub data Quantity { amount: Ratio, unit: Unit }

pub fn Quantity.is_bare(self) -> Bool { @unit.dimension == :plain_number }

pub fn Quantity.is_same_as(self, other: Quantity) -> Bool {
  @unit.dimension == other.unit.dimension and @amount == other.amount
}

// Reads a number and its unit, such as "20mTorr", "350 ℃" or "2×10¹⁵/cm²".
pub fn Quantity.parse(written: Str) -> Quantity? {
  (digits, rest) = numerals.cut_number(written)
  number = try Ratio.parse(digits)

  // Only the unit is put in NFKC, which would turn the number 10³ into 103.
  unit = try Unit.named(rest.trim())
  Quantity { amount: unit.amount_of(number), unit }
}

// `reading * size + zero` as a fraction of whole numbers, with nothing rounded or reduced.
spec fn Unit.exact_top(self, reading: Ratio) -> Int {
  reading.top() * @size.top() * @zero.bottom() + @zero.top() * reading.bottom() * @size.bottom()
}

spec fn Unit.exact_bottom(self, reading: Ratio) -> Int {
  reading.bottom() * @size.bottom() * @zero.bottom()
}

pub fn Unit.amount_of(self, reading: Ratio) -> Ratio {
  claim result.equals(@exact_top(reading), @exact_bottom(reading))

  scaled = reading.mul(@size)
  amount = scaled.add(@zero)
  proof ratio.sum_of_equals(
    amount,
    scaled,
    @zero,
    reading.top() * @size.top(),
    reading.bottom() * @size.bottom(),
  )
  amount
}

// Readings in any two units give `==` amounts exactly when they come to the same number.
pub proof fn amounts_compare_exactly(a: Ratio, a_unit: Unit, b: Ratio, b_unit: Unit) {
  claim (a_unit.amount_of(a) == b_unit.amount_of(b))
    == (a_unit.exact_top(a) * b_unit.exact_bottom(b)
      == b_unit.exact_top(b) * a_unit.exact_bottom(a))

  a_unit.amount_of(a).equals_by_value(b_unit.amount_of(b))
}

pub fn Unit.reading_of(self, amount: Ratio) -> Ratio {
  claim amount.equals(@exact_top(result), @exact_bottom(result))

  scaled = amount.sub(@zero)
  reading = scaled.div(@size)
  proof ratio.sum_of_equals(
    amount,
    scaled,
    @zero,
    reading.top() * @size.top(),
    reading.bottom() * @size.bottom(),
  )
  reading
}
