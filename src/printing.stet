// Turns amounts into the text that the report prints.
import ./ratio { Digits, Ratio, usual_digits }
import ./units { Dimension, Unit, known_units }

// Returns none if the reading's digits never end, as those of 10 Pa don't in Torr.
fn in_full(reading: Ratio, unit: Unit) -> Text? {
  number = try reading.decimal()
  if unit.symbol.is_empty() { number } else { "{number} {unit.symbol}" }
}

fn with_symbol(rounded: Ratio, unit: Unit) -> Text {
  in_full(rounded, unit) else panic("a rounded number is a decimal")
}

fn in_any_exact_unit(amount: Ratio, dimension: Dimension) -> Text {
  for unit in known_units {
    if unit.dimension != dimension { continue }
    if in_full(unit.reading_of(amount), unit) is some(text) { return text }
  }

  panic("an amount is a decimal in the unit that it was read in")
}

// The amount is rounded only if its digits would never end.
pub fn amount_text(unit: Unit, amount: Ratio, digits: Digits = usual_digits) -> Text {
  reading = unit.reading_of(amount)
  in_full(reading, unit) else with_symbol(reading.rounded(digits), unit)
}

// This reads back as the same amount, so it takes another unit where this one would round.
pub fn exact_text(unit: Unit, amount: Ratio) -> Text {
  in_full(unit.reading_of(amount), unit) else in_any_exact_unit(amount, unit.dimension)
}

// A difference of two amounts is always rounded. The scale's zero plays no part, so 5 K is 9 °F.
pub fn difference_text(unit: Unit, difference: Ratio) -> Text {
  with_symbol(difference.div(unit.size).rounded(), unit)
}

// The same for a standard deviation or a margin, which is given by its square.
pub fn spread_text(unit: Unit, square: Ratio) -> Text {
  with_symbol(square.div(unit.size.squared()).rounded_root(), unit)
}
