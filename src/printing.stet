// Turns values and amounts into the text that the report prints.
import ./equipment { Limits, Setting, Value }
import ./precision
import ./ratio { Digits, Ratio, usual_digits }
import ./units { Dimension, Unit, known_units }

// Returns none if the reading's digits never end, as those of 10 Pa don't in Torr.
fn full_text(reading: Ratio, unit: Unit) -> Text? {
  number = try reading.decimal()
  if unit.symbol.is_empty() { number } else { "{number} {unit.symbol}" }
}

fn with_symbol(rounded: Ratio, unit: Unit) -> Text {
  full_text(rounded, unit) else panic("a rounded number is a decimal")
}

fn in_any_exact_unit(amount: Ratio, dimension: Dimension) -> Text {
  for unit in known_units {
    if unit.dimension != dimension { continue }
    if full_text(unit.reading_of(amount), unit) is some(text) { return text }
  }

  panic("an amount is a decimal in the unit that it was read in")
}

// Whether a value escapes rounding. Choosing the digits and printing with them both go by this.
type Form =
  | as_listed(Text)
  | in_full(reading: Ratio, Text)
  | to_round(reading: Ratio, unit: read Unit)

fn Form.of_amount(unit: Unit, amount: Ratio) -> Form {
  reading = unit.reading_of(amount)
  if full_text(reading, unit) is some(text) {
    :in_full(reading, text)
  } else {
    :to_round(reading, unit)
  }
}

// A choice is printed as it's listed, and any other amount in its setting's unit.
fn Form.of_value(setting: Setting, value: Value) -> Form {
  if setting.limits is :one_of(choices)
      and choices.first_where(listed => listed.value == value) is some(choice) {
    return :as_listed(choice.term.text)
  }

  match value {
    :word(word) => :as_listed(word)
    :amount(amount) => {
      unit = setting.unit else panic("a setting with an amount has a unit")
      Form.of_amount(unit, amount)
    }
  }
}

fn Form.printed(take self, digits: Digits) -> Text {
  match take self {
    :as_listed(text) | :in_full(_, text) => text
    :to_round(reading, unit) => with_symbol(reading.rounded(digits), unit)
  }
}

// Prints one setting's values. Those that need rounding all get the same significant digits.
pub type Printer { pub readonly setting: Setting, digits: Digits }

// Chooses the digits that it takes to print these values and the setting's limits in order.
pub fn Printer.new(setting: Setting, values: [Value]) -> Printer {
  claim result.setting == setting

  unit = setting.unit else return Printer { setting, digits: usual_digits }
  stated: List<Value> = match setting.limits {
    :range(range) => [:amount(range.low), :amount(range.high)]
    :one_of(choices) => choices.map(choice => copy choice.value)
  }

  var readings = Set<Ratio>(), unrounded = Set<Ratio>()
  for value in Set.of(stated + values) {
    :amount(amount) = value else continue
    match Form.of_value(setting, value) {
      :as_listed(_) => unrounded.add(unit.reading_of(amount))
      :in_full(reading, _) => unrounded.add(reading)
      :to_round(reading, _) => readings.add(reading)
    }
  }

  readings.add_all(unrounded)
  Printer { setting, digits: precision.fewest_digits(readings, unrounded) }
}

pub fn Printer.value_text(self, value: Value) -> Text {
  Form.of_value(@setting, value).printed(@digits)
}

pub fn Printer.limits_text(self) -> Text {
  texts = stated_texts(@setting.limits, end => @value_text(end))
  texts.join(if @setting.limits is :range(_) { " .. " } else { " | " })
}

// Returns the range's two ends, or each of the choices.
pub fn stated_texts(limits: Limits, end_text: fn(Value) -> Text) -> List<Text> {
  match limits {
    :range(range) => [end_text(:amount(range.low)), end_text(:amount(range.high))]
    :one_of(choices) => choices.map(choice => copy choice.term.text)
  }
}

// This reads back as the same value, so it takes another unit where the setting's would round.
pub fn exact_text(setting: Setting, value: Value) -> Text {
  match Form.of_value(setting, value) {
    :as_listed(text) | :in_full(_, text) => text
    :to_round(reading, unit) => in_any_exact_unit(unit.amount_of(reading), unit.dimension)
  }
}

// A result that needs rounding always gets the usual digits.
pub fn result_text(unit: Unit, amount: Ratio) -> Text {
  Form.of_amount(unit, amount).printed(usual_digits)
}

// A difference of two amounts is always rounded. The scale's zero plays no part, so 5 K is 9 °F.
pub fn difference_text(unit: Unit, difference: Ratio) -> Text {
  with_symbol(difference.div(unit.size).rounded(), unit)
}

// The same for a standard deviation or a margin, which is given by its square.
pub fn spread_text(unit: Unit, square: Ratio) -> Text {
  with_symbol(square.div(unit.size.squared()).rounded_root(), unit)
}
