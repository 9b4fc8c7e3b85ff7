// Reads the limits on a setting's line, or says why they're refused.
import ./equipment { Choice, Range, Setting, Value }
import ./numerals
import ./ratio { Ratio }
import ./units { Quantity, Unit }

pub table BadLimits | message: Str {
  no_limits         | "expected a range such as 200 .. 450 C, or choices such as Ar | N2"
  not_numbers       | "each end of a range has to be a number"
  mixed_units       | "the limits have units that don't convert to each other"
  shared_exponent   | "the upper end has an exponent, so give the lower end its own exponent or unit, as in 1E15~5E15"
  choices_exponent  | "the last choice has an exponent, so give each number that shares its unit its own exponent, as in 1E15 | 5E15 /cm2"
  dashed_range      | "the only choice looks like a range, so write a range with .. as in 200 .. 450 C"
  backward          | "the lower limit is above the upper one"
  same_number       | "two choices are the same number, so list it once, or begin labels with a letter, as in v2.1 | v2.10"
}

// Reads limits such as "200 .. 450 C", "5 mTorr ~ 1 Torr" or "Ar | N2".
pub fn read_setting(name: Str, limits: Str) -> Setting {
  if limits.contains("...") { fail BadLimits.not_numbers }  // "1...5" could end at 5 or at .5.
  (low, high) = limits.cut_text(if limits.has('~') { "~" } else { ".." })
  if high is some(upper) {
    parse_range(name, low.trim(), upper.trim())
  } else {
    parse_choices(name, limits)
  }
}

// The 1 in 1~5E15, or in 1 | 5E15 /cm2, may mean 1 or 1E15. Zero is the same either way.
fn might_share_exponent(text: Str, last: Str) -> Bool {
  if numerals.has_exponent(text) or not numerals.has_exponent(last) { return false }
  Quantity.parse(text) is some(number) and number.is_bare() and number.amount != Ratio(0)
}

fn parse_range(name: Str, low_text: Str, high_text: Str) -> Setting {
  low = Quantity.parse(low_text) else fail BadLimits.not_numbers
  high = Quantity.parse(high_text) else fail BadLimits.not_numbers
  shares_unit = low.is_bare()
  if not shares_unit and low.unit.dimension != high.unit.dimension { fail BadLimits.mixed_units }
  if might_share_exponent(low_text, high_text) { fail BadLimits.shared_exponent }

  lowest = if shares_unit { high.unit.amount_of(low.amount) } else { low.amount }
  if not lowest.is_at_most(high.amount) { fail BadLimits.backward }
  unit = if shares_unit { high.unit } else { low.unit }
  Setting { name, unit, limits: :range(Range { low: lowest, high: high.amount }) }
}

// Whether the text would be a valid range with .. in place of one of its dashes.
fn is_dashed_range(written: Str) -> Bool {
  text = numerals.with_plain_minus(written)
  for at, byte in text.bytes {
    if byte != '-' { continue }
    _ = parse_range("", text[..at].trim(), text[at + 1..].trim()) catch _ { continue }
    return true
  }

  false
}

fn is_bare_number(text: Str) -> Bool { Quantity.parse(text) is some(number) and number.is_bare() }

// Turns 30 | 60 | 90 s into 30 s | 60 s | 90 s. Only the last choice may have a unit, and it has to
// follow a space, since the A of 1 | 2 | 2A is part of a label.
fn with_shared_unit(take choices: List<Text>) -> List<Text> {
  last = choices.last() else return choices
  (_, some(unit)) = last.cut_last(' ') else return choices
  if Unit.named(unit) is none { return choices }  // The space in 5 x10^3W is inside its number.
  with_units = choices.filter(text => Quantity.parse(text) is not none and not is_bare_number(text))
  if with_units != [last] { return choices }
  if choices.any(text => might_share_exponent(text, last)) { fail BadLimits.choices_exponent }
  choices.map(text => if is_bare_number(text) { "{text} {unit}" } else { copy text })
}

// Choices such as 1A | 1B | 1C begin with numbers, but they're labels. They're only amounts if
// their units convert to each other.
fn parse_choices(name: Str, limits: Str) -> Setting {
  written = with_shared_unit(limits.split('|').map(text => copy text.trim()))
  if written.any(text => text.is_empty() or text.has(',')) { fail BadLimits.no_limits }

  quantities = written.filter_map(text => Quantity.parse(text))
  are_alike = quantities.all(quantity => quantity.unit.dimension == quantities[0].unit.dimension)
  var choices = List<Choice>(), first_spelling = Map<Quantity, Text>()
  for text in written {
    quantity = Quantity.parse(text)

    // 2.1 | 2.10 may be one number or two revisions. A wrong guess would make a false fair pair.
    if quantity is some(key) and first_spelling.get_or_insert(key, text) != text {
      fail BadLimits.same_number
    }

    if choices.any(earlier => earlier.matches(text, quantity)) { continue }
    value: Value = if are_alike and quantity is some(own) {
      :amount(own.amount)
    } else {
      :word(text)
    }

    choices.push(Choice { text, quantity, value })
  }

  if choices is [only] and is_dashed_range(only.text) { fail BadLimits.dashed_range }
  unit: Unit? = if are_alike and quantities.first() is some(first) { first.unit } else { none }
  Setting { name, unit, limits: :one_of(choices) }
}
