// Reads the limits on a setting's line, or says why they're refused.
import ./equipment { Choice, Range, Setting, Value }
import ./numerals
import ./ratio { Ratio }
import ./terms { Term }
import ./units { Quantity, Unit }

pub table BadLimits | message: Str {
  no_limits         | "expected a range such as 200 .. 450 C, or choices such as Ar | N2"
  not_numbers       | "each end of a range has to be a number"
  mixed_units       | "the limits have units that don't convert to each other"
  shared_exponent   | "the upper end has an exponent, so give the lower end its own exponent or unit, as in 1E15~5E15"
  choices_exponent  | "the last choice has an exponent, so give each number that shares its unit its own exponent, as in 1E15 | 5E15 /cm2"
  dashed_range      | "the only choice looks like a range, so write a range with .. as in 200 .. 450 C"
  backward          | "the lower limit is above the upper one"
  same_number       | "two choices are the same number, so list it once, or begin labels with a letter, as in v2.1 | v2.10"
}

// Reads limits such as "200 .. 450 C", "5 mTorr ~ 1 Torr" or "Ar | N2".
pub fn read_setting(name: Str, limits: Str) -> Setting {
  if limits.contains("...") { fail BadLimits.not_numbers }  // "1...5" could end at 5 or at .5.
  (low, high) = limits.cut_text(if limits.has('~') { "~" } else { ".." })
  if high is some(upper) {
    read_range(name, Term(low.trim()), Term(upper.trim()))
  } else {
    read_choices(name, limits.split('|').map(text => Term(text.trim())))
  }
}

// The 1 in 1~5E15, or in 1 | 5E15 /cm2, may mean 1 or 1E15. Zero is the same either way.
fn might_share_exponent(term: Term, last: Term) -> Bool {
  if not numerals.has_exponent(last.text) or numerals.has_exponent(term.text) { return false }
  term.bare_number() is some(number) and number != Ratio(0)
}

fn read_range(name: Str, lower: Term, upper: Term) -> Setting {
  low = lower.quantity else fail BadLimits.not_numbers
  high = upper.quantity else fail BadLimits.not_numbers
  shares_unit = low.is_bare()
  if not shares_unit and low.unit.dimension != high.unit.dimension { fail BadLimits.mixed_units }
  if might_share_exponent(lower, upper) { fail BadLimits.shared_exponent }

  lowest = if shares_unit { high.unit.amount_of(low.amount) } else { low.amount }
  if not lowest.is_at_most(high.amount) { fail BadLimits.backward }
  unit = if shares_unit { high.unit } else { low.unit }
  Setting { name, unit, limits: :range(Range { low: lowest, high: high.amount }) }
}

fn read_choices(name: Str, written: [Term]) -> Setting {
  with_units = with_shared_unit(written)
  listed = with_units else written

  last = written[written.size - 1]
  if with_units is not none and written.any(term => might_share_exponent(term, last)) {
    fail BadLimits.choices_exponent
  }

  if listed.any(term => term.text.is_empty() or term.text.has(',')) { fail BadLimits.no_limits }
  if spells_a_number_two_ways(listed) { fail BadLimits.same_number }
  is_one_choice = listed.all(term => term.matches(listed[0]))
  if is_one_choice and is_dashed_range(listed[0].text) { fail BadLimits.dashed_range }

  unit = common_unit(listed)
  Setting { name, unit, limits: :one_of(distinct_choices(listed, are_amounts: unit is not none)) }
}

// Turns 30 | 60 | 90 s into 30 s | 60 s | 90 s. Returns none unless just the last choice has a
// unit. That has to follow a space, since the A of 1 | 2 | 2A is part of a label.
fn with_shared_unit(written: [Term]) -> List<Term>? {
  last = try written.last()
  if not last.has_unit() or written.count(term => term.has_unit()) > 1 { return none }
  symbol = try last.text.cut_last(' ').1
  unit = try Unit.named(symbol)  // The space in 5 x10^3W is inside its number.
  written.map(term => term.with_unit(symbol, unit))
}

// 2.1 | 2.10 may be one number or two revisions. A wrong guess would make a false fair pair.
fn spells_a_number_two_ways(listed: [Term]) -> Bool {
  var first_spelling = Map<Quantity, Text>()
  for term in listed {
    quantity = term.quantity else continue
    if first_spelling.get_or_insert(quantity, term.text) != term.text { return true }
  }

  false
}

// Whether the text would be a valid range with .. in place of one of its dashes.
fn is_dashed_range(written: Str) -> Bool {
  text = numerals.with_plain_minus(written)
  for at, byte in text.bytes {
    if byte != '-' { continue }
    lower = Term(text[..at].trim())
    if lower.quantity is none { continue }  // This spares reading the rest again at every dash.
    _ = read_range("", lower, Term(text[at + 1..].trim())) catch _ { continue }
    return true
  }

  false
}

// Returns the first quantity's unit, if all the others convert to it. Choices such as 1A | 1B | 1C
// begin with numbers, but they're labels.
fn common_unit(listed: [Term]) -> Unit? {
  found = listed.filter_map(term => copy term.quantity?.unit)
  first = try found.first()
  if found.all(unit => unit.dimension == first.dimension) { first } else { none }
}

// A choice that's listed again keeps its first spelling.
fn distinct_choices(listed: [Term], are_amounts: Bool) -> List<Choice> {
  var choices = List<Choice>()
  for term in listed {
    if choices.any(earlier => earlier.term.matches(term)) { continue }
    value: Value = match term.quantity {
      some(quantity) if are_amounts => :amount(quantity.amount)
      else => :word(term.text)
    }

    choices.push(Choice { term, value })
  }

  choices
}
