// Reads the value in an override or a result, or says why it can't be read.
import ./equipment { Setting, Value }
import ./numerals
import ./ratio { Ratio }
import ./terms { Term }
import ./units { Quantity, Unit }

pub table BadValue | complaint: Str {
  not_a_choice     | "isn't one of the choices"
  not_a_number     | "isn't a number with a unit"
  no_unit          | "has no unit"
  wrong_unit       | "has a unit that doesn't convert"
}

pub fn BadValue.message(self, key: Str, written: Str) -> Text { "\"{key}={written}\" {@complaint}" }

// An amount may be outside the limits, since a record says what was really run.
pub fn read_value(setting: Setting, text: Str) -> Value {
  term = Term(text)
  if setting.limits is :one_of(choices)
      and choices.first_where(listed => listed.term.matches(term)) is some(choice) {
    // A bare number may be a label, and mask 2.1 isn't mask 2.10.
    is_label = term.bare_number() is not none
    if is_label and numerals.with_plain_minus(text) != numerals.with_plain_minus(choice.term.text) {
      fail BadValue.not_a_choice
    }

    return choice.value
  }

  unit = setting.unit else fail BadValue.not_a_choice
  :amount(amount_for(unit, term.quantity))
}

// Returns the quantity's amount in the base unit, so long as it converts to `unit`.
pub fn amount_for(unit: Unit, parsed: Quantity?) -> Ratio {
  claim succeeds == (parsed is some(given) and given.unit.dimension == unit.dimension)
  claim if succeeds { parsed is some(given) and result == given.amount }

  quantity = parsed else fail BadValue.not_a_number
  if quantity.unit.dimension == unit.dimension { return quantity.amount }
  if quantity.is_bare() { fail BadValue.no_unit }
  fail BadValue.wrong_unit
}
