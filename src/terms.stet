// A range's end, a choice or an override's value, as it's written in the file.
import ./ratio { Ratio }
import ./units { Quantity, Unit }

// `quantity` is what the text reads as, if anything.
pub type Term { pub readonly text: Text, pub readonly quantity: Quantity? }

pub fn Term.new(text: Str) -> Term { Term { text, quantity: Quantity.parse(text) } }

// Returns none for a word, or for a number that has a unit.
pub fn Term.bare_number(self) -> read Ratio? {
  if @quantity is some(number) and number.is_bare() { number.amount } else { none }
}

pub fn Term.has_unit(self) -> Bool { @quantity is some(own) and not own.is_bare() }

// Gives a bare number the unit, which is spelled as `symbol`. Any other term stays as it is.
pub fn Term.with_unit(self, symbol: Str, unit: Unit) -> Term {
  number = @bare_number() else return self
  Term { text: "{@text} {symbol}", quantity: Quantity { amount: unit.amount_of(number), unit } }
}

// The same text, or an equal quantity in any unit.
pub fn Term.matches(self, other: Term) -> Bool {
  @text == other.text or (@quantity is some(a) and other.quantity is some(b) and a.is_same_as(b))
}
