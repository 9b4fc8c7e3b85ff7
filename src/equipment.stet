// The equipment's settings: the values that each can be given, and its stated limits.
import ./ratio { Ratio }
import ./units { Quantity, Unit }
import ./numerals

// An amount is in the base unit of its setting's dimension.
pub type Value = amount(Ratio) | word(Text)

pub data Range { low: Ratio, high: Ratio } where low.is_at_most(high)

// A choice keeps its text, since one that reads as a number may be a label, such as 2.10 or 1F.
pub data Choice { text: Text, quantity: Quantity?, value: Value }
pub type Choices = List<Choice> where it.size > 0
pub type Limits = range(Range) | one_of(Choices)

// A setting has no unit if all of its choices are words.
pub data Setting { name: Text, unit: Unit?, limits: Limits }

pub table BadLimits | message: Str {
  no_limits         | "expected a range such as 200 .. 450 C, or choices such as Ar | N2"
  not_numbers       | "each end of a range has to be a number"
  mixed_units       | "the limits have units that don't convert to each other"
  shared_exponent   | "the upper end has an exponent, so give the lower end its own exponent or unit, as in 1E15~5E15"
  choices_exponent  | "the last choice has an exponent, so give each number that shares its unit its own exponent, as in 1E15 | 5E15 /cm2"
  dashed_range      | "the only choice looks like a range, so write a range with .. as in 200 .. 450 C"
  backward          | "the lower limit is above the upper one"
  same_number       | "two choices are the same number, so list it once, or begin labels with a letter, as in v2.1 | v2.10"
}

pub table BadValue | message: Str {
  not_a_choice     | "isn't one of the choices"
  not_a_number     | "isn't a number with a unit"
  no_unit          | "has no unit"
  wrong_unit       | "has a unit that doesn't convert"
}

// Reads limits such as "200 .. 450 C", "5 mTorr ~ 1 Torr" or "Ar | N2".
pub fn Setting.parse(name: Str, limits: Str) -> Setting {
  if limits.contains("...") { fail BadLimits.not_numbers }  // "1...5" could end at 5 or at .5.
  (low, high) = limits.cut_text(if limits.has('~') { "~" } else { ".." })
  if high is some(upper) {
    parse_range(name, low.trim(), upper.trim())
  } else {
    parse_choices(name, limits)
  }
}

// The 1 in 1~5E15, or in 1 | 5E15 /cm2, may mean 1 or 1E15. Zero is the same either way.
fn might_share_exponent(text: Str, last: Str) -> Bool {
  if numerals.has_exponent(text) or not numerals.has_exponent(last) { return false }
  Quantity.parse(text) is some(number) and number.is_bare() and number.amount != Ratio(0)
}

fn parse_range(name: Str, low_text: Str, high_text: Str) -> Setting {
  low = Quantity.parse(low_text) else fail BadLimits.not_numbers
  high = Quantity.parse(high_text) else fail BadLimits.not_numbers
  shares_unit = low.is_bare()
  if not shares_unit and low.unit.dimension != high.unit.dimension { fail BadLimits.mixed_units }
  if might_share_exponent(low_text, high_text) { fail BadLimits.shared_exponent }

  lowest = if shares_unit { high.unit.amount_of(low.amount) } else { low.amount }
  if not lowest.is_at_most(high.amount) { fail BadLimits.backward }
  unit = if shares_unit { high.unit } else { low.unit }
  Setting { name, unit, limits: :range(Range { low: lowest, high: high.amount }) }
}

// Whether the text would be a valid range with .. in place of one of its dashes.
fn is_dashed_range(written: Str) -> Bool {
  text = numerals.with_plain_minus(written)
  for at, byte in text.bytes {
    if byte != '-' { continue }
    _ = parse_range("", text[..at].trim(), text[at + 1..].trim()) catch _ { continue }
    return true
  }

  false
}

// `quantity` is what the text reads as, if anything.
fn Choice.matches(self, text: Str, quantity: Quantity?) -> Bool {
  @text == text or (@quantity is some(own) and quantity is some(other) and own.is_same_as(other))
}

fn is_bare_number(text: Str) -> Bool { Quantity.parse(text) is some(number) and number.is_bare() }

// Turns 30 | 60 | 90 s into 30 s | 60 s | 90 s. Only the last choice may have a unit, and it has to
// follow a space, since the A of 1 | 2 | 2A is part of a label.
fn with_shared_unit(take choices: List<Text>) -> List<Text> {
  last = choices.last() else return choices
  (_, some(unit)) = last.cut_last(' ') else return choices
  if Unit.named(unit) is none { return choices }  // The space in 5 x10^3W is inside its number.
  with_units = choices.filter(text => Quantity.parse(text) is not none and not is_bare_number(text))
  if with_units != [last] { return choices }
  if choices.any(text => might_share_exponent(text, last)) { fail BadLimits.choices_exponent }
  choices.map(text => if is_bare_number(text) { "{text} {unit}" } else { copy text })
}

// Choices such as 1A | 1B | 1C begin with numbers, but they're labels. They're only amounts if
// their units convert to each other.
fn parse_choices(name: Str, limits: Str) -> Setting {
  written = with_shared_unit(limits.split('|').map(text => copy text.trim()))
  if written.any(text => text.is_empty() or text.has(',')) { fail BadLimits.no_limits }

  quantities = written.filter_map(text => Quantity.parse(text))
  are_alike = quantities.all(quantity => quantity.unit.dimension == quantities[0].unit.dimension)
  var choices = List<Choice>(), first_spelling = Map<Quantity, Text>()
  for text in written {
    quantity = Quantity.parse(text)

    // 2.1 | 2.10 may be one number or two revisions. A wrong guess would make a false fair pair.
    if quantity is some(key) and first_spelling.get_or_insert(key, text) != text {
      fail BadLimits.same_number
    }

    if choices.any(earlier => earlier.matches(text, quantity)) { continue }
    value: Value = if are_alike and quantity is some(own) {
      :amount(own.amount)
    } else {
      :word(text)
    }

    choices.push(Choice { text, quantity, value })
  }

  if choices is [only] and is_dashed_range(only.text) { fail BadLimits.dashed_range }
  unit: Unit? = if are_alike and quantities.first() is some(first) { first.unit } else { none }
  Setting { name, unit, limits: :one_of(choices) }
}

// An amount may be outside the limits, since a record says what was really run.
pub fn Setting.read(self, text: Str) -> Value {
  parsed = Quantity.parse(text)
  if @limits is :one_of(choices)
      and choices.first_where(listed => listed.matches(text, parsed)) is some(choice) {
    // A bare number may be a label, and mask 2.1 isn't mask 2.10.
    is_label = parsed is some(number) and number.is_bare()
    if is_label and numerals.with_plain_minus(text) != numerals.with_plain_minus(choice.text) {
      fail BadValue.not_a_choice
    }

    return choice.value
  }

  unit = @unit else fail BadValue.not_a_choice
  :amount(amount_for(unit, parsed))
}

// Returns the quantity's amount in the base unit, so long as it converts to `unit`.
pub fn amount_for(unit: Unit, parsed: Quantity?) -> Ratio {
  claim succeeds == (parsed is some(given) and given.unit.dimension == unit.dimension)
  claim if succeeds { parsed is some(given) and result == given.amount }

  quantity = parsed else fail BadValue.not_a_number
  if quantity.unit.dimension == unit.dimension { return quantity.amount }
  if quantity.is_bare() { fail BadValue.no_unit }
  fail BadValue.wrong_unit
}

// Whether `a` ranks no higher than `b`. Choices rank as they're listed, below any other value.
pub fn Setting.is_in_order(self, a: Value, b: Value) -> Bool {
  if @limits is :one_of(choices)
      and choices.first_where(listed => listed.value == a or listed.value == b) is some(first) {
    return first.value == a
  }

  :amount(low) = a else panic("a word is one of the choices")
  :amount(high) = b else panic("a word is one of the choices")
  low.is_at_most(high)
}

// The same word, or the same number.
pub spec fn is_same_value(a: Value, b: Value) -> Bool {
  match a {
    :word(word) => b is :word(other) and word.bytes == other.bytes
    :amount(amount) => b is :amount(other) and amount.equals(other.top(), other.bottom())
  }
}

// The other modules compare values by `==`, and so do their claims.
pub proof fn Value.equals_by_value(self, other: Value) {
  claim (self == other) == is_same_value(self, other)

  if self is :amount(a) and other is :amount(b) { a.equals_by_value(b) }
}

// The value is between the two ends, or is one of the choices.
pub spec fn Limits.include(self, value: Value) -> Bool {
  opaque

  match self {
    :range(range) => value is :amount(amount)
      and range.low.top() * amount.bottom() <= amount.top() * range.low.bottom()
      and amount.top() * range.high.bottom() <= range.high.top() * amount.bottom()
    :one_of(choices) => any choice in choices { is_same_value(choice.value, value) }
  }
}

pub fn Setting.allows(self, value: Value) -> Bool {
  claim result == @limits.include(value)

  prove every choice: Value { (choice == value) == is_same_value(choice, value) } by {
    choice.equals_by_value(value)
  }

  match @limits {
    :range(range) =>
      value is :amount(amount) and range.low.is_at_most(amount) and amount.is_at_most(range.high)
    :one_of(choices) => choices.any(choice => choice.value == value)
  }
}

// The limits allow more than one value.
pub spec fn Limits.have_room(self) -> Bool {
  match self {
    :range(range) => range.low != range.high
    :one_of(choices) => any choice in choices { choice.value != choices[0].value }
  }
}

pub proof fn Limits.allow_one_value(self, a: Value, b: Value) {
  require not @have_room()
  claim if @include(a) and @include(b) { a == b }

  if self is :range(range) {
    a.equals_by_value(:amount(range.low))
    b.equals_by_value(:amount(range.low))
  }
}

// The values that the limits name. Of a range's ends, the one nearer to `value` comes first if
// that's outside it.
pub fn Setting.stated_values(self, value: Value) -> List<Value> {
  claim result.size > 0 and every stated in result { @limits.include(stated) }
  claim if @limits.have_room() {
    any stated in result { stated != result[0] }
  }

  match @limits {
    :one_of(choices) => choices.map(choice => copy choice.value)
    :range(range) if value is :amount(amount) and range.high.is_at_most(amount) => [
      :amount(range.high),
      :amount(range.low),
    ]
    :range(range) => [:amount(range.low), :amount(range.high)]
  }
}
