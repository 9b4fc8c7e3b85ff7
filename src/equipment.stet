// The equipment's settings, and which values their limits allow.
import ./ratio { Ratio }
import ./terms { Term }
import ./units { Unit }

// An amount is in the base unit of its setting's dimension.
pub type Value = amount(Ratio) | word(Text)

pub data Range { low: Ratio, high: Ratio } where low.is_at_most(high)

// A choice keeps its text, since one that reads as a number may be a label, such as 2.10 or 1F.
pub data Choice { term: Term, value: Value }
pub type Choices = List<Choice> where it.size > 0
pub type Limits = range(Range) | one_of(Choices)

// A setting has no unit if all of its choices are words.
pub data Setting { name: Text, unit: Unit?, limits: Limits }

// The same word, or the same number.
pub spec fn is_same_value(a: Value, b: Value) -> Bool {
  match a {
    :word(word) => b is :word(other) and word.bytes == other.bytes
    :amount(amount) => b is :amount(other) and amount.equals(other.top(), other.bottom())
  }
}

// The other modules compare values by `==`, and so do their claims.
pub proof fn Value.equals_by_value(self, other: Value) {
  claim (self == other) == is_same_value(self, other)

  if self is :amount(a) and other is :amount(b) { a.equals_by_value(b) }
}

// The value is between the two ends, or is one of the choices.
pub spec fn Limits.include(self, value: Value) -> Bool {
  opaque

  match self {
    :range(range) => value is :amount(amount)
      and range.low.top() * amount.bottom() <= amount.top() * range.low.bottom()
      and amount.top() * range.high.bottom() <= range.high.top() * amount.bottom()
    :one_of(choices) => any choice in choices { is_same_value(choice.value, value) }
  }
}

pub fn Setting.allows(self, value: Value) -> Bool {
  claim result == @limits.include(value)

  prove every choice: Value { (choice == value) == is_same_value(choice, value) } by {
    choice.equals_by_value(value)
  }

  match @limits {
    :range(range) =>
      value is :amount(amount) and range.low.is_at_most(amount) and amount.is_at_most(range.high)
    :one_of(choices) => choices.any(choice => choice.value == value)
  }
}

// The limits allow more than one value.
pub spec fn Limits.have_room(self) -> Bool {
  match self {
    :range(range) => range.low != range.high
    :one_of(choices) => any choice in choices { choice.value != choices[0].value }
  }
}

pub proof fn Limits.allow_one_value(self, a: Value, b: Value) {
  require not @have_room()
  claim if @include(a) and @include(b) { a == b }

  if self is :range(range) {
    a.equals_by_value(:amount(range.low))
    b.equals_by_value(:amount(range.low))
  }
}

// The values that the limits name. Of a range's ends, the one nearer to `value` comes first if
// that's outside it.
pub fn Setting.stated_values(self, value: Value) -> List<Value> {
  claim result.size > 0 and every stated in result { @limits.include(stated) }
  claim if @limits.have_room() {
    any stated in result { stated != result[0] }
  }

  match @limits {
    :one_of(choices) => choices.map(choice => copy choice.value)
    :range(range) if value is :amount(amount) and range.high.is_at_most(amount) => [
      :amount(range.high),
      :amount(range.low),
    ]
    :range(range) => [:amount(range.low), :amount(range.high)]
  }
}
