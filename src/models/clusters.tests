// Generated files whose values are very close together, and a plain model of how those print.
import ../helpers { quantity }
import ../ratio { Ratio }

// The same amount, or very nearly, in three units.
pub table Anchor | texts: Str {
  pressure       | "1500 mTorr;200 Pa;1.5001 Torr"
  time           | "1.667 min;100 s;0.02778 h"
  power_of_10    | "10 min;600 s;0.16667 h"
  negative       | "-17.78 °C;0 °F;255.372 K"
  zero           | "0 °C;32 °F;273.15 K"
}

pub type Spelling = Size where it < 3
pub type Nudge = Int where -9 <= it <= 9
pub type Places = Int where 0 <= it <= 7

// One of an anchor's numbers, moved by a few steps in one decimal place.
pub data Nearby { spelling: Spelling, nudge: Nudge, places: Places }

fn amount_of(text: Str) -> Ratio { quantity(text).amount }

fn Nearby.text(self, anchor: Anchor) -> Text {
  (number, symbol) = anchor.texts.split(';').list()[@spelling].cut(' ')
  "{amount_of(number).add(amount_of("{@nudge}e-{@places}")).decimal() else ""} {symbol else ""}"
}

// Each wafer has a value of x, and one of two values of y, so that some pair up and some tangle.
pub type CloseWafers = List<(Nearby, Bool)> where it.size <= 6
pub data Cluster { anchor: Anchor, is_range: Bool, limits: [Nearby; 2], wafers: CloseWafers }

fn Cluster.stated(self) -> List<Text> {
  texts = @limits.map(limit => limit.text(@anchor))
  if amount_of(texts[0]).is_at_most(amount_of(texts[1])) { texts } else { texts.reversed() }
}

pub fn Cluster.values(self) -> List<Text> { @stated() + @wafers.map(((x, _)) => x.text(@anchor)) }

pub fn Cluster.text(self, spell: fn(Str) -> Text) -> Text {
  limits = @stated().map(limit => spell(limit)).join(if @is_range { " .. " } else { " | " })
  var text = "setting x: {limits}\nsetting y: true | false\nmeasure m\n"
  text.add("recipe r\nrecipe broken: x=?\nwafer broken = r: x=?\n")
  for at, (x, y) in @wafers {
    text.add("wafer W{at} = r: x={spell(x.text(@anchor))}, y={y}\nresult W{at}: m={at}\n")
  }

  text
}

// Rounds a number that isn't zero, by moving its point until it has that many whole digits.
fn nearest(exact: Ratio, digits: Int) -> Ratio {
  least = amount_of("1e{digits - 1}")
  var scale = amount_of("1e-9")
  while not least.squared().is_at_most(exact.mul(scale).squared()) { scale = scale.mul(Ratio(10)) }
  scaled = exact.mul(scale)
  whole = scaled.numerator.div_rounded((copy scaled.denominator).to_integer(), :half_even)
    else panic("a denominator isn't zero")
  amount_of(whole.decimal()).div(scale)
}

pub fn Cluster.printed(self, value: Str, digits: Int) -> Text {
  stated = @stated()
  choice = stated.first_where(text => amount_of(text) == amount_of(value))
  if not @is_range and choice is some(text) { return text }

  unit = quantity(stated[0]).unit
  exact = amount_of(value).sub(unit.zero).div(unit.size)
  "{exact.decimal() else nearest(exact, digits).decimal() else ""} {unit.symbol}"
}

// For each quantity, how many of the others are smaller.
pub fn ranks(texts: [Text]) -> List<Int> {
  amounts = texts.map(text => amount_of(text))
  amounts.map(amount => amounts.count(other => not amount.is_at_most(other)))
}
