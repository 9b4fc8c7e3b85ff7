// Exact statistics of measured amounts. A square root is seldom a fraction, so the noise and the
// margins are kept as their squares.
import ./ratio { Ratio }

fn total(amounts: [Ratio]) -> Ratio {
  var sum = Ratio(0)
  for amount in amounts { sum = sum.add(amount) }
  sum
}

pub fn mean(amounts: [Ratio]) -> Ratio? {
  if amounts.is_empty() { return none }
  total(amounts).div(Ratio(amounts.size))
}

pub type Count = Size where it > 0

// `df` is the number of degrees of freedom.
pub data Noise { variance: Ratio, df: Count }

// Each group has the results of one set of repeats. Returns none if no group's results differ.
pub fn Noise.pooled(groups: [List<Ratio>]) -> Noise? {
  var squares = Ratio(0), df = 0
  for group in groups {
    center = mean(group) else continue
    squares = squares.add(total(group.map(amount => amount.sub(center).squared())))
    df += group.size - 1
  }

  if df == 0 or squares == Ratio(0) { return none }
  Noise { variance: squares.div(Ratio(df)), df }
}

// Student's t for a two-sided 95% interval, at the lowest df of each row.
table t_in_hundredths(df: Count) -> Int {
  1       => 1271
  2       => 430
  3       => 318
  4       => 278
  5       => 257
  6..=9   => 245
  10..=19 => 223
  else    => 209
}

pub data Margin { square: Ratio }

// t × s × √(1/a + 1/b), for sides with a and b measured wafers.
pub fn Noise.margin(self, a: Count, b: Count) -> Margin {
  t = Ratio(t_in_hundredths(@df), 100)
  Margin { square: t.squared().mul(@variance).mul(Ratio(1, u64(a)).add(Ratio(1, u64(b)))) }
}

pub fn Margin.is_exceeded_by(self, change: Ratio) -> Bool {
  claim result
    == (change.top() * change.top() * @square.bottom()
      > @square.top() * change.bottom() * change.bottom())

  not change.squared().is_at_most(@square)
}
