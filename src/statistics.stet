// Exact statistics of measured amounts.
import ./ratio { Ratio }

fn total(amounts: [Ratio]) -> Ratio {
  var sum = Ratio(0)
  for amount in amounts { sum = sum.add(amount) }
  sum
}

pub fn mean(amounts: [Ratio]) -> Ratio? {
  if amounts.is_empty() { return none }
  total(amounts).div(Ratio(amounts.size))
}
