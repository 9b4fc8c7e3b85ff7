// Chooses how many significant digits a setting's rounded values get, so that they print in order.
import ./ratio { Digits, Ratio }

// A value in its setting's unit. It isn't rounded if its digits end, or if it's a choice.
pub data Reading { exact: Ratio, is_rounded: Bool }

fn Reading.printed(self, digits: Digits) -> Ratio {
  if @is_rounded { @exact.rounded(digits) } else { @exact }
}

// The fewest digits at which every smaller reading prints as less than every larger one.
pub fn fewest_digits(readings: [Reading]) -> Digits {
  var rising = copy readings
  rising.sort_with((a, b) => a.exact.is_below(b.exact))

  // A further digit can join two numbers that were apart, as a fifth does 1.23449 and 1.23451. So
  // this goes on until a whole pass has added none.
  var digits: Digits = ratio.usual_digits
  loop {
    before = digits
    for at in 1..rising.size {
      while not stay_in_order(rising[at - 1], rising[at], digits) { digits += 1 }
    }

    if digits == before { return digits }
  }
}

fn stay_in_order(low: Reading, high: Reading, digits: Digits) -> Bool {
  not low.exact.is_below(high.exact) or low.printed(digits).is_below(high.printed(digits))
}
