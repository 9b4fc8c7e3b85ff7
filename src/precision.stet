// Chooses how many significant digits a setting's rounded values get, so that they print in order.
import ./ratio { Digits, Ratio }

fn printed(reading: Ratio, unrounded: Set<Ratio>, digits: Digits) -> Ratio {
  if unrounded.has(reading) { reading } else { reading.rounded(digits) }
}

spec fn is_less(a: Ratio, b: Ratio) -> Bool {
  opaque

  a.top() * b.bottom() < b.top() * a.bottom()
}

fn is_below(a: Ratio, b: Ratio) -> Bool {
  claim result == is_less(a, b)

  not b.is_at_most(a)
}

proof fn less_is_transitive(a: Ratio, b: Ratio, c: Ratio) {
  about is_less(a, b), is_less(b, c)
  claim if is_less(a, b) and is_less(b, c) { is_less(a, c) }
}

fn in_rising_order(readings: Set<Ratio>) -> List<Ratio> {
  claim every reading: Ratio { result.has(reading) == readings.has(reading) }
  claim every high in 0..result.size {
    every low in 0..high { is_less(result[low], result[high]) }
  }

  var rising = readings.keys()
  rising.sort_with((a, b) => is_below(a, b))

  // A sort's claim needs a comparison that's proved to return, so the order is checked instead.
  for at in 1..rising.size {
    // Checking neighbors is enough to put every two readings so far in order.
    invariant every high in 0..min(at, rising.size) {
      every low in 0..high { is_less(rising[low], rising[high]) }
    }

    if not is_below(rising[at - 1], rising[at]) { panic("the readings were sorted") }
  }

  rising
}

spec fn prints_below(a: Ratio, b: Ratio, unrounded: Set<Ratio>, digits: Digits) -> Bool {
  printed(a, unrounded, digits) returns _
    and printed(b, unrounded, digits) returns _
    and is_less(printed(a, unrounded, digits), printed(b, unrounded, digits))
}

// Every smaller reading prints as less than every larger one.
spec fn print_in_order(readings: Set<Ratio>, unrounded: Set<Ratio>, digits: Digits) -> Bool {
  every a in readings {
    every b in readings {
      if is_less(a, b) { prints_below(a, b, unrounded, digits) }
    }
  }
}

// `readings` has a setting's amounts in its unit, and `unrounded` those that are printed exactly.
pub fn fewest_digits(readings: Set<Ratio>, unrounded: Set<Ratio>) -> Digits {
  claim print_in_order(readings, unrounded, result)

  // The 4 is README.md's promise, and isn't `usual_digits` so that raising that fails the proof.
  claim every fewer in 4..result { not print_in_order(readings, unrounded, fewer) }

  rising = in_rising_order(readings)

  // A further digit can join two numbers that were apart, as a fifth does 1.23449 and 1.23451. So
  // this goes on until a whole pass has added none.
  var digits: Digits = ratio.usual_digits
  loop {
    before = digits
    for at in 1..rising.size {
      invariant if digits == before {
        every high in 0..min(at, rising.size) {
          every low in 0..high { prints_below(rising[low], rising[high], unrounded, digits) }
        }
      }

      (low, high) = (rising[at - 1], rising[at])
      while not is_below(printed(low, unrounded, digits), printed(high, unrounded, digits)) {
        digits += 1
      }
    }

    if digits == before { return digits }
  }
}
