// Finds the rows of settings that can be compared fairly.
import ./equipment { Value }
import ./expansion { Row }

// The positions of two rows, and of the one setting in which they differ.
pub data Pair { first: Size, second: Size, setting: Size }

pub spec fn differ_only_in(a: [Value], b: [Value], setting: Int) -> Bool {
  a.size == b.size
    and 0 <= setting < a.size
    and every at in 0..a.size { (a[at] != b[at]) == (at == setting) }
}

pub spec fn has_pair(rows: [Row], setting: Int) -> Bool {
  any a in rows {
    any b in rows { differ_only_in(a, b, setting) }
  }
}

pub fn only_difference(a: [Value], b: [Value]) -> Size? {
  require a.size == b.size
  claim if result is some(setting) { differ_only_in(a, b, setting) }
  claim every setting in 0..a.size {
    if differ_only_in(a, b, setting) { result == some(setting) }
  }

  var found: Size? = none
  for at in 0..a.size {
    invariant if found is some(setting) { setting < at }
    invariant every earlier in 0..at { (a[earlier] != b[earlier]) == (found == some(earlier)) }

    if a[at] == b[at] { continue }
    if found is not none { return none }
    found = at
  }

  found
}

pub fn fair_pairs(rows: [Row]) -> List<Pair> {
  require rows.all(row => row.size == rows[0].size)

  // Every pair is fair.
  claim every pair in result {
    pair.first < pair.second < rows.size
      and differ_only_in(rows[pair.first], rows[pair.second], pair.setting)
  }

  // No fair pair is missed.
  claim every first in 0..rows.size {
    every second in first + 1..rows.size {
      every setting in 0..rows[first].size {
        if differ_only_in(rows[first], rows[second], setting) {
          result.has(Pair { first, second, setting })
        }
      }
    }
  }

  var pairs = List<Pair>()
  for first in 0..rows.size {
    for second in first + 1..rows.size {
      if only_difference(rows[first], rows[second]) is some(setting) {
        pairs.push(Pair { first, second, setting })
      }
    }
  }

  pairs
}
