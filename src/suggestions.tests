import ./helpers { Level, Levels, digit_rows, level_rows, text_of }
import ./limits_reader { read_setting }
import ./tangles

fn tangled_in(rows: [Row], width: Size) -> List<Size> {
  tangles.find(rows, width, comparisons.fair_pairs(rows)).map(tangle => tangle.setting)
}

// All three settings have the same limits.
fn suggested(limits: Str, text: Str) -> Text {
  setting = read_setting("x", limits)
  rows = digit_rows(text)
  planned = suggest(List.filled(3, setting), rows, tangled_in(rows, 3))
  planned.map(row => row.values.map(value => text_of(setting, value)).join("")).join(" ")
}

test "settings that changed together take one wafer fewer than their number" {
  expect suggested("1..5", "111 121") == ""
  expect suggested("1..5", "111 221") == "211"
  expect suggested("1..5", "111 222") == "211 221"
  expect suggested("1..5", "111 221 331") == "211"
}

test "one wafer can separate three settings" {
  expect suggested("1..5", "111 221 212 122") == "211"
}

test "a wafer that was run outside the limits can still be half of a pair" {
  expect suggested("1..5", each("111 921", "921 111")) == "121"
  expect suggested("1..1", "291 311") == "111"
}

test "a value outside the limits gives way to one that was run, or else to a limit" {
  expect suggested("1..5", "221 991") == "521 551"
  expect suggested("1..5", "551 991") == "151 111"
  expect suggested("1..5", "221 991 333") == "321 331"
  expect suggested("2|4", "222 992") == "422 442"
}

test "nothing is suggested if the limits leave no room" {
  expect suggested("1..1", "111 221") == ""
}

// The generated levels go from 0 to 3, so most of these leave some out.
table Allowed | limits: Str | digits: Str {
  all         | "0..3"      | "0123"
  middle      | "1..2"      | "12"
  ends        | "0|3"       | "03"
  pinned      | "1..1"      | "1"
  unused      | "7..8"      | "78"
}

fn Allowed.has(self, level: Level) -> Bool { @digits.contains("{level}") }

test "the suggestions separate every setting that can be" (levels: Levels, allowed: [Allowed; 4]) {
  settings = allowed.map(kind => read_setting("x", kind.limits))
  rows = Set.of(level_rows(levels)).keys()
  tangled = tangled_in(rows, 4)
  extra = suggest(settings, rows, tangled).map(row => copy row.values)
  remaining = tangled_in(rows + extra, 4)
  positions = [0, 1, 2, 3]
  for at in tangled {
    has_outlier = levels.any(row => positions.all(i => allowed[i].has(row[i]) == (i != at)))
    expect remaining.has(at) == (allowed[at].digits.size == 1 and not has_outlier)
  }

  for row in extra {
    expect positions.all(at => allowed[at].digits.contains(text_of(settings[at], row[at])))
  }

  expect Set.of(rows + extra).size == rows.size + extra.size
  can_start_inside = levels.all(row => positions.all(at => allowed[at].has(row[at])))
  expect extra.size <= tangled.size * if can_start_inside { 1 } else { 2 }
}

test "inside the limits, each wafer separates at least one setting" (levels: Levels) {
  rows = Set.of(level_rows(levels)).keys()
  tangled = tangled_in(rows, 4)
  extra = suggest(List.filled(4, read_setting("x", "0..3")), rows, tangled)
  expect extra.size <= tangled.size
  expect tangled_in(rows + extra.map(row => copy row.values), 4).is_empty()
}
