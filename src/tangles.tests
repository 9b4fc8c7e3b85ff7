import ./helpers { digit_rows }

// Gives each tangle as its setting, those that changed together, and those that it changed with.
fn tangles_in(text: Str) -> Text {
  rows = digit_rows(text)
  tangles = find(rows, 3, comparisons.fair_pairs(rows))
  tangles.map(tangle => "{tangle.setting} {tangle.together} {tangle.along_with}").join("; ")
}

test "settings that are constant or have a fair pair aren't tangled" {
  expect tangles_in(each("", "111", "111 111", "111 121 122", "111 221 121")) == ""
}

test "settings can change together in opposite directions" {
  expect tangles_in("131 221 311 312") == "0 [0, 1] []; 1 [0, 1] []"
}

test "a setting can be tangled with one that has a fair pair" {
  expect tangles_in("111 211 321") == "1 [1] [0]"
}

test "a setting can be tangled with no one other setting" {
  expect tangles_in("111 212 122") == "0 [0] []; 1 [1] []; 2 [2] []"
}
