#!/bin/sh
# Runs the built program on far more wafers than a laboratory's experiment has: 2,000 of them, with
# 30 settings, at the end of a chain of 10,000 recipes.
set -eu

awk 'BEGIN {
  for (s = 0; s < 30; s++) {
    print "setting p" s ": 1 .. 5000 mTorr"
    all = all "p" s "=20mTorr,"
  }
  for (r = 10000; r > 0; r--) print "recipe r" r " = r" r - 1
  print "recipe r0: " all

  # Wafers come in twos that differ only in p0. From one two to the next, p1, p2 and p3 all change.
  for (w = 0; w < 2000; w++) {
    level = int(w / 2) + 1
    printf "wafer W%d = r10000: p0=%dTorr, p1=%dmTorr, p2=%de-3Torr, p3=%dmTorr\n", w, w % 2 + 1, level, level, 2000 - level
  }
}' > lot

"$PROGRAM" lot > out
test "$(head -n 1 out)" = '2,000 wafers compared, 0 left out'
test "$(grep -c '^  p0 .* vs ' out)" = 1000
grep -qx '  p1, p2 and p3 always changed together.' out
grep '^  wafer S' out > suggested
test "$(wc -l < suggested)" = 2

cat lot suggested | "$PROGRAM" > out
sed -n '/^Tangled settings$/,$p' out > ending
test "$(head -n 4 ending | tr -d '\n')" = 'Tangled settings  None.Values with no fair comparison'

# Of the 1,000 values that each of p1, p2 and p3 has, two are now in a fair pair.
test "$(wc -l < ending)" = $((4 + 3 * 998))

# A repeat of W0 gives a noise of √2 nm, so the margin between two single wafers is 25.42 nm.
awk 'BEGIN {
  print "measure depth: nm"
  print "wafer again = r10000: p0=1Torr, p1=1mTorr, p2=1mTorr, p3=1999mTorr"
  print "result again: depth=2nm"
  for (w = 0; w < 2000; w += 2) {
    printf "result W%d: depth=%dnm\n", w, w
    printf "result W%d: depth=%de-5um\n", w + 1, w * 100 + (w % 4 ? 2543 : 2542)
  }
}' > results

cat lot results | "$PROGRAM" > out
test "$(grep -c ' +25.43 nm  ± 25.42 nm  beyond noise$' out)" = 500
test "$(grep -c ' +25.42 nm  ± 25.42 nm  within noise$' out)" = 499
grep -q ' W0, again vs W1  *+24.42 nm  ± 22.01 nm  beyond noise$' out
grep -qx '  Effect unknown for: p1, p2, p3' out

# 1,000 repeats of a baseline widen only the 500 effects that they're in, of 125,250.
awk 'BEGIN {
  print "setting power: 0 .. 600 W\nmeasure depth: nm\nrecipe r"
  for (w = 0; w < 1500; w++) {
    printf "wafer LOT27-%04d = r: power=%dW\n", w, w < 1000 ? 0 : w - 999
    printf "result LOT27-%04d: depth=%dnm\n", w, w
  }
}' | "$PROGRAM" > out
grep '^  power .* to ' out > effects
test "$(wc -l < effects)" = 125250
test "$(awk 'length > 100' effects | wc -l)" = 500
