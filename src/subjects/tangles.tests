// The settings that vary but have no fair pair.
import ../main { run_on }
import ../helpers { lot_of }

with main

test "each kind of tangle is described" {
  (rows, lines) = each(
    ("1111 2221", "a, b and c always changed together."),
    ("1111 2111 3221", "b and c always changed together, and never without a."),
    ("1111 2111 3211", "b never changed without a."),
    ("1111 2111 1211 2221", "c never changed alone, though what changed with it varied."),
  )
  expect run_on(lot_of(rows)) == 0
  expect Stdout.out.contains("Tangled settings\n  {lines}\n")
}
