// The settings that vary but have no fair pair.
import ../helpers { lines_under, lot_of, report_on }
import ../main { run_on }
import ../models/lots { Lot, names, positions, small_lots }

with main

test "each kind of tangle is described" {
  (rows, lines) = each(
    ("1111 2221", "a, b and c always changed together."),
    ("1111 2111 3221", "b and c always changed together, and never without a."),
    ("1111 2111 3211", "b never changed without a."),
    ("1111 2111 1211 2221", "c never changed alone, though what changed with it varied."),
  )
  expect run_on(lot_of(rows)) == 0
  expect Stdout.out.contains("Tangled settings\n  {lines}\n")
}

fn listed(settings: [Size]) -> Text {
  joined = settings.map(at => copy names[at]).join(", ")
  (others, some(last)) = joined.cut_last(',') else return joined
  "{others} and{last}"
}

fn check_tangles(lot: Lot) {
  changes = lot.changes()
  var expected = List<Text>()
  for at in lot.tangled() {
    together =
      positions.filter(other => changes.all(changed => changed.has(at) == changed.has(other)))
    along_with = positions.filter(
      other => not together.has(other)
        and changes.all(changed => changed.has(other) or not changed.has(at))
    )
    ending = if together.size > 1 {
      "always changed together{if along_with.is_empty() { "" } else { ", and never without {listed(along_with)}" }}"
    } else if along_with.is_empty() {
      "never changed alone, though what changed with it varied"
    } else {
      "never changed without {listed(along_with)}"
    }

    expected.push_unique("{listed(together)} {ending}.")
  }

  expect lines_under("Tangled settings", report_on(lot.text())) == expected
}

test "the printed tangles agree with a plain model" (lot: Lot) { check_tangles(lot) }

test "the printed tangles agree with it on every three wafers" {
  for lot in small_lots([:gas; 4]) { check_tangles(lot) }
}
