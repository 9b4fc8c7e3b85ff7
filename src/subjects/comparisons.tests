// Repeats, fair comparisons and the values that are in none.
import ../helpers { lines_under, report_on }
import ../main { run_on }
import ../models/lots { Lot, names, positions, small_lots }
import ../models/pairs { Wafers, model_levels, printed_pairs }

with main

test "an override that restates the recipe is no difference" {
  lot = """
    setting time: 0 .. 600 s
    setting power: 0 .. 500 W
    recipe a: time=90s, power=300W
    wafer W1 = a
    wafer W2 = a: time=1.5min, power=0.4kW
    wafer W3 = a: power=0.3kW
    """
  expect run_on(lot) == 0
  expect Stdout.out.ends_with("""
    Repeats, with the same full settings
      W1, W3

    Fair comparisons
      power  300 W vs 400 W  W1, W3 vs W2

    Tangled settings
      None.

    """)
}

test "a file with no wafers has no comparisons" {
  expect run_on("setting x: 1 .. 2") == 0
  expect Stdout.out
    == "0 wafers compared, 0 left out\n\nFair comparisons\n  None.\n\nTangled settings\n  None.\n"
}

test "the printed pairs agree with a plain model" (lot: Wafers) {
  var text = """
    setting temp: 200 .. 450 C
    setting pressure: 0 .. 2 atm
    setting gas: Ar | N2
    recipe cool: temp=350C, pressure=1atm, gas=Ar
    recipe hot = cool: temp=400C
    """
  for at, (is_hot, overrides) in lot {
    list = overrides.map(override => copy override.text).join(", ")
    text.add("\nwafer W{at} = {if is_hot { "hot" } else { "cool" }}: {list}")
  }

  levels = lot.map(((is_hot, overrides)) => model_levels(is_hot, overrides))
  var expected = Set<Text>()
  for i, first in levels {
    for j, second in levels {
      (some(a), some(b)) = (first, second) else continue
      [only] = [0, 1, 2].filter(setting => a[setting] != b[setting]) else continue
      expected.add("{["temp", "pressure", "gas"][only]} W{i} W{j}")
    }
  }

  expect run_on(text) == if levels.has(none) { 1 } else { 0 }
  report = Stdout.out.utf8_lossy()
  expect printed_pairs(report) == expected
  for at, wafer in levels {
    expect report.contains("wafer W{at} (line {at + 6})") == (wafer is none)
  }
}

test "the printed repeats and warnings agree with a plain model" (lot: Lot) {
  rows = lot.rows()
  var repeated = List<Text>(), outside = List<Text>()
  for index, row in rows {
    same = List.filled_by(rows.size, other => other).filter(other => rows[other] == row)
    if same.size > 1 {
      repeated.push_unique(same.map(other => "W{other}").join(", "))
    }

    for at in positions.filter(at => not lot.kinds[at].allows(row[at])) {
      outside.push("W{index}: {names[at]}")
    }
  }

  report = report_on(lot.text())
  warnings = lines_under("Outside the limits, but still compared", report)
  expect lines_under("Repeats, with the same full settings", report) == repeated
  expect warnings.map(line => copy line.cut_text(" is ").0) == outside
}

test "values that were only ever run together are named" {
  lot = """
    setting temp: 200 .. 450 C
    setting power: 0 .. 600 W
    recipe r: temp=350C, power=300W
    wafer W1 = r
    wafer W2 = r: temp=400C
    wafer W3 = r: power=400W
    wafer W4 = r: temp=450C, power=600W
    wafer W5 = r: temp=250C, power=100W
    wafer W6 = r: temp=250C, power=200W
    wafer W7 = r: temp=523.15K, power=0.1kW
    """
  expect run_on(lot) == 0
  expect Stdout.out == """
    7 wafers compared, 0 left out

    Full settings
      wafer  recipe  temp    power
      W1     r       350 °C  300 W
      W2     r       400 °C  300 W
      W3     r       350 °C  400 W
      W4     r       450 °C  600 W
      W5     r       250 °C  100 W
      W6     r       250 °C  200 W
      W7     r       250 °C  100 W

    Repeats, with the same full settings
      W5, W7

    Fair comparisons
      temp   350 °C vs 400 °C  W1 vs W2
      power  300 W vs 400 W    W1 vs W3
      power  100 W vs 200 W    W5, W7 vs W6

    Tangled settings
      None.

    Values with no fair comparison
      temp   450 °C  W4
      temp   250 °C  W5, W6, W7
      power  600 W   W4

    """
}

fn check_unpaired(lot: Lot) {
  rows = lot.rows()
  var expected = List<Text>()
  for at in positions {
    paired = rows.filter(a => rows.any(b => positions.filter(i => a[i] != b[i]) == [at]))
    if paired.is_empty() { continue }  // It's constant, or else check_tangles expects it.
    for row in rows {
      if paired.any(other => other[at] == row[at]) { continue }
      value = lot.kinds[at].level(row[at]).printed
      same = List.filled_by(rows.size, other => other).filter(other => rows[other][at] == row[at])
      expected.push_unique("{names[at]} {value} {same.map(other => "W{other}").join(", ")}")
    }
  }

  report = report_on(lot.text())
  expect lines_under("Values with no fair comparison", report) == expected
  expect report.contains("Values with no fair comparison") == not expected.is_empty()
}

test "each value of a setting with a fair pair is in one, or else is named" (lot: Lot) {
  check_unpaired(lot)
}

test "each value is in a fair pair or is named, for every three wafers" {
  for lot in small_lots([:temperature, :pressure, :frequency, :pinned]) { check_unpaired(lot) }
}
