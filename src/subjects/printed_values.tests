// The units and the digits in which values and results are printed.
import ../helpers { lines_under, report_on }
import ../main { run_on }
import ../models/clusters { Cluster, ranks }

with main

test "a setting's values print in the unit of its limits" {
  lot = """
    setting pressure: 100 .. 5000 mTorr
    setting time: 0.5 .. 20 min
    recipe r: pressure=1.2Torr, time=100s
    wafer W1 = r
    wafer W2 = r: pressure=120Pa
    wafer W3 = r: time=120s
    wafer W4 = r: pressure=1.2mbar
    wafer W5 = r: pressure=1.234567Torr
    """
  expect run_on(lot) == 0
  expect Stdout.out == """
    5 wafers compared, 0 left out

    Full settings
      wafer  recipe  pressure        time
      W1     r       1200 mTorr      1.667 min
      W2     r       900.1 mTorr     1.667 min
      W3     r       1200 mTorr      2 min
      W4     r       900.1 mTorr     1.667 min
      W5     r       1234.567 mTorr  1.667 min

    Repeats, with the same full settings
      W2, W4

    Fair comparisons
      pressure  1200 mTorr vs 900.1 mTorr      W1 vs W2, W4
      pressure  1200 mTorr vs 1234.567 mTorr   W1 vs W5
      pressure  900.1 mTorr vs 1234.567 mTorr  W2, W4 vs W5
      time      1.667 min vs 2 min             W1 vs W3

    Tangled settings
      None.

    """
}

test "a tilt in 도 isn't printed as a temperature" {
  lot = """
    setting 틸트: 0~60도
    setting 에너지: 10~200 keV
    recipe a: 틸트=0도, 에너지=50keV
    wafer W1 = a
    wafer W2 = a: 틸트=7도, 에너지=80keV
    """
  expect run_on(lot) == 0
  expect Stdout.out.contains("wafer S1 = a: 틸트=7 도\n") and not Stdout.out.contains("°C")
}

test "a rounded value is printed as a change is, with no plus sign" {
  lot = """
    setting chuck: -40 .. 120 C
    setting base: 1e-8 .. 1e-5 Torr
    setting clamp: 0 .. 20000 Torr
    recipe r: chuck=100F, base=0.0001Pa, clamp=2MPa
    wafer W1 = r
    wafer W2 = r: chuck=0F
    wafer W3 = r: chuck=293.15K
    """
  expect run_on(lot) == 0
  expect Stdout.out == """
    3 wafers compared, 0 left out

    Full settings
      wafer  recipe  chuck
      W1     r       37.78 °C
      W2     r       -17.78 °C
      W3     r       20 °C
      On every wafer: base=7.501e-7 Torr, clamp=15000 Torr

    Fair comparisons
      chuck  37.78 °C vs -17.78 °C  W1 vs W2
      chuck  37.78 °C vs 20 °C      W1 vs W3
      chuck  -17.78 °C vs 20 °C     W2 vs W3

    Tangled settings
      None.

    """
}

test "a range's upper end prints in the unit of its lower end" {
  lot = """
    setting 압력: 5 mTorr ~ 50 Pa
    setting RF: 0 ~ 600 W
    recipe POR: 압력=20Pa, RF=300W
    wafer #01 = POR
    wafer #02 = POR: 압력=120Pa
    wafer #03 = POR: 압력=10Pa, RF=0.4kW
    wafer #04 = POR: 압력=30pa
    """
  expect run_on(lot) == 1
  expect Stdout.out == """
    3 wafers compared, 1 left out

    Left out
      wafer #04 (line 7): "압력=30pa" has a unit that doesn't convert (the limits are 5 mTorr .. 375 mTorr)

    Outside the limits, but still compared
      #02: 압력 is 900.1 mTorr (the limits are 5 mTorr .. 375 mTorr)

    Full settings
      wafer  recipe  압력         RF
      #01    POR     150 mTorr    300 W
      #02    POR     900.1 mTorr  300 W
      #03    POR     75.01 mTorr  400 W

    Fair comparisons
      압력  150 mTorr vs 900.1 mTorr  #01 vs #02

    Tangled settings
      RF never changed without 압력.

    Values with no fair comparison
      압력  75.01 mTorr  #03

    Suggested wafers
      wafer S1 = POR: RF=400 W

    Fair comparisons that they would add
      RF  300 W vs 400 W  #01 vs S1

    """
}

test "a choice prints as it's listed, and an unlisted quantity in the first choice's unit" {
  lot = """
    setting time: 1 min | 100 s | 2 min
    recipe r: time=60s
    wafer W1 = r
    wafer W2 = r: time=100초
    wafer W3 = r: time=200s
    """
  expect run_on(lot) == 0
  expect Stdout.out == """
    3 wafers compared, 0 left out

    Outside the limits, but still compared
      W3: time is 3.333 min (the limits are 1 min | 100 s | 2 min)

    Full settings
      wafer  recipe  time
      W1     r       1 min
      W2     r       100 s
      W3     r       3.333 min

    Fair comparisons
      time  1 min vs 100 s      W1 vs W2
      time  1 min vs 3.333 min  W1 vs W3
      time  100 s vs 3.333 min  W2 vs W3

    Tangled settings
      None.

    """
}

test "results print in their measurement's unit, and effects use them unrounded" {
  lot = """
    setting time: 0.5 .. 20 min
    measure rate: nm/s
    measure depth: nm
    recipe r: time=130s
    wafer W1 = r
    wafer W2 = r
    wafer W3 = r: time=100s
    wafer W4 = r: time=3min
    result W1: rate=100nm/min, depth=2166.75Å
    result W2: rate=1010Å/min
    result W3: rate=120nm/min, depth=200nm
    """
  expect run_on(lot) == 0
  expect Stdout.out == """
    4 wafers compared, 0 left out

    Full settings
      wafer  recipe  time
      W1     r       2.167 min
      W2     r       2.167 min
      W3     r       1.667 min
      W4     r       3 min

    Repeats, with the same full settings
      W1, W2

    Fair comparisons
      time  2.167 min vs 1.667 min  W1, W2 vs W3
      time  2.167 min vs 3 min      W1, W2 vs W4
      time  1.667 min vs 3 min      W3 vs W4

    Tangled settings
      None.

    Results
      wafer  rate        depth
      W1     1.667 nm/s  216.675 nm
      W2     1.683 nm/s  -
      W3     2 nm/s      200 nm
      W4     -           -

    Effects on rate
      time  1.667 min to 2.167 min  W3 vs W1, W2  -0.325 nm/s  ± 0.1835 nm/s  beyond noise
      Noise among repeats: 0.01179 nm/s (standard deviation, df 1)

    Effects on depth
      time  1.667 min to 2.167 min  W3 vs W1  +16.68 nm
      Noise among repeats: unknown

    """
}

test "the comparisons that a suggestion would add print in one unit" {
  lot = """
    setting temp: 200 .. 450 C
    setting pressure: 10 .. 5000 mTorr
    recipe standard: temp=350C, pressure=10Pa
    recipe dense = standard: temp=400C, pressure=20Pa
    wafer W1 = standard
    wafer W2 = dense
    """
  expect run_on(lot) == 0
  expect Stdout.out == """
    2 wafers compared, 0 left out

    Full settings
      wafer  recipe    temp    pressure
      W1     standard  350 °C  75.01 mTorr
      W2     dense     400 °C  150 mTorr

    Fair comparisons
      None.

    Tangled settings
      temp and pressure always changed together.

    Suggested wafers
      wafer S1 = standard: temp=400 °C

    Fair comparisons that they would add
      temp      350 °C vs 400 °C          W1 vs S1
      pressure  150 mTorr vs 75.01 mTorr  W2 vs S1

    """
}

test "values and limits get the digits that tell them apart, throughout the report" {
  lot = """
    setting pressure: 5 mTorr ~ 250 Pa
    setting time: 0.5 .. 20 min
    measure rate: nm/s
    recipe r: pressure=1.5Torr, time=100s
    wafer W1 = r
    wafer W2 = r: pressure=200Pa
    wafer W3 = r: pressure=250.01Pa
    wafer W4 = r: pressure=30pa
    result W1: rate=100nm/min
    result W2: rate=2nm/s
    """
  expect run_on(lot) == 1
  expect Stdout.out == """
    3 wafers compared, 1 left out

    Left out
      wafer W4 (line 8): "pressure=30pa" has a unit that doesn't convert (the limits are 5 mTorr .. 1875.15 mTorr)

    Outside the limits, but still compared
      W3: pressure is 1875.23 mTorr (the limits are 5 mTorr .. 1875.15 mTorr)

    Full settings
      wafer  recipe  pressure
      W1     r       1500 mTorr
      W2     r       1500.12 mTorr
      W3     r       1875.23 mTorr
      On every wafer: time=1.667 min

    Fair comparisons
      pressure  1500 mTorr vs 1500.12 mTorr     W1 vs W2
      pressure  1500 mTorr vs 1875.23 mTorr     W1 vs W3
      pressure  1500.12 mTorr vs 1875.23 mTorr  W2 vs W3

    Tangled settings
      None.

    Results
      wafer  rate
      W1     1.667 nm/s
      W2     2 nm/s
      W3     -

    Effects on rate
      pressure  1500 mTorr to 1500.12 mTorr  W1 vs W2  +0.3333 nm/s
      Noise among repeats: unknown

    """
}

test "a rounded value is told apart from one that's printed in full" {
  lot = """
    setting time: 1 ~ 5 min
    setting power: 0 ~ 600 W
    recipe r
    wafer A = r: time=1.667min, power=100W
    wafer B = r: time=100s, power=200W
    """
  expect run_on(lot) == 0
  expect Stdout.out == """
    2 wafers compared, 0 left out

    Full settings
      wafer  recipe  time        power
      A      r       1.667 min   100 W
      B      r       1.6667 min  200 W

    Fair comparisons
      None.

    Tangled settings
      time and power always changed together.

    Suggested wafers
      wafer S1 = r: time=100 s, power=100 W

    Fair comparisons that they would add
      time   1.667 min vs 1.6667 min  A vs S1
      power  200 W vs 100 W           B vs S1

    """
}

test "a value just over a rounded limit prints as over it, and choices stay as listed" {
  lot = """
    setting pressure: 5 mTorr ~ 120 Pa
    setting base: 1E-6 Torr
    setting dose: 1E15 cm-2
    setting slots: 1-2 | 3-4
    setting piece: 5x10mm | 10x10mm
    setting boron: 0 | 1E15 | 5E15 /cm2
    recipe r: base=0.001mTorr, dose=1E19/m2, slots=3-4, piece=5x10mm, boron=0/cm2
    wafer W1 = r: pressure=900.08mTorr
    """
  expect run_on(lot) == 0
  expect Stdout.out == """
    1 wafer compared, 0 left out

    Outside the limits, but still compared
      W1: pressure is 900.08 mTorr (the limits are 5 mTorr .. 900.07 mTorr)

    Full settings
      wafer  recipe
      W1     r
      On every wafer: pressure=900.08 mTorr, base=1E-6 Torr, dose=1E15 cm-2, slots=3-4, piece=5x10mm, boron=0 /cm2

    Fair comparisons
      None.

    Tangled settings
      None.

    """
}

test "values that are alike to four digits are different, and so are a value and its limit" {
  report = report_on("""
    setting pressure: 5 mTorr .. 50 Pa
    recipe r
    wafer W1 = r: pressure=50.001Pa
    wafer W2 = r: pressure=375mTorr
    """)
  expect lines_under("Fair comparisons", report) == ["pressure 375.04 mTorr vs 375 mTorr W1 vs W2"]
  expect lines_under("Repeats, with the same full settings", report) == []
  expect lines_under("Full settings", report)
    == ["wafer recipe pressure", "W1 r 375.04 mTorr", "W2 r 375 mTorr"]
  expect lines_under("Outside the limits, but still compared", report)
    == ["W1: pressure is 375.04 mTorr (the limits are 5 mTorr .. 375.03 mTorr)"]
}

test "only compared values and limits decide the digits, and only those of their own setting" {
  report = report_on("""
    setting a: 1 .. 5 min
    setting b: 1 .. 5 min
    measure m: min
    recipe r: a=100s, b=1.667min
    wafer W1 = r: b=100s
    wafer W2 = r: a=1.667min, b=100s
    wafer W3 = r: a=1.6667min, c=1
    result W1: m=100s
    result W2: m=1.667min
    """)
  expect lines_under("Full settings", report)
    == ["wafer recipe a", "W1 r 1.6667 min", "W2 r 1.667 min", "On every wafer: b=1.667 min"]
  expect lines_under("Results", report) == ["wafer m", "W1 1.667 min", "W2 1.667 min"]
}

// W1 and W2 are told apart by four digits and by six, but not by the five that W3 and W4 need.
test "a digit that's added for one pair doesn't make another print alike" {
  report = report_on("""
    setting t: 1 .. 5 min
    recipe r
    wafer W1 = r: t=74.069s
    wafer W2 = r: t=74.071s
    wafer W3 = r: t=100s
    wafer W4 = r: t=1.667min
    """)
  expect lines_under("Full settings", report)[1..]
    == ["W1 r 1.23448 min", "W2 r 1.23452 min", "W3 r 1.66667 min", "W4 r 1.667 min"]
}

// A report's lines with no padding, apart from the suggested wafers', which are never rounded.
fn rounded_lines(report: Str) -> List<Text> {
  lines = report.lines().map(line => line.words().list().join(" "))
  lines.filter(line => not line.starts_with("wafer S"))
}

test "a setting prints with the fewest digits that keep its amounts in order" (cluster: Cluster) {
  values = cluster.values()
  order = ranks(values)
  var digits = 4
  while ranks(values.map(value => cluster.printed(value, digits))) != order { digits += 1 }

  // The same lot with a rank for each amount shows every place where the report prints one.
  ranked = cluster.text(text => "{order[values.find(text) else panic("it's a value")]} rank")
  var expected = report_on(ranked)
  for at, value in values {
    expected = expected.replace("{order[at]} rank", cluster.printed(value, digits))
  }

  expect rounded_lines(report_on(cluster.text(text => copy text))) == rounded_lines(expected)
}
