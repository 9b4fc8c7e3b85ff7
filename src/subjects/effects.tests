// What each fair comparison did to a measurement, with its noise and margin.
import unicode
import ../helpers { Level, lines_under, report_on }
import ../main { run_on }
import ../models/studies { Study }

with main

test "the results and their effects come before the suggestions" {
  lot = """
    setting temp: 200 .. 450 C
    setting pressure: 100 .. 5000 mTorr
    setting power: 0 .. 600 W
    measure thickness: nm
    measure index
    recipe r: temp=350C, pressure=900mTorr, power=300W
    wafer W1 = r
    wafer W2 = r: power=400W
    wafer W3 = r: power=0.3kW
    wafer W4 = r: temp=400C, pressure=1.2Torr
    result W1: thickness=1000Å, index=1.46
    result W2: thickness=112nm
    result W3: thickness=0.102um
    result W4: thickness=90nm, index=1.47
    result W2: index=1.455
    """
  expect run_on(lot) == 0
  expect Stdout.out == """
    4 wafers compared, 0 left out

    Full settings
      wafer  recipe  temp    pressure    power
      W1     r       350 °C  900 mTorr   300 W
      W2     r       350 °C  900 mTorr   400 W
      W3     r       350 °C  900 mTorr   300 W
      W4     r       400 °C  1200 mTorr  300 W

    Repeats, with the same full settings
      W1, W3

    Fair comparisons
      power  300 W vs 400 W  W1, W3 vs W2

    Tangled settings
      temp and pressure always changed together.

    Results
      wafer  thickness  index
      W1     100 nm     1.46
      W2     112 nm     1.455
      W3     102 nm     -
      W4     90 nm      1.47

    Effects on thickness
      power  300 W to 400 W  W1, W3 vs W2  +11 nm  ± 22.01 nm  within noise
      Noise among repeats: 1.414 nm (standard deviation, df 1)
      Effect unknown for: temp, pressure

    Effects on index
      power  300 W to 400 W  W1 vs W2  -0.005
      Noise among repeats: unknown
      Effect unknown for: temp, pressure

    Suggested wafers
      wafer S1 = r: temp=400 °C

    Fair comparisons that they would add
      temp      350 °C vs 400 °C         W1, W3 vs S1
      pressure  1200 mTorr vs 900 mTorr  W4 vs S1

    """
}

test "an effect goes from the lower value to the higher, between the means of measured wafers" {
  report = report_on("""
    setting gas: Ar | N2
    setting power: 0 .. 600 W
    setting tool: A | B
    measure peak: F
    recipe r: gas=Ar, power=400W, tool=A
    wafer W1 = r
    wafer W2 = r
    wafer W3 = r
    wafer W4 = r: power=300W
    wafer W5 = r: gas=N2
    result W2: peak=105C
    result W3: peak=221F
    result W4: peak=373.15K
    """)
  lines = lines_under("Effects on peak", report)
  expect lines.first() == "power 300 W to 400 W W4 vs W2, W3 +9 °F"
  expect lines.last() == "Effect unknown for: gas"
}

test "a verdict is reached before any rounding" {
  lot = """
    setting power: 0 .. 600 W
    measure center: nm
    measure edge: nm
    recipe r: power=400W
    wafer W1 = r
    wafer W2 = r
    wafer W3 = r: power=300W
    wafer W4 = r: power=300W
    result W1: center=118.5nm, edge=75.4999nm
    result W2: center=124.5nm, edge=81.4999nm
    result W3: center=96nm, edge=96nm
    result W4: center=104nm, edge=104nm
    """
  expect run_on(lot) == 0
  expect Stdout.out == """
    4 wafers compared, 0 left out

    Full settings
      wafer  recipe  power
      W1     r       400 W
      W2     r       400 W
      W3     r       300 W
      W4     r       300 W

    Repeats, with the same full settings
      W1, W2
      W3, W4

    Fair comparisons
      power  400 W vs 300 W  W1, W2 vs W3, W4

    Tangled settings
      None.

    Results
      wafer  center    edge
      W1     118.5 nm  75.4999 nm
      W2     124.5 nm  81.4999 nm
      W3     96 nm     96 nm
      W4     104 nm    104 nm

    Effects on center
      power  300 W to 400 W  W3, W4 vs W1, W2  +21.5 nm  ± 21.5 nm  within noise
      Noise among repeats: 5 nm (standard deviation, df 2)

    Effects on edge
      power  300 W to 400 W  W3, W4 vs W1, W2  -21.5 nm  ± 21.5 nm  beyond noise
      Noise among repeats: 5 nm (standard deviation, df 2)

    """
}

test "the noise is pooled over all repeats, paired or not" {
  lot = """
    setting power: 1 .. 12 kW
    setting N2: 0 .. 100 sccm
    measure Rs: Ω/sq
    recipe r: power=6kW, N2=60sccm
    recipe far = r: power=10kW, N2=80sccm
    wafer A1 = r
    wafer A2 = r
    wafer A3 = r
    wafer A4 = r
    wafer B = r: power=8kW
    wafer C = r: power=4kW
    wafer D = r: N2=40sccm
    wafer F1 = far
    wafer F2 = far
    wafer F3 = far
    wafer F4 = far
    wafer F5 = far
    result A2: Rs=10Ω/sq
    result A3: Rs=11Ω/sq
    result A4: Rs=12Ω/sq
    result B: Rs=9Ω/sq
    result C: Rs=16.5Ω/sq
    result F1: Rs=20Ω/sq
    result F2: Rs=22Ω/sq
    result F3: Rs=20Ω/sq
    result F4: Rs=22Ω/sq
    result F5: Rs=21Ω/sq
    """
  expect run_on(lot) == 0
  expect Stdout.out == """
    12 wafers compared, 0 left out

    Full settings
      wafer  recipe  power  N2
      A1     r       6 kW   60 sccm
      A2     r       6 kW   60 sccm
      A3     r       6 kW   60 sccm
      A4     r       6 kW   60 sccm
      B      r       8 kW   60 sccm
      C      r       4 kW   60 sccm
      D      r       6 kW   40 sccm
      F1     far     10 kW  80 sccm
      F2     far     10 kW  80 sccm
      F3     far     10 kW  80 sccm
      F4     far     10 kW  80 sccm
      F5     far     10 kW  80 sccm

    Repeats, with the same full settings
      A1, A2, A3, A4
      F1, F2, F3, F4, F5

    Fair comparisons
      power  6 kW vs 8 kW        A1, A2, A3, A4 vs B
      power  6 kW vs 4 kW        A1, A2, A3, A4 vs C
      power  8 kW vs 4 kW        B vs C
      N2     60 sccm vs 40 sccm  A1, A2, A3, A4 vs D

    Tangled settings
      None.

    Values with no fair comparison
      power  10 kW    F1, F2, F3, F4, F5
      N2     80 sccm  F1, F2, F3, F4, F5

    Results
      wafer  Rs
      A1     -
      A2     10 Ω/sq
      A3     11 Ω/sq
      A4     12 Ω/sq
      B      9 Ω/sq
      C      16.5 Ω/sq
      D      -
      F1     20 Ω/sq
      F2     22 Ω/sq
      F3     20 Ω/sq
      F4     22 Ω/sq
      F5     21 Ω/sq

    Effects on Rs
      power  6 kW to 8 kW  A2, A3, A4 vs B  -2 Ω/sq    ± 2.829 Ω/sq  within noise
      power  4 kW to 6 kW  C vs A2, A3, A4  -5.5 Ω/sq  ± 2.829 Ω/sq  beyond noise
      power  4 kW to 8 kW  C vs B           -7.5 Ω/sq  ± 3.465 Ω/sq  beyond noise
      Noise among repeats: 1 Ω/sq (standard deviation, df 6)
      Effect unknown for: N2

    """
}

test "choices rank as listed, and repeats that agree leave the noise unknown" {
  lot = """
    result W1: peak=373.15K, 두께=123.45nm
    result W2: peak=221F，두께＝1111.05Å
    result W3: peak=100℃, 두께=123.45nm
    result W4: peak=212F, 두께=123.45nm
    measure peak: C
    measure 두께: nm
    setting bias: off | 50 | 100 W
    recipe r: bias=100W
    wafer W1 = r
    wafer W2 = r: bias=75W
    wafer W3 = r: bias=off
    wafer W4 = r
    """
  expect run_on(lot) == 0
  expect Stdout.out == """
    4 wafers compared, 0 left out

    Outside the limits, but still compared
      W2: bias is 75 W (the limits are off | 50 W | 100 W)

    Full settings
      wafer  recipe  bias
      W1     r       100 W
      W2     r       75 W
      W3     r       off
      W4     r       100 W

    Repeats, with the same full settings
      W1, W4

    Fair comparisons
      bias  100 W vs 75 W  W1, W4 vs W2
      bias  100 W vs off   W1, W4 vs W3
      bias  75 W vs off    W2 vs W3

    Tangled settings
      None.

    Results
      wafer  peak    두께
      W1     100 °C  123.45 nm
      W2     105 °C  111.105 nm
      W3     100 °C  123.45 nm
      W4     100 °C  123.45 nm

    Effects on peak
      bias  100 W to 75 W  W1, W4 vs W2  +5 °C
      bias  off to 100 W   W3 vs W1, W4  0 °C
      bias  off to 75 W    W3 vs W2      +5 °C
      Noise among repeats: unknown

    Effects on 두께
      bias  100 W to 75 W  W1, W4 vs W2  -12.35 nm
      bias  off to 100 W   W3 vs W1, W4  0 nm
      bias  off to 75 W    W3 vs W2      -12.35 nm
      Noise among repeats: unknown

    """
}

test "large changes, margins and noise print with exponents" {
  lot = """
    setting energy: 10 .. 200 keV
    measure retained: /cm2
    recipe r: energy=30keV
    wafer W1 = r
    wafer W2 = r
    wafer W3 = r
    wafer W4 = r: energy=60keV
    result W1: retained=1.1e15/cm2
    result W2: retained=1.2E19 /m2
    result W3: retained=1.4e15 cm-2
    result W4: retained=2e15/cm2
    """
  expect run_on(lot) == 0
  expect Stdout.out == """
    4 wafers compared, 0 left out

    Full settings
      wafer  recipe  energy
      W1     r       30 keV
      W2     r       30 keV
      W3     r       30 keV
      W4     r       60 keV

    Repeats, with the same full settings
      W1, W2, W3

    Fair comparisons
      energy  30 keV vs 60 keV  W1, W2, W3 vs W4

    Tangled settings
      None.

    Results
      wafer  retained
      W1     1.1e15 /cm2
      W2     1.2e15 /cm2
      W3     1.4e15 /cm2
      W4     2e15 /cm2

    Effects on retained
      energy  30 keV to 60 keV  W1, W2, W3 vs W4  +7.667e14 /cm2  ± 7.584e14 /cm2  beyond noise
      Noise among repeats: 1.528e14 /cm2 (standard deviation, df 2)

    """
}

test "the printed effects agree with a plain model" (study: Study) {
  expect lines_under("Effects on peak", report_on(study.text())) == study.effect_lines()
}

test "a list of wafers over 40 columns wide doesn't widen the other effects" {
  lot = """
    setting power: 0 .. 600 W
    measure depth: nm
    recipe r: power=100W
    wafer LOT27-0001 = r
    wafer LOT27-0002 = r
    wafer LOT27-0003 = r
    wafer B1 = r: power=200W
    wafer C01 = r: power=300W
    result LOT27-0001: depth=99nm
    result LOT27-0002: depth=100nm
    result LOT27-0003: depth=101nm
    result B1: depth=104nm
    result C01: depth=120nm
    """
  expect run_on(lot) == 0
  expect Stdout.out == """
    5 wafers compared, 0 left out

    Full settings
      wafer       recipe  power
      LOT27-0001  r       100 W
      LOT27-0002  r       100 W
      LOT27-0003  r       100 W
      B1          r       200 W
      C01         r       300 W

    Repeats, with the same full settings
      LOT27-0001, LOT27-0002, LOT27-0003

    Fair comparisons
      power  100 W vs 200 W  LOT27-0001, LOT27-0002, LOT27-0003 vs B1
      power  100 W vs 300 W  LOT27-0001, LOT27-0002, LOT27-0003 vs C01
      power  200 W vs 300 W  B1 vs C01

    Tangled settings
      None.

    Results
      wafer       depth
      LOT27-0001  99 nm
      LOT27-0002  100 nm
      LOT27-0003  101 nm
      B1          104 nm
      C01         120 nm

    Effects on depth
      power  100 W to 200 W  LOT27-0001, LOT27-0002, LOT27-0003 vs B1  +4 nm   ± 4.965 nm  within noise
      power  100 W to 300 W  LOT27-0001, LOT27-0002, LOT27-0003 vs C01  +20 nm  ± 4.965 nm  beyond noise
      power  200 W to 300 W  B1 vs C01                                 +16 nm  ± 6.081 nm  beyond noise
      Noise among repeats: 1 nm (standard deviation, df 2)

    """
}

// A measured wafer, whose name is lengthened by letters that are one or two columns wide.
type Letters = Size where it <= 20
data Named { level: Level, letters: Letters, is_hangul: Bool, depth: i8 }
type NamedWafers = List<Named> where it.size <= 10

test "each column of effects is as wide as its entries, but for long lists" (wafers: NamedWafers) {
  var text = "setting a: 0 .. 100\nsetting 온도: 0 .. 1\nmeasure depth\nrecipe r\n"
  for at, wafer in wafers {
    name = "W{at}{(if wafer.is_hangul { "가" } else { "a" }).repeat(wafer.letters)}"
    text.add("wafer {name} = r: a={[5, 10, 100, 5][wafer.level]}, 온도={wafer.level / 3}\n")
    text.add("result {name}: depth={wafer.depth}\n")
  }

  body = report_on(text).cut_text("Effects on depth\n").1 else ""
  lines = body.cut_text("  Noise among").0.lines()
  rows = lines.map(
    line => line.split_text("  ").map(cell => copy cell.trim()).filter(cell => cell != "")
  )
  for at, row in rows {
    var expected = ""
    for column, cell in row {
      widths = rows.map(other => unicode.display_width(other[column]))
      widest = widths.filter(width => column != 2 or width <= 40).max() else 0
      expected.add("  {unicode.pad_end(cell, widest)}")
    }

    expect lines[at] == expected.trim_end()
  }
}
