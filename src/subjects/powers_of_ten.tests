// The ways to write a power of ten.
import ../main { run_on }

with main

test "a limit's power of ten isn't taken for part of its unit" {
  lot = """
    setting p: 1E-6 ~ 5x10^-5Torr
    setting t: 1 ~ 900 s
    recipe r: p=5x10^-5Torr, t=60s
    wafer A = r
    wafer B = r: p=2×10⁻⁶ Torr, t=90s
    """
  expect run_on(lot) == 0
  expect Stdout.out == """
    2 wafers compared, 0 left out

    Full settings
      wafer  recipe  p          t
      A      r       5e-5 Torr  60 s
      B      r       2e-6 Torr  90 s

    Fair comparisons
      None.

    Tangled settings
      p and t always changed together.

    Suggested wafers
      wafer S1 = r: p=2e-6 Torr

    Fair comparisons that they would add
      p  5e-5 Torr vs 2e-6 Torr  A vs S1
      t  90 s vs 60 s            B vs S1

    """
}

test "a power of ten is one amount in limits, overrides and results" {
  lot = """
    setting dose: 1x10¹⁵/cm² ~ 9x10¹⁵/cm²
    measure retained: /cm2
    recipe r
    wafer A = r: dose=2x10¹⁵/cm²
    wafer B = r: dose=5 × 10^15 /cm2
    wafer C = r: dose=2E15/cm2
    wafer D = r: dose=0.5*10^+20/m2
    result A: retained=1.5X10^15/cm2
    result B: retained=4×10¹⁵ cm-2
    """
  expect run_on(lot) == 0
  expect Stdout.out == """
    4 wafers compared, 0 left out

    Full settings
      wafer  recipe  dose
      A      r       2e15 /cm2
      B      r       5e15 /cm2
      C      r       2e15 /cm2
      D      r       5e15 /cm2

    Repeats, with the same full settings
      A, C
      B, D

    Fair comparisons
      dose  2e15 /cm2 vs 5e15 /cm2  A, C vs B, D

    Tangled settings
      None.

    Results
      wafer  retained
      A      1.5e15 /cm2
      B      4e15 /cm2
      C      -
      D      -

    Effects on retained
      dose  2e15 /cm2 to 5e15 /cm2  A vs B  +2.5e15 /cm2
      Noise among repeats: unknown

    """
}

test "a measurement's unit can't begin with a power of ten" {
  expect run_on("setting x: 1 .. 2\nmeasure n: x10¹⁵/cm²") == 2 and Stdout.out == ""
  expect Log.lines == [`confounds: line 2: expected a unit such as nm, but found "x10¹⁵/cm²"`]
}
