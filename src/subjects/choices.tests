// Settings whose limits are a list of choices.
import ../main { run_on }

with main

test "masks 2.1 and 2.10 aren't taken for the same mask" {
  lot = """
    setting mask: 2.1 | 2.9 | 2.10
    setting temp: 200 .. 450 C
    recipe a: mask=2.1, temp=350C
    wafer W1 = a
    wafer W2 = a: mask=2.10, temp=400C
    """
  expect run_on(lot) == 2 and Stdout.out == ""
  expect Log.lines == [
    "confounds: line 1: two choices are the same number, so list it once, or begin labels with a letter, as in v2.1 | v2.10",
  ]
}

test "an unlisted mask 2.1 isn't taken for the listed 2.10" {
  lot = """
    setting mask: 2.9 | 2.10
    setting power: 100 W | 200 W
    recipe r: mask=2.10, power=100W
    wafer W1 = r
    wafer W2 = r: mask=2.1, power=200W
    wafer W3 = r: mask=2.2, power=100.0W
    """
  expect run_on(lot) == 1
  expect Stdout.out == """
    2 wafers compared, 1 left out

    Left out
      wafer W2 (line 5): "mask=2.1" isn't one of the choices (the limits are 2.9 | 2.10)

    Outside the limits, but still compared
      W3: mask is 2.2 (the limits are 2.9 | 2.10)

    Full settings
      wafer  recipe  mask
      W1     r       2.10
      W3     r       2.2
      On every wafer: power=100 W

    Fair comparisons
      mask  2.10 vs 2.2  W1 vs W3

    Tangled settings
      None.

    """
}

test "a bare 0 among the choices doesn't stop the others from converting" {
  lot = """
    setting bias: 0 | 100 W | 200 W
    setting time: 0 | 60 s | 1 min
    recipe a: bias=100 W, time=60 s
    wafer W1 = a
    wafer W2 = a: time=1 min
    wafer W3 = a: bias=100W
    wafer W4 = a: bias=0.1kW
    """
  expect run_on(lot) == 0
  expect Stdout.out.contains("same full settings\n  W1, W2, W3, W4\n\nFair comparisons\n  None.\n")
}

test "a typeset minus sign doesn't make a different voltage" {
  lot = """
    setting bias: −100 V | 0 V | 100 V
    recipe a
    wafer W1 = a: bias=−100 V
    wafer W2 = a: bias=-100 V
    """
  expect run_on(lot) == 0
  expect not Stdout.out.contains("Outside the limits")
  expect Stdout.out.contains("same full settings\n  W1, W2\n\nFair comparisons\n  None.\n")
}

test "choices share the last one's unit" {
  lot = """
    setting time: 30 | 60 | 90 s
    setting bias: off | 50 | 100 W
    setting chamber: 1 | 2 | 2A
    recipe r: time=90s, bias=0.05kW, chamber=2
    wafer W1 = r
    wafer W2 = r: time=30s
    wafer W3 = r: time=0.5min, chamber=2A
    wafer W4 = r: time=60
    """
  expect run_on(lot) == 1
  expect Stdout.out == """
    3 wafers compared, 1 left out

    Left out
      wafer W4 (line 8): "time=60" has no unit (the limits are 30 s | 60 s | 90 s)

    Full settings
      wafer  recipe  time  chamber
      W1     r       90 s  2
      W2     r       30 s  2
      W3     r       30 s  2A
      On every wafer: bias=50 W

    Fair comparisons
      time     90 s vs 30 s  W1 vs W2
      chamber  2 vs 2A       W2 vs W3

    Tangled settings
      None.

    """
}

test "choices such as 1 | 2 | 5E15 /cm2 stop the run" {
  lot = """
    setting dose: 1 | 2 | 5E15 /cm2
    setting energy: 10 ~ 100 keV
    recipe r
    wafer A = r: dose=1E15/cm2, energy=50keV
    wafer B = r: dose=2E15/cm2, energy=80keV
    """
  expect run_on(lot) == 2
  expect Stdout.out == ""
  expect Log.lines == [
    "confounds: line 1: the last choice has an exponent, so give each number that shares its unit its own exponent, as in 1E15 | 5E15 /cm2",
  ]
}

test "limits that only resemble a power of ten or a range are read as choices" {
  lot = """
    setting base: 5x10-5Torr
    setting count: 1 | 2 | 5E15
    setting dose: 1-5E15 /cm2
    setting ramp: 450-200 C
    recipe r: base=5x10-5Torr, count=2, dose=1-5E15 /cm2, ramp=450-200 C
    wafer W1 = r
    wafer W2 = r: base=5E-5Torr
    wafer W3 = r: dose=2E15/cm2
    wafer W4 = r: ramp=300C
    """
  expect run_on(lot) == 1
  expect Stdout.out == """
    1 wafer compared, 3 left out

    Left out
      wafer W2 (line 7): "base=5E-5Torr" has a unit that doesn't convert (the limits are 5x10-5Torr)
      wafer W3 (line 8): "dose=2E15/cm2" isn't one of the choices (the limits are 1-5E15 /cm2)
      wafer W4 (line 9): "ramp=300C" isn't one of the choices (the limits are 450-200 C)

    Full settings
      wafer  recipe
      W1     r
      On every wafer: base=5x10-5Torr, count=2, dose=1-5E15 /cm2, ramp=450-200 C

    Fair comparisons
      None.

    Tangled settings
      None.

    """
}
