// Measurements, their results, and the results that are left out.
import ../main { run_on }

with main

test "a measurement with a setting's name stops the run" {
  lot = """
    measure temp: C
    setting temp: 200 .. 450 C
    recipe r: temp=350C
    wafer W1 = r
    """
  expect run_on(lot) == 2
  expect Stdout.out.is_empty()
  expect Log.lines == ["confounds: line 2: temp is already defined"]
}

test "a result that can't be read is left out, and its wafer is still compared" {
  lot = """
    setting power: 0 .. 600 W
    measure thickness: nm
    recipe r: power=300W
    wafer W1 = r
    wafer W2 = r: power=400W
    result W1: thickness=3s
    """
  expect run_on(lot) == 1
  expect Stdout.out == """
    2 wafers compared, 0 left out

    Left out
      result W1 (line 6): "thickness=3s" has a unit that doesn't convert

    Full settings
      wafer  recipe  power
      W1     r       300 W
      W2     r       400 W

    Fair comparisons
      power  300 W vs 400 W  W1 vs W2

    Tangled settings
      None.

    """
}

test "the first problem in each wafer's results is reported, in line order" {
  lot = """
    setting power: 0 .. 600 W
    measure thickness: nm
    measure index
    recipe r: power=300W
    wafer W1 = r
    wafer W2 = r: power=400W
    wafer W3 = r
    wafer W4 = r
    wafer W5 = r
    wafer W6 = r: pwoer=500W
    result W3: thickness=99nm, index=1.46
    result W9: thickness=100nm
    result W2: index=1.46, thickness=101
    result W1: thickness=100nm # ellipsometer, 5 sites
    result W6: thickness=130nm
    result W3: thickness=99nm
    result W4: power=300W
    result W5: thickness=98nm # 2, index=1.46
    result W9: index=1.5
    """
  expect run_on(lot) == 1
  expect Stdout.out == """
    5 wafers compared, 1 left out

    Left out
      wafer W6 (line 10): unknown key in "pwoer=500W"
      result W9 (line 12): there's no compared wafer of that name
      result W2 (line 13): "thickness=101" has no unit
      result W6 (line 15): there's no compared wafer of that name
      result W3 (line 16): thickness is given more than once
      result W4 (line 17): unknown key in "power=300W"
      result W5 (line 18): its comment looks like more overrides

    Full settings
      wafer  recipe  power
      W1     r       300 W
      W2     r       400 W
      W3     r       300 W
      W4     r       300 W
      W5     r       300 W

    Repeats, with the same full settings
      W1, W3, W4, W5

    Fair comparisons
      power  300 W vs 400 W  W1, W3, W4, W5 vs W2

    Tangled settings
      None.

    Results
      wafer  thickness
      W1     100 nm
      W2     -
      W3     -
      W4     -
      W5     -

    Effects on thickness
      Noise among repeats: unknown
      Effect unknown for: power

    """
}
