// Settings whose limits are a range.
import ../main { run_on }

with main

test "a range such as 1~5E15 stops the run, and isn't called backward" {
  limits = each("1~5E15 /cm2", "1~5E-6 Torr")
  expect run_on("setting dose: {limits}\nrecipe r: dose=2E15/cm2\nwafer W1 = r\n") == 2
  expect Stdout.out == ""
  expect Log.lines == [
    "confounds: line 1: the upper end has an exponent, so give the lower end its own exponent or unit, as in 1E15~5E15",
  ]
}

test "a lower end that's zero, or has its own exponent or unit, is plain enough" {
  lot = """
    setting boron: 0~5E15 /cm2
    setting arsenic: 1E15~5E15 /cm2
    setting pressure: 1 mTorr .. 1e3 mTorr
    recipe r: boron=2E15/cm2, arsenic=2E15/cm2, pressure=5mTorr
    wafer W1 = r
    """
  expect run_on(lot) == 0
  expect Stdout.out == """
    1 wafer compared, 0 left out

    Full settings
      wafer  recipe
      W1     r
      On every wafer: boron=2e15 /cm2, arsenic=2e15 /cm2, pressure=5 mTorr

    Fair comparisons
      None.

    Tangled settings
      None.

    """
}

test "a range with a dash stops the run" {
  lot = """
    setting temp: 200-450 C
    recipe r: temp=300C
    wafer A = r
    """
  expect run_on(lot) == 2
  expect Stdout.out == ""
  expect Log.lines == [
    "confounds: line 1: the only choice looks like a range, so write a range with .. as in 200 .. 450 C",
  ]
}
