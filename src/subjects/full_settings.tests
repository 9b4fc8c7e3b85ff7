// The full settings of each wafer, and the wafers and recipes that are left out.
import ../main { korean_lot, run_on }

with main

test "the report has the full settings, and what was left out" {
  expect run_on(korean_lot) == 1
  expect Stdout.out == """
    2 wafers compared, 1 left out

    Left out
      wafer 시료3 (line 7): unknown key in "습도=\u{fffd}[2J"

    Outside the limits, but still compared
      시료2: 온도 is 500 °C (the limits are 200 °C .. 450 °C)

    Full settings
      wafer  recipe  온도
      시료1  표준    350 °C
      시료2  표준    500 °C
      On every wafer: 압력=20 mTorr, 가스=아르곤

    Fair comparisons
      온도  350 °C vs 500 °C  시료1 vs 시료2

    Tangled settings
      None.

    """
}

test "a bad recipe is reported even if no wafer uses it" {
  expect run_on("setting x: 1 .. 2\nrecipe a: x=1, x=2") == 1
  expect Stdout.out.contains("recipe a (line 2): x is given more than once")
}

test "a comment doesn't hide the wafers of a file whose lines end in CR" {
  lot = "setting temp: 200 .. 450 C  # chuck\rrecipe a: temp=350C\rwafer W1 = a\rwafer W2 = a\r"
  expect run_on(lot) == 0
  expect Stdout.out.starts_with("2 wafers compared, 0 left out\n")
}

test "a comment doesn't swallow overrides unnoticed" {
  lot = """
    setting target: Ti | Al
    recipe r: target=Al, time=60s
    recipe q = r: target=Ti # 2 , time = 30s
    wafer W1 = r # was time=30s
    wafer W2 = r: target=Ti # 2, time=30s
    wafer W3 = r: target=Ti # 2nd run, n=1.46, time is short
    wafer W4 = q
    # wafer W5 = r: target=Ti, time=30s
    setting time: 1 .. 900 s # as a rule, time=60s
    """
  expect run_on(lot) == 1
  expect Stdout.out == """
    2 wafers compared, 2 left out

    Left out
      recipe q (line 3): its comment looks like more overrides
      wafer W2 (line 5): its comment looks like more overrides
      wafer W4 (line 7): its base recipe q is left out

    Full settings
      wafer  recipe  target
      W1     r       Al
      W3     r       Ti
      On every wafer: time=60 s

    Fair comparisons
      target  Al vs Ti  W1 vs W3

    Tangled settings
      None.

    """
}
