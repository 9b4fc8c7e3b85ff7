// The full settings of each wafer, and the wafers and recipes that are left out.
import ../main { korean_lot, run_on }

with main

test "the report has the full settings, and what was left out" {
  expect run_on(korean_lot) == 1
  expect Stdout.out == """
    2 wafers compared, 1 left out

    Left out
      wafer 시료3 (line 7): unknown key in "습도=\u{fffd}[2J"

    Outside the limits, but still compared
      시료2: 온도 is 500 °C (the limits are 200 °C .. 450 °C)

    Full settings
      wafer  recipe  온도
      시료1  표준    350 °C
      시료2  표준    500 °C
      On every wafer: 압력=20 mTorr, 가스=아르곤

    Fair comparisons
      온도  350 °C vs 500 °C  시료1 vs 시료2

    Tangled settings
      None.

    """
}

test "each wafer that's left out has its reason" {
  lot = """
    setting temp: 200 .. 450 C
    setting gas: Ar | N2
    recipe r: temp=350C
    wafer W1 = r: gas=Ar,,
    wafer W2 = r
    wafer W3 = r: gas=N2, gas=N2
    wafer W4 = r: gas
    wafer W5: temp=350C, gas=N2
    wafer W6 = r: gas=Ar
    wafer W6 = r: gas=N2
    """
  expect run_on(lot) == 1
  expect Stdout.out == """
    1 wafer compared, 6 left out

    Left out
      wafer W2 (line 5): nothing sets gas
      wafer W3 (line 6): gas is given more than once
      wafer W4 (line 7): gas has no value
      wafer W5 (line 8): it has no base recipe
      wafer W6 (line 9): another wafer has the same name
      wafer W6 (line 10): another wafer has the same name

    Full settings
      wafer  recipe
      W1     r
      On every wafer: temp=350 °C, gas=Ar

    Fair comparisons
      None.

    Tangled settings
      None.

    """
}

test "a bad recipe is left out with all that inherit from it" {
  lot = """
    setting temp: 200 .. 450 C
    recipe good: temp=350C
    recipe loop = loop: temp=300C
    recipe orphan = old: temp=300C
    recipe typo: tmep=300C
    recipe mended = typo: temp=300C
    wafer W1 = good
    wafer W2 = loop
    wafer W3 = mended: temp=400C
    """
  expect run_on(lot) == 1
  expect Stdout.out == """
    1 wafer compared, 2 left out

    Left out
      recipe loop (line 3): its base recipes go round in a circle
      recipe orphan (line 4): there's no recipe named "old"
      recipe typo (line 5): unknown key in "tmep=300C"
      recipe mended (line 6): its base recipe typo is left out
      wafer W2 (line 8): its base recipe loop is left out
      wafer W3 (line 9): its base recipe mended is left out

    Full settings
      wafer  recipe
      W1     good
      On every wafer: temp=350 °C

    Fair comparisons
      None.

    Tangled settings
      None.

    """
}

test "a bad recipe is reported even if no wafer uses it" {
  expect run_on("setting x: 1 .. 2\nrecipe a: x=1, x=2") == 1
  expect Stdout.out.contains("recipe a (line 2): x is given more than once")
}

test "a file from Windows, typed on a Korean keyboard, reads as it looks" {
  lot = """
    # lot 8
    setting temp: 200 .. 450 C
    setting power: 0 .. 600 W
    setting gas: Ar | N2
    recipe r: temp=300C, power=100W, gas=Ar
    wafer W1 = r
    wafer W2 = r: temp=350C
    wafer W3 ＝ r： temp＝４００℃，power＝0.2kW，gas＝Ｎ２
    """
  expect run_on("\u{feff}{lot}\n".replace("\n", "\r\n")) == 0
  expect Stdout.out == """
    3 wafers compared, 0 left out

    Full settings
      wafer  recipe  temp    power  gas
      W1     r       300 °C  100 W  Ar
      W2     r       350 °C  100 W  Ar
      W3     r       400 °C  200 W  N2

    Fair comparisons
      temp  300 °C vs 350 °C  W1 vs W2

    Tangled settings
      power and gas always changed together, and never without temp.

    Values with no fair comparison
      temp  400 °C  W3

    Suggested wafers
      wafer S1 = r: power=200 W
      wafer S2 = r: power=200 W, gas=N2

    Fair comparisons that they would add
      power  100 W vs 200 W  W1 vs S1
      gas    Ar vs N2        S1 vs S2

    """
}

test "a comment doesn't hide the wafers of a file whose lines end in CR" {
  lot = "setting temp: 200 .. 450 C  # chuck\rrecipe a: temp=350C\rwafer W1 = a\rwafer W2 = a\r"
  expect run_on(lot) == 0
  expect Stdout.out.starts_with("2 wafers compared, 0 left out\n")
}

test "a comment doesn't swallow overrides unnoticed" {
  lot = """
    setting target: Ti | Al
    recipe r: target=Al, time=60s
    recipe q = r: target=Ti # 2 , time = 30s
    wafer W1 = r # was time=30s
    wafer W2 = r: target=Ti # 2, time=30s
    wafer W3 = r: target=Ti # 2nd run, n=1.46, time is short
    wafer W4 = q
    # wafer W5 = r: target=Ti, time=30s
    setting time: 1 .. 900 s # as a rule, time=60s
    """
  expect run_on(lot) == 1
  expect Stdout.out == """
    2 wafers compared, 2 left out

    Left out
      recipe q (line 3): its comment looks like more overrides
      wafer W2 (line 5): its comment looks like more overrides
      wafer W4 (line 7): its base recipe q is left out

    Full settings
      wafer  recipe  target
      W1     r       Al
      W3     r       Ti
      On every wafer: time=60 s

    Fair comparisons
      target  Al vs Ti  W1 vs W3

    Tangled settings
      None.

    """
}
