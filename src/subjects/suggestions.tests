// The suggested wafers, and what the report promises of them.
import ../main { run_on }
import ../helpers { lot_of }

with main

test "a suggested wafer has a new name, and is written against its recipe" {
  lot = """
    setting temp: 200 .. 450 C
    setting pressure: 5 .. 500 mTorr
    setting tool: A
    recipe a: temp=350C, pressure=20mTorr, tool=A
    wafer S1 = a: pressure=10Pa
    wafer W2 = a: temp=400C
    wafer S2 = a: temp=?
    """
  expect run_on(lot) == 1
  expect Stdout.out.ends_with("""
    Suggested wafers
      wafer S3 = a: temp=400 °C, pressure=10 Pa

    Fair comparisons that they would add
      temp      350 °C vs 400 °C         S1 vs S3
      pressure  20 mTorr vs 75.01 mTorr  W2 vs S3

    """)
}

test "a suggestion names a choice that the limits list" {
  lot = """
    setting mask: 2.9 | 2.10
    setting plane: 001 | 011
    setting bay: 1F | 2F
    recipe a: mask=2.9, plane=001, bay=1F
    wafer W1 = a
    wafer W2 = a: mask=2.10, plane=011, bay=2F
    """
  expect run_on(lot) == 0
  expect Stdout.out.ends_with("""
    Suggested wafers
      wafer S1 = a: mask=2.10
      wafer S2 = a: mask=2.10, plane=011

    Fair comparisons that they would add
      mask   2.9 vs 2.10  W1 vs S1
      plane  001 vs 011   S1 vs S2
      bay    2F vs 1F     W2 vs S2

    """)
}

test "the report says when the limits leave no room" {
  expect run_on(lot_of("1111 2211").replace("1 .. 5", "1 .. 1")) == 0
  expect Stdout.out.ends_with("""
      a and b always changed together.

    No wafer within the limits can separate
      a (the limits are 1 .. 1)
      b (the limits are 1 .. 1)

    """)
}

test "adding the suggested lines to the file leaves nothing tangled" (levels: helpers.Levels) {
  lot = lot_of(levels.map(row => row.map(level => "{level + 1}").join("")).join(" "))
  expect run_on(lot) == 0
  suggested =
    Stdout.out.utf8_lossy().lines().filter(line => line.starts_with("  wafer S")).join("\n")
  Stdout.out.clear()
  expect run_on("{lot}{suggested}") == 0
  report = Stdout.out.utf8_lossy()
  (others, _) = report.cut_text("\nValues with no fair comparison\n")
  expect others.ends_with("Tangled settings\n  None.\n")
}

test "the report names the settings that its suggestions would tangle" {
  lot = """
    setting temp: 200 .. 450 C
    setting power: 0 .. 600 W
    setting pressure: 100 .. 5000 mTorr
    setting time: 1 .. 900 s
    recipe r: temp=350C, power=300W, pressure=6Torr, time=20min
    wafer W1 = r
    wafer W2 = r: temp=400C, power=400W
    """
  expect run_on(lot) == 0
  expect Stdout.out == """
    2 wafers compared, 0 left out

    Outside the limits, but still compared
      W1: pressure is 6000 mTorr (the limits are 100 mTorr .. 5000 mTorr)
      W1: time is 1200 s (the limits are 1 s .. 900 s)
      W2: pressure is 6000 mTorr (the limits are 100 mTorr .. 5000 mTorr)
      W2: time is 1200 s (the limits are 1 s .. 900 s)

    Full settings
      wafer  recipe  temp    power
      W1     r       350 °C  300 W
      W2     r       400 °C  400 W
      On every wafer: pressure=6000 mTorr, time=1200 s

    Fair comparisons
      None.

    Tangled settings
      temp and power always changed together.

    Suggested wafers
      wafer S1 = r: temp=400 °C, power=400 W, pressure=5000 mTorr, time=900 s
      wafer S2 = r: power=400 W, pressure=5000 mTorr, time=900 s
      wafer S3 = r: pressure=5000 mTorr, time=900 s

    Fair comparisons that they would add
      temp   400 °C vs 350 °C  S1 vs S2
      power  400 W vs 300 W    S2 vs S3

    Settings that the suggested wafers would tangle
      pressure (the limits are 100 mTorr .. 5000 mTorr)
      time (the limits are 1 s .. 900 s)

    """
}

test "a setting that the suggestions move isn't named if it gets a fair pair" {
  lot = """
    setting temp: 200 .. 450 C
    setting power: 0 .. 600 W
    setting pressure: 100 .. 5000 mTorr
    recipe r: temp=350C, power=300W, pressure=6Torr
    wafer W1 = r
    wafer W2 = r: temp=400C, power=400W
    """
  expect run_on(lot) == 0
  expect Stdout.out == """
    2 wafers compared, 0 left out

    Outside the limits, but still compared
      W1: pressure is 6000 mTorr (the limits are 100 mTorr .. 5000 mTorr)
      W2: pressure is 6000 mTorr (the limits are 100 mTorr .. 5000 mTorr)

    Full settings
      wafer  recipe  temp    power
      W1     r       350 °C  300 W
      W2     r       400 °C  400 W
      On every wafer: pressure=6000 mTorr

    Fair comparisons
      None.

    Tangled settings
      temp and power always changed together.

    Suggested wafers
      wafer S1 = r: temp=400 °C, power=400 W, pressure=5000 mTorr
      wafer S2 = r: power=400 W, pressure=5000 mTorr
      wafer S3 = r: pressure=5000 mTorr

    Fair comparisons that they would add
      temp   400 °C vs 350 °C  S1 vs S2
      power  400 W vs 300 W    S2 vs S3

    """
}
