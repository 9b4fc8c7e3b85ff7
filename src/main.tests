// These tests run the real main, and the real getsubopt, on a fake disk.
import system { FakeDisk, FakeEnv, FakeLog, FakeStdout }
import ./helpers

with Env = FakeEnv.new(),
  Fs, Disk = FakeDisk.new(),
  Log = FakeLog.new(),
  Stdout, Console = FakeStdout.new()

fn run_on(input: [u8]) -> u8 {
  Fs.files["lot.txt"] = copy input
  Env.arguments = ["lot.txt"]
  main()
}

const korean_lot = """
  setting 온도: 200~450 ℃
  setting 압력: 5~500 mTorr
  setting 가스: 아르곤 | 질소
  recipe 표준: 온도=350도, 압력=20mTorr, 가스=아르곤
  wafer 시료1 = 표준
  wafer 시료2 = 표준: 온도=773.15K，압력=0.02 Torr
  wafer 시료3 = 표준: 온도=400도, 습도=\u{1b}[2J
  """

test "the report has the full settings, and what was left out" {
  expect run_on(korean_lot) == 1
  expect Stdout.out == """
    2 wafers compared, 1 left out

    Left out
      wafer 시료3 (line 7): unknown key in "습도=\u{fffd}[2J"

    Outside the limits, but still compared
      시료2: 온도 is 500 °C (the limits are 200 °C .. 450 °C)

    Full settings
      wafer  recipe  온도
      시료1  표준    350 °C
      시료2  표준    500 °C
      On every wafer: 압력=20 mTorr, 가스=아르곤

    Fair comparisons
      온도  350 °C vs 500 °C  시료1 vs 시료2

    Tangled settings
      None.

    """
}

test "an override that restates the recipe is no difference" {
  lot = """
    setting time: 0 .. 600 s
    setting power: 0 .. 500 W
    recipe a: time=90s, power=300W
    wafer W1 = a
    wafer W2 = a: time=1.5min, power=0.4kW
    wafer W3 = a: power=0.3kW
    """
  expect run_on(lot) == 0
  expect Stdout.out.ends_with("""
    Repeats, with the same full settings
      W1, W3

    Fair comparisons
      power  300 W vs 400 W  W1, W3 vs W2

    Tangled settings
      None.

    """)
}

// Makes a file whose settings a, b, c and d go from 1 to 5, with a wafer for each word of digits.
fn lot_of(rows: Str) -> Text {
  var lot = "recipe base\n"
  for name in ["a", "b", "c", "d"] { lot.add("setting {name}: 1 .. 5\n") }
  for at, row in rows.words().list() {
    lot.add("wafer W{at + 1} = base: a={row[..1]}, b={row[1..2]}, c={row[2..3]}, d={row[3..]}\n")
  }

  lot
}

test "each kind of tangle is described" {
  (rows, lines) = each(
    ("1111 2221", "a, b and c always changed together."),
    ("1111 2111 3221", "b and c always changed together, and never without a."),
    ("1111 2111 3211", "b never changed without a."),
    ("1111 2111 1211 2221", "c never changed alone, though what changed with it varied."),
  )
  expect run_on(lot_of(rows)) == 0
  expect Stdout.out.contains("Tangled settings\n  {lines}\n")
}

test "a suggested wafer has a new name, and is written against its recipe" {
  lot = """
    setting temp: 200 .. 450 C
    setting pressure: 5 .. 500 mTorr
    setting tool: A
    recipe a: temp=350C, pressure=20mTorr, tool=A
    wafer S1 = a: pressure=10Pa
    wafer W2 = a: temp=400C
    wafer S2 = a: temp=?
    """
  expect run_on(lot) == 1
  expect Stdout.out.ends_with("""
    Suggested wafers
      wafer S3 = a: temp=400 °C, pressure=10 Pa

    Fair comparisons that they would add
      temp      350 °C vs 400 °C         S1 vs S3
      pressure  20 mTorr vs 75.01 mTorr  W2 vs S3

    """)
}

test "the report says when the limits leave no room" {
  expect run_on(lot_of("1111 2211").replace("1 .. 5", "1 .. 1")) == 0
  expect Stdout.out.ends_with("""
      a and b always changed together.

    No wafer within the limits can separate
      a (the limits are 1 .. 1)
      b (the limits are 1 .. 1)

    """)
}

test "adding the suggested lines to the file leaves nothing tangled" (levels: helpers.Levels) {
  lot = lot_of(levels.map(row => row.map(level => "{level + 1}").join("")).join(" "))
  expect run_on(lot) == 0
  suggested =
    Stdout.out.utf8_lossy().lines().filter(line => line.starts_with("  wafer S")).join("\n")
  Stdout.out.clear()
  expect run_on("{lot}{suggested}") == 0
  report = Stdout.out.utf8_lossy()
  (others, _) = report.cut_text("\nValues with no fair comparison\n")
  expect others.ends_with("Tangled settings\n  None.\n")
}

// An override, with the setting and the level that it stands for. Unreadable ones have no level.
table Override | text: Str          | setting: Size | level: Int? {
  celsius      | "temp=350C"        | 0             | 0
  fahrenheit   | "temp = 662 F"     | 0             | 0
  hot          | "temp=400C"        | 0             | 1
  hot_kelvin   | "temp=673.15K"     | 0             | 1
  torr         | "pressure=760Torr" | 1             | 0
  low          | "pressure=1bar"    | 1             | 1
  low_pascals  | "pressure=1e5Pa"   | 1             | 1
  argon        | "gas=Ar"           | 2             | 0
  nitrogen     | "gas=N2"           | 2             | 1
  no_unit      | "temp=400"         | 0             | none
  typo         | "gsa=N2"           | 2             | none
}

type Overrides = List<Override> where it.size <= 3
type Lot = List<(Bool, Overrides)> where it.size <= 10

// Returns the wafer's level of each setting, or none if it has to be left out.
fn model_levels(is_hot: Bool, overrides: [Override]) -> [Int; 3]? {
  if Set.of(overrides.map(override => override.setting)).size < overrides.size { return none }
  var levels = [if is_hot { 1 } else { 0 }, 0, 0]
  for override in overrides { levels[override.setting] = try override.level }
  levels
}

// Reads each pair of wafers out of the report, as in "temp W1 W2", in both orders.
fn printed_pairs(report: Str) -> Set<Text> {
  var pairs = Set<Text>()
  for line in report.cut_text("Tangled settings").0.lines() {
    if not line.contains(" vs ") { continue }
    (firsts, some(seconds)) = line[line.find('W') else panic("it names a wafer")..].cut_text(" vs ")
      else panic("it has two sides")
    setting = line.trim().cut(' ').0
    for a in firsts.split_text(", ") {
      for b in seconds.split_text(", ") { pairs.extend(["{setting} {a} {b}", "{setting} {b} {a}"]) }
    }
  }

  pairs
}

test "the printed pairs agree with a plain model" (lot: Lot) {
  var text = """
    setting temp: 200 .. 450 C
    setting pressure: 0 .. 2 atm
    setting gas: Ar | N2
    recipe cool: temp=350C, pressure=1atm, gas=Ar
    recipe hot = cool: temp=400C
    """
  for at, (is_hot, overrides) in lot {
    list = overrides.map(override => copy override.text).join(", ")
    text.add("\nwafer W{at} = {if is_hot { "hot" } else { "cool" }}: {list}")
  }

  levels = lot.map(((is_hot, overrides)) => model_levels(is_hot, overrides))
  var expected = Set<Text>()
  for i, first in levels {
    for j, second in levels {
      (some(a), some(b)) = (first, second) else continue
      [only] = [0, 1, 2].filter(setting => a[setting] != b[setting]) else continue
      expected.add("{["temp", "pressure", "gas"][only]} W{i} W{j}")
    }
  }

  expect run_on(text) == if levels.has(none) { 1 } else { 0 }
  report = Stdout.out.utf8_lossy()
  expect printed_pairs(report) == expected
  for at, wafer in levels {
    expect report.contains("wafer W{at} (line {at + 6})") == (wafer is none)
  }
}

const example: [u8] = embed "../examples/oxide.txt"

test "a damaged file gives a report or an error, and never a panic" (position: u16, new_byte: u8?) {
  var input = concat([example, korean_lot])
  index = Int(position) % input.size
  if new_byte is some(byte) { input[index] = byte } else { input.truncate(index) }
  expect (run_on(input) == 2) == Stdout.out.is_empty()
}

test "a file with no wafers has no comparisons" {
  expect run_on("setting x: 1 .. 2") == 0
  expect Stdout.out
    == "0 wafers compared, 0 left out\n\nFair comparisons\n  None.\n\nTangled settings\n  None.\n"
}

test "a bad recipe is reported even if no wafer uses it" {
  expect run_on("setting x: 1 .. 2\nrecipe a: x=1, x=2") == 1
  expect Stdout.out.contains("recipe a (line 2): x is given more than once")
}

test "a line that can't be understood stops the run" {
  expect run_on("setting x: 1 .. 2\nsetting y: 2 .. 1") == 2 and Stdout.out == ""
  expect Log.lines == ["confounds: line 2: the lower limit is above the upper one"]
}

test "an empty file is refused" { expect run_on("") == 2 and Stdout.out == "" }

test "masks 2.1 and 2.10 aren't taken for the same mask" {
  lot = """
    setting mask: 2.1 | 2.9 | 2.10
    setting temp: 200 .. 450 C
    recipe a: mask=2.1, temp=350C
    wafer W1 = a
    wafer W2 = a: mask=2.10, temp=400C
    """
  expect run_on(lot) == 2 and Stdout.out == ""
  expect Log.lines == [
    "confounds: line 1: two choices are the same number, so list it once, or begin labels with a letter, as in v2.1 | v2.10",
  ]
}

test "a comment doesn't hide the wafers of a file whose lines end in CR" {
  lot = "setting temp: 200 .. 450 C  # chuck\rrecipe a: temp=350C\rwafer W1 = a\rwafer W2 = a\r"
  expect run_on(lot) == 0
  expect Stdout.out.starts_with("2 wafers compared, 0 left out\n")
}

test "a suggestion names a choice that the limits list" {
  lot = """
    setting mask: 2.9 | 2.10
    setting plane: 001 | 011
    setting bay: 1F | 2F
    recipe a: mask=2.9, plane=001, bay=1F
    wafer W1 = a
    wafer W2 = a: mask=2.10, plane=011, bay=2F
    """
  expect run_on(lot) == 0
  expect Stdout.out.ends_with("""
    Suggested wafers
      wafer S1 = a: mask=2.10
      wafer S2 = a: mask=2.10, plane=011

    Fair comparisons that they would add
      mask   2.9 vs 2.10  W1 vs S1
      plane  001 vs 011   S1 vs S2
      bay    2F vs 1F     W2 vs S2

    """)
}

test "a bare 0 among the choices doesn't stop the others from converting" {
  lot = """
    setting bias: 0 | 100 W | 200 W
    setting time: 0 | 60 s | 1 min
    recipe a: bias=100 W, time=60 s
    wafer W1 = a
    wafer W2 = a: time=1 min
    wafer W3 = a: bias=100W
    wafer W4 = a: bias=0.1kW
    """
  expect run_on(lot) == 0
  expect Stdout.out.contains("same full settings\n  W1, W2, W3, W4\n\nFair comparisons\n  None.\n")
}

test "a typeset minus sign doesn't make a different voltage" {
  lot = """
    setting bias: −100 V | 0 V | 100 V
    recipe a
    wafer W1 = a: bias=−100 V
    wafer W2 = a: bias=-100 V
    """
  expect run_on(lot) == 0
  expect not Stdout.out.contains("Outside the limits")
  expect Stdout.out.contains("same full settings\n  W1, W2\n\nFair comparisons\n  None.\n")
}

test "a tilt in 도 isn't printed as a temperature" {
  lot = """
    setting 틸트: 0~60도
    setting 에너지: 10~200 keV
    recipe a: 틸트=0도, 에너지=50keV
    wafer W1 = a
    wafer W2 = a: 틸트=7도, 에너지=80keV
    """
  expect run_on(lot) == 0
  expect Stdout.out.contains("wafer S1 = a: 틸트=7 도\n") and not Stdout.out.contains("°C")
}

test "values that were only ever run together are named" {
  lot = """
    setting temp: 200 .. 450 C
    setting power: 0 .. 600 W
    recipe r: temp=350C, power=300W
    wafer W1 = r
    wafer W2 = r: temp=400C
    wafer W3 = r: power=400W
    wafer W4 = r: temp=450C, power=600W
    wafer W5 = r: temp=250C, power=100W
    wafer W6 = r: temp=250C, power=200W
    wafer W7 = r: temp=523.15K, power=0.1kW
    """
  expect run_on(lot) == 0
  expect Stdout.out == """
    7 wafers compared, 0 left out

    Full settings
      wafer  recipe  temp    power
      W1     r       350 °C  300 W
      W2     r       400 °C  300 W
      W3     r       350 °C  400 W
      W4     r       450 °C  600 W
      W5     r       250 °C  100 W
      W6     r       250 °C  200 W
      W7     r       250 °C  100 W

    Repeats, with the same full settings
      W5, W7

    Fair comparisons
      temp   350 °C vs 400 °C  W1 vs W2
      power  300 W vs 400 W    W1 vs W3
      power  100 W vs 200 W    W5, W7 vs W6

    Tangled settings
      None.

    Values with no fair comparison
      temp   450 °C  W4
      temp   250 °C  W5, W6, W7
      power  600 W   W4

    """
}

test "a comment doesn't swallow overrides unnoticed" {
  lot = """
    setting target: Ti | Al
    recipe r: target=Al, time=60s
    recipe q = r: target=Ti # 2 , time = 30s
    wafer W1 = r # was time=30s
    wafer W2 = r: target=Ti # 2, time=30s
    wafer W3 = r: target=Ti # 2nd run, n=1.46, time is short
    wafer W4 = q
    # wafer W5 = r: target=Ti, time=30s
    setting time: 1 .. 900 s # as a rule, time=60s
    """
  expect run_on(lot) == 1
  expect Stdout.out == """
    2 wafers compared, 2 left out

    Left out
      recipe q (line 3): its comment looks like more overrides
      wafer W2 (line 5): its comment looks like more overrides
      wafer W4 (line 7): its base recipe q is left out

    Full settings
      wafer  recipe  target
      W1     r       Al
      W3     r       Ti
      On every wafer: time=60 s

    Fair comparisons
      target  Al vs Ti  W1 vs W3

    Tangled settings
      None.

    """
}

test "an unlisted mask 2.1 isn't taken for the listed 2.10" {
  lot = """
    setting mask: 2.9 | 2.10
    setting power: 100 W | 200 W
    recipe r: mask=2.10, power=100W
    wafer W1 = r
    wafer W2 = r: mask=2.1, power=200W
    wafer W3 = r: mask=2.2, power=100.0W
    """
  expect run_on(lot) == 1
  expect Stdout.out == """
    2 wafers compared, 1 left out

    Left out
      wafer W2 (line 5): "mask=2.1" isn't one of the choices (the limits are 2.9 | 2.10)

    Outside the limits, but still compared
      W3: mask is 2.2 (the limits are 2.9 | 2.10)

    Full settings
      wafer  recipe  mask
      W1     r       2.10
      W3     r       2.2
      On every wafer: power=100 W

    Fair comparisons
      mask  2.10 vs 2.2  W1 vs W3

    Tangled settings
      None.

    """
}

test "a range such as 1~5E15 stops the run, and isn't called backward" {
  limits = each("1~5E15 /cm2", "1~5E-6 Torr")
  expect run_on("setting dose: {limits}\nrecipe r: dose=2E15/cm2\nwafer W1 = r\n") == 2
  expect Stdout.out == ""
  expect Log.lines == [
    "confounds: line 1: the upper end has an exponent, so give the lower end its own exponent or unit, as in 1E15~5E15",
  ]
}

test "a lower end that's zero, or has its own exponent or unit, is plain enough" {
  lot = """
    setting boron: 0~5E15 /cm2
    setting arsenic: 1E15~5E15 /cm2
    setting pressure: 1 mTorr .. 1e3 mTorr
    recipe r: boron=2E15/cm2, arsenic=2E15/cm2, pressure=5mTorr
    wafer W1 = r
    """
  expect run_on(lot) == 0
  expect Stdout.out == """
    1 wafer compared, 0 left out

    Full settings
      wafer  recipe
      W1     r
      On every wafer: boron=2e15 /cm2, arsenic=2e15 /cm2, pressure=5 mTorr

    Fair comparisons
      None.

    Tangled settings
      None.

    """
}

test "choices share the last one's unit" {
  lot = """
    setting time: 30 | 60 | 90 s
    setting bias: off | 50 | 100 W
    setting chamber: 1 | 2 | 2A
    recipe r: time=90s, bias=0.05kW, chamber=2
    wafer W1 = r
    wafer W2 = r: time=30s
    wafer W3 = r: time=0.5min, chamber=2A
    wafer W4 = r: time=60
    """
  expect run_on(lot) == 1
  expect Stdout.out == """
    3 wafers compared, 1 left out

    Left out
      wafer W4 (line 8): "time=60" has no unit (the limits are 30 s | 60 s | 90 s)

    Full settings
      wafer  recipe  time  chamber
      W1     r       90 s  2
      W2     r       30 s  2
      W3     r       30 s  2A
      On every wafer: bias=50 W

    Fair comparisons
      time     90 s vs 30 s  W1 vs W2
      chamber  2 vs 2A       W2 vs W3

    Tangled settings
      None.

    """
}

test "the report names the settings that its suggestions would tangle" {
  lot = """
    setting temp: 200 .. 450 C
    setting power: 0 .. 600 W
    setting pressure: 100 .. 5000 mTorr
    setting time: 1 .. 900 s
    recipe r: temp=350C, power=300W, pressure=6Torr, time=20min
    wafer W1 = r
    wafer W2 = r: temp=400C, power=400W
    """
  expect run_on(lot) == 0
  expect Stdout.out == """
    2 wafers compared, 0 left out

    Outside the limits, but still compared
      W1: pressure is 6000 mTorr (the limits are 100 mTorr .. 5000 mTorr)
      W1: time is 1200 s (the limits are 1 s .. 900 s)
      W2: pressure is 6000 mTorr (the limits are 100 mTorr .. 5000 mTorr)
      W2: time is 1200 s (the limits are 1 s .. 900 s)

    Full settings
      wafer  recipe  temp    power
      W1     r       350 °C  300 W
      W2     r       400 °C  400 W
      On every wafer: pressure=6000 mTorr, time=1200 s

    Fair comparisons
      None.

    Tangled settings
      temp and power always changed together.

    Suggested wafers
      wafer S1 = r: temp=400 °C, power=400 W, pressure=5000 mTorr, time=900 s
      wafer S2 = r: power=400 W, pressure=5000 mTorr, time=900 s
      wafer S3 = r: pressure=5000 mTorr, time=900 s

    Fair comparisons that they would add
      temp   400 °C vs 350 °C  S1 vs S2
      power  400 W vs 300 W    S2 vs S3

    Settings that the suggested wafers would tangle
      pressure (the limits are 100 mTorr .. 5000 mTorr)
      time (the limits are 1 s .. 900 s)

    """
}

test "a setting that the suggestions move isn't named if it gets a fair pair" {
  lot = """
    setting temp: 200 .. 450 C
    setting power: 0 .. 600 W
    setting pressure: 100 .. 5000 mTorr
    recipe r: temp=350C, power=300W, pressure=6Torr
    wafer W1 = r
    wafer W2 = r: temp=400C, power=400W
    """
  expect run_on(lot) == 0
  expect Stdout.out == """
    2 wafers compared, 0 left out

    Outside the limits, but still compared
      W1: pressure is 6000 mTorr (the limits are 100 mTorr .. 5000 mTorr)
      W2: pressure is 6000 mTorr (the limits are 100 mTorr .. 5000 mTorr)

    Full settings
      wafer  recipe  temp    power
      W1     r       350 °C  300 W
      W2     r       400 °C  400 W
      On every wafer: pressure=6000 mTorr

    Fair comparisons
      None.

    Tangled settings
      temp and power always changed together.

    Suggested wafers
      wafer S1 = r: temp=400 °C, power=400 W, pressure=5000 mTorr
      wafer S2 = r: power=400 W, pressure=5000 mTorr
      wafer S3 = r: pressure=5000 mTorr

    Fair comparisons that they would add
      temp   400 °C vs 350 °C  S1 vs S2
      power  400 W vs 300 W    S2 vs S3

    """
}

test "a measurement with a setting's name stops the run" {
  lot = """
    measure temp: C
    setting temp: 200 .. 450 C
    recipe r: temp=350C
    wafer W1 = r
    """
  expect run_on(lot) == 2
  expect Stdout.out.is_empty()
  expect Log.lines == ["confounds: line 2: temp is already defined"]
}

test "a result that can't be read is left out, and its wafer is still compared" {
  lot = """
    setting power: 0 .. 600 W
    measure thickness: nm
    recipe r: power=300W
    wafer W1 = r
    wafer W2 = r: power=400W
    result W1: thickness=3s
    """
  expect run_on(lot) == 1
  expect Stdout.out == """
    2 wafers compared, 0 left out

    Left out
      result W1 (line 6): "thickness=3s" has a unit that doesn't convert

    Full settings
      wafer  recipe  power
      W1     r       300 W
      W2     r       400 W

    Fair comparisons
      power  300 W vs 400 W  W1 vs W2

    Tangled settings
      None.

    """
}

test "the results and their effects come before the suggestions" {
  lot = """
    setting temp: 200 .. 450 C
    setting pressure: 100 .. 5000 mTorr
    setting power: 0 .. 600 W
    measure thickness: nm
    measure index
    recipe r: temp=350C, pressure=900mTorr, power=300W
    wafer W1 = r
    wafer W2 = r: power=400W
    wafer W3 = r: power=0.3kW
    wafer W4 = r: temp=400C, pressure=1.2Torr
    result W1: thickness=1000Å, index=1.46
    result W2: thickness=112nm
    result W3: thickness=0.102um
    result W4: thickness=90nm, index=1.47
    result W2: index=1.455
    """
  expect run_on(lot) == 0
  expect Stdout.out == """
    4 wafers compared, 0 left out

    Full settings
      wafer  recipe  temp    pressure    power
      W1     r       350 °C  900 mTorr   300 W
      W2     r       350 °C  900 mTorr   400 W
      W3     r       350 °C  900 mTorr   300 W
      W4     r       400 °C  1200 mTorr  300 W

    Repeats, with the same full settings
      W1, W3

    Fair comparisons
      power  300 W vs 400 W  W1, W3 vs W2

    Tangled settings
      temp and pressure always changed together.

    Results
      wafer  thickness  index
      W1     100 nm     1.46
      W2     112 nm     1.455
      W3     102 nm     -
      W4     90 nm      1.47

    Effects on thickness
      power  300 W to 400 W  W1, W3 vs W2  +11 nm  ± 22.01 nm  within noise
      Noise among repeats: 1.414 nm (standard deviation, df 1)
      Effect unknown for: temp, pressure

    Effects on index
      power  300 W to 400 W  W1 vs W2  -0.005
      Noise among repeats: unknown
      Effect unknown for: temp, pressure

    Suggested wafers
      wafer S1 = r: temp=400 °C

    Fair comparisons that they would add
      temp      350 °C vs 400 °C         W1, W3 vs S1
      pressure  1200 mTorr vs 900 mTorr  W4 vs S1

    """
}

test "a verdict is reached before any rounding" {
  lot = """
    setting power: 0 .. 600 W
    measure center: nm
    measure edge: nm
    recipe r: power=400W
    wafer W1 = r
    wafer W2 = r
    wafer W3 = r: power=300W
    wafer W4 = r: power=300W
    result W1: center=118.5nm, edge=75.4999nm
    result W2: center=124.5nm, edge=81.4999nm
    result W3: center=96nm, edge=96nm
    result W4: center=104nm, edge=104nm
    """
  expect run_on(lot) == 0
  expect Stdout.out == """
    4 wafers compared, 0 left out

    Full settings
      wafer  recipe  power
      W1     r       400 W
      W2     r       400 W
      W3     r       300 W
      W4     r       300 W

    Repeats, with the same full settings
      W1, W2
      W3, W4

    Fair comparisons
      power  400 W vs 300 W  W1, W2 vs W3, W4

    Tangled settings
      None.

    Results
      wafer  center    edge
      W1     118.5 nm  75.4999 nm
      W2     124.5 nm  81.4999 nm
      W3     96 nm     96 nm
      W4     104 nm    104 nm

    Effects on center
      power  300 W to 400 W  W3, W4 vs W1, W2  +21.5 nm  ± 21.5 nm  within noise
      Noise among repeats: 5 nm (standard deviation, df 2)

    Effects on edge
      power  300 W to 400 W  W3, W4 vs W1, W2  -21.5 nm  ± 21.5 nm  beyond noise
      Noise among repeats: 5 nm (standard deviation, df 2)

    """
}

test "the noise is pooled over all repeats, paired or not" {
  lot = """
    setting power: 1 .. 12 kW
    setting N2: 0 .. 100 sccm
    measure Rs: Ω/sq
    recipe r: power=6kW, N2=60sccm
    recipe far = r: power=10kW, N2=80sccm
    wafer A1 = r
    wafer A2 = r
    wafer A3 = r
    wafer A4 = r
    wafer B = r: power=8kW
    wafer C = r: power=4kW
    wafer D = r: N2=40sccm
    wafer F1 = far
    wafer F2 = far
    wafer F3 = far
    wafer F4 = far
    wafer F5 = far
    result A2: Rs=10Ω/sq
    result A3: Rs=11Ω/sq
    result A4: Rs=12Ω/sq
    result B: Rs=9Ω/sq
    result C: Rs=16.5Ω/sq
    result F1: Rs=20Ω/sq
    result F2: Rs=22Ω/sq
    result F3: Rs=20Ω/sq
    result F4: Rs=22Ω/sq
    result F5: Rs=21Ω/sq
    """
  expect run_on(lot) == 0
  expect Stdout.out == """
    12 wafers compared, 0 left out

    Full settings
      wafer  recipe  power  N2
      A1     r       6 kW   60 sccm
      A2     r       6 kW   60 sccm
      A3     r       6 kW   60 sccm
      A4     r       6 kW   60 sccm
      B      r       8 kW   60 sccm
      C      r       4 kW   60 sccm
      D      r       6 kW   40 sccm
      F1     far     10 kW  80 sccm
      F2     far     10 kW  80 sccm
      F3     far     10 kW  80 sccm
      F4     far     10 kW  80 sccm
      F5     far     10 kW  80 sccm

    Repeats, with the same full settings
      A1, A2, A3, A4
      F1, F2, F3, F4, F5

    Fair comparisons
      power  6 kW vs 8 kW        A1, A2, A3, A4 vs B
      power  6 kW vs 4 kW        A1, A2, A3, A4 vs C
      power  8 kW vs 4 kW        B vs C
      N2     60 sccm vs 40 sccm  A1, A2, A3, A4 vs D

    Tangled settings
      None.

    Values with no fair comparison
      power  10 kW    F1, F2, F3, F4, F5
      N2     80 sccm  F1, F2, F3, F4, F5

    Results
      wafer  Rs
      A1     -
      A2     10 Ω/sq
      A3     11 Ω/sq
      A4     12 Ω/sq
      B      9 Ω/sq
      C      16.5 Ω/sq
      D      -
      F1     20 Ω/sq
      F2     22 Ω/sq
      F3     20 Ω/sq
      F4     22 Ω/sq
      F5     21 Ω/sq

    Effects on Rs
      power  6 kW to 8 kW  A2, A3, A4 vs B  -2 Ω/sq    ± 2.829 Ω/sq  within noise
      power  4 kW to 6 kW  C vs A2, A3, A4  -5.5 Ω/sq  ± 2.829 Ω/sq  beyond noise
      power  4 kW to 8 kW  C vs B           -7.5 Ω/sq  ± 3.465 Ω/sq  beyond noise
      Noise among repeats: 1 Ω/sq (standard deviation, df 6)
      Effect unknown for: N2

    """
}

test "choices rank as listed, and repeats that agree leave the noise unknown" {
  lot = """
    result W1: peak=373.15K, 두께=123.45nm
    result W2: peak=221F，두께＝1111.05Å
    result W3: peak=100℃, 두께=123.45nm
    result W4: peak=212F, 두께=123.45nm
    measure peak: C
    measure 두께: nm
    setting bias: off | 50 | 100 W
    recipe r: bias=100W
    wafer W1 = r
    wafer W2 = r: bias=75W
    wafer W3 = r: bias=off
    wafer W4 = r
    """
  expect run_on(lot) == 0
  expect Stdout.out == """
    4 wafers compared, 0 left out

    Outside the limits, but still compared
      W2: bias is 75 W (the limits are off | 50 W | 100 W)

    Full settings
      wafer  recipe  bias
      W1     r       100 W
      W2     r       75 W
      W3     r       off
      W4     r       100 W

    Repeats, with the same full settings
      W1, W4

    Fair comparisons
      bias  100 W vs 75 W  W1, W4 vs W2
      bias  100 W vs off   W1, W4 vs W3
      bias  75 W vs off    W2 vs W3

    Tangled settings
      None.

    Results
      wafer  peak    두께
      W1     100 °C  123.45 nm
      W2     105 °C  111.105 nm
      W3     100 °C  123.45 nm
      W4     100 °C  123.45 nm

    Effects on peak
      bias  100 W to 75 W  W1, W4 vs W2  +5 °C
      bias  off to 100 W   W3 vs W1, W4  0 °C
      bias  off to 75 W    W3 vs W2      +5 °C
      Noise among repeats: unknown

    Effects on 두께
      bias  100 W to 75 W  W1, W4 vs W2  -12.35 nm
      bias  off to 100 W   W3 vs W1, W4  0 nm
      bias  off to 75 W    W3 vs W2      -12.35 nm
      Noise among repeats: unknown

    """
}

test "the first problem in each wafer's results is reported, in line order" {
  lot = """
    setting power: 0 .. 600 W
    measure thickness: nm
    measure index
    recipe r: power=300W
    wafer W1 = r
    wafer W2 = r: power=400W
    wafer W3 = r
    wafer W4 = r
    wafer W5 = r
    wafer W6 = r: pwoer=500W
    result W3: thickness=99nm, index=1.46
    result W9: thickness=100nm
    result W2: index=1.46, thickness=101
    result W1: thickness=100nm # ellipsometer, 5 sites
    result W6: thickness=130nm
    result W3: thickness=99nm
    result W4: power=300W
    result W5: thickness=98nm # 2, index=1.46
    result W9: index=1.5
    """
  expect run_on(lot) == 1
  expect Stdout.out == """
    5 wafers compared, 1 left out

    Left out
      wafer W6 (line 10): unknown key in "pwoer=500W"
      result W9 (line 12): there's no compared wafer of that name
      result W2 (line 13): "thickness=101" has no unit
      result W6 (line 15): there's no compared wafer of that name
      result W3 (line 16): thickness is given more than once
      result W4 (line 17): unknown key in "power=300W"
      result W5 (line 18): its comment looks like more overrides

    Full settings
      wafer  recipe  power
      W1     r       300 W
      W2     r       400 W
      W3     r       300 W
      W4     r       300 W
      W5     r       300 W

    Repeats, with the same full settings
      W1, W3, W4, W5

    Fair comparisons
      power  300 W vs 400 W  W1, W3, W4, W5 vs W2

    Tangled settings
      None.

    Results
      wafer  thickness
      W1     100 nm
      W2     -
      W3     -
      W4     -
      W5     -

    Effects on thickness
      Noise among repeats: unknown
      Effect unknown for: power

    """
}

test "large changes, margins and noise print with exponents" {
  lot = """
    setting energy: 10 .. 200 keV
    measure retained: /cm2
    recipe r: energy=30keV
    wafer W1 = r
    wafer W2 = r
    wafer W3 = r
    wafer W4 = r: energy=60keV
    result W1: retained=1.1e15/cm2
    result W2: retained=1.2E19 /m2
    result W3: retained=1.4e15 cm-2
    result W4: retained=2e15/cm2
    """
  expect run_on(lot) == 0
  expect Stdout.out == """
    4 wafers compared, 0 left out

    Full settings
      wafer  recipe  energy
      W1     r       30 keV
      W2     r       30 keV
      W3     r       30 keV
      W4     r       60 keV

    Repeats, with the same full settings
      W1, W2, W3

    Fair comparisons
      energy  30 keV vs 60 keV  W1, W2, W3 vs W4

    Tangled settings
      None.

    Results
      wafer  retained
      W1     1.1e15 /cm2
      W2     1.2e15 /cm2
      W3     1.4e15 /cm2
      W4     2e15 /cm2

    Effects on retained
      energy  30 keV to 60 keV  W1, W2, W3 vs W4  +7.667e14 /cm2  ± 7.584e14 /cm2  beyond noise
      Noise among repeats: 1.528e14 /cm2 (standard deviation, df 2)

    """
}

test "a setting's values print in the unit of its limits" {
  lot = """
    setting pressure: 100 .. 5000 mTorr
    setting time: 0.5 .. 20 min
    recipe r: pressure=1.2Torr, time=100s
    wafer W1 = r
    wafer W2 = r: pressure=120Pa
    wafer W3 = r: time=120s
    wafer W4 = r: pressure=1.2mbar
    wafer W5 = r: pressure=1.234567Torr
    """
  expect run_on(lot) == 0
  expect Stdout.out == """
    5 wafers compared, 0 left out

    Full settings
      wafer  recipe  pressure        time
      W1     r       1200 mTorr      1.667 min
      W2     r       900.1 mTorr     1.667 min
      W3     r       1200 mTorr      2 min
      W4     r       900.1 mTorr     1.667 min
      W5     r       1234.567 mTorr  1.667 min

    Repeats, with the same full settings
      W2, W4

    Fair comparisons
      pressure  1200 mTorr vs 900.1 mTorr      W1 vs W2, W4
      pressure  1200 mTorr vs 1234.567 mTorr   W1 vs W5
      pressure  900.1 mTorr vs 1234.567 mTorr  W2, W4 vs W5
      time      1.667 min vs 2 min             W1 vs W3

    Tangled settings
      None.

    """
}

test "a rounded value is printed as a change is, with no plus sign" {
  lot = """
    setting chuck: -40 .. 120 C
    setting base: 1e-8 .. 1e-5 Torr
    setting clamp: 0 .. 20000 Torr
    recipe r: chuck=100F, base=0.0001Pa, clamp=2MPa
    wafer W1 = r
    wafer W2 = r: chuck=0F
    wafer W3 = r: chuck=293.15K
    """
  expect run_on(lot) == 0
  expect Stdout.out == """
    3 wafers compared, 0 left out

    Full settings
      wafer  recipe  chuck
      W1     r       37.78 °C
      W2     r       -17.78 °C
      W3     r       20 °C
      On every wafer: base=7.501e-7 Torr, clamp=15000 Torr

    Fair comparisons
      chuck  37.78 °C vs -17.78 °C  W1 vs W2
      chuck  37.78 °C vs 20 °C      W1 vs W3
      chuck  -17.78 °C vs 20 °C     W2 vs W3

    Tangled settings
      None.

    """
}

test "a range's upper end prints in the unit of its lower end" {
  lot = """
    setting 압력: 5 mTorr ~ 50 Pa
    setting RF: 0 ~ 600 W
    recipe POR: 압력=20Pa, RF=300W
    wafer #01 = POR
    wafer #02 = POR: 압력=120Pa
    wafer #03 = POR: 압력=10Pa, RF=0.4kW
    wafer #04 = POR: 압력=30pa
    """
  expect run_on(lot) == 1
  expect Stdout.out == """
    3 wafers compared, 1 left out

    Left out
      wafer #04 (line 7): "압력=30pa" has a unit that doesn't convert (the limits are 5 mTorr .. 375 mTorr)

    Outside the limits, but still compared
      #02: 압력 is 900.1 mTorr (the limits are 5 mTorr .. 375 mTorr)

    Full settings
      wafer  recipe  압력         RF
      #01    POR     150 mTorr    300 W
      #02    POR     900.1 mTorr  300 W
      #03    POR     75.01 mTorr  400 W

    Fair comparisons
      압력  150 mTorr vs 900.1 mTorr  #01 vs #02

    Tangled settings
      RF never changed without 압력.

    Values with no fair comparison
      압력  75.01 mTorr  #03

    Suggested wafers
      wafer S1 = POR: RF=400 W

    Fair comparisons that they would add
      RF  300 W vs 400 W  #01 vs S1

    """
}

test "a choice prints as it's listed, and an unlisted quantity in the first choice's unit" {
  lot = """
    setting time: 1 min | 100 s | 2 min
    recipe r: time=60s
    wafer W1 = r
    wafer W2 = r: time=100초
    wafer W3 = r: time=200s
    """
  expect run_on(lot) == 0
  expect Stdout.out == """
    3 wafers compared, 0 left out

    Outside the limits, but still compared
      W3: time is 3.333 min (the limits are 1 min | 100 s | 2 min)

    Full settings
      wafer  recipe  time
      W1     r       1 min
      W2     r       100 s
      W3     r       3.333 min

    Fair comparisons
      time  1 min vs 100 s      W1 vs W2
      time  1 min vs 3.333 min  W1 vs W3
      time  100 s vs 3.333 min  W2 vs W3

    Tangled settings
      None.

    """
}

test "results print in their measurement's unit, and effects use them unrounded" {
  lot = """
    setting time: 0.5 .. 20 min
    measure rate: nm/s
    measure depth: nm
    recipe r: time=130s
    wafer W1 = r
    wafer W2 = r
    wafer W3 = r: time=100s
    wafer W4 = r: time=3min
    result W1: rate=100nm/min, depth=2166.75Å
    result W2: rate=1010Å/min
    result W3: rate=120nm/min, depth=200nm
    """
  expect run_on(lot) == 0
  expect Stdout.out == """
    4 wafers compared, 0 left out

    Full settings
      wafer  recipe  time
      W1     r       2.167 min
      W2     r       2.167 min
      W3     r       1.667 min
      W4     r       3 min

    Repeats, with the same full settings
      W1, W2

    Fair comparisons
      time  2.167 min vs 1.667 min  W1, W2 vs W3
      time  2.167 min vs 3 min      W1, W2 vs W4
      time  1.667 min vs 3 min      W3 vs W4

    Tangled settings
      None.

    Results
      wafer  rate        depth
      W1     1.667 nm/s  216.675 nm
      W2     1.683 nm/s  -
      W3     2 nm/s      200 nm
      W4     -           -

    Effects on rate
      time  1.667 min to 2.167 min  W3 vs W1, W2  -0.325 nm/s  ± 0.1835 nm/s  beyond noise
      Noise among repeats: 0.01179 nm/s (standard deviation, df 1)

    Effects on depth
      time  1.667 min to 2.167 min  W3 vs W1  +16.68 nm
      Noise among repeats: unknown

    """
}

test "the comparisons that a suggestion would add print in one unit" {
  lot = """
    setting temp: 200 .. 450 C
    setting pressure: 10 .. 5000 mTorr
    recipe standard: temp=350C, pressure=10Pa
    recipe dense = standard: temp=400C, pressure=20Pa
    wafer W1 = standard
    wafer W2 = dense
    """
  expect run_on(lot) == 0
  expect Stdout.out == """
    2 wafers compared, 0 left out

    Full settings
      wafer  recipe    temp    pressure
      W1     standard  350 °C  75.01 mTorr
      W2     dense     400 °C  150 mTorr

    Fair comparisons
      None.

    Tangled settings
      temp and pressure always changed together.

    Suggested wafers
      wafer S1 = standard: temp=400 °C

    Fair comparisons that they would add
      temp      350 °C vs 400 °C          W1 vs S1
      pressure  150 mTorr vs 75.01 mTorr  W2 vs S1

    """
}

test "values and limits get the digits that tell them apart, throughout the report" {
  lot = """
    setting pressure: 5 mTorr ~ 250 Pa
    setting time: 0.5 .. 20 min
    measure rate: nm/s
    recipe r: pressure=1.5Torr, time=100s
    wafer W1 = r
    wafer W2 = r: pressure=200Pa
    wafer W3 = r: pressure=250.01Pa
    wafer W4 = r: pressure=30pa
    result W1: rate=100nm/min
    result W2: rate=2nm/s
    """
  expect run_on(lot) == 1
  expect Stdout.out == """
    3 wafers compared, 1 left out

    Left out
      wafer W4 (line 8): "pressure=30pa" has a unit that doesn't convert (the limits are 5 mTorr .. 1875.15 mTorr)

    Outside the limits, but still compared
      W3: pressure is 1875.23 mTorr (the limits are 5 mTorr .. 1875.15 mTorr)

    Full settings
      wafer  recipe  pressure
      W1     r       1500 mTorr
      W2     r       1500.12 mTorr
      W3     r       1875.23 mTorr
      On every wafer: time=1.667 min

    Fair comparisons
      pressure  1500 mTorr vs 1500.12 mTorr     W1 vs W2
      pressure  1500 mTorr vs 1875.23 mTorr     W1 vs W3
      pressure  1500.12 mTorr vs 1875.23 mTorr  W2 vs W3

    Tangled settings
      None.

    Results
      wafer  rate
      W1     1.667 nm/s
      W2     2 nm/s
      W3     -

    Effects on rate
      pressure  1500 mTorr to 1500.12 mTorr  W1 vs W2  +0.3333 nm/s
      Noise among repeats: unknown

    """
}

test "a rounded value is told apart from one that's printed in full" {
  lot = """
    setting time: 1 ~ 5 min
    setting power: 0 ~ 600 W
    recipe r
    wafer A = r: time=1.667min, power=100W
    wafer B = r: time=100s, power=200W
    """
  expect run_on(lot) == 0
  expect Stdout.out == """
    2 wafers compared, 0 left out

    Full settings
      wafer  recipe  time        power
      A      r       1.667 min   100 W
      B      r       1.6667 min  200 W

    Fair comparisons
      None.

    Tangled settings
      time and power always changed together.

    Suggested wafers
      wafer S1 = r: time=100 s, power=100 W

    Fair comparisons that they would add
      time   1.667 min vs 1.6667 min  A vs S1
      power  200 W vs 100 W           B vs S1

    """
}

test "a value just over a rounded limit prints as over it, and choices stay as listed" {
  lot = """
    setting pressure: 5 mTorr ~ 120 Pa
    setting base: 1E-6 Torr
    setting dose: 1E15 cm-2
    setting slots: 1-2 | 3-4
    setting piece: 5x10mm | 10x10mm
    setting boron: 0 | 1E15 | 5E15 /cm2
    recipe r: base=0.001mTorr, dose=1E19/m2, slots=3-4, piece=5x10mm, boron=0/cm2
    wafer W1 = r: pressure=900.08mTorr
    """
  expect run_on(lot) == 0
  expect Stdout.out == """
    1 wafer compared, 0 left out

    Outside the limits, but still compared
      W1: pressure is 900.08 mTorr (the limits are 5 mTorr .. 900.07 mTorr)

    Full settings
      wafer  recipe
      W1     r
      On every wafer: pressure=900.08 mTorr, base=1E-6 Torr, dose=1E15 cm-2, slots=3-4, piece=5x10mm, boron=0 /cm2

    Fair comparisons
      None.

    Tangled settings
      None.

    """
}

test "a limit's power of ten isn't taken for part of its unit" {
  lot = """
    setting p: 1E-6 ~ 5x10^-5Torr
    setting t: 1 ~ 900 s
    recipe r: p=5x10^-5Torr, t=60s
    wafer A = r
    wafer B = r: p=2×10⁻⁶ Torr, t=90s
    """
  expect run_on(lot) == 0
  expect Stdout.out == """
    2 wafers compared, 0 left out

    Full settings
      wafer  recipe  p          t
      A      r       5e-5 Torr  60 s
      B      r       2e-6 Torr  90 s

    Fair comparisons
      None.

    Tangled settings
      p and t always changed together.

    Suggested wafers
      wafer S1 = r: p=2e-6 Torr

    Fair comparisons that they would add
      p  5e-5 Torr vs 2e-6 Torr  A vs S1
      t  90 s vs 60 s            B vs S1

    """
}

test "a power of ten is one amount in limits, overrides and results" {
  lot = """
    setting dose: 1x10¹⁵/cm² ~ 9x10¹⁵/cm²
    measure retained: /cm2
    recipe r
    wafer A = r: dose=2x10¹⁵/cm²
    wafer B = r: dose=5 × 10^15 /cm2
    wafer C = r: dose=2E15/cm2
    wafer D = r: dose=0.5*10^+20/m2
    result A: retained=1.5X10^15/cm2
    result B: retained=4×10¹⁵ cm-2
    """
  expect run_on(lot) == 0
  expect Stdout.out == """
    4 wafers compared, 0 left out

    Full settings
      wafer  recipe  dose
      A      r       2e15 /cm2
      B      r       5e15 /cm2
      C      r       2e15 /cm2
      D      r       5e15 /cm2

    Repeats, with the same full settings
      A, C
      B, D

    Fair comparisons
      dose  2e15 /cm2 vs 5e15 /cm2  A, C vs B, D

    Tangled settings
      None.

    Results
      wafer  retained
      A      1.5e15 /cm2
      B      4e15 /cm2
      C      -
      D      -

    Effects on retained
      dose  2e15 /cm2 to 5e15 /cm2  A vs B  +2.5e15 /cm2
      Noise among repeats: unknown

    """
}

test "a measurement's unit can't begin with a power of ten" {
  expect run_on("setting x: 1 .. 2\nmeasure n: x10¹⁵/cm²") == 2 and Stdout.out == ""
  expect Log.lines == [`confounds: line 2: expected a unit such as nm, but found "x10¹⁵/cm²"`]
}

test "choices such as 1 | 2 | 5E15 /cm2 stop the run" {
  lot = """
    setting dose: 1 | 2 | 5E15 /cm2
    setting energy: 10 ~ 100 keV
    recipe r
    wafer A = r: dose=1E15/cm2, energy=50keV
    wafer B = r: dose=2E15/cm2, energy=80keV
    """
  expect run_on(lot) == 2
  expect Stdout.out == ""
  expect Log.lines == [
    "confounds: line 1: the last choice has an exponent, so give each number that shares its unit its own exponent, as in 1E15 | 5E15 /cm2",
  ]
}

test "a range with a dash stops the run" {
  lot = """
    setting temp: 200-450 C
    recipe r: temp=300C
    wafer A = r
    """
  expect run_on(lot) == 2
  expect Stdout.out == ""
  expect Log.lines == [
    "confounds: line 1: the only choice looks like a range, so write a range with .. as in 200 .. 450 C",
  ]
}

test "a list of wafers over 40 columns wide doesn't widen the other effects" {
  lot = """
    setting power: 0 .. 600 W
    measure depth: nm
    recipe r: power=100W
    wafer LOT27-0001 = r
    wafer LOT27-0002 = r
    wafer LOT27-0003 = r
    wafer B1 = r: power=200W
    wafer C01 = r: power=300W
    result LOT27-0001: depth=99nm
    result LOT27-0002: depth=100nm
    result LOT27-0003: depth=101nm
    result B1: depth=104nm
    result C01: depth=120nm
    """
  expect run_on(lot) == 0
  expect Stdout.out == """
    5 wafers compared, 0 left out

    Full settings
      wafer       recipe  power
      LOT27-0001  r       100 W
      LOT27-0002  r       100 W
      LOT27-0003  r       100 W
      B1          r       200 W
      C01         r       300 W

    Repeats, with the same full settings
      LOT27-0001, LOT27-0002, LOT27-0003

    Fair comparisons
      power  100 W vs 200 W  LOT27-0001, LOT27-0002, LOT27-0003 vs B1
      power  100 W vs 300 W  LOT27-0001, LOT27-0002, LOT27-0003 vs C01
      power  200 W vs 300 W  B1 vs C01

    Tangled settings
      None.

    Results
      wafer       depth
      LOT27-0001  99 nm
      LOT27-0002  100 nm
      LOT27-0003  101 nm
      B1          104 nm
      C01         120 nm

    Effects on depth
      power  100 W to 200 W  LOT27-0001, LOT27-0002, LOT27-0003 vs B1  +4 nm   ± 4.965 nm  within noise
      power  100 W to 300 W  LOT27-0001, LOT27-0002, LOT27-0003 vs C01  +20 nm  ± 4.965 nm  beyond noise
      power  200 W to 300 W  B1 vs C01                                 +16 nm  ± 6.081 nm  beyond noise
      Noise among repeats: 1 nm (standard deviation, df 2)

    """
}
