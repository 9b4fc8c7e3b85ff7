// These tests run the real main, and the real getsubopt, on a fake disk.
import system { FakeDisk, FakeEnv, FakeLog, FakeStdout }
import ./helpers

with Env = FakeEnv.new(),
  Fs, Disk = FakeDisk.new(),
  Log = FakeLog.new(),
  Stdout, Console = FakeStdout.new()

fn run_on(input: Str) -> u8 {
  Fs.files["lot.txt"] = copy input.bytes
  Env.arguments = ["lot.txt"]
  main()
}

const korean_lot = """
  setting 온도: 200~450 ℃
  setting 압력: 5~500 mTorr
  setting 가스: 아르곤 | 질소
  recipe 표준: 온도=350도, 압력=20mTorr, 가스=아르곤
  wafer 시료1 = 표준
  wafer 시료2 = 표준: 온도=773.15K，압력=0.02 Torr
  wafer 시료3 = 표준: 온도=400도, 습도=\u{1b}[2J
  """

test "the report has the full settings, and what was left out" {
  expect run_on(korean_lot) == 1
  expect Stdout.out == """
    2 wafers compared, 1 left out

    Left out
      wafer 시료3 (line 7): unknown key in "습도=\u{fffd}[2J"

    Outside the limits, but still compared
      시료2: 온도 is 500 °C (the limits are 200 °C .. 450 °C)

    Full settings
      wafer  recipe  온도
      시료1  표준    350 °C
      시료2  표준    500 °C
      On every wafer: 압력=20 mTorr, 가스=아르곤

    Fair comparisons
      온도  350 °C vs 500 °C  시료1 vs 시료2

    Tangled settings
      None.

    """
}

test "an override that restates the recipe is no difference" {
  lot = """
    setting time: 0 .. 600 s
    setting power: 0 .. 500 W
    recipe a: time=90s, power=300W
    wafer W1 = a
    wafer W2 = a: time=1.5min, power=0.4kW
    wafer W3 = a: power=0.3kW
    """
  expect run_on(lot) == 0
  expect Stdout.out.ends_with("""
    Repeats, with the same full settings
      W1, W3

    Fair comparisons
      power  300 W vs 400 W  W1, W3 vs W2

    Tangled settings
      None.

    """)
}

// Makes a file whose settings a, b, c and d go from 1 to 5, with a wafer for each word of digits.
fn lot_of(rows: Str) -> Text {
  var lot = "recipe base\n"
  for name in ["a", "b", "c", "d"] { lot.add("setting {name}: 1 .. 5\n") }
  for at, row in rows.words().list() {
    lot.add("wafer W{at + 1} = base: a={row[..1]}, b={row[1..2]}, c={row[2..3]}, d={row[3..]}\n")
  }

  lot
}

test "each kind of tangle is described" {
  (rows, lines) = each(
    ("1111 2221", "a, b and c always changed together."),
    ("1111 2111 3221", "b and c always changed together, and never without a."),
    ("1111 2111 3211", "b never changed without a."),
    ("1111 2111 1211 2221", "c never changed alone, though what changed with it varied."),
  )
  expect run_on(lot_of(rows)) == 0
  expect Stdout.out.contains("Tangled settings\n  {lines}\n")
}

test "a suggested wafer has a new name, and is written against its recipe" {
  lot = """
    setting temp: 200 .. 450 C
    setting pressure: 5 .. 500 mTorr
    setting tool: A
    recipe a: temp=350C, pressure=20mTorr, tool=A
    wafer S1 = a: pressure=10Pa
    wafer W2 = a: temp=400C
    wafer S2 = a: temp=?
    """
  expect run_on(lot) == 1
  expect Stdout.out.ends_with("""
    Suggested wafers
      wafer S3 = a: temp=400 °C, pressure=10 Pa

    Fair comparisons that they would add
      temp      350 °C vs 400 °C   S1 vs S3
      pressure  20 mTorr vs 10 Pa  W2 vs S3

    """)
}

test "the report says when the limits leave no room" {
  expect run_on(lot_of("1111 2211").replace("1 .. 5", "1 .. 1")) == 0
  expect Stdout.out.ends_with("""
      a and b always changed together.

    No wafer within the limits can separate
      a (the limits are 1 .. 1)
      b (the limits are 1 .. 1)

    """)
}

test "adding the suggested lines to the file leaves nothing tangled" (levels: helpers.Levels) {
  lot = lot_of(levels.map(row => row.map(level => "{level + 1}").join("")).join(" "))
  expect run_on(lot) == 0
  suggested =
    Stdout.out.utf8_lossy().lines().filter(line => line.starts_with("  wafer S")).join("\n")
  expect run_on("{lot}{suggested}") == 0
  expect Stdout.out.ends_with("Tangled settings\n  None.\n")
}

test "a file with no wafers has no comparisons" {
  expect run_on("setting x: 1 .. 2") == 0
  expect Stdout.out
    == "0 wafers compared, 0 left out\n\nFair comparisons\n  None.\n\nTangled settings\n  None.\n"
}

test "a bad recipe is reported even if no wafer uses it" {
  expect run_on("setting x: 1 .. 2\nrecipe a: x=1, x=2") == 1
  expect Stdout.out.contains("recipe a (line 2): x is given more than once")
}

test "a line that can't be understood stops the run" {
  expect run_on("setting x: 1 .. 2\nsetting y: 2 .. 1") == 2 and Stdout.out == ""
  expect Log.lines == ["confounds: line 2: the lower limit is above the upper one"]
}

test "an empty file is refused" { expect run_on("") == 2 and Stdout.out == "" }
