// The suggested wafers, and what the report promises of them.
import ../expansion
import ../helpers { Pasted, lines_under, lot_of, pasted_back, report_on }
import ../main { run_on }
import ../models/lots { Kind, Lot, names, positions, small_lots }
import ../notebook { Notebook }
import ../printing { Printer }

with main

test "a suggested wafer has a new name, and is written against its recipe" {
  lot = """
    setting temp: 200 .. 450 C
    setting pressure: 5 .. 500 mTorr
    setting tool: A
    recipe a: temp=350C, pressure=20mTorr, tool=A
    wafer S1 = a: pressure=10Pa
    wafer W2 = a: temp=400C
    wafer S2 = a: temp=?
    """
  expect run_on(lot) == 1
  expect Stdout.out.ends_with("""
    Suggested wafers
      wafer S3 = a: temp=400 °C, pressure=10 Pa

    Fair comparisons that they would add
      temp      350 °C vs 400 °C         S1 vs S3
      pressure  20 mTorr vs 75.01 mTorr  W2 vs S3

    """)
}

test "a suggestion names a choice that the limits list" {
  lot = """
    setting mask: 2.9 | 2.10
    setting plane: 001 | 011
    setting bay: 1F | 2F
    recipe a: mask=2.9, plane=001, bay=1F
    wafer W1 = a
    wafer W2 = a: mask=2.10, plane=011, bay=2F
    """
  expect run_on(lot) == 0
  expect Stdout.out.ends_with("""
    Suggested wafers
      wafer S1 = a: mask=2.10
      wafer S2 = a: mask=2.10, plane=011

    Fair comparisons that they would add
      mask   2.9 vs 2.10  W1 vs S1
      plane  001 vs 011   S1 vs S2
      bay    2F vs 1F     W2 vs S2

    """)
}

test "one suggested wafer can separate three settings" {
  lot = """
    setting temp: 200 .. 450 C
    setting power: 0 .. 600 W
    setting gas: Ar | N2
    recipe r: temp=300C, power=100W, gas=Ar
    wafer S1 = r
    wafer S2 = r: temp=400C, power=200W
    wafer S3 = r: temp=400C, gas=N2
    wafer S4 = r: power=200W, gas=N2
    """
  expect run_on(lot) == 0
  expect Stdout.out == """
    4 wafers compared, 0 left out

    Full settings
      wafer  recipe  temp    power  gas
      S1     r       300 °C  100 W  Ar
      S2     r       400 °C  200 W  Ar
      S3     r       400 °C  100 W  N2
      S4     r       300 °C  200 W  N2

    Fair comparisons
      None.

    Tangled settings
      temp never changed alone, though what changed with it varied.
      power never changed alone, though what changed with it varied.
      gas never changed alone, though what changed with it varied.

    Suggested wafers
      wafer S5 = r: temp=400 °C

    Fair comparisons that they would add
      temp   300 °C vs 400 °C  S1 vs S5
      power  200 W vs 100 W    S2 vs S5
      gas    N2 vs Ar          S3 vs S5

    """
}

test "the report says when the limits leave no room" {
  expect run_on(lot_of("1111 2211").replace("1 .. 5", "1 .. 1")) == 0
  expect Stdout.out.ends_with("""
      a and b always changed together.

    No wafer within the limits can separate
      a (the limits are 1 .. 1)
      b (the limits are 1 .. 1)

    """)
}

test "a lone choice leaves no room, and nor does a range with equal ends" {
  lot = """
    setting gap: 10 .. 10 mm
    setting rf: 13.56 MHz
    recipe r: gap=1cm, rf=13560kHz
    wafer W1 = r
    wafer W2 = r: gap=12mm, rf=400kHz
    """
  expect run_on(lot) == 0
  expect Stdout.out == """
    2 wafers compared, 0 left out

    Outside the limits, but still compared
      W2: gap is 12 mm (the limits are 10 mm .. 10 mm)
      W2: rf is 0.4 MHz (the limits are 13.56 MHz)

    Full settings
      wafer  recipe  gap    rf
      W1     r       10 mm  13.56 MHz
      W2     r       12 mm  0.4 MHz

    Fair comparisons
      None.

    Tangled settings
      gap and rf always changed together.

    No wafer within the limits can separate
      gap (the limits are 10 mm .. 10 mm)
      rf (the limits are 13.56 MHz)

    """
}

test "a suggestion overrides a value of its recipe that's outside the limits" {
  report = report_on("""
    setting temp: 200 .. 450 C
    setting time: 1 .. 60 s
    setting gas: Ar | N2
    recipe hot: temp=773.15K, time=1min, gas=Ar
    wafer W1 = hot
    wafer W2 = hot: time=30s, gas=N2
    """)
  expect lines_under("Suggested wafers", report) == [
    "wafer S1 = hot: temp=450 °C, time=30 s, gas=N2",
    "wafer S2 = hot: temp=450 °C, gas=N2",
    "wafer S3 = hot: temp=450 °C",
  ]
}

test "a printed suggestion is within the limits, with all that it inherits" (lot: Lot) {
  for line in lines_under("Suggested wafers", report_on(lot.text())) {
    (header, list) = line.cut(':')
    for at in positions {
      if "{list else ""},".cut_text(" {names[at]}=").1 is some(rest) {
        expect lot.kinds[at].facts().suggestible.has(rest.cut(',').0)
      } else {
        expect lot.kinds[at].allows(lot.recipe_level(header.ends_with("derived"), at))
      }
    }
  }
}

// At 150 mTorr, S1 would differ from W1 in both settings.
test "a suggested value isn't rounded away from the wafer that it pairs with" {
  Pasted { suggested, second_report, .. } = pasted_back("""
    setting temp: 200 .. 450 C
    setting pressure: 10 .. 5000 mTorr
    recipe r: temp=350C, pressure=100mTorr
    wafer W1 = r: pressure=0.2mbar
    wafer W2 = r: temp=400C
    """)
  expect lines_under("Tangled settings", second_report) == []
  expect suggested == ["wafer S1 = r: temp=400 °C, pressure=20 Pa"]
}

// 900.1 mTorr is more than 120 Pa.
test "a suggested value isn't rounded past its limit" {
  Pasted { suggested, second_report, .. } = pasted_back("""
    setting temp: 200 .. 450 C
    setting pressure: 5 mTorr .. 120 Pa
    recipe r: temp=350C, pressure=1Torr
    wafer W1 = r
    wafer W2 = r: temp=400C, pressure=2Torr
    """)
  warnings = lines_under("Outside the limits, but still compared", second_report)
  expect warnings.map(line => copy line.cut(':').0) == ["W1", "W2"]
  expect suggested
    == ["wafer S1 = r: temp=400 °C, pressure=120 Pa", "wafer S2 = r: pressure=120 Pa"]
}

test "adding the suggested lines to the file leaves nothing tangled" (levels: helpers.Levels) {
  lot = lot_of(levels.map(row => row.map(level => "{level + 1}").join("")).join(" "))
  pasted = pasted_back(lot)
  expect run_on(lot) == 0 and run_on(pasted.lot) == 0
  expect Stdout.out == pasted.first_report + pasted.second_report
  (others, _) = pasted.second_report.cut_text("\nValues with no fair comparison\n")
  expect others.ends_with("Tangled settings\n  None.\n")
}

fn check_pasting(lot: Lot) {
  Pasted { first_report, second_report, .. } = pasted_back(lot.text())
  expect lines_under("Left out", second_report) == []
  expect lines_under("Outside the limits, but still compared", second_report)
    == lines_under("Outside the limits, but still compared", first_report)

  tangled = lot.tangled()
  gained = lines_under("Fair comparisons", second_report)
    .filter(line => tangled.any(at => line.starts_with(names[at])))
  expect gained == lines_under("Fair comparisons that they would add", first_report)
  for at in tangled {
    expect gained.any(line => line.starts_with(names[at])) == lot.can_separate(at)
  }

  stuck = tangled.filter(at => not lot.can_separate(at))
  expect lines_under("No wafer within the limits can separate", first_report)
    == stuck.map(at => "{names[at]} (the limits are 90 s .. 90 s)")
}

test "pasting the suggestions back gives the comparisons that were promised" (lot: Lot) {
  check_pasting(lot)
}

test "pasting them back does so for every three wafers, where the limits are tight" {
  for lot in small_lots([:pinned, :pinned, :gas, :pressure]) { check_pasting(lot) }
}

// Pieces of text that mean something to the file's reader, or that printing changes.
const odd_pieces: List<Text> = [
  "",
  "a",
  "1",
  " ",
  "#",
  "=",
  ":",
  "\u{fe50}",
  "\u{1b}",
  "\0",
  "\u{200e}",
  "\u{ff45}",
  "\u{301}",
  "\u{338}",
]

// In each of these, a suggestion has to print the text that stands for @.
const odd_lots: List<Text> = [
  "setting x: 1..5\nsetting y:@|1 W\nrecipe r\nwafer A=r:x=1,y=2W\nwafer B=r:x=2,y=3W",
  "setting y:@|1 W\nsetting x: 1..5\nrecipe r\nwafer A=r:x=1,y=2W\nwafer B=r:x=2,y=3W",
  "setting x: 1..5\nsetting y:1@..5@\nrecipe r\nwafer A=r:x=1,y=1@,\nwafer B=r:x=2,y=2@,",
  "setting x: 1..5\nsetting @:1..5\nrecipe r\nwafer A=r:x=1,@=1\nwafer B=r:x=2,@=2",
  "setting x: 1..5\nsetting y: 1..5\nrecipe @:x=2,y=1\nwafer A=@:x=1\nwafer B=@:y=2",
]

fn wafers_compared(lot: Str) -> Size { expansion.expand(Notebook.parse(lot)).wafers.size }

test "a suggestion can be pasted back, whatever its names, units and choices are made of" {
  (template, first) = (each(odd_lots), each(odd_pieces))
  for rest in odd_pieces.flat_map(second => odd_pieces.map(third => second + third)) {
    text = template.replace("@", first + rest)
    compared = wafers_compared(text) catch _ { continue }
    Pasted { first_report, suggested, lot, second_report } = pasted_back(text)
    expect wafers_compared(lot) == compared + suggested.size
    expect lines_under("Outside the limits, but still compared", second_report)
      == lines_under("Outside the limits, but still compared", first_report)
    expect lines_under("Fair comparisons", second_report).size
      >= lines_under("Fair comparisons that they would add", first_report).size
  }
}

test "the report names the settings that its suggestions would tangle" {
  lot = """
    setting temp: 200 .. 450 C
    setting power: 0 .. 600 W
    setting pressure: 100 .. 5000 mTorr
    setting time: 1 .. 900 s
    recipe r: temp=350C, power=300W, pressure=6Torr, time=20min
    wafer W1 = r
    wafer W2 = r: temp=400C, power=400W
    """
  expect run_on(lot) == 0
  expect Stdout.out == """
    2 wafers compared, 0 left out

    Outside the limits, but still compared
      W1: pressure is 6000 mTorr (the limits are 100 mTorr .. 5000 mTorr)
      W1: time is 1200 s (the limits are 1 s .. 900 s)
      W2: pressure is 6000 mTorr (the limits are 100 mTorr .. 5000 mTorr)
      W2: time is 1200 s (the limits are 1 s .. 900 s)

    Full settings
      wafer  recipe  temp    power
      W1     r       350 °C  300 W
      W2     r       400 °C  400 W
      On every wafer: pressure=6000 mTorr, time=1200 s

    Fair comparisons
      None.

    Tangled settings
      temp and power always changed together.

    Suggested wafers
      wafer S1 = r: temp=400 °C, power=400 W, pressure=5000 mTorr, time=900 s
      wafer S2 = r: power=400 W, pressure=5000 mTorr, time=900 s
      wafer S3 = r: pressure=5000 mTorr, time=900 s

    Fair comparisons that they would add
      temp   400 °C vs 350 °C  S1 vs S2
      power  400 W vs 300 W    S2 vs S3

    Settings that the suggested wafers would tangle
      pressure (the limits are 100 mTorr .. 5000 mTorr)
      time (the limits are 1 s .. 900 s)

    """
}

test "a setting that the suggestions move isn't named if it gets a fair pair" {
  lot = """
    setting temp: 200 .. 450 C
    setting power: 0 .. 600 W
    setting pressure: 100 .. 5000 mTorr
    recipe r: temp=350C, power=300W, pressure=6Torr
    wafer W1 = r
    wafer W2 = r: temp=400C, power=400W
    """
  expect run_on(lot) == 0
  expect Stdout.out == """
    2 wafers compared, 0 left out

    Outside the limits, but still compared
      W1: pressure is 6000 mTorr (the limits are 100 mTorr .. 5000 mTorr)
      W2: pressure is 6000 mTorr (the limits are 100 mTorr .. 5000 mTorr)

    Full settings
      wafer  recipe  temp    power
      W1     r       350 °C  300 W
      W2     r       400 °C  400 W
      On every wafer: pressure=6000 mTorr

    Fair comparisons
      None.

    Tangled settings
      temp and power always changed together.

    Suggested wafers
      wafer S1 = r: temp=400 °C, power=400 W, pressure=5000 mTorr
      wafer S2 = r: power=400 W, pressure=5000 mTorr
      wafer S3 = r: pressure=5000 mTorr

    Fair comparisons that they would add
      temp   400 °C vs 350 °C  S1 vs S2
      power  400 W vs 300 W    S2 vs S3

    """
}

test "settings that were always outside the limits are tangled by the move inside them" {
  lot = """
    setting a: 1 .. 5
    setting b: 1 .. 5
    setting c: 1 .. 5
    setting d: 1 .. 5
    recipe r: c=9, d=9
    wafer W1 = r: a=1, b=1
    wafer W2 = r: a=2, b=2

    """
  pasted = pasted_back(lot)
  expect lines_under("Tangled settings", pasted.second_report)
    == ["c and d always changed together."]
  expect lines_under("Tangled settings", pasted_back(pasted.lot).second_report) == []
}

// The settings that the report calls tangled, without those that they only changed along with.
fn called_tangled(report: Str) -> List<Size> {
  subjects = lines_under("Tangled settings", report)
    .map(line => line.cut_text(" changed ").0.replace(",", ""))
  positions.filter(at => subjects.any(subject => subject.words().has(names[at])))
}

fn check_new_tangles(lot: Lot) {
  title = "Settings that the suggested wafers would tangle"
  settings = Notebook.parse(lot.text()).settings
  Pasted { first_report, second_report, .. } = pasted_back(lot.text())
  var stuck = List<Text>(), added = ""
  for at in called_tangled(second_report) {
    line = "{names[at]} (the limits are {Printer(settings[at], []).limits_text()})"
    if lot.tangled().has(at) { stuck.push(line) } else { added.add("  {line}\n") }
  }

  expect lines_under("No wafer within the limits can separate", first_report) == stuck
  if added.is_empty() {
    expect not first_report.contains(title)
  } else {
    expect first_report.ends_with("\n\n{title}\n{added}")
  }
}

test "the report names just the settings that the next one calls tangled" (lot: Lot) {
  check_new_tangles(lot)
}

test "it names those that the next one calls tangled, for every three wafers" {
  for lot in small_lots([:temperature, :pinned, :gas, each(Kind.never_met, :pressure)]) {
    check_new_tangles(lot)
  }
}
