// Compares the printed report with a plain model, on generated files. The model sees a value only
// as one of four levels, so it shares no arithmetic with the code.
import ./helpers { Level }
import ./notebook { Notebook }
import ./ratio { Ratio }
import ./units { Quantity }

// A kind of setting. Each level has two spellings. `inside` has the levels that the limits allow,
// and `printed` has all the values within the limits that a suggestion may give.
table Kind    | limits: Str              | levels: Str                                      | inside: Str     | printed: Str {
  temperature | "200 .. 450 C"           | "150C;423.15K 200C;392F 700F;7e2℉ 500도;773.15K" | "12"            | "200 °C;700 °F;450 °C"
  pressure    | "5 mTorr ~ 0.5 Torr"     | "20mTorr;.02Torr 10Pa;0.1mbar 1mTorr;1e-3Torr 1atm;760Torr" | "01" | "5 mTorr;20 mTorr;10 Pa;500 mTorr"
  gas         | "Ar | N2 | 산소 | O2=5%" | "Ar;Ar N2;Ｎ２ 산소;산소 O2=5%;O2=5%"            | "0123"          | "Ar;N2;산소;O2=5%"
  frequency   | "off | 400 kHz"          | "off;off 2MHz;2e3kHz 0.4MHz;400kHz 1Hz;1.0Hz"    | "02"            | "off;400 kHz"
  pinned      | "90 s .. 1.5 min"        | "90s;1.5min 1min;60s 2min;120초 1h;60분"         | "0"             | "90 s"
  never_met   | "7 .. 8"                 | "0;-0 1;1.0 9;+9 10;1e1"                         | ""              | "7;8"
}

fn Kind.allows(self, level: Level) -> Bool { @inside.contains("{level}") }

const names: List<Text> = ["a", "b", "c", "d"]
const positions: List<Size> = [0, 1, 2, 3]

data Written { level: Level, is_respelled: Bool }
type Overrides = [Written?; 4]
data Sample { is_derived: Bool, overrides: Overrides }
type Samples = List<Sample> where it.size <= 8

// The recipe `derived` inherits from `base`, and each wafer from one of the two.
data Lot { kinds: [Kind; 4], base: [Written; 4], derived: Overrides, wafers: Samples }

fn Lot.list(self, overrides: [Written?]) -> Text {
  positions
    .filter_map(at => overrides[at].map(written => {
      spellings = @kinds[at].levels.words().list()[written.level].split(';').list()
      "{names[at]}={spellings[if written.is_respelled { 1 } else { 0 }]}"
    }))
    .join(", ")
}

fn Lot.text(self) -> Text {
  var text = "recipe base: {@list(@base.map(written => some(written)))}\n"
  text.add("recipe derived = base: {@list(@derived)}\n")
  for at in positions { text.add("setting {names[at]}: {@kinds[at].limits}\n") }
  for at, wafer in @wafers {
    text.add(
      "wafer W{at} = {if wafer.is_derived { "derived" } else { "base" }}: {@list(wafer.overrides)}\n"
    )
  }

  text
}

fn Lot.recipe_level(self, is_derived: Bool, at: Size) -> Level {
  if is_derived and @derived[at] is some(written) { written.level } else { @base[at].level }
}

fn Lot.rows(self) -> List<List<Level>> {
  @wafers.map(
    wafer => positions.map(
      at => wafer.overrides[at]?.level else @recipe_level(wafer.is_derived, at)
    )
  )
}

// The settings that differ, for each two wafers.
fn Lot.changes(self) -> List<List<Size>> {
  rows = @rows()
  rows.flat_map(a => rows.map(b => positions.filter(at => a[at] != b[at])))
}

fn Lot.tangled(self) -> List<Size> {
  changes = @changes()
  positions.filter(at => changes.any(changed => changed.has(at)) and not changes.has([at]))
}

fn report_on(text: Str) -> Text {
  notebook = Notebook.parse(text)
  experiment = expansion.expand(notebook)
  write(experiment, Results(notebook, experiment.wafers))
}

// Returns a section's lines, without the spaces that line them up.
fn lines_under(title: Str, report: Str) -> List<Text> {
  body = report.cut_text("\n{title}\n").1 else return []
  lines = body.cut_text("\n\n").0.lines().map(line => line.words().list().join(" "))
  lines.filter(line => line != "None.")
}

fn listed(settings: [Size]) -> Text {
  joined = settings.map(at => copy names[at]).join(", ")
  (others, some(last)) = joined.cut_last(',') else return joined
  "{others} and{last}"
}

fn check_tangles(lot: Lot) {
  changes = lot.changes()
  var expected = List<Text>()
  for at in lot.tangled() {
    together =
      positions.filter(other => changes.all(changed => changed.has(at) == changed.has(other)))
    along_with = positions.filter(
      other => not together.has(other)
        and changes.all(changed => changed.has(other) or not changed.has(at))
    )
    ending = if together.size > 1 {
      "always changed together{if along_with.is_empty() { "" } else { ", and never without {listed(along_with)}" }}"
    } else if along_with.is_empty() {
      "never changed alone, though what changed with it varied"
    } else {
      "never changed without {listed(along_with)}"
    }

    expected.push_unique("{listed(together)} {ending}.")
  }

  expect lines_under("Tangled settings", report_on(lot.text())) == expected
}

test "the printed tangles agree with a plain model" (lot: Lot) { check_tangles(lot) }

// Generated wafers seldom change in step. So this makes a lot for every way in which three wafers
// can agree and differ in four settings.
fn small_lots(kinds: [Kind; 4]) -> List<Lot> {
  patterns: List<[Level; 3]> = [[0, 0, 0], [0, 0, 1], [0, 1, 0], [0, 1, 1], [0, 1, 2]]
  List.filled_by(625, number => {
    var wafers = List.filled(3, Sample { is_derived: false, overrides: [none; 4] })
    for at, place in [1, 5, 25, 125] {
      for wafer, level in patterns[number / place % 5] {
        wafers[wafer].overrides[at] = Written { level, is_respelled: false }
      }
    }

    Lot { kinds, base: [Written { level: 0, is_respelled: true }; 4], derived: [none; 4], wafers }
  })
}

test "the printed tangles agree with it on every three wafers" {
  for lot in small_lots([:gas; 4]) { check_tangles(lot) }
}

test "the printed repeats and warnings agree with a plain model" (lot: Lot) {
  rows = lot.rows()
  var repeated = List<Text>(), outside = List<Text>()
  for index, row in rows {
    same = List.filled_by(rows.size, other => other).filter(other => rows[other] == row)
    if same.size > 1 {
      repeated.push_unique(same.map(other => "W{other}").join(", "))
    }

    for at in positions.filter(at => not lot.kinds[at].allows(row[at])) {
      outside.push("W{index}: {names[at]}")
    }
  }

  report = report_on(lot.text())
  warnings = lines_under("Outside the limits, but still compared", report)
  expect lines_under("Repeats, with the same full settings", report) == repeated
  expect warnings.map(line => copy line.cut_text(" is ").0) == outside
}

test "a printed suggestion is within the limits, with all that it inherits" (lot: Lot) {
  for line in lines_under("Suggested wafers", report_on(lot.text())) {
    (header, list) = line.cut(':')
    for at in positions {
      if "{list else ""},".cut_text(" {names[at]}=").1 is some(rest) {
        expect lot.kinds[at].printed.split(';').has(rest.cut(',').0)
      } else {
        expect lot.kinds[at].allows(lot.recipe_level(header.ends_with("derived"), at))
      }
    }
  }
}

// A setting with just one allowed value needs a wafer that was outside the limits in it alone.
fn Lot.can_separate(self, at: Size) -> Bool {
  @kinds[at] != :pinned
    or @rows().any(row => positions.all(other => @kinds[other].allows(row[other]) == (other != at)))
}

fn check_pasting(lot: Lot) {
  report = report_on(lot.text())
  suggested = lines_under("Suggested wafers", report)
  second_report = report_on(lot.text() + suggested.join("\n"))
  expect lines_under("Left out", second_report) == []
  expect lines_under("Outside the limits, but still compared", second_report)
    == lines_under("Outside the limits, but still compared", report)

  tangled = lot.tangled()
  gained = lines_under("Fair comparisons", second_report)
    .filter(line => tangled.any(at => line.starts_with(names[at])))
  expect gained == lines_under("Fair comparisons that they would add", report)
  for at in tangled {
    expect gained.any(line => line.starts_with(names[at])) == lot.can_separate(at)
  }

  stuck = tangled.filter(at => not lot.can_separate(at))
  expect lines_under("No wafer within the limits can separate", report)
    == stuck.map(at => "{names[at]} (the limits are 90 s .. 90 s)")
}

test "pasting the suggestions back gives the comparisons that were promised" (lot: Lot) {
  check_pasting(lot)
}

test "pasting them back does so for every three wafers, where the limits are tight" {
  for lot in small_lots([:pinned, :pinned, :gas, :pressure]) { check_pasting(lot) }
}

test "a suggestion overrides a value of its recipe that's outside the limits" {
  report = report_on("""
    setting temp: 200 .. 450 C
    setting time: 1 .. 60 s
    setting gas: Ar | N2
    recipe hot: temp=773.15K, time=1min, gas=Ar
    wafer W1 = hot
    wafer W2 = hot: time=30s, gas=N2
    """)
  expect lines_under("Suggested wafers", report) == [
    "wafer S1 = hot: temp=450 °C, time=30 s, gas=N2",
    "wafer S2 = hot: temp=450 °C, gas=N2",
    "wafer S3 = hot: temp=450 °C",
  ]
}

// Returns the lines that are suggested for the lot, and the report once they're pasted into it.
fn pasted_back(lot: Str) -> (List<Text>, Text) {
  suggested = lines_under("Suggested wafers", report_on(lot))
  (suggested, report_on("{lot}\n{suggested.join("\n")}"))
}

// At 150 mTorr, S1 would differ from W1 in both settings.
test "a suggested value isn't rounded away from the wafer that it pairs with" {
  (suggested, second_report) = pasted_back("""
    setting temp: 200 .. 450 C
    setting pressure: 10 .. 5000 mTorr
    recipe r: temp=350C, pressure=100mTorr
    wafer W1 = r: pressure=0.2mbar
    wafer W2 = r: temp=400C
    """)
  expect lines_under("Tangled settings", second_report) == []
  expect suggested == ["wafer S1 = r: temp=400 °C, pressure=20 Pa"]
}

// 900.1 mTorr is more than 120 Pa.
test "a suggested value isn't rounded past its limit" {
  (suggested, second_report) = pasted_back("""
    setting temp: 200 .. 450 C
    setting pressure: 5 mTorr .. 120 Pa
    recipe r: temp=350C, pressure=1Torr
    wafer W1 = r
    wafer W2 = r: temp=400C, pressure=2Torr
    """)
  warnings = lines_under("Outside the limits, but still compared", second_report)
  expect warnings.map(line => copy line.cut(':').0) == ["W1", "W2"]
  expect suggested
    == ["wafer S1 = r: temp=400 °C, pressure=120 Pa", "wafer S2 = r: pressure=120 Pa"]
}

// Pieces of text that mean something to the file's reader, or that printing changes.
const odd_pieces: List<Text> = [
  "",
  "a",
  "1",
  " ",
  "#",
  "=",
  ":",
  "\u{fe50}",
  "\u{1b}",
  "\0",
  "\u{200e}",
  "\u{ff45}",
  "\u{301}",
  "\u{338}",
]

// In each of these, a suggestion has to print the text that stands for @.
const odd_lots: List<Text> = [
  "setting x: 1..5\nsetting y:@|1 W\nrecipe r\nwafer A=r:x=1,y=2W\nwafer B=r:x=2,y=3W",
  "setting y:@|1 W\nsetting x: 1..5\nrecipe r\nwafer A=r:x=1,y=2W\nwafer B=r:x=2,y=3W",
  "setting x: 1..5\nsetting y:1@..5@\nrecipe r\nwafer A=r:x=1,y=1@,\nwafer B=r:x=2,y=2@,",
  "setting x: 1..5\nsetting @:1..5\nrecipe r\nwafer A=r:x=1,@=1\nwafer B=r:x=2,@=2",
  "setting x: 1..5\nsetting y: 1..5\nrecipe @:x=2,y=1\nwafer A=@:x=1\nwafer B=@:y=2",
]

test "a suggestion can be pasted back, whatever its names, units and choices are made of" {
  no_results = Results(Notebook {}, [])
  (template, first) = (each(odd_lots), each(odd_pieces))
  for rest in odd_pieces.flat_map(second => odd_pieces.map(third => second + third)) {
    text = template.replace("@", first + rest)
    before = expansion.expand(Notebook.parse(text) catch _ { continue })
    suggested = lines_under("Suggested wafers", write(before, no_results))
    after = expansion.expand(Notebook.parse("{text}\n{suggested.join("\n")}"))
    expect after.wafers.size == before.wafers.size + suggested.size
    expect outside_limits(after) == outside_limits(before)
    expect lines_under("Fair comparisons", write(after, no_results)).size
      >= lines_under("Fair comparisons that they would add", write(before, no_results)).size
  }
}

test "settings that were always outside the limits are tangled by the move inside them" {
  lot = """
    setting a: 1 .. 5
    setting b: 1 .. 5
    setting c: 1 .. 5
    setting d: 1 .. 5
    recipe r: c=9, d=9
    wafer W1 = r: a=1, b=1
    wafer W2 = r: a=2, b=2

    """
  second_lot = lot + lines_under("Suggested wafers", report_on(lot)).join("\n")
  second_report = report_on(second_lot)
  expect lines_under("Tangled settings", second_report) == ["c and d always changed together."]

  third_lot = "{second_lot}\n{lines_under("Suggested wafers", second_report).join("\n")}"
  expect lines_under("Tangled settings", report_on(third_lot)) == []
}

// How the report prints each of the four levels.
table level_texts(kind: Kind) -> Str {
  :temperature => "150 °C;200 °C;371.1 °C;500 °C"
  :pressure    => "20 mTorr;75.01 mTorr;1 mTorr;760000 mTorr"
  :gas         => "Ar;N2;산소;O2=5%"
  :frequency   => "off;2000 kHz;400 kHz;0.001 kHz"
  :pinned      => "90 s;60 s;120 s;3600 s"
  :never_met   => "0;1;9;10"
}

fn check_unpaired(lot: Lot) {
  rows = lot.rows()
  var expected = List<Text>()
  for at in positions {
    paired = rows.filter(a => rows.any(b => positions.filter(i => a[i] != b[i]) == [at]))
    if paired.is_empty() { continue }  // It's constant, or else check_tangles expects it.
    for row in rows {
      if paired.any(other => other[at] == row[at]) { continue }
      value = level_texts(lot.kinds[at]).split(';').list()[row[at]]
      same = List.filled_by(rows.size, other => other).filter(other => rows[other][at] == row[at])
      expected.push_unique("{names[at]} {value} {same.map(other => "W{other}").join(", ")}")
    }
  }

  report = report_on(lot.text())
  expect lines_under("Values with no fair comparison", report) == expected
  expect report.contains("Values with no fair comparison") == not expected.is_empty()
}

test "each value of a setting with a fair pair is in one, or else is named" (lot: Lot) {
  check_unpaired(lot)
}

test "each value is in a fair pair or is named, for every three wafers" {
  for lot in small_lots([:temperature, :pressure, :frequency, :pinned]) { check_unpaired(lot) }
}

// The settings that the report calls tangled, without those that they only changed along with.
fn called_tangled(report: Str) -> List<Size> {
  subjects = lines_under("Tangled settings", report)
    .map(line => line.cut_text(" changed ").0.replace(",", ""))
  positions.filter(at => subjects.any(subject => subject.words().has(names[at])))
}

fn check_new_tangles(lot: Lot) {
  title = "Settings that the suggested wafers would tangle"
  settings = Notebook.parse(lot.text()).settings
  report = report_on(lot.text())
  second_report = report_on(lot.text() + lines_under("Suggested wafers", report).join("\n"))
  var stuck = List<Text>(), added = ""
  for at in called_tangled(second_report) {
    line = "{names[at]} (the limits are {settings[at].limits_text()})"
    if lot.tangled().has(at) { stuck.push(line) } else { added.add("  {line}\n") }
  }

  expect lines_under("No wafer within the limits can separate", report) == stuck
  if added.is_empty() {
    expect not report.contains(title)
  } else {
    expect report.ends_with("\n\n{title}\n{added}")
  }
}

test "the report names just the settings that the next one calls tangled" (lot: Lot) {
  check_new_tangles(lot)
}

test "it names those that the next one calls tangled, for every three wafers" {
  for lot in small_lots([:temperature, :pinned, :gas, each(Kind.never_met, :pressure)]) {
    check_new_tangles(lot)
  }
}

test "results print for every compared wafer and each measurement that has one" {
  report = report_on("""
    setting power: 0 .. 600 W
    measure index
    measure depth: nm
    measure base: Torr
    recipe r: power=300W
    wafer W1 = r
    wafer W2 = r
    wafer W3 = r
    wafer W4 = r: power=?
    result W2: base=10Pa, index=1.4600001
    result W1: base=20mTorr
    result W3: depth=5nm, index=?
    result W4: depth=5nm
    """)
  expect lines_under("Results", report)
    == ["wafer index base", "W1 - 0.02 Torr", "W2 1.4600001 0.07501 Torr", "W3 - -"]
}

test "values that are alike to four digits are different, and so are a value and its limit" {
  report = report_on("""
    setting pressure: 5 mTorr .. 50 Pa
    recipe r
    wafer W1 = r: pressure=50.001Pa
    wafer W2 = r: pressure=375mTorr
    """)
  expect lines_under("Fair comparisons", report) == ["pressure 375.04 mTorr vs 375 mTorr W1 vs W2"]
  expect lines_under("Repeats, with the same full settings", report) == []
  expect lines_under("Full settings", report)
    == ["wafer recipe pressure", "W1 r 375.04 mTorr", "W2 r 375 mTorr"]
  expect lines_under("Outside the limits, but still compared", report)
    == ["W1: pressure is 375.04 mTorr (the limits are 5 mTorr .. 375.03 mTorr)"]
}

test "an effect goes from the lower value to the higher, between the means of measured wafers" {
  report = report_on("""
    setting gas: Ar | N2
    setting power: 0 .. 600 W
    setting tool: A | B
    measure peak: F
    recipe r: gas=Ar, power=400W, tool=A
    wafer W1 = r
    wafer W2 = r
    wafer W3 = r
    wafer W4 = r: power=300W
    wafer W5 = r: gas=N2
    result W2: peak=105C
    result W3: peak=221F
    result W4: peak=373.15K
    """)
  lines = lines_under("Effects on peak", report)
  expect lines.first() == "power 300 W to 400 W W4 vs W2, W3 +9 °F"
  expect lines.last() == "Effect unknown for: gas"
}

// A result is a number of steps of 5 °C above freezing, which each of these scales can write.
table Scale  | symbol: Str | step: Int | freezing: Int | fraction: Str {
  celsius    | "°C"        | 5         | 0             | ""
  kelvin     | "K"         | 5         | 273           | ".15"
  fahrenheit | "°F"        | 9         | 32            | ""
}

type Steps = Int where -20 <= it <= 20

fn Scale.write(self, steps: Steps) -> Text { "{@freezing + steps * @step}{@fraction} {@symbol}" }

// With so few rows of levels to choose from, generated wafers often repeat or pair up.
const designs: List<[Level; 4]> = [
  [0, 0, 0, 0],
  [1, 0, 0, 0],
  [2, 0, 0, 0],
  [3, 0, 0, 0],
  [0, 2, 0, 0],
  [1, 2, 0, 0],
  [0, 0, 1, 1],
]

type Design = Size where it < designs.size
data Trial { design: Design, steps: Steps?, scale: Scale }
type Trials = List<Trial> where it.size <= 40
data Study { kinds: [Kind; 4], scale: Scale, trials: Trials }

fn Study.unmeasured_text(self) -> Text {
  base = [Written { level: 0, is_respelled: true }; 4]
  lot = Lot { kinds: @kinds, base, derived: [none; 4], wafers: [] }
  var text = lot.text()
  for at, trial in @trials {
    overrides = designs[trial.design].map(level => some(Written { level, is_respelled: false }))
    text.add("wafer W{at} = base: {lot.list(overrides)}\n")
  }

  text
}

fn Study.text(self) -> Text {
  var text = "{@unmeasured_text()}measure peak: {@scale.symbol}\n"
  for at, trial in reverse @trials {
    if trial.steps is some(steps) { text.add("result W{at}: peak={trial.scale.write(steps)}\n") }
  }

  text
}

// The measured wafers of one design, with their results in the study's degrees above freezing.
data Side { levels: [Level; 4], wafers: List<Text> = [], degrees: List<F64> = [] }

fn Side.mean(self) -> F64 { @degrees.sum() / F64(@degrees.size) }

fn Study.sides(self) -> List<Side> {
  var sides = Map<Design, Side>()
  for at, trial in @trials {
    edit side = sides.get_or_insert(trial.design, Side { levels: designs[trial.design] })
    if trial.steps is some(steps) {
      side.wafers.push("W{at}")
      side.degrees.push(F64(steps * @scale.step))
    }
  }

  sides.values().filter(side => not side.wafers.is_empty())
}

// The four levels, from the lowest to the highest.
table ranking(kind: Kind) -> Str {
  :temperature or :gas or :never_met => "0123"
  :pressure                          => "2013"
  :frequency                         => "0231"
  :pinned                            => "1023"
}

fn Kind.rank(self, level: Level) -> Size { ranking(self).cut_text("{level}").0.size }

// The model works in floats, so it takes numbers that are this close for a tie.
const float_error = 1e-10

fn four_digits(size: F64) -> Text {
  if size < float_error { return "0" }
  var factor = 1.0
  while size * factor < 1000.0 { factor *= 10.0 }
  "{(size * factor + float_error).round() / factor}"
}

fn student_t(df: Int) -> F64 {
  if df >= 20 { return 2.09 }
  if df >= 10 { return 2.23 }
  if df >= 6 { 2.45 } else { [12.71, 4.30, 3.18, 2.78, 2.57][df - 1] }
}

// Returns the standard deviation and its df.
fn Study.noise(self) -> (F64, Int)? {
  groups = @sides().filter(side => side.degrees.size >= 2)
  df = groups.sum(side => side.degrees.size - 1)
  squares = groups.flat_map(side => side.degrees.map(x => (x - side.mean()).powi(2))).sum()
  if squares < float_error { none } else { ((squares / F64(df)).sqrt(), df) }
}

fn Study.effect_line(self, at: Size, low: Side, high: Side) -> Text {
  texts = level_texts(@kinds[at]).split(';').list()
  values = "{texts[low.levels[at]]} to {texts[high.levels[at]]}"
  wafers = "{low.wafers.join(", ")} vs {high.wafers.join(", ")}"
  change = high.mean() - low.mean()
  sign = if change > float_error { "+" } else if change < -float_error { "-" } else { "" }
  line = "{names[at]} {values} {wafers} {sign}{four_digits(change.abs())} {@scale.symbol}"

  (s, df) = @noise() else return line
  margin = student_t(df) * s * (1.0 / F64(low.wafers.size) + 1.0 / F64(high.wafers.size)).sqrt()
  verdict = if change.abs() > margin + float_error { "beyond" } else { "within" }
  "{line} ± {four_digits(margin)} {@scale.symbol} {verdict} noise"
}

fn Study.effect_lines(self) -> List<Text> {
  sides = @sides()
  if sides.is_empty() { return [] }

  var lines = List<Text>(), unknown = List<Text>()
  for at in positions {
    size_before = lines.size
    for index, a in sides {
      for b in sides[index + 1..] {
        if positions.filter(i => a.levels[i] != b.levels[i]) != [at] { continue }
        is_rising = @kinds[at].rank(a.levels[at]) < @kinds[at].rank(b.levels[at])
        lines.push(if is_rising { @effect_line(at, a, b) } else { @effect_line(at, b, a) })
      }
    }

    varies = Set.of(@trials.map(trial => designs[trial.design][at])).size > 1
    if varies and lines.size == size_before { unknown.push(names[at]) }
  }

  noise =
    @noise().map(((s, df)) => "{four_digits(s)} {@scale.symbol} (standard deviation, df {df})")
  lines.push("Noise among repeats: {noise else "unknown"}")
  if not unknown.is_empty() { lines.push("Effect unknown for: {unknown.join(", ")}") }
  lines
}

test "the printed effects agree with a plain model" (study: Study) {
  expect lines_under("Effects on peak", report_on(study.text())) == study.effect_lines()
}

// A measured wafer, whose name is lengthened by letters that are one or two columns wide.
type Letters = Size where it <= 20
data Named { level: Level, letters: Letters, is_hangul: Bool, depth: i8 }
type NamedWafers = List<Named> where it.size <= 10

test "each column of effects is as wide as its entries, but for long lists" (wafers: NamedWafers) {
  var text = "setting a: 0 .. 100\nsetting 온도: 0 .. 1\nmeasure depth\nrecipe r\n"
  for at, wafer in wafers {
    name = "W{at}{(if wafer.is_hangul { "가" } else { "a" }).repeat(wafer.letters)}"
    text.add("wafer {name} = r: a={[5, 10, 100, 5][wafer.level]}, 온도={wafer.level / 3}\n")
    text.add("result {name}: depth={wafer.depth}\n")
  }

  body = report_on(text).cut_text("Effects on depth\n").1 else ""
  lines = body.cut_text("  Noise among").0.lines()
  rows = lines.map(
    line => line.split_text("  ").map(cell => copy cell.trim()).filter(cell => cell != "")
  )
  for at, row in rows {
    var expected = ""
    for column, cell in row {
      widths = rows.map(other => unicode.display_width(other[column]))
      widest = widths.filter(width => column != 2 or width <= 40).max() else 0
      expected.add("  {unicode.pad_end(cell, widest)}")
    }

    expect lines[at] == expected.trim_end()
  }
}

test "the units of the results change nothing in the report" (study: Study, scale: Scale) {
  rewritten = Study { ..study, trials: study.trials.map(trial => Trial { ..trial, scale }) }
  expect report_on(rewritten.text()) == report_on(study.text())
}

fn without_results(report: Str) -> List<Text> {
  sections = report.trim().split_text("\n\n").map(text => copy text.cut_text("\n  result ").0)
  sections.filter(
    text => text != "Left out"
      and not text.starts_with("Results")
      and not text.starts_with("Effects on")
  )
}

// Lines that might be taken to say something about a wafer.
table Stray      | line: Str {
  setting_as_key | "result W0: a=1"
  unreadable     | "result W1: peak=?"
  comment        | "result W2: # 2, peak=1K, b=1"
  suggested_name | "result S1: peak=1K"
  recipe_name    | "result base: peak=1K"
  left_out_name  | "result broken: peak=1K"
}

test "results change nothing else in the report" (study: Study, strays: List<Stray>) {
  others = "wafer noted = base # 2, peak=1K\nwafer broken = base: peak=1K\n"
  with_results = others + study.text() + strays.map(stray => stray.line).join("\n")
  expect without_results(report_on(with_results)).join("\n\n")
    == report_on(others + study.unmeasured_text()).trim()
}

// The same amount, or very nearly, in three units.
table Anchor  | texts: Str {
  pressure    | "1500 mTorr;200 Pa;1.5001 Torr"
  time        | "1.667 min;100 s;0.02778 h"
  power_of_10 | "10 min;600 s;0.16667 h"
  negative    | "-17.78 °C;0 °F;255.372 K"
  zero        | "0 °C;32 °F;273.15 K"
}

type Spelling = Size where it < 3
type Nudge = Int where -9 <= it <= 9
type Places = Int where 0 <= it <= 7

// One of an anchor's numbers, moved by a few steps in one decimal place.
data Nearby { spelling: Spelling, nudge: Nudge, places: Places }

fn quantity_of(text: Str) -> Quantity { Quantity.parse(text) else panic("that's a quantity") }
fn amount_of(text: Str) -> Ratio { quantity_of(text).amount }

fn Nearby.text(self, anchor: Anchor) -> Text {
  (number, symbol) = anchor.texts.split(';').list()[@spelling].cut(' ')
  "{amount_of(number).add(amount_of("{@nudge}e-{@places}")).decimal() else ""} {symbol else ""}"
}

// Each wafer has a value of x, and one of two values of y, so that some pair up and some tangle.
type CloseWafers = List<(Nearby, Bool)> where it.size <= 6
data Cluster { anchor: Anchor, is_range: Bool, limits: [Nearby; 2], wafers: CloseWafers }

fn Cluster.stated(self) -> List<Text> {
  texts = @limits.map(limit => limit.text(@anchor))
  if amount_of(texts[0]).is_at_most(amount_of(texts[1])) { texts } else { texts.reversed() }
}

fn Cluster.values(self) -> List<Text> { @stated() + @wafers.map(((x, _)) => x.text(@anchor)) }

fn Cluster.text(self, spell: fn(Str) -> Text) -> Text {
  limits = @stated().map(limit => spell(limit)).join(if @is_range { " .. " } else { " | " })
  var text = "setting x: {limits}\nsetting y: true | false\nmeasure m\n"
  text.add("recipe r\nrecipe broken: x=?\nwafer broken = r: x=?\n")
  for at, (x, y) in @wafers {
    text.add("wafer W{at} = r: x={spell(x.text(@anchor))}, y={y}\nresult W{at}: m={at}\n")
  }

  text
}

// Rounds a number that isn't zero, by moving its point until it has that many whole digits.
fn nearest(exact: Ratio, digits: Int) -> Ratio {
  least = amount_of("1e{digits - 1}")
  var scale = amount_of("1e-9")
  while not least.squared().is_at_most(exact.mul(scale).squared()) { scale = scale.mul(Ratio(10)) }
  scaled = exact.mul(scale)
  whole = scaled.numerator.div_rounded((copy scaled.denominator).to_integer(), :half_even)
    else panic("a denominator isn't zero")
  amount_of(whole.decimal()).div(scale)
}

fn Cluster.printed(self, value: Str, digits: Int) -> Text {
  stated = @stated()
  choice = stated.first_where(text => amount_of(text) == amount_of(value))
  if not @is_range and choice is some(text) { return text }

  unit = quantity_of(stated[0]).unit
  exact = amount_of(value).sub(unit.zero).div(unit.size)
  "{exact.decimal() else nearest(exact, digits).decimal() else ""} {unit.symbol}"
}

// For each quantity, how many of the others are smaller.
fn ranks(texts: [Text]) -> List<Int> {
  amounts = texts.map(text => amount_of(text))
  amounts.map(amount => amounts.count(other => not amount.is_at_most(other)))
}

// A report's lines with no padding, apart from the suggested wafers', which are never rounded.
fn rounded_lines(report: Str) -> List<Text> {
  lines = report.lines().map(line => line.words().list().join(" "))
  lines.filter(line => not line.starts_with("wafer S"))
}

test "a setting prints with the fewest digits that keep its amounts in order" (cluster: Cluster) {
  values = cluster.values()
  order = ranks(values)
  var digits = 4
  while ranks(values.map(value => cluster.printed(value, digits))) != order { digits += 1 }

  // The same lot with a rank for each amount shows every place where the report prints one.
  ranked = cluster.text(text => "{order[values.find(text) else panic("it's a value")]} rank")
  var expected = report_on(ranked)
  for at, value in values {
    expected = expected.replace("{order[at]} rank", cluster.printed(value, digits))
  }

  expect rounded_lines(report_on(cluster.text(text => copy text))) == rounded_lines(expected)
}

test "only compared values and limits decide the digits, and only those of their own setting" {
  report = report_on("""
    setting a: 1 .. 5 min
    setting b: 1 .. 5 min
    measure m: min
    recipe r: a=100s, b=1.667min
    wafer W1 = r: b=100s
    wafer W2 = r: a=1.667min, b=100s
    wafer W3 = r: a=1.6667min, c=1
    result W1: m=100s
    result W2: m=1.667min
    """)
  expect lines_under("Full settings", report)
    == ["wafer recipe a", "W1 r 1.6667 min", "W2 r 1.667 min", "On every wafer: b=1.667 min"]
  expect lines_under("Results", report) == ["wafer m", "W1 1.667 min", "W2 1.667 min"]
}

// W1 and W2 are told apart by four digits and by six, but not by the five that W3 and W4 need.
test "a digit that's added for one pair doesn't make another print alike" {
  report = report_on("""
    setting t: 1 .. 5 min
    recipe r
    wafer W1 = r: t=74.069s
    wafer W2 = r: t=74.071s
    wafer W3 = r: t=100s
    wafer W4 = r: t=1.667min
    """)
  expect lines_under("Full settings", report)[1..]
    == ["W1 r 1.23448 min", "W2 r 1.23452 min", "W3 r 1.66667 min", "W4 r 1.667 min"]
}
