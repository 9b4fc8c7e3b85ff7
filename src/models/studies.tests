// Generated files with results, and a plain model of their effects.
import ../helpers { Level }
import ./lots { Kind, Lot, Written, names, positions }

// A result is a number of steps of 5 °C above freezing, which each of these scales can write.
pub table Scale | symbol: Str | step: Int | freezing: Int | fraction: Str {
  celsius       | "°C"        | 5         | 0             | ""
  kelvin        | "K"         | 5         | 273           | ".15"
  fahrenheit    | "°F"        | 9         | 32            | ""
}

pub type Steps = Int where -20 <= it <= 20

fn Scale.write(self, steps: Steps) -> Text { "{@freezing + steps * @step}{@fraction} {@symbol}" }

// With so few rows of levels to choose from, generated wafers often repeat or pair up.
const designs: List<[Level; 4]> = [
  [0, 0, 0, 0],
  [1, 0, 0, 0],
  [2, 0, 0, 0],
  [3, 0, 0, 0],
  [0, 2, 0, 0],
  [1, 2, 0, 0],
  [0, 0, 1, 1],
]

pub type Design = Size where it < designs.size
pub data Trial { design: Design, steps: Steps?, scale: Scale }
pub type Trials = List<Trial> where it.size <= 40
pub data Study { kinds: [Kind; 4], scale: Scale, trials: Trials }

pub fn Study.unmeasured_text(self) -> Text {
  base = [Written { level: 0, is_respelled: true }; 4]
  lot = Lot { kinds: @kinds, base, derived: [none; 4], wafers: [] }
  var text = lot.text()
  for at, trial in @trials {
    overrides = designs[trial.design].map(level => some(Written { level, is_respelled: false }))
    text.add("wafer W{at} = base: {lot.list(overrides)}\n")
  }

  text
}

pub fn Study.text(self) -> Text {
  var text = "{@unmeasured_text()}measure peak: {@scale.symbol}\n"
  for at, trial in reverse @trials {
    if trial.steps is some(steps) { text.add("result W{at}: peak={trial.scale.write(steps)}\n") }
  }

  text
}

// The measured wafers of one design, with their results in the study's degrees above freezing.
data Side { levels: [Level; 4], wafers: List<Text> = [], degrees: List<F64> = [] }

fn Side.mean(self) -> F64 { @degrees.sum() / F64(@degrees.size) }

fn Study.sides(self) -> List<Side> {
  var sides = Map<Design, Side>()
  for at, trial in @trials {
    edit side = sides.get_or_insert(trial.design, Side { levels: designs[trial.design] })
    if trial.steps is some(steps) {
      side.wafers.push("W{at}")
      side.degrees.push(F64(steps * @scale.step))
    }
  }

  sides.values().filter(side => not side.wafers.is_empty())
}

// The model works in floats, so it takes numbers that are this close for a tie.
const float_error = 1e-10

fn four_digits(size: F64) -> Text {
  if size < float_error { return "0" }
  var factor = 1.0
  while size * factor < 1000.0 { factor *= 10.0 }
  "{(size * factor + float_error).round() / factor}"
}

fn student_t(df: Int) -> F64 {
  if df >= 20 { return 2.09 }
  if df >= 10 { return 2.23 }
  if df >= 6 { 2.45 } else { [12.71, 4.30, 3.18, 2.78, 2.57][df - 1] }
}

// Returns the standard deviation and its df.
fn Study.noise(self) -> (F64, Int)? {
  groups = @sides().filter(side => side.degrees.size >= 2)
  df = groups.sum(side => side.degrees.size - 1)
  squares = groups.flat_map(side => side.degrees.map(x => (x - side.mean()).powi(2))).sum()
  if squares < float_error { none } else { ((squares / F64(df)).sqrt(), df) }
}

fn Study.effect_line(self, at: Size, low: Side, high: Side) -> Text {
  levels = @kinds[at].facts().levels
  values = "{levels[low.levels[at]].printed} to {levels[high.levels[at]].printed}"
  wafers = "{low.wafers.join(", ")} vs {high.wafers.join(", ")}"
  change = high.mean() - low.mean()
  sign = if change > float_error { "+" } else if change < -float_error { "-" } else { "" }
  line = "{names[at]} {values} {wafers} {sign}{four_digits(change.abs())} {@scale.symbol}"

  (s, df) = @noise() else return line
  margin = student_t(df) * s * (1.0 / F64(low.wafers.size) + 1.0 / F64(high.wafers.size)).sqrt()
  verdict = if change.abs() > margin + float_error { "beyond" } else { "within" }
  "{line} ± {four_digits(margin)} {@scale.symbol} {verdict} noise"
}

pub fn Study.effect_lines(self) -> List<Text> {
  sides = @sides()
  if sides.is_empty() { return [] }

  var lines = List<Text>(), unknown = List<Text>()
  for at in positions {
    size_before = lines.size
    for index, a in sides {
      for b in sides[index + 1..] {
        if positions.filter(i => a.levels[i] != b.levels[i]) != [at] { continue }
        is_rising = @kinds[at].level(a.levels[at]).rank < @kinds[at].level(b.levels[at]).rank
        lines.push(if is_rising { @effect_line(at, a, b) } else { @effect_line(at, b, a) })
      }
    }

    varies = Set.of(@trials.map(trial => designs[trial.design][at])).size > 1
    if varies and lines.size == size_before { unknown.push(names[at]) }
  }

  noise =
    @noise().map(((s, df)) => "{four_digits(s)} {@scale.symbol} (standard deviation, df {df})")
  lines.push("Noise among repeats: {noise else "unknown"}")
  if not unknown.is_empty() { lines.push("Effect unknown for: {unknown.join(", ")}") }
  lines
}
