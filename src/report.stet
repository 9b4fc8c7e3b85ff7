// Writes the report that the command prints.
import printf
import unicode
import ./advice { Advice, SuggestedWafer }
import ./comparisons { Pair }
import ./effects { Effects }
import ./equipment { Setting }
import ./expansion { Experiment, LeftOut, Wafer }
import ./findings { Findings, Runs }
import ./notebook { Measurement }
import ./printing { Printer }
import ./results { Column, Results }
import ./statistics { Noise }
import ./tangles { Tangle }
import ./units { Unit }
import ./unpaired

fn wafer_names(wafers: [Wafer]) -> Text { wafers.map(wafer => wafer.name[..]).join(", ") }

// A section with no lines isn't printed.
fn section(title: Str, lines: [Text]) -> Text {
  if lines.is_empty() { return "" }
  var text = "\n{title}\n"
  for line in lines { text.add("  {printf.replace_control_chars(line)}\n") }
  text
}

fn or_none(take lines: List<Text>) -> List<Text> {
  if lines.is_empty() { ["None."] } else { lines }
}

fn aligned(rows: [List<Text>]) -> List<Text> {
  unicode.format_table(rows, []).lines().map(line => copy line)
}

fn left_out_line(kind: Str, name: Str, line: Int, reason: Str) -> Text {
  "{kind} {name} (line {line}): {reason}"
}

fn entries_left_out(printers: [Printer], kind: Str, entries: [LeftOut]) -> List<Text> {
  entries
    .sorted_by(left => left.entry.line)
    .map(
      left => left_out_line(kind, left.entry.name, left.entry.line, left.reason.message(printers))
    )
}

fn results_left_out(results: Results) -> List<Text> {
  results.left_out.sorted_by(left => left.source.line).map(left => {
    reason = left.reason.message(results.measurements)
    left_out_line("result", left.source.wafer, left.source.line, reason)
  })
}

fn left_out(printers: [Printer], experiment: Experiment, results: Results) -> List<Text> {
  entries_left_out(printers, "recipe", experiment.recipes_left_out.values())
    + entries_left_out(printers, "wafer", experiment.wafers_left_out)
    + results_left_out(results)
}

fn limit_warnings(printers: [Printer], experiment: Experiment) -> List<Text> {
  var lines = List<Text>()
  for wafer in experiment.wafers {
    for at, setting in experiment.settings {
      value = wafer.values[at]
      if not setting.allows(value) {
        lines.push(
          "{wafer.name}: {setting.name} is {printers[at].value_text(value)} (the limits are {printers[at].limits_text()})"
        )
      }
    }
  }

  lines
}

// A table of the settings that vary, followed by those that don't.
fn full_settings(printers: [Printer], experiment: Experiment) -> List<Text> {
  first = experiment.wafers.first() else return []
  var rows: List<List<Text>> = [["wafer", "recipe"]], constants = List<Text>()
  for wafer in experiment.wafers { rows.push([wafer.name, wafer.recipe]) }
  for at, setting in experiment.settings {
    if experiment.wafers.all(wafer => wafer.values[at] == first.values[at]) {
      constants.push("{setting.name}={printers[at].value_text(first.values[at])}")
      continue
    }

    rows[0].push(setting.name)
    for index, wafer in experiment.wafers {
      rows[index + 1].push(printers[at].value_text(wafer.values[at]))
    }
  }

  var lines = aligned(rows)
  if not constants.is_empty() { lines.push("On every wafer: {constants.join(", ")}") }
  lines
}

fn repeats(runs: Runs) -> List<Text> {
  runs.wafers.filter(wafers => wafers.size > 1).map(wafers => wafer_names(wafers))
}

fn both_sides(runs: Runs, pair: Pair) -> Text {
  "{wafer_names(runs.wafers[pair.first])} vs {wafer_names(runs.wafers[pair.second])}"
}

// The setting, its two values with `between` them, and then `sides`, which names the wafers.
fn pair_cells(
  printers: [Printer],
  runs: Runs,
  pair: Pair,
  between: Str,
  take sides: Text,
) -> List<Text> {
  printer = printers[pair.setting]
  first = printer.value_text(runs.rows[pair.first][pair.setting])
  second = printer.value_text(runs.rows[pair.second][pair.setting])
  [printer.setting.name, "{first} {between} {second}", sides]
}

fn in_printed_order(pairs: [Pair]) -> List<Pair> { pairs.sorted_by(pair => pair.setting) }

fn fair_comparisons(printers: [Printer], runs: Runs, pairs: [Pair]) -> List<Text> {
  ordered = in_printed_order(pairs)
  aligned(ordered.map(pair => pair_cells(printers, runs, pair, "vs", both_sides(runs, pair))))
}

// Joins the settings' names as in "temp, time and gas".
fn names_of(settings: [Setting], positions: [Size]) -> Text {
  names = positions.map(at => copy settings[at].name)
  last = names.last() else return ""
  if names.size == 1 { last } else { "{names[..names.size - 1].join(", ")} and {last}" }
}

fn tangle_line(settings: [Setting], tangle: Tangle) -> Text {
  names = names_of(settings, tangle.together)
  others = names_of(settings, tangle.along_with)
  match (tangle.together.size > 1, tangle.along_with.is_empty()) {
    (true, true) => "{names} always changed together."
    (true, false) => "{names} always changed together, and never without {others}."
    (false, false) => "{names} never changed without {others}."
    (false, true) => "{names} never changed alone, though what changed with it varied."
  }
}

fn unpaired_values(printers: [Printer], experiment: Experiment, runs: Runs) -> List<Text> {
  proved require runs.group(experiment.wafers), runs.pair_fairly(experiment.wafers)

  var rows = List<List<Text>>()
  for at, setting in experiment.settings {
    for value, names in unpaired.find(experiment.wafers, runs, at) {
      rows.push([setting.name, printers[at].value_text(value), names.join(", ")])
    }
  }

  aligned(rows)
}

fn results_table(wafers: [Wafer], columns: [Column]) -> List<Text> {
  if columns.is_empty() { return [] }
  var rows: List<List<Text>> = [["wafer"]]
  for wafer in wafers { rows.push([wafer.name]) }
  for column in columns {
    Measurement { name, unit } = column.measurement
    rows[0].push(name)
    for index, wafer in wafers {
      cell = column.amounts.get(wafer.name).map(amount => printing.result_text(unit, amount))
      rows[index + 1].push(cell else "-")
    }
  }

  aligned(rows)
}

fn change_cells(unit: Unit, effects: Effects, pair: Pair) -> List<Text> {
  change = effects.change(pair)
  plus = if change.numerator.sign() > 0 { "+" } else { "" }
  signed = "{plus}{printing.difference_text(unit, change)}"
  margin = effects.margin(pair) else return [signed]
  verdict = if margin.is_exceeded_by(change) { "beyond noise" } else { "within noise" }
  [signed, "± {printing.spread_text(unit, margin.square)}", verdict]
}

// A list of wafers that's wider than this doesn't widen the other lines of effects.
const max_padded_width = 40

fn padded_sides(runs: Runs, pairs: [Pair]) -> List<Text> {
  var column = pairs.map(pair => both_sides(runs, pair))
  widths = column.map(sides => unicode.display_width(sides))
  widest = widths.filter(width => width <= max_padded_width).max() else 0
  for edit sides in column { sides = unicode.pad_end(sides, widest) }
  column
}

// The comparisons and their changes are two tables side by side. As one table, every line would be
// padded to the longest list of wafers.
fn effect_lines(printers: [Printer], unit: Unit, effects: Effects) -> List<Text> {
  pairs = in_printed_order(effects.runs.pairs)
  changes = aligned(pairs.map(pair => change_cells(unit, effects, pair)))

  var comparisons = List<List<Text>>()
  for at, sides in take padded_sides(effects.runs, pairs) {
    comparisons.push(pair_cells(printers, effects.runs, pairs[at], "to", sides))
  }

  var lines = aligned(comparisons)
  for at, change in changes { lines[at].add("  {change}") }
  lines
}

fn noise_text(unit: Unit, noise: Noise?) -> Text {
  known = noise else return "unknown"
  "{printing.spread_text(unit, known.variance)} (standard deviation, df {known.df})"
}

fn effects_section(
  printers: [Printer],
  experiment: Experiment,
  runs: Runs,
  column: Column,
) -> Text {
  proved require runs.group(experiment.wafers), runs.pair_fairly(experiment.wafers)

  unit = column.measurement.unit
  effects = Effects(experiment, runs, column.amounts)
  var lines = effect_lines(printers, unit, effects)
  lines.push("Noise among repeats: {noise_text(unit, effects.noise)}")
  if not effects.unknown.is_empty() {
    names = effects.unknown.map(at => copy experiment.settings[at].name)
    lines.push("Effect unknown for: {names.join(", ")}")
  }

  section("Effects on {column.measurement.name}", lines)
}

// Writes the wafer as a line that can be added to the laboratory's file. A rounded value would make
// it a different wafer, which could be outside the limits or have no fair pair.
fn wafer_line(settings: [Setting], extra: SuggestedWafer) -> Text {
  var overrides = List<Text>()
  for at, setting in settings {
    if extra.overrides[at] is some(value) {
      overrides.push("{setting.name}={printing.exact_text(setting, value)}")
    }
  }

  header = "wafer {extra.wafer.name} = {extra.wafer.recipe}"
  if overrides.is_empty() { header } else { "{header}: {overrides.join(", ")}" }
}

fn with_limits(printers: [Printer], positions: [Size]) -> List<Text> {
  positions.map(at => "{printers[at].setting.name} (the limits are {printers[at].limits_text()})")
}

fn advice_sections(printers: [Printer], settings: [Setting], advice: Advice) -> Text {
  gained = fair_comparisons(printers, advice.runs, advice.gained)
  section("Suggested wafers", advice.suggested.map(extra => wafer_line(settings, extra)))
    + section("Fair comparisons that they would add", gained)
    + section("No wafer within the limits can separate", with_limits(printers, advice.stuck))
    + section(
      "Settings that the suggested wafers would tangle",
      with_limits(printers, advice.newly_tangled),
    )
}

// A setting's digits depend on the compared wafers, and are the same throughout the report.
fn printers_for(settings: [Setting], wafers: [Wafer]) -> List<Printer> {
  // Choosing a setting's digits leaves its unit and its limits as they were stated.
  claim result.map(printer => printer.setting) == settings

  List.filled_by(
    settings.size,
    at => Printer(settings[at], wafers.map(wafer => copy wafer.values[at])),
  )
}

pub fn write(experiment: Experiment, results: Results) -> Text {
  printers = printers_for(experiment.settings, experiment.wafers)
  Findings { runs, tangled, groups } = Findings(experiment.wafers, experiment.settings.size)
  tangle_lines = groups.map(group => tangle_line(experiment.settings, group))
  advice = if tangled.is_empty() {
    ""
  } else {
    advice_sections(printers, experiment.settings, Advice(experiment, runs, tangled))
  }

  columns = results.columns()
  compared = experiment.wafers.size.with_noun("wafer", "wafers")
  "{compared} compared, {experiment.wafers_left_out.size.with_commas()} left out\n"
    + section("Left out", left_out(printers, experiment, results))
    + section("Outside the limits, but still compared", limit_warnings(printers, experiment))
    + section("Full settings", full_settings(printers, experiment))
    + section("Repeats, with the same full settings", repeats(runs))
    + section("Fair comparisons", or_none(fair_comparisons(printers, runs, runs.pairs)))
    + section("Tangled settings", or_none(tangle_lines))
    + section("Values with no fair comparison", unpaired_values(printers, experiment, runs))
    + section("Results", results_table(experiment.wafers, columns))
    + columns.map(column => effects_section(printers, experiment, runs, column)).join("")
    + advice
}
