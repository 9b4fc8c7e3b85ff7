// Writes the report that the command prints.
import printf
import unicode
import ./comparisons { Pair }
import ./equipment { Setting }
import ./expansion { Experiment, LeftOut, Row, Wafer }
import ./tangles { Tangle }

// Wafers with the same full settings are repeats of one run. They share a line of the report, since
// each would make the same pairs.
type Runs { rows: List<Row>, wafers: List<List<Wafer>> }

fn Runs.new(wafers: [Wafer]) -> Runs {
  groups = wafers.group_by(wafer => copy wafer.values)
  Runs { rows: groups.keys(), wafers: groups.values() }
}

fn Runs.names(self, run: Size) -> Text { @wafers[run].map(wafer => copy wafer.name).join(", ") }

// A section with no lines isn't printed.
fn section(title: Str, lines: [Text]) -> Text {
  if lines.is_empty() { return "" }
  var text = "\n{title}\n"
  for line in lines { text.add("  {printf.replace_control_chars(line)}\n") }
  text
}

fn aligned(rows: [List<Text>]) -> List<Text> {
  unicode.format_table(rows, []).lines().map(line => copy line)
}

fn left_out_line(kind: Str, left: LeftOut) -> Text {
  "{kind} {left.entry.name} (line {left.entry.line}): {left.reason.message()}"
}

fn left_out(experiment: Experiment) -> List<Text> {
  recipes = experiment.recipes_left_out.values().sorted_by(left => left.entry.line)
  recipes.map(left => left_out_line("recipe", left))
    + experiment.wafers_left_out.map(left => left_out_line("wafer", left))
}

fn outside_limits(experiment: Experiment) -> List<Text> {
  var lines = List<Text>()
  for wafer in experiment.wafers {
    for at, setting in experiment.settings {
      value = wafer.values[at]
      if not setting.allows(value) {
        lines.push(
          "{wafer.name}: {setting.name} is {setting.write(value)} (the limits are {setting.limits_text()})"
        )
      }
    }
  }

  lines
}

// A table of the settings that vary, followed by those that don't.
fn full_settings(experiment: Experiment) -> List<Text> {
  first = experiment.wafers.first() else return []
  var rows: List<List<Text>> = [["wafer", "recipe"]], constants = List<Text>()
  for wafer in experiment.wafers { rows.push([wafer.name, wafer.recipe]) }
  for at, setting in experiment.settings {
    if experiment.wafers.all(wafer => wafer.values[at] == first.values[at]) {
      constants.push("{setting.name}={setting.write(first.values[at])}")
      continue
    }

    rows[0].push(setting.name)
    for index, wafer in experiment.wafers { rows[index + 1].push(setting.write(wafer.values[at])) }
  }

  var lines = aligned(rows)
  if not constants.is_empty() { lines.push("On every wafer: {constants.join(", ")}") }
  lines
}

fn repeats(runs: Runs) -> List<Text> {
  var lines = List<Text>()
  for run, wafers in runs.wafers {
    if wafers.size > 1 { lines.push(runs.names(run)) }
  }

  lines
}

fn fair_comparisons(settings: [Setting], runs: Runs, pairs: [Pair]) -> List<Text> {
  if pairs.is_empty() { return ["None."] }
  aligned(pairs.sorted_by(pair => pair.setting).map(pair => {
    setting = settings[pair.setting]
    first = setting.write(runs.rows[pair.first][pair.setting])
    second = setting.write(runs.rows[pair.second][pair.setting])
    [setting.name, "{first} vs {second}", "{runs.names(pair.first)} vs {runs.names(pair.second)}"]
  }))
}

// Joins the settings' names as in "temp, time and gas".
fn names_of(settings: [Setting], positions: [Size]) -> Text {
  names = positions.map(at => copy settings[at].name)
  last = names.last() else return ""
  if names.size == 1 { last } else { "{names[..names.size - 1].join(", ")} and {last}" }
}

fn tangle_line(settings: [Setting], tangle: Tangle) -> Text {
  names = names_of(settings, tangle.together)
  others = names_of(settings, tangle.along_with)
  match (tangle.together.size > 1, tangle.along_with.is_empty()) {
    (true, true) => "{names} always changed together."
    (true, false) => "{names} always changed together, and never without {others}."
    (false, false) => "{names} never changed without {others}."
    (false, true) => "{names} never changed alone, though what changed with it varied."
  }
}

fn tangled_settings(settings: [Setting], tangled: [Tangle]) -> List<Text> {
  if tangled.is_empty() { return ["None."] }
  one_for_each_group = tangled.filter(tangle => tangle.together.first() == tangle.setting)
  one_for_each_group.map(tangle => tangle_line(settings, tangle))
}

pub fn write(experiment: Experiment) -> Text {
  runs = Runs(experiment.wafers)
  pairs = comparisons.fair_pairs(runs.rows)
  tangled = tangles.find(runs.rows, experiment.settings.size, pairs)
  compared = experiment.wafers.size.with_noun("wafer", "wafers")
  "{compared} compared, {experiment.wafers_left_out.size} left out\n"
    + section("Left out", left_out(experiment))
    + section("Outside the limits, but still compared", outside_limits(experiment))
    + section("Full settings", full_settings(experiment))
    + section("Repeats, with the same full settings", repeats(runs))
    + section("Fair comparisons", fair_comparisons(experiment.settings, runs, pairs))
    + section("Tangled settings", tangled_settings(experiment.settings, tangled))
}
