// Writes the report that the command prints.
import printf
import unicode
import ./expansion { Experiment, LeftOut }

// A section with no lines isn't printed.
fn section(title: Str, lines: [Text]) -> Text {
  if lines.is_empty() { return "" }
  var text = "\n{title}\n"
  for line in lines { text.add("  {printf.replace_control_chars(line)}\n") }
  text
}

fn aligned(rows: [List<Text>]) -> List<Text> {
  unicode.format_table(rows, []).lines().map(line => copy line)
}

fn left_out_line(kind: Str, left: LeftOut) -> Text {
  "{kind} {left.entry.name} (line {left.entry.line}): {left.reason.message()}"
}

fn left_out(experiment: Experiment) -> List<Text> {
  recipes = experiment.recipes_left_out.values().sorted_by(left => left.entry.line)
  recipes.map(left => left_out_line("recipe", left))
    + experiment.wafers_left_out.map(left => left_out_line("wafer", left))
}

fn outside_limits(experiment: Experiment) -> List<Text> {
  var lines = List<Text>()
  for wafer in experiment.wafers {
    for at, setting in experiment.settings {
      value = wafer.values[at]
      if not setting.allows(value) {
        lines.push(
          "{wafer.name}: {setting.name} is {setting.write(value)} (the limits are {setting.limits_text()})"
        )
      }
    }
  }

  lines
}

// A table of the settings that vary, followed by those that don't.
fn full_settings(experiment: Experiment) -> List<Text> {
  first = experiment.wafers.first() else return []
  var rows: List<List<Text>> = [["wafer", "recipe"]], constants = List<Text>()
  for wafer in experiment.wafers { rows.push([wafer.name, wafer.recipe]) }
  for at, setting in experiment.settings {
    if experiment.wafers.all(wafer => wafer.values[at] == first.values[at]) {
      constants.push("{setting.name}={setting.write(first.values[at])}")
      continue
    }

    rows[0].push(setting.name)
    for index, wafer in experiment.wafers { rows[index + 1].push(setting.write(wafer.values[at])) }
  }

  var lines = aligned(rows)
  if not constants.is_empty() { lines.push("On every wafer: {constants.join(", ")}") }
  lines
}

pub fn write(experiment: Experiment) -> Text {
  compared = experiment.wafers.size.with_noun("wafer", "wafers")
  "{compared} compared, {experiment.wafers_left_out.size} left out\n"
    + section("Left out", left_out(experiment))
    + section("Outside the limits, but still compared", outside_limits(experiment))
    + section("Full settings", full_settings(experiment))
}
