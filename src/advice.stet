// Turns the planned rows into wafers that can be added to the file, and works out what running
// them would achieve.
import ./comparisons { Pair, has_pair }
import ./expansion { Experiment, Wafer }
import ./findings { Runs, rows_of }
import ./overrides { Partial }
import ./suggestions { PlannedRow, is_inseparable, is_within_limits }
import ./tangles { is_tangled }

// A planned row once it has a name and a recipe. `overrides` has a place for each setting, and is
// what the wafer's line gives.
pub data SuggestedWafer { wafer: Wafer, overrides: Partial }

pub data Advice {
  suggested: List<SuggestedWafer>,
  runs: Runs,                 // Those of the recorded wafers and the suggested ones together.
  gained: List<Pair>,         // The fair pairs among those runs that separate a tangled setting.
  stuck: List<Size>,          // The tangled settings that would still have none.
  newly_tangled: List<Size>,  // The settings that only the suggested wafers would tangle.
}

// Someone who runs the wafer's recipe with its overrides gets exactly the wafer's values.
spec fn SuggestedWafer.runs_as_planned(self, experiment: Experiment) -> Bool {
  experiment.recipes.get(@wafer.recipe) is some(inherited)
    and inherited.size == @wafer.values.size
    and @overrides.size == @wafer.values.size
    and every at, value in @wafer.values { (@overrides[at] else inherited[at]) == some(value) }
}

spec fn is_in_use(experiment: Experiment, name: Text) -> Bool {
  experiment.wafers.any(wafer => wafer.name == name)
    or experiment.wafers_left_out.any(left => left.entry.name == name)
}

// Returns S1, S2 and so on, skipping the names in use.
fn new_names(experiment: Experiment, count: Size) -> List<Text> {
  claim result.size == count and result.all_distinct(name => name)
  claim every name in result { not is_in_use(experiment, name) }

  var taken = Set.of(experiment.wafers.map(wafer => copy wafer.name))
  taken.extend(experiment.wafers_left_out.map(left => copy left.entry.name))

  var names = List<Text>(), number = 0
  while names.size < count {
    invariant every name in names { taken.has(name) and not is_in_use(experiment, name) }
    invariant every name: Text {
      if is_in_use(experiment, name) { taken.has(name) }
    }

    number += 1
    name = "S{number}"
    if taken.add(name) { names.push(name) }
  }

  names
}

fn with_overrides(experiment: Experiment, take wafer: Wafer) -> SuggestedWafer {
  claim result.wafer == old wafer and result.runs_as_planned(experiment)

  inherited = experiment.recipes.get(wafer.recipe) else panic("a wafer's recipe was expanded")
  if inherited.size != wafer.values.size { panic("a recipe has a place for each setting") }
  var overrides = Partial()
  for at, value in wafer.values {
    overrides.push(if inherited[at] == value { none } else { value })
  }

  SuggestedWafer { wafer, overrides }
}

// Gives each planned row the recipe of the wafer that it came from.
fn wafers_for(experiment: Experiment, runs: Runs, planned: [PlannedRow]) -> List<SuggestedWafer> {
  claim result.map(extra => extra.wafer.values) == planned.map(row => row.values)
  claim every extra in result {
    extra.runs_as_planned(experiment) and not is_in_use(experiment, extra.wafer.name)
  }

  claim result.all_distinct(extra => extra.wafer.name)

  names = new_names(experiment, planned.size)
  var suggested = List<SuggestedWafer>()
  for at, row in planned {
    invariant suggested.size == at and every done, extra in suggested {
      extra.wafer.name == names[done]
        and extra.wafer.values == planned[done].values
        and extra.runs_as_planned(experiment)
    }

    recipe = runs.wafers[row.origin][0].recipe
    suggested.push(with_overrides(experiment, Wafer {
      name: names[at],
      recipe,
      values: row.values,
    }))
  }

  suggested
}

// What the new wafers achieve is found afresh, just as it would be once they had been run.
pub fn Advice.new(experiment: Experiment, runs: Runs, tangled: [Size]) -> Advice {
  proved require runs.group(experiment.wafers)
  proved require every at: Size {
    tangled.has(at) == is_tangled(rows_of(experiment.wafers), at)
  }

  // What a user would run is within the limits, including all that it inherits.
  claim every extra in result.suggested {
    extra.runs_as_planned(experiment) and is_within_limits(experiment.settings, extra.wafer.values)
  }

  // Wafers that shared a name would be left out.
  claim result.suggested.all_distinct(extra => extra.wafer.name)
  claim every extra in result.suggested { not is_in_use(experiment, extra.wafer.name) }

  // The comparisons that are promised are the fair ones for the tangled settings.
  spec afterward = experiment.wafers + result.suggested.map(extra => extra.wafer)
  claim result.runs.group(afterward) and result.runs.pair_fairly(afterward)
  claim result.gained == result.runs.pairs.filter(pair => tangled.has(pair.setting))

  // Each tangled setting gets a fair pair or is called stuck, and is only called stuck if it is.
  claim every at in tangled { result.stuck.has(at) != has_pair(rows_of(afterward), at) }
  claim every at in result.stuck {
    tangled.has(at) and is_inseparable(experiment.settings, rows_of(experiment.wafers), at)
  }

  claim every at: Size {
    result.newly_tangled.has(at)
      == (is_tangled(rows_of(afterward), at) and not is_tangled(rows_of(experiment.wafers), at))
  }

  // Someone who runs them meets no tangle that they weren't told of.
  claim every at: Size {
    if is_tangled(rows_of(afterward), at) { result.stuck.has(at) or result.newly_tangled.has(at) }
  }

  planned = suggestions.suggest(experiment.settings, runs.rows, tangled)
  suggested = wafers_for(experiment, runs, planned)
  wafers = experiment.wafers + suggested.map(extra => copy extra.wafer)
  all_runs = Runs(wafers)
  gained = all_runs.pairs.filter(pair => tangled.has(pair.setting))
  stuck = tangled.filter(at => not gained.any(pair => pair.setting == at))
  tangled_afterward =
    tangles.settings_with_no_pair(all_runs.rows, experiment.settings.size, all_runs.pairs)
  newly_tangled = tangled_afterward.filter(at => not tangled.has(at))

  spec planned_rows = runs.rows + planned.map(row => row.values)
  prove rows_of(wafers) == rows_of(experiment.wafers) + planned.map(row => row.values)
  prove every at in tangled {
    if has_pair(planned_rows, at) { has_pair(rows_of(wafers), at) }
  }

  Advice { suggested, runs: all_runs, gained, stuck, newly_tangled }
}
