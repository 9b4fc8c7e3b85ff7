// Turns the planned settings into wafers that can be added to the file, and works out what running
// them would achieve.
import ./comparisons { Pair, has_pair }
import ./expansion { Experiment, Wafer }
import ./findings { Runs, rows_of }
import ./overrides { Partial }
import ./suggestions { Suggestion, is_inseparable, is_within_limits }
import ./tangles { is_tangled }

// `overrides` has a place for each setting, and is what the wafer's line gives.
pub data Proposal { wafer: Wafer, overrides: Partial }

pub data Advice {
  proposals: List<Proposal>,
  runs: Runs,                 // Those of the recorded wafers and the proposed ones together.
  gained: List<Pair>,         // The fair pairs among those runs that separate a tangled setting.
  stuck: List<Size>,          // The tangled settings that would still have none.
  newly_tangled: List<Size>,  // The settings that only the proposed wafers would tangle.
}

// Someone who runs the wafer's recipe with its overrides gets exactly the wafer's values.
spec fn Proposal.runs_as_planned(self, experiment: Experiment) -> Bool {
  experiment.recipes.get(@wafer.recipe) is some(inherited)
    and inherited.size == @wafer.values.size
    and @overrides.size == @wafer.values.size
    and every at, value in @wafer.values { (@overrides[at] else inherited[at]) == some(value) }
}

spec fn is_in_use(experiment: Experiment, name: Text) -> Bool {
  experiment.wafers.any(wafer => wafer.name == name)
    or experiment.wafers_left_out.any(left => left.entry.name == name)
}

// Returns S1, S2 and so on, skipping the names in use.
fn new_names(experiment: Experiment, count: Size) -> List<Text> {
  claim result.size == count and result.all_distinct(name => name)
  claim every name in result { not is_in_use(experiment, name) }

  var taken = Set.of(experiment.wafers.map(wafer => copy wafer.name))
  taken.extend(experiment.wafers_left_out.map(left => copy left.entry.name))

  var names = List<Text>(), number = 0
  while names.size < count {
    invariant every name in names { taken.has(name) and not is_in_use(experiment, name) }
    invariant every name: Text {
      if is_in_use(experiment, name) { taken.has(name) }
    }

    number += 1
    name = "S{number}"
    if taken.add(name) { names.push(name) }
  }

  names
}

fn propose(experiment: Experiment, take wafer: Wafer) -> Proposal {
  claim result.wafer == old wafer and result.runs_as_planned(experiment)

  inherited = experiment.recipes.get(wafer.recipe) else panic("a wafer's recipe was expanded")
  if inherited.size != wafer.values.size { panic("a recipe has a place for each setting") }
  var overrides = Partial()
  for at, value in wafer.values {
    overrides.push(if inherited[at] == value { none } else { value })
  }

  Proposal { wafer, overrides }
}

// Gives each suggestion the recipe of the wafer that it came from.
fn proposals_for(experiment: Experiment, runs: Runs, planned: [Suggestion]) -> List<Proposal> {
  claim result.map(proposal => proposal.wafer.values)
    == planned.map(suggestion => suggestion.values)
  claim every proposal in result {
    proposal.runs_as_planned(experiment) and not is_in_use(experiment, proposal.wafer.name)
  }

  claim result.all_distinct(proposal => proposal.wafer.name)

  names = new_names(experiment, planned.size)
  var proposals = List<Proposal>()
  for at, suggestion in planned {
    invariant proposals.size == at and every done, proposal in proposals {
      proposal.wafer.name == names[done]
        and proposal.wafer.values == planned[done].values
        and proposal.runs_as_planned(experiment)
    }

    recipe = runs.wafers[suggestion.origin][0].recipe
    proposals.push(propose(experiment, Wafer {
      name: names[at],
      recipe,
      values: suggestion.values,
    }))
  }

  proposals
}

// What the proposals achieve is found afresh, just as it would be once they had been run.
pub fn Advice.new(experiment: Experiment, runs: Runs, tangled: [Size]) -> Advice {
  proved require runs.group(experiment.wafers)
  proved require every at: Size {
    tangled.has(at) == is_tangled(rows_of(experiment.wafers), at)
  }

  // What a user would run is within the limits, including all that it inherits.
  claim every proposal in result.proposals {
    proposal.runs_as_planned(experiment)
      and is_within_limits(experiment.settings, proposal.wafer.values)
  }

  // Wafers that shared a name would be left out.
  claim result.proposals.all_distinct(proposal => proposal.wafer.name)
  claim every proposal in result.proposals { not is_in_use(experiment, proposal.wafer.name) }

  // The comparisons that are promised are the fair ones for the tangled settings.
  spec afterward = experiment.wafers + result.proposals.map(proposal => proposal.wafer)
  claim result.runs.group(afterward) and result.runs.pair_fairly(afterward)
  claim result.gained == result.runs.pairs.filter(pair => tangled.has(pair.setting))

  // Each tangled setting gets a fair pair or is called stuck, and is only called stuck if it is.
  claim every at in tangled { result.stuck.has(at) != has_pair(rows_of(afterward), at) }
  claim every at in result.stuck {
    tangled.has(at) and is_inseparable(experiment.settings, rows_of(experiment.wafers), at)
  }

  claim every at: Size {
    result.newly_tangled.has(at)
      == (is_tangled(rows_of(afterward), at) and not is_tangled(rows_of(experiment.wafers), at))
  }

  // Someone who runs them meets no tangle that they weren't told of.
  claim every at: Size {
    if is_tangled(rows_of(afterward), at) { result.stuck.has(at) or result.newly_tangled.has(at) }
  }

  planned = suggestions.suggest(experiment.settings, runs.rows, tangled)
  proposals = proposals_for(experiment, runs, planned)
  wafers = experiment.wafers + proposals.map(proposal => copy proposal.wafer)
  all_runs = Runs(wafers)
  gained = all_runs.pairs.filter(pair => tangled.has(pair.setting))
  stuck = tangled.filter(at => not gained.any(pair => pair.setting == at))
  tangled_afterward =
    tangles.settings_with_no_pair(all_runs.rows, experiment.settings.size, all_runs.pairs)
  newly_tangled = tangled_afterward.filter(at => not tangled.has(at))

  spec planned_rows = runs.rows + planned.map(suggestion => suggestion.values)
  prove rows_of(wafers) == rows_of(experiment.wafers) + planned.map(suggestion => suggestion.values)
  prove every at in tangled {
    if has_pair(planned_rows, at) { has_pair(rows_of(wafers), at) }
  }

  Advice { proposals, runs: all_runs, gained, stuck, newly_tangled }
}
