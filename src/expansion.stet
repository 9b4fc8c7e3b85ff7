// Expands each wafer's chain of recipes into its full settings, or says why it can't be.
import ./equipment { Setting, Value }
import ./notebook { Entry, Notebook }
import ./overrides { BadOverride, Partial }
import ./suboptions

// A value for each of the equipment's settings.
pub type Row = List<Value>

pub data Wafer { name: Text, recipe: Text, values: Row }

pub type Reason =
  | bad_override(BadOverride)
  | no_base
  | unknown_base(Text)
  | unusable_base(Text)
  | circular
  | unset(setting: Text)
  | shared_name

pub fn Reason.message(self) -> Text {
  match self {
    :bad_override(problem) => problem.message()
    :no_base => "it has no base recipe"
    :unknown_base(name) => "there's no recipe named \"{name}\""
    :unusable_base(name) => "its base recipe {name} is left out"
    :circular => "its base recipes go round in a circle"
    :unset(setting) => "nothing sets {setting}"
    :shared_name => "another wafer has the same name"
  }
}

pub data LeftOut { entry: Entry, reason: Reason }

pub data Experiment {
  settings: List<Setting>,
  recipes: Map<Text, Partial> = Map(),
  wafers: List<Wafer> = [],
  recipes_left_out: Map<Text, LeftOut> = Map(),
  wafers_left_out: List<LeftOut> = [],
}

fn Experiment.inherited_from(self, base: Text?) -> Partial {
  name = base else return @settings.map(_ => none)
  if @recipes_left_out.has(name) { fail Reason.unusable_base(name) }
  @recipes.get(name) else fail Reason.unknown_base(name)
}

// The entry's base has to have been expanded already.
fn Experiment.values_of(self, entry: Entry) -> Partial {
  inherited = @inherited_from(entry.base)
  given = suboptions.split(entry.overrides, @settings.map(setting => copy setting.name))
  overrides.apply(@settings, inherited, given) catch problem { fail Reason.bad_override(problem) }
}

// Expands a recipe, and before it those of its ancestors that haven't been.
fn Experiment.add_recipe(edit self, entries: Map<Text, Entry>, name: Str) {
  var chain = Set<Text>(), next: Text? = name
  while next is some(current) and entries.get(current) is some(entry) {
    if @recipes.has(current) or @recipes_left_out.has(current) { break }
    if chain.has(current) {
      @recipes_left_out[current] = LeftOut { entry, reason: :circular }
      break
    }

    chain.add(current)
    next = entry.base
  }

  for link in reverse chain.keys() {
    if @recipes_left_out.has(link) { continue }
    entry = entries.get(link) else panic("the chain holds only recipes")
    values = @values_of(entry) catch reason {
      @recipes_left_out[link] = LeftOut { entry, reason }
      continue
    }

    @recipes[link] = values
  }
}

fn Experiment.wafer_of(self, entry: Entry, has_shared_name: Bool) -> Wafer {
  if has_shared_name { fail Reason.shared_name }
  recipe = entry.base else fail Reason.no_base
  var values = Row()
  for at, value in @values_of(entry) {
    values.push(value else fail Reason.unset(@settings[at].name))
  }

  Wafer { name: entry.name, recipe, values }
}

pub fn expand(notebook: Notebook) -> Experiment {
  // No wafer goes missing: each is either compared or reported.
  claim result.wafers.size + result.wafers_left_out.size == notebook.wafers.size

  var experiment = Experiment { settings: notebook.settings }
  for name, _ in notebook.recipes { experiment.add_recipe(notebook.recipes, name) }

  var seen = Set<Text>(), shared_names = Set<Text>()
  for entry in notebook.wafers {
    if not seen.add(entry.name) { shared_names.add(entry.name) }
  }

  for entry in notebook.wafers {
    wafer = experiment.wafer_of(entry, shared_names.has(entry.name)) catch reason {
      experiment.wafers_left_out.push(LeftOut { entry, reason })
      continue
    }

    experiment.wafers.push(wafer)
  }

  experiment
}
