// Expands each wafer's chain of recipes into its full settings, or says why it can't be.
import ./equipment { Setting, Value }
import ./key_lists
import ./notebook { Entry, Notebook }
import ./overrides { BadOverride, Partial }
import ./printing { Printer }
import ./records { Record, Records }

part proofs/expansion

// A value for each of the equipment's settings.
pub type Row = List<Value>

pub data Wafer { name: Text, recipe: Text, values: Row }

pub type Reason =
  | bad_override(BadOverride)
  | hidden_overrides
  | no_base
  | unknown_base(Text)
  | unusable_base(Text)
  | circular
  | unset(setting: Text)
  | shared_name

pub fn Reason.message(self, printers: [Printer]) -> Text {
  match self {
    :bad_override(problem) => problem.message(printers)
    :hidden_overrides => key_lists.comment_message
    :no_base => "it has no base recipe"
    :unknown_base(name) => "there's no recipe named \"{name}\""
    :unusable_base(name) => "its base recipe {name} is left out"
    :circular => "its base recipes go round in a circle"
    :unset(setting) => "nothing sets {setting}"
    :shared_name => "another wafer has the same name"
  }
}

pub data LeftOut { entry: Entry, reason: Reason }

pub data Experiment {
  settings: List<Setting>,
  recipes: Map<Text, Partial> = Map(),
  wafers: List<Wafer> = [],
  recipes_left_out: Map<Text, LeftOut> = Map(),
  wafers_left_out: List<LeftOut> = [],
}

fn Experiment.inherited_from(self, base: Text?) -> Partial {
  name = base else return @settings.map(_ => none)
  if @recipes_left_out.has(name) { fail Reason.unusable_base(name) }
  @recipes.get(name) else fail Reason.unknown_base(name)
}

// The record's chain is sound, and these are the values that it gives.
spec fn expands_to(records: Records, record: Record, links: Int, values: [Value?]) -> Bool {
  records.is_sound(record, links)
    and values.size == records.settings.size
    and every key in 0..values.size {
      overrides.reads_as(records.settings[key], records.nearest(record, key, links), values[key])
    }
}

fn Experiment.values_of(self, records: Records, record: Record) -> Partial {
  proved require @agrees_with(records), @is_settled(records, record.entry.base)
  claim if succeeds { result.size == @settings.size }
  claim if succeeds {
    every links: Size {
      if links >= @recipes.size { expands_to(records, record, links, result) }
    }
  }

  claim if fails {
    every links: Size { not records.is_sound(record, links) }
  }

  inherited = @inherited_from(record.entry.base)
  values = overrides.apply(records.settings, inherited, record.overrides) catch problem {
    fail Reason.bad_override(problem)
  }

  if record.has_hidden_overrides { fail Reason.hidden_overrides }
  values
}

// Expands a recipe or leaves it out, unless that's been done.
fn Experiment.settle(edit self, records: Records, name: Text) {
  proved require @agrees_with(records)
  proved require @is_settled(records, name)
    or (records.recipes.get(name) is some(recipe) and @is_settled(records, recipe.entry.base))
  claim @agrees_with(records), @is_settled(records, name)
  claim every other: Text {
    if (old self).is_settled(records, other) { @is_settled(records, other) }
  }

  if @recipes.has(name) or @recipes_left_out.has(name) { return }
  recipe = records.recipes.get(name) else panic("a chain holds only recipes")
  values = @values_of(records, recipe) catch reason {
    @recipes_left_out[name] = LeftOut { entry: recipe.entry, reason }
    return
  }

  @recipes[name] = values
}

// Expands a recipe, and before it those of its ancestors that haven't been.
fn Experiment.add_recipe(edit self, records: Records, name: Text) {
  proved require @agrees_with(records)
  claim @agrees_with(records), @is_settled(records, name)
  claim every other: Text {
    if (old self).is_settled(records, other) { @is_settled(records, other) }
  }

  var chain = List<Text>(), seen = Set<Text>(), next: Text? = name
  while next is some(current) and records.recipes.get(current) is some(recipe) {
    invariant every link in seen { chain.has(link) }
    invariant if chain.is_empty() {
      next == name
    } else {
      chain[0] == name and inherits_from(records, chain[chain.size - 1], next)
    }

    invariant every at in 1..chain.size { inherits_from(records, chain[at - 1], chain[at]) }

    if @recipes.has(current) or @recipes_left_out.has(current) { break }
    if not seen.add(current) {
      prove every links: Size { not records.is_sound(recipe, links) } by {
        circle_never_ends(records, chain, current, links)
      }

      @recipes_left_out[current] = LeftOut { entry: recipe.entry, reason: :circular }
      break
    }

    chain.push(current)
    next = recipe.entry.base
  }

  for at, link in reverse chain {
    // Each link can be settled, since its base has been and all that's settled is right.
    invariant @agrees_with(records)
    invariant @is_settled(records, if at < chain.size { some(chain[at]) } else { next })

    @settle(records, link)
  }
}

fn Experiment.wafer_of(self, records: Records, record: Record, has_shared_name: Bool) -> Wafer {
  proved require @agrees_with(records),
    every name, _ in records.recipes { @is_settled(records, name) }
  proved require has_shared_name
    == (records.wafers.count(other => other.entry.name == record.entry.name) > 1)
  claim succeeds == records.is_usable(record)
  claim if succeeds {
    result.is_from(records, record) and @recipes.has(result.recipe)
  }

  proof pigeonhole(@recipes.keys(), name => name, records.recipes.keys())
  if has_shared_name { fail Reason.shared_name }
  recipe = record.entry.base else fail Reason.no_base
  partial = @values_of(records, record)
  var values = Row()
  for at, value in partial {
    invariant values.size == at and every done in 0..at { partial[done] == some(values[done]) }

    values.push(value else fail Reason.unset(@settings[at].name))
  }

  Wafer { name: record.entry.name, recipe, values }
}

spec fn Wafer.is_from(self, records: Records, record: Record) -> Bool {
  @name == record.entry.name and record.entry.base == @recipe and records.gives(record, @values)
}

fn expand_records(records: Records) -> Experiment {
  claim result.settings == records.settings
  claim result.wafers.size + result.wafers_left_out.size == records.wafers.size

  // The usable wafers are kept, each with the nearest override of every setting.
  spec usable = records.wafers.filter(record => records.is_usable(record))
  claim result.wafers.size == usable.size
    and every at in 0..usable.size { result.wafers[at].is_from(records, usable[at]) }

  // All the others are left out, with a reason.
  claim result.wafers_left_out.map(left => left.entry)
    == records.wafers.filter(record => not records.is_usable(record)).map(record => record.entry)

  // A suggested wafer's overrides are chosen against these.
  claim every name, values in result.recipes {
    records.recipes.get(name) is some(recipe)
      and expands_to(records, recipe, records.recipes.size, values)
  }

  var experiment = Experiment { settings: records.settings }
  for name, _ in records.recipes { experiment.add_recipe(records, name) }

  proof pigeonhole(experiment.recipes.keys(), name => name, records.recipes.keys())

  var uses = Map<Text, Int>()
  for at, record in records.wafers {
    invariant every name: Text {
      (uses.get(name) else 0) == records.wafers[..at].count(other => other.entry.name == name)
    }

    uses.increment(record.entry.name)
  }

  var wafers = List<Wafer>(), wafers_left_out = List<LeftOut>()
  for at, record in records.wafers {
    spec kept = records.wafers[..at].filter(done => records.is_usable(done))

    invariant wafers.size == kept.size
      and every index in 0..kept.size { wafers[index].is_from(records, kept[index]) }
    invariant wafers_left_out.map(left => left.entry)
      == records.wafers[..at].filter(done => not records.is_usable(done)).map(done => done.entry)

    has_shared_name = (uses.get(record.entry.name) else 0) > 1
    wafer = experiment.wafer_of(records, record, has_shared_name) catch reason {
      wafers_left_out.push(LeftOut { entry: record.entry, reason })
      continue
    }

    wafers.push(wafer)
  }

  Experiment { ..experiment, wafers, wafers_left_out }
}

pub fn expand(notebook: Notebook) -> Experiment {
  // No wafer goes missing: each is either compared or reported.
  claim result.wafers.size + result.wafers_left_out.size == notebook.wafers.size
  claim result.settings == notebook.settings

  expand_records(Records(notebook))
}
