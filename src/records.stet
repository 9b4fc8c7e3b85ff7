// The recipes and wafers, with their overrides split and their comments checked for more. That's
// done first and all at once, since a claim can't call C. The spec functions say which wafers are
// to be compared and with what settings, and expansion.stet is proved against them.
import ./equipment { Setting, Value }
import ./key_lists
import ./notebook { Entry, Notebook }
import ./overrides
import ./suboptions { Suboption }

pub data Record { entry: Entry, overrides: List<Suboption>, has_hidden_overrides: Bool }
pub data Records { settings: List<Setting>, recipes: Map<Text, Record>, wafers: List<Record> }

pub fn Records.new(notebook: Notebook) -> Records {
  claim result.settings == notebook.settings
  claim result.wafers.map(record => record.entry) == notebook.wafers
  claim every name: Text {
    result.recipes.get(name)?.entry == notebook.recipes.get(name)
  }

  keys = notebook.settings.map(setting => copy setting.name)
  var recipes = Map<Text, Record>()
  for name, entry in notebook.recipes { recipes[name] = Record(entry, keys) }
  wafers = notebook.wafers.map(entry => Record(entry, keys))
  Records { settings: notebook.settings, recipes, wafers }
}

fn Record.new(entry: Entry, keys: [Text]) -> Record {
  claim result.entry == entry

  Record {
    entry,
    overrides: suboptions.split(entry.overrides, keys),
    has_hidden_overrides: key_lists.goes_on_in(entry.comment, keys),
  }
}

// The record's chain of recipes ends within `links` of them, none is missing, and every override
// on the way can be read, with none hidden in a comment.
pub spec fn Records.is_sound(self, record: Record, links: Int) -> Bool {
  decreases links

  if record.has_hidden_overrides { return false }
  if not overrides.are_valid(@settings, record.overrides) { return false }
  base = record.entry.base else return true
  links > 0 and @recipes.get(base) is some(recipe) and @is_sound(recipe, links - 1)
}

// The record's own override of the key, or else that of the nearest of its recipes that has one.
pub spec fn Records.nearest(self, record: Record, key: Int, links: Int) -> Suboption? {
  decreases links

  if overrides.override_of(record.overrides, key) is some(override) { return override }
  if links <= 0 { return none }
  @nearest(try @recipes.get(try record.entry.base), key, links - 1)
}

// Whether the wafer is to be compared. A chain with more links than there are recipes has a circle.
pub spec fn Records.is_usable(self, wafer: Record) -> Bool {
  wafer.entry.base is not none
    and @wafers.count(other => other.entry.name == wafer.entry.name) <= 1
    and @is_sound(wafer, @recipes.size)
    and every key in 0..@settings.size { @nearest(wafer, key, @recipes.size) is not none }
}

pub spec fn Records.gives(self, wafer: Record, values: [Value]) -> Bool {
  values.size == @settings.size and every key in 0..values.size {
    overrides.reads_as(@settings[key], @nearest(wafer, key, @recipes.size), values[key])
  }
}
