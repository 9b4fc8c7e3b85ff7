// What holds while the recipes are being expanded.
part of expansion

// A recipe's chain has only recipes that were expanded before it, which limits its length.
spec fn Experiment.agrees_with(self, records: Records) -> Bool {
  @settings == records.settings
    and (every name, values in @recipes {
      records.recipes.get(name) is some(recipe)
        and values.size == @settings.size
        and every links: Size {
          if links + 1 >= @recipes.size { expands_to(records, recipe, links, values) }
        }
    })
    and every name, _ in @recipes_left_out {
      records.recipes.get(name) is some(recipe)
        and every links: Size { not records.is_sound(recipe, links) }
    }
}

// There's nothing left to work out about this base.
spec fn Experiment.is_settled(self, records: Records, base: Text?) -> Bool {
  name = base else return true
  @recipes.has(name) or @recipes_left_out.has(name) or not records.recipes.has(name)
}

spec fn inherits_from(records: Records, name: Text, base: Text?) -> Bool {
  records.recipes.get(name) is some(recipe) and recipe.entry.base == base
}

// If each of these recipes inherits from one of them, none of their chains ends.
proof fn circle_never_ends(records: Records, circle: [Text], name: Text, links: Int) {
  require circle.has(name)
  require every member in circle {
    records.recipes.get(member) is some(recipe)
      and recipe.entry.base is some(base)
      and circle.has(base)
  }

  decreases links
  claim records.recipes.get(name) is some(recipe) and not records.is_sound(recipe, links)

  if links > 0 and records.recipes.get(name) is some(recipe) and recipe.entry.base is some(base) {
    circle_never_ends(records, circle, base, links - 1)
  }
}
