// Plans a few extra wafers that give each tangled setting a fair pair.
//
// It takes the two most similar rows that differ in a tangled setting, and walks from one toward
// the other, changing one tangled setting for each new wafer. Every step is a fair pair, and the
// last one is free if it arrives at the other row.
import ./comparisons
import ./equipment { Setting, Value }
import ./expansion { Row }

// `origin` is the position of the row that it was derived from.
pub data Suggestion { values: Row, origin: Size }

spec fn is_within_limits(settings: [Setting], values: [Value]) -> Bool {
  values.size == settings.size
    and every at in 0..settings.size { settings[at].limits.include(values[at]) }
}

fn count_outside_limits(settings: [Setting], row: [Value]) -> Int {
  var count = 0
  for at, setting in settings {
    if not setting.allows(row[at]) { count += 1 }
  }

  count
}

// A lower cost is better. A start that's outside the limits takes one more wafer to get inside.
data Walk { start: Size, goal: Size, cost: (Bool, Int) }

// Returns the best walk for each of the tangled settings, with the cheapest first.
fn shortest_walks(settings: [Setting], rows: [Row], tangled: [Size]) -> List<Walk> {
  if tangled.is_empty() { return [] }
  is_outside = rows.map(row => count_outside_limits(settings, row) > 0)
  var best: List<Walk?> = settings.map(_ => none), differs = settings.map(_ => false)
  for first in 0..rows.size {
    for second in first + 1..rows.size {
      for at in 0..settings.size { differs[at] = rows[first][at] != rows[second][at] }
      (start, goal) = if is_outside[first] { (second, first) } else { (first, second) }
      cost = (is_outside[start], differs.count(is_different => is_different))
      for setting in tangled {
        if not differs[setting] or (best[setting] is some(walk) and walk.cost <= cost) { continue }
        best[setting] = Walk { start, goal, cost }
      }
    }
  }

  walks = tangled.map(setting => best[setting] else panic("a tangled setting varies"))
  walks.sorted_by(walk => walk.cost)
}

// `rows` has the wafers that were run, followed by the suggested ones.
type Plan {
  settings: List<Setting>,
  rows: List<Row>,
  tangled: List<Size>,
  suggestions: List<Suggestion> = [],
}
  claim every suggestion in @suggestions { is_within_limits(@settings, suggestion.values) }

// Returns `wanted` if it's allowed. Otherwise it prefers a value that's been run to one of the
// limits themselves. It never returns `avoided`.
fn Plan.allowed_value(self, at: Size, wanted: Value, avoided: Value?) -> Value? {
  claim if result is some(value) { at < @settings.size and @settings[at].limits.include(value) }

  setting = @settings[at]
  if setting.allows(wanted) and avoided != wanted { return wanted }
  candidates = @rows.map(row => copy row[at]) + setting.stated_values(wanted)
  candidates.first_where(value => setting.allows(value) and avoided != value)
}

fn Plan.moved_inside_limits(self, row: [Value]) -> Row {
  claim is_within_limits(@settings, result)

  var moved = Row()
  for at in 0..@settings.size {
    moved.push(@allowed_value(at, row[at], none) else panic("the limits allow some value"))
  }

  moved
}

fn Plan.suggest(edit self, values: Row, origin: Size) {
  proved require is_within_limits(@settings, values)

  if @rows.has(values) { return }
  separated = @rows.filter_map(row => comparisons.only_difference(row, values))
  @tangled.retain(setting => not separated.has(setting))
  @rows.push(values)
  @suggestions.push(Suggestion { values, origin })
}

fn Plan.follow(edit self, walk: Walk) {
  (start, goal) = (copy @rows[walk.start], copy @rows[walk.goal])

  // A setting whose goal is outside the limits comes last, when the goal itself may be its pair.
  steps =
    @tangled.filter(at => start[at] != goal[at]).sorted_by(at => not @settings[at].allows(goal[at]))
  var current = @moved_inside_limits(start)
  for at in steps {
    value = @allowed_value(at, goal[at], current[at]) else continue
    if @tangled.has(at) { @suggest(current, walk.start) }
    if not @tangled.has(at) { continue }
    current[at] = value
    @suggest(current, walk.start)
  }
}

// If the limits allow a setting only one value, its pair has to be a wafer that was run at another.
fn Plan.pair_with_outlier(edit self, at: Size) {
  origin = @rows.find_where(
    row => not @settings[at].allows(row[at]) and count_outside_limits(@settings, row) == 1
  ) else return
  @suggest(@moved_inside_limits(@rows[origin]), origin)
}

// `rows` are distinct, and `tangled` has the settings that vary among them but have no fair pair.
pub fn suggest(settings: [Setting], rows: [Row], tangled: [Size]) -> List<Suggestion> {
  claim every suggestion in result { is_within_limits(settings, suggestion.values) }

  var plan = Plan { settings, rows, tangled }
  for walk in shortest_walks(settings, rows, tangled) { plan.follow(walk) }
  for at in tangled {
    if plan.tangled.has(at) { plan.pair_with_outlier(at) }
  }

  plan.suggestions
}
