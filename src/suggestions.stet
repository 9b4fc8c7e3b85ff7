// Plans a few extra wafers that give each tangled setting a fair pair.
//
// It takes the two most similar rows that differ in a tangled setting, and walks from one toward
// the other, changing one tangled setting for each new wafer. Every step is a fair pair, and the
// last one is free if it arrives at the other row.
import ./comparisons { differ_only_in, has_pair }
import ./equipment { Setting, Value }
import ./expansion { Row }

part proofs/suggestions

// The full settings for an extra wafer, before advice.stet gives it a name and a recipe. `origin`
// is the position of the row that it was derived from.
pub data PlannedRow { values: Row, origin: Size }

pub spec fn is_within_limits(settings: [Setting], values: [Value]) -> Bool {
  values.size == settings.size
    and every at in 0..settings.size { settings[at].limits.include(values[at]) }
}

// No new wafers within the limits could give the setting a fair pair, either with each other or
// with one of the rows.
pub spec fn is_inseparable(settings: [Setting], rows: [Row], setting: Int) -> Bool {
  every new: Row {
    every other: Row {
      if is_within_limits(settings, new)
          and (is_within_limits(settings, other) or rows.has(other)) {
        not differ_only_in(new, other, setting)
      }
    }
  }
}

// The positions of the row's values that are outside the limits.
fn outside_limits(settings: [Setting], row: [Value]) -> List<Size> {
  require row.size == settings.size
  claim every at in 0..settings.size { (result == [at]) == is_outside_only_in(settings, row, at) }

  var outside = List<Size>()
  for at, setting in settings {
    // So far, it has just the positions that are outside.
    invariant every earlier in 0..at {
      outside.has(earlier) == not settings[earlier].limits.include(row[earlier])
    }

    invariant (every earlier in outside { earlier < at })
      and (outside.size < 2 or outside[0] != outside[1])

    if not setting.allows(row[at]) { outside.push(at) }
  }

  outside
}

// A lower cost is better. A start that's outside the limits takes one more wafer to get inside.
data Walk { start: Size, goal: Size, cost: (Bool, Int) }

// Returns the best walk for each of the tangled settings, with the cheapest first.
fn shortest_walks(settings: [Setting], rows: [Row], tangled: [Size]) -> List<Walk> {
  claim every setting in tangled {
    any walk in result { walk.changes(rows, setting) }
  }

  if tangled.is_empty() { return [] }
  is_outside = rows.map(row => not outside_limits(settings, row).is_empty())
  var best: List<Walk?> = settings.map(_ => none), differs = settings.map(_ => false)
  for first in 0..rows.size {
    invariant walks_change(best, rows)

    for second in first + 1..rows.size {
      for at in 0..settings.size { differs[at] = rows[first][at] != rows[second][at] }

      (start, goal) = if is_outside[first] { (second, first) } else { (first, second) }
      cost = (is_outside[start], differs.count(is_different => is_different))
      for setting in tangled {
        if not differs[setting] or (best[setting] is some(walk) and walk.cost <= cost) { continue }
        best[setting] = Walk { start, goal, cost }
      }
    }
  }

  walks = tangled.map(setting => best[setting] else panic("a tangled setting varies"))
  walks.sorted_by(walk => walk.cost)
}

// `rows` has the wafers that were run, followed by the suggested ones.
type Plan {
  settings: List<Setting>,
  rows: List<Row>,
  tangled: List<Size>,
  planned: List<PlannedRow> = [],
}
  claim every row in @planned { is_within_limits(@settings, row.values) }

// Returns `wanted` if it's allowed. Otherwise it prefers a value that's been run to one of the
// limits themselves. It never returns `avoided`.
fn Plan.allowed_value(self, at: Size, wanted: Value, avoided: Value?) -> Value? {
  claim if result is some(value) { at < @settings.size and @settings[at].limits.include(value) }
  claim if result is some(value) { avoided != value }
  claim if avoided is none and @settings[at].limits.include(wanted) { result == wanted }
  claim if @settings[at].limits.have_room() { result is not none }

  setting = @settings[at]
  if setting.allows(wanted) and avoided != wanted { return wanted }
  candidates = @rows.map(row => copy row[at]) + setting.stated_values(wanted)
  candidates.first_where(value => setting.allows(value) and avoided != value)
}

fn Plan.moved_inside_limits(self, row: [Value]) -> Row {
  require row.size == @settings.size
  claim is_within_limits(@settings, result)
  claim every at in 0..row.size {
    if @settings[at].limits.include(row[at]) { result[at] == row[at] }
  }

  var moved = Row()
  for at in 0..@settings.size {
    moved.push(@allowed_value(at, row[at], none) else panic("the limits allow some value"))
  }

  moved
}

fn Plan.suggest(edit self, values: Row, origin: Size) {
  proved require is_within_limits(@settings, values)
  claim @builds_on(old self) and @rows.has(values)

  if @rows.has(values) { return }
  separated = @rows.filter_map(row => comparisons.only_difference(row, values))
  @tangled.retain(setting => not separated.has(setting))
  @rows.push(values)
  @planned.push(PlannedRow { values, origin })
}

fn Plan.follow(edit self, walk: Walk) {
  claim @builds_on(old self)
  claim every at in (old self).tangled {
    if walk.changes((old self).rows, at) and @has_room(at) { has_pair(@rows, at) }
  }

  (start, goal) = (copy @rows[walk.start], copy @rows[walk.goal])

  // A setting whose goal is outside the limits comes last, when the goal itself may be its pair.
  steps =
    @tangled.filter(at => start[at] != goal[at]).sorted_by(at => not @settings[at].allows(goal[at]))
  var current = @moved_inside_limits(start)
  for index, at in steps {
    invariant @builds_on(old self) and is_within_limits(@settings, current)
    invariant every done in steps[..index] {
      if @has_room(done) { has_pair(@rows, done) }
    }

    value = @allowed_value(at, goal[at], current[at]) else continue
    if @tangled.has(at) { @suggest(current, walk.start) }
    if not @tangled.has(at) { continue }
    spec before = current
    current[at] = value
    @suggest(current, walk.start)
    prove @rows.has(before) and @rows.has(current) and differ_only_in(before, current, at)
  }
}

// If the limits allow a setting only one value, its pair has to be a wafer that was run at another.
fn Plan.pair_with_outlier(edit self, at: Size) {
  require at < @settings.size
  claim @builds_on(old self)
  claim has_pair(@rows, at)
    or every row in (old self).rows { not is_outside_only_in(@settings, row, at) }

  origin = @rows.find_where(row => outside_limits(@settings, row) == [at]) else return
  @suggest(@moved_inside_limits(@rows[origin]), origin)
}

// `rows` are distinct, and `tangled` has the settings that vary among them but have no fair pair.
pub fn suggest(settings: [Setting], rows: [Row], tangled: [Size]) -> List<PlannedRow> {
  require rows.all(row => row.size == settings.size), tangled.all(at => at < settings.size)
  claim every row in result { is_within_limits(settings, row.values) }

  // Once they're run, each tangled setting has a fair pair, unless the limits rule that out.
  claim every at in tangled {
    has_pair(rows + result.map(row => row.values), at) or is_inseparable(settings, rows, at)
  }

  var plan = Plan { settings, rows, tangled }
  spec start = plan
  walks = shortest_walks(settings, rows, tangled)
  for index, walk in walks {
    invariant plan.builds_on(start)
    invariant every done in walks[..index] {
      every at in tangled {
        if done.changes(rows, at) and start.has_room(at) { has_pair(plan.rows, at) }
      }
    }

    plan.follow(walk)
  }

  for index, at in tangled {
    invariant plan.builds_on(start)
    invariant every other in tangled {
      if start.has_room(other) { has_pair(plan.rows, other) }
    }

    invariant every done in tangled[..index] {
      has_pair(plan.rows, done) or is_inseparable(settings, rows, done)
    }

    if plan.tangled.has(at) { plan.pair_with_outlier(at) }
    proof no_room_and_no_outlier(settings, rows, at)
  }

  plan.planned
}
