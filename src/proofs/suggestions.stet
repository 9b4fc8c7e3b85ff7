// What holds while the suggestions are being planned.
part of suggestions

spec fn is_outside_only_in(settings: [Setting], row: [Value], setting: Int) -> Bool {
  row.size == settings.size
    and every at in 0..settings.size { settings[at].limits.include(row[at]) == (at != setting) }
}

spec fn Walk.changes(self, rows: [Row], setting: Int) -> Bool {
  @start < rows.size and @goal < rows.size and rows[@start].get(setting) != rows[@goal].get(setting)
}

spec fn walks_change(best: [Walk?], rows: [Row]) -> Bool {
  every setting in 0..best.size {
    if best[setting] is some(walk) { walk.changes(rows, setting) }
  }
}

spec fn Plan.has_room(self, at: Int) -> Bool {
  @settings.get(at) is some(setting) and setting.limits.have_room()
}

// Rows were only added by suggesting them, and a setting only stopped being tangled by getting a
// pair.
spec fn Plan.builds_on(self, earlier: Plan) -> Bool {
  @settings == earlier.settings
    and earlier.planned.is_prefix_of(@planned)
    and @rows == earlier.rows + @planned[earlier.planned.size..].map(row => row.values)
    and every at in earlier.tangled { @tangled.has(at) or has_pair(@rows, at) }
}

// New wafers all have the one allowed value, so a pair needs a row that's outside the limits in
// just that setting.
proof fn no_room_and_no_outlier(settings: [Setting], rows: [Row], at: Int) {
  require 0 <= at < settings.size
  claim settings[at].limits.have_room()
    or (any row in rows { is_outside_only_in(settings, row, at) })
    or is_inseparable(settings, rows, at)

  if not settings[at].limits.have_room() {
    prove every a: Value {
      every b: Value {
        if settings[at].limits.include(a) and settings[at].limits.include(b) { a == b }
      }
    } by {
      settings[at].limits.allow_one_value(a, b)
    }
  }
}
