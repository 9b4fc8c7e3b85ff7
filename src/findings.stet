// Works out what the report says of the wafers that were run. The claims here are about the wafers
// themselves, so they cover grouping the repeats and picking one tangle for each group.
import ./comparisons { Pair, differ_only_in, has_pair }
import ./expansion { Row, Wafer }
import ./tangles { Tangle }

part proofs/findings

pub spec fn rows_of(wafers: [Wafer]) -> [Row] { wafers.map(wafer => wafer.values) }

// Wafers with the same full settings are repeats of one run. They share a line of the report, since
// each would make the same pairs. The pairs hold positions in `rows` and `wafers`.
pub data Runs { rows: List<Row>, wafers: List<List<Wafer>>, pairs: List<Pair> }

// Each run has all the wafers with one row of settings, and every wafer is in a run.
pub spec fn Runs.group(self, wafers: [Wafer]) -> Bool {
  @rows.size == @wafers.size
    and @rows.all_distinct(row => row)
    and (every row in @rows { rows_of(wafers).has(row) })
    and (every row in rows_of(wafers) { @rows.has(row) })
    and every run in 0..@rows.size {
      @wafers[run] == wafers.filter(wafer => wafer.values == @rows[run])
    }
}

// The report would set `a` against `b` on this pair's line.
pub spec fn Runs.shows(self, pair: Pair, a: Wafer, b: Wafer) -> Bool {
  pair.first < @wafers.size
    and pair.second < @wafers.size
    and @wafers[pair.first].has(a)
    and @wafers[pair.second].has(b)
}

// Two wafers are set against each other exactly when they differ in that one setting.
pub spec fn Runs.pair_fairly(self, wafers: [Wafer]) -> Bool {
  are_fair = every pair in @pairs {
    pair.first < @wafers.size and pair.second < @wafers.size and every a in @wafers[pair.first] {
      every b in @wafers[pair.second] { differ_only_in(a.values, b.values, pair.setting) }
    }
  }

  are_complete = every a in wafers {
    every b in wafers {
      every setting in 0..a.values.size {
        if differ_only_in(a.values, b.values, setting) {
          any pair in @pairs {
            pair.setting == setting and (@shows(pair, a, b) or @shows(pair, b, a))
          }
        }
      }
    }
  }

  are_fair and are_complete
}

pub fn Runs.new(wafers: [Wafer]) -> Runs {
  claim result.group(wafers)
  claim result.pair_fairly(wafers)
  claim every setting: Size {
    result.pairs.any(pair => pair.setting == setting) == has_pair(rows_of(wafers), setting)
  }

  groups = wafers.group_by(wafer => copy wafer.values)
  rows = groups.keys()
  runs = Runs { rows, wafers: groups.values(), pairs: comparisons.fair_pairs(rows) }
  proof runs.pairs_carry_over(wafers)
  runs
}

pub data Findings {
  runs: Runs,
  tangled: List<Size>,   // The settings that vary but have no fair pair.
  groups: List<Tangle>,  // One for each group of them that always changed together.
}

pub fn Findings.new(wafers: [Wafer], width: Size) -> Findings {
  require wafers.all(wafer => wafer.values.size == width)
  claim result.runs.group(wafers) and result.runs.pair_fairly(wafers)

  claim every setting: Size {
    result.tangled.has(setting) == tangles.is_tangled(rows_of(wafers), setting)
  }

  claim tangles.are_groups(result.groups, rows_of(wafers), width)

  runs = Runs(wafers)
  found = tangles.find(runs.rows, width, runs.pairs)
  groups = tangles.one_for_each_group(found)
  proof tangles.repeats_change_nothing(runs.rows, rows_of(wafers), width)
  prove every setting in 0..width {
    found.any(tangle => tangle.setting == setting) == tangles.is_tangled(runs.rows, setting)
  }

  proof tangles.first_members_cover(found, groups, rows_of(wafers), width)
  Findings { runs, tangled: found.map(tangle => tangle.setting), groups }
}
