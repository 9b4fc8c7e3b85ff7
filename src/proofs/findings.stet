// Why the fair pairs of the runs are those of the wafers.
part of findings

proof fn Runs.pairs_carry_over(self, wafers: [Wafer]) {
  require @group(wafers)
  require every pair in @pairs {
    pair.first < pair.second < @rows.size
      and differ_only_in(@rows[pair.first], @rows[pair.second], pair.setting)
  }

  require every first in 0..@rows.size {
    every second in first + 1..@rows.size {
      every setting in 0..@rows[first].size {
        if differ_only_in(@rows[first], @rows[second], setting) {
          any pair in @pairs {
            pair.first == first and pair.second == second and pair.setting == setting
          }
        }
      }
    }
  }

  claim @pair_fairly(wafers)

  prove every a in wafers {
    every b in wafers {
      every setting in 0..a.values.size {
        if differ_only_in(a.values, b.values, setting) {
          any pair in @pairs {
            pair.setting == setting and (@shows(pair, a, b) or @shows(pair, b, a))
          }
        }
      }
    }
  } by {
    if @rows.find(a.values) is some(i) and @rows.find(b.values) is some(j) {
      prove @wafers[i].has(a) and @wafers[j].has(b) and i != j
      prove differ_only_in(@rows[i], @rows[j], setting)
        and differ_only_in(@rows[j], @rows[i], setting)
    }
  }
}
