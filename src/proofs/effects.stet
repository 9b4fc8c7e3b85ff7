// Why the fair pairs that are measured on both sides are those of the measured wafers.
part of effects

spec fn is_same_pair(a: Pair, b: Pair) -> Bool {
  a.setting == b.setting
    and ((a.first == b.first and a.second == b.second)
      or (a.first == b.second and a.second == b.first))
}

spec fn has_both_sides(wafers: [List<Wafer>], pair: Pair) -> Bool {
  pair.first < wafers.size
    and pair.second < wafers.size
    and wafers[pair.first].size > 0
    and wafers[pair.second].size > 0
}

// `kept` has just those of the pairs that have wafers on both sides, either way round.
spec fn are_kept(kept: [Pair], pairs: [Pair], wafers: [List<Wafer>]) -> Bool {
  (every pair in kept {
    has_both_sides(wafers, pair) and any other in pairs { is_same_pair(pair, other) }
  })
    and every other in pairs {
      if has_both_sides(wafers, other) {
        any pair in kept { is_same_pair(pair, other) }
      }
    }
}

proof fn pairs_stay_fair(after: Runs, before: Runs, wafers: [Wafer], amounts: Map<Text, Ratio>) {
  require before.pair_fairly(wafers), are_kept(after.pairs, before.pairs, after.wafers)
  require after.wafers.size == before.wafers.size
  require every at, run in before.wafers { after.wafers[at] == measured(run, amounts) }
  claim after.pair_fairly(measured(wafers, amounts))

  prove every pair in after.pairs {
    every a in after.wafers[pair.first] {
      every b in after.wafers[pair.second] { differ_only_in(a.values, b.values, pair.setting) }
    }
  } by {
    prove before.wafers[pair.first].has(a) and before.wafers[pair.second].has(b)
    if before.pairs.first_where(other => is_same_pair(pair, other)) is some(other) {
      prove differ_only_in(a.values, b.values, other.setting)
        or differ_only_in(b.values, a.values, other.setting)
    }
  }

  prove every a in measured(wafers, amounts) {
    every b in measured(wafers, amounts) {
      every setting in 0..a.values.size {
        if differ_only_in(a.values, b.values, setting) {
          any pair in after.pairs {
            pair.setting == setting and (after.shows(pair, a, b) or after.shows(pair, b, a))
          }
        }
      }
    }
  } by {
    prove wafers.has(a) and wafers.has(b) and amounts.has(a.name) and amounts.has(b.name)
    if before.pairs.first_where(
      pair => pair.setting == setting and (before.shows(pair, a, b) or before.shows(pair, b, a))
    ) is some(other) {
      prove after.shows(other, a, b) or after.shows(other, b, a)
      prove has_both_sides(after.wafers, other)
    }
  }
}
