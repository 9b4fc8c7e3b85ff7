// Works out what each fair comparison did to one measurement. It sees only amounts in the base
// unit, so it can't depend on the units in which they were written.
import ./comparisons { Pair, differ_only_in }
import ./equipment { Setting, Value }
import ./expansion { Experiment, Row, Wafer }
import ./findings { Runs, rows_of }
import ./ratio { Ratio }
import ./statistics { Margin, Noise }
import ./tangles { settings_with_no_pair, varies }

part proofs/effects

pub data Effects {
  runs: Runs,           // With only the measured wafers, and a pair for each effect.
  means: List<Ratio?>,  // One for each run, which is none if it wasn't measured.
  noise: Noise?,
  unknown: List<Size>,  // The settings that vary but have no pair here.
}

spec fn measured(wafers: [Wafer], amounts: Map<Text, Ratio>) -> [Wafer] {
  wafers.filter(wafer => amounts.has(wafer.name))
}

// Whether `a` ranks no higher than `b`. Choices rank as they're listed, below any other value.
fn is_in_order(setting: Setting, a: Value, b: Value) -> Bool {
  if setting.limits is :one_of(choices)
      and choices.first_where(listed => listed.value == a or listed.value == b) is some(first) {
    return first.value == a
  }

  :amount(low) = a else panic("a word is one of the choices")
  :amount(high) = b else panic("a word is one of the choices")
  low.is_at_most(high)
}

fn low_to_high(settings: [Setting], rows: [Row], pair: Pair) -> Pair {
  Pair { first, second, setting } = pair
  if is_in_order(settings[setting], rows[first][setting], rows[second][setting]) { return pair }
  Pair { first: second, second: first, setting }
}

// `wafers` has each run's measured wafers.
fn measured_pairs(settings: [Setting], runs: Runs, wafers: [List<Wafer>]) -> List<Pair> {
  claim are_kept(result, runs.pairs, wafers)

  runs.pairs
    .filter(pair => not wafers[pair.first].is_empty() and not wafers[pair.second].is_empty())
    .map(pair => low_to_high(settings, runs.rows, pair))
}

fn measured_runs(experiment: Experiment, runs: Runs, amounts: Map<Text, Ratio>) -> Runs {
  proved require runs.pair_fairly(experiment.wafers)
  claim result.pair_fairly(measured(experiment.wafers, amounts))
  claim result.rows == runs.rows
  claim result.wafers.size == runs.wafers.size
    and every at, run in runs.wafers { result.wafers[at] == measured(run, amounts) }
  claim every pair in result.pairs {
    result.wafers[pair.first].size > 0 and result.wafers[pair.second].size > 0
  }

  wafers = runs.wafers.map(run => run.filter(wafer => amounts.has(wafer.name)))
  kept = Runs { rows: runs.rows, wafers, pairs: measured_pairs(experiment.settings, runs, wafers) }
  proof pairs_stay_fair(kept, runs, experiment.wafers, amounts)
  kept
}

// `amounts` has the results by the name of their wafer.
pub fn Effects.new(experiment: Experiment, all_runs: Runs, amounts: Map<Text, Ratio>) -> Effects {
  proved require all_runs.group(experiment.wafers), all_runs.pair_fairly(experiment.wafers)

  // Two measured wafers are set against each other exactly when they differ in just that setting.
  spec wafers = measured(experiment.wafers, amounts)
  claim result.runs.pair_fairly(wafers)

  // A side has all the measured wafers with its settings and no others, and is never empty.
  claim result.runs.wafers.size == result.runs.rows.size and every at, row in result.runs.rows {
    every wafer: Wafer {
      result.runs.wafers[at].has(wafer) == (wafers.has(wafer) and wafer.values == row)
    }
  }

  claim every pair in result.runs.pairs {
    result.runs.wafers[pair.first].size > 0 and result.runs.wafers[pair.second].size > 0
  }

  // No setting that varies is passed over, as if it had no effect.
  claim every at in 0..experiment.settings.size {
    result.unknown.has(at)
      == (varies(rows_of(experiment.wafers), at)
        and not result.runs.pairs.any(pair => pair.setting == at))
  }

  runs = measured_runs(experiment, all_runs, amounts)
  prove every at, row in runs.rows {
    every wafer: Wafer {
      runs.wafers[at].has(wafer) == (wafers.has(wafer) and wafer.values == row)
    }
  } by {
    prove all_runs.wafers[at].has(wafer) == (experiment.wafers.has(wafer) and wafer.values == row)
  }

  samples = runs.wafers.map(run => run.filter_map(wafer => copy amounts.get(wafer.name)))
  unknown = settings_with_no_pair(runs.rows, experiment.settings.size, runs.pairs)
  prove every at in 0..experiment.settings.size {
    varies(runs.rows, at) == varies(rows_of(experiment.wafers), at)
  }

  means = samples.map(sample => statistics.mean(sample))
  Effects { runs, means, noise: Noise.pooled(samples), unknown }
}

pub fn Effects.change(self, pair: Pair) -> Ratio {
  first = @means[pair.first] else panic("both sides of an effect were measured")
  second = @means[pair.second] else panic("both sides of an effect were measured")
  second.sub(first)
}

// Returns none if the noise is unknown.
pub fn Effects.margin(self, pair: Pair) -> Margin? {
  (try @noise).margin(@runs.wafers[pair.first].size, @runs.wafers[pair.second].size)
}
