// Works out what each fair comparison did to one measurement. It sees only amounts in the base
// unit, so it can't depend on the units in which they were written.
import ./comparisons { Pair }
import ./equipment { Setting }
import ./expansion { Experiment, Row }
import ./findings { Runs }
import ./ratio { Ratio }
import ./statistics { Margin, Noise }
import ./tangles

pub data Effects {
  runs: Runs,           // With only the measured wafers, and a pair for each effect.
  means: List<Ratio?>,  // One for each run, which is none if it wasn't measured.
  noise: Noise?,
  unknown: List<Size>,  // The settings that vary but have no pair here.
}

fn low_to_high(settings: [Setting], rows: [Row], pair: Pair) -> Pair {
  Pair { first, second, setting } = pair
  if settings[setting].is_in_order(rows[first][setting], rows[second][setting]) { return pair }
  Pair { first: second, second: first, setting }
}

fn measured_runs(experiment: Experiment, runs: Runs, amounts: Map<Text, Ratio>) -> Runs {
  wafers = runs.wafers.map(run => run.filter(wafer => amounts.has(wafer.name)))
  pairs = runs.pairs
    .filter(pair => not wafers[pair.first].is_empty() and not wafers[pair.second].is_empty())
    .map(pair => low_to_high(experiment.settings, runs.rows, pair))
  Runs { rows: runs.rows, wafers, pairs }
}

// `amounts` has the results by the name of their wafer.
pub fn Effects.new(experiment: Experiment, all_runs: Runs, amounts: Map<Text, Ratio>) -> Effects {
  runs = measured_runs(experiment, all_runs, amounts)
  samples = runs.wafers.map(run => run.filter_map(wafer => copy amounts.get(wafer.name)))
  positions = List.filled_by(experiment.settings.size, at => Size(at))
  unknown = positions.filter(at => tangles.varies_with_no_pair(runs.rows, runs.pairs, at))
  means = samples.map(sample => statistics.mean(sample))
  Effects { runs, means, noise: Noise.pooled(samples), unknown }
}

pub fn Effects.change(self, pair: Pair) -> Ratio {
  first = @means[pair.first] else panic("both sides of an effect were measured")
  second = @means[pair.second] else panic("both sides of an effect were measured")
  second.sub(first)
}

// Returns none if the noise is unknown.
pub fn Effects.margin(self, pair: Pair) -> Margin? {
  (try @noise).margin(@runs.wafers[pair.first].size, @runs.wafers[pair.second].size)
}
