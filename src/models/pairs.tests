// A plain model of which wafers are left out, and which of the others form fair pairs.

// An override, with the setting and the level that it stands for. Unreadable ones have no level.
pub table Override | text: Str          | setting: Size | level: Int? {
  celsius          | "temp=350C"        | 0             | 0
  fahrenheit       | "temp = 662 F"     | 0             | 0
  hot              | "temp=400C"        | 0             | 1
  hot_kelvin       | "temp=673.15K"     | 0             | 1
  torr             | "pressure=760Torr" | 1             | 0
  low              | "pressure=1bar"    | 1             | 1
  low_pascals      | "pressure=1e5Pa"   | 1             | 1
  argon            | "gas=Ar"           | 2             | 0
  nitrogen         | "gas=N2"           | 2             | 1
  no_unit          | "temp=400"         | 0             | none
  typo             | "gsa=N2"           | 2             | none
}

pub type Overrides = List<Override> where it.size <= 3
pub type Wafers = List<(Bool, Overrides)> where it.size <= 10

// Returns the wafer's level of each setting, or none if it has to be left out.
pub fn model_levels(is_hot: Bool, overrides: [Override]) -> [Int; 3]? {
  if Set.of(overrides.map(override => override.setting)).size < overrides.size { return none }
  var levels = [if is_hot { 1 } else { 0 }, 0, 0]
  for override in overrides { levels[override.setting] = try override.level }
  levels
}

// Reads each pair of wafers out of the report, as in "temp W1 W2", in both orders.
pub fn printed_pairs(report: Str) -> Set<Text> {
  var pairs = Set<Text>()
  for line in report.cut_text("Tangled settings").0.lines() {
    if not line.contains(" vs ") { continue }
    (firsts, some(seconds)) = line[line.find('W') else panic("it names a wafer")..].cut_text(" vs ")
      else panic("it has two sides")
    setting = line.trim().cut(' ').0
    for a in firsts.split_text(", ") {
      for b in seconds.split_text(", ") { pairs.extend(["{setting} {a} {b}", "{setting} {b} {a}"]) }
    }
  }

  pairs
}
