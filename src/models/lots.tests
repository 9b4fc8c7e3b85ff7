// Generated files, with a plain model of their full settings and their tangles. The model sees a
// value only as one of four levels, so it shares no arithmetic with the code.
import ../helpers { Level }

// A kind of setting. Each level has two spellings. `inside` has the levels that the limits allow,
// and `printed` has all the values within the limits that a suggestion may give.
pub table Kind | limits: Str              | levels: Str                                      | inside: Str     | printed: Str {
  temperature  | "200 .. 450 C"           | "150C;423.15K 200C;392F 700F;7e2℉ 500도;773.15K" | "12"            | "200 °C;700 °F;450 °C"
  pressure     | "5 mTorr ~ 0.5 Torr"     | "20mTorr;.02Torr 10Pa;0.1mbar 1mTorr;1e-3Torr 1atm;760Torr" | "01" | "5 mTorr;20 mTorr;10 Pa;500 mTorr"
  gas          | "Ar | N2 | 산소 | O2=5%" | "Ar;Ar N2;Ｎ２ 산소;산소 O2=5%;O2=5%"            | "0123"          | "Ar;N2;산소;O2=5%"
  frequency    | "off | 400 kHz"          | "off;off 2MHz;2e3kHz 0.4MHz;400kHz 1Hz;1.0Hz"    | "02"            | "off;400 kHz"
  pinned       | "90 s .. 1.5 min"        | "90s;1.5min 1min;60s 2min;120초 1h;60분"         | "0"             | "90 s"
  never_met    | "7 .. 8"                 | "0;-0 1;1.0 9;+9 10;1e1"                         | ""              | "7;8"
}

// How the report prints each of the four levels.
pub table level_texts(kind: Kind) -> Str {
  :temperature => "150 °C;200 °C;371.1 °C;500 °C"
  :pressure    => "20 mTorr;75.01 mTorr;1 mTorr;760000 mTorr"
  :gas         => "Ar;N2;산소;O2=5%"
  :frequency   => "off;2000 kHz;400 kHz;0.001 kHz"
  :pinned      => "90 s;60 s;120 s;3600 s"
  :never_met   => "0;1;9;10"
}

// The four levels, from the lowest to the highest.
table ranking(kind: Kind) -> Str {
  :temperature or :gas or :never_met => "0123"
  :pressure                          => "2013"
  :frequency                         => "0231"
  :pinned                            => "1023"
}

pub fn Kind.allows(self, level: Level) -> Bool { @inside.contains("{level}") }

pub fn Kind.rank(self, level: Level) -> Size { ranking(self).cut_text("{level}").0.size }

pub const names: List<Text> = ["a", "b", "c", "d"]
pub const positions: List<Size> = [0, 1, 2, 3]

pub data Written { level: Level, is_respelled: Bool }
pub type Overrides = [Written?; 4]
pub data Sample { is_derived: Bool, overrides: Overrides }
pub type Samples = List<Sample> where it.size <= 8

// The recipe `derived` inherits from `base`, and each wafer from one of the two.
pub data Lot { kinds: [Kind; 4], base: [Written; 4], derived: Overrides, wafers: Samples }

pub fn Lot.list(self, overrides: [Written?]) -> Text {
  positions
    .filter_map(at => overrides[at].map(written => {
      spellings = @kinds[at].levels.words().list()[written.level].split(';').list()
      "{names[at]}={spellings[if written.is_respelled { 1 } else { 0 }]}"
    }))
    .join(", ")
}

pub fn Lot.text(self) -> Text {
  var text = "recipe base: {@list(@base.map(written => some(written)))}\n"
  text.add("recipe derived = base: {@list(@derived)}\n")
  for at in positions { text.add("setting {names[at]}: {@kinds[at].limits}\n") }
  for at, wafer in @wafers {
    text.add(
      "wafer W{at} = {if wafer.is_derived { "derived" } else { "base" }}: {@list(wafer.overrides)}\n"
    )
  }

  text
}

pub fn Lot.recipe_level(self, is_derived: Bool, at: Size) -> Level {
  if is_derived and @derived[at] is some(written) { written.level } else { @base[at].level }
}

pub fn Lot.rows(self) -> List<List<Level>> {
  @wafers.map(
    wafer => positions.map(
      at => wafer.overrides[at]?.level else @recipe_level(wafer.is_derived, at)
    )
  )
}

// The settings that differ, for each two wafers.
pub fn Lot.changes(self) -> List<List<Size>> {
  rows = @rows()
  rows.flat_map(a => rows.map(b => positions.filter(at => a[at] != b[at])))
}

pub fn Lot.tangled(self) -> List<Size> {
  changes = @changes()
  positions.filter(at => changes.any(changed => changed.has(at)) and not changes.has([at]))
}

// A setting with just one allowed value needs a wafer that was outside the limits in it alone.
pub fn Lot.can_separate(self, at: Size) -> Bool {
  @kinds[at] != :pinned
    or @rows().any(row => positions.all(other => @kinds[other].allows(row[other]) == (other != at)))
}

// Generated wafers seldom change in step. So this makes a lot for every way in which three wafers
// can agree and differ in four settings.
pub fn small_lots(kinds: [Kind; 4]) -> List<Lot> {
  patterns: List<[Level; 3]> = [[0, 0, 0], [0, 0, 1], [0, 1, 0], [0, 1, 1], [0, 1, 2]]
  List.filled_by(625, number => {
    var wafers = List.filled(3, Sample { is_derived: false, overrides: [none; 4] })
    for at, place in [1, 5, 25, 125] {
      for wafer, level in patterns[number / place % 5] {
        wafers[wafer].overrides[at] = Written { level, is_respelled: false }
      }
    }

    Lot { kinds, base: [Written { level: 0, is_respelled: true }; 4], derived: [none; 4], wafers }
  })
}
