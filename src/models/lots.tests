// Generated files, with a plain model of their full settings and their tangles. The model sees a
// value only as one of four levels, so it shares no arithmetic with the code.
import ../helpers { Level }

pub type Kind = temperature | pressure | gas | frequency | pinned | never_met

// `suggestible` has all the values within the limits that a suggested wafer's line may give.
pub data KindFacts { limits: Text, suggestible: List<Text>, levels: [LevelFacts; 4] }

// An effect goes from the level with the lower rank to the one with the higher.
pub data LevelFacts { spelled: Text, respelled: Text, printed: Text, rank: Size, is_allowed: Bool }

fn allowed(spelled: Str, respelled: Str, printed: Str, rank: Size) -> LevelFacts {
  LevelFacts { spelled, respelled, printed, rank, is_allowed: true }
}

fn outside(spelled: Str, respelled: Str, printed: Str, rank: Size) -> LevelFacts {
  LevelFacts { spelled, respelled, printed, rank, is_allowed: false }
}

// All that the models know about a kind of setting.
pub fn Kind.facts(self) -> KindFacts {
  match self {
    :temperature => KindFacts {
      limits: "200 .. 450 C",
      suggestible: ["200 °C", "700 °F", "450 °C"],
      levels: [
        outside("150C", "423.15K", printed: "150 °C", rank: 0),
        allowed("200C", "392F", printed: "200 °C", rank: 1),
        allowed("700F", "7e2℉", printed: "371.1 °C", rank: 2),
        outside("500도", "773.15K", printed: "500 °C", rank: 3),
      ],
    }
    :pressure => KindFacts {
      limits: "5 mTorr ~ 0.5 Torr",
      suggestible: ["5 mTorr", "20 mTorr", "10 Pa", "500 mTorr"],
      levels: [
        allowed("20mTorr", ".02Torr", printed: "20 mTorr", rank: 1),
        allowed("10Pa", "0.1mbar", printed: "75.01 mTorr", rank: 2),
        outside("1mTorr", "1e-3Torr", printed: "1 mTorr", rank: 0),
        outside("1atm", "760Torr", printed: "760000 mTorr", rank: 3),
      ],
    }
    :gas => KindFacts {
      limits: "Ar | N2 | 산소 | O2=5%",
      suggestible: ["Ar", "N2", "산소", "O2=5%"],
      levels: [
        allowed("Ar", "Ar", printed: "Ar", rank: 0),
        allowed("N2", "Ｎ２", printed: "N2", rank: 1),
        allowed("산소", "산소", printed: "산소", rank: 2),
        allowed("O2=5%", "O2=5%", printed: "O2=5%", rank: 3),
      ],
    }
    :frequency => KindFacts {
      limits: "off | 400 kHz",
      suggestible: ["off", "400 kHz"],
      levels: [
        allowed("off", "off", printed: "off", rank: 0),
        outside("2MHz", "2e3kHz", printed: "2000 kHz", rank: 3),
        allowed("0.4MHz", "400kHz", printed: "400 kHz", rank: 1),
        outside("1Hz", "1.0Hz", printed: "0.001 kHz", rank: 2),
      ],
    }
    :pinned => KindFacts {
      limits: "90 s .. 1.5 min",
      suggestible: ["90 s"],
      levels: [
        allowed("90s", "1.5min", printed: "90 s", rank: 1),
        outside("1min", "60s", printed: "60 s", rank: 0),
        outside("2min", "120초", printed: "120 s", rank: 2),
        outside("1h", "60분", printed: "3600 s", rank: 3),
      ],
    }
    :never_met => KindFacts {
      limits: "7 .. 8",
      suggestible: ["7", "8"],
      levels: [
        outside("0", "-0", printed: "0", rank: 0),
        outside("1", "1.0", printed: "1", rank: 1),
        outside("9", "+9", printed: "9", rank: 2),
        outside("10", "1e1", printed: "10", rank: 3),
      ],
    }
  }
}

pub fn Kind.level(self, level: Level) -> LevelFacts { @facts().levels[level] }

pub fn Kind.allows(self, level: Level) -> Bool { @level(level).is_allowed }

pub const names: List<Text> = ["a", "b", "c", "d"]
pub const positions: List<Size> = [0, 1, 2, 3]

pub data Written { level: Level, is_respelled: Bool }
pub type Overrides = [Written?; 4]
pub data Sample { is_derived: Bool, overrides: Overrides }
pub type Samples = List<Sample> where it.size <= 8

// The recipe `derived` inherits from `base`, and each wafer from one of the two.
pub data Lot { kinds: [Kind; 4], base: [Written; 4], derived: Overrides, wafers: Samples }

pub fn Lot.list(self, overrides: [Written?]) -> Text {
  positions
    .filter_map(at => overrides[at].map(written => {
      level = @kinds[at].level(written.level)
      "{names[at]}={if written.is_respelled { level.respelled } else { level.spelled }}"
    }))
    .join(", ")
}

pub fn Lot.text(self) -> Text {
  var text = "recipe base: {@list(@base.map(written => some(written)))}\n"
  text.add("recipe derived = base: {@list(@derived)}\n")
  for at in positions {
    text.add("setting {names[at]}: {@kinds[at].facts().limits}\n")
  }

  for at, wafer in @wafers {
    text.add(
      "wafer W{at} = {if wafer.is_derived { "derived" } else { "base" }}: {@list(wafer.overrides)}\n"
    )
  }

  text
}

pub fn Lot.recipe_level(self, is_derived: Bool, at: Size) -> Level {
  if is_derived and @derived[at] is some(written) { written.level } else { @base[at].level }
}

pub fn Lot.rows(self) -> List<List<Level>> {
  @wafers.map(
    wafer => positions.map(
      at => wafer.overrides[at]?.level else @recipe_level(wafer.is_derived, at)
    )
  )
}

// The settings that differ, for each two wafers.
pub fn Lot.changes(self) -> List<List<Size>> {
  rows = @rows()
  rows.flat_map(a => rows.map(b => positions.filter(at => a[at] != b[at])))
}

pub fn Lot.tangled(self) -> List<Size> {
  changes = @changes()
  positions.filter(at => changes.any(changed => changed.has(at)) and not changes.has([at]))
}

// A setting with just one allowed value needs a wafer that was outside the limits in it alone.
pub fn Lot.can_separate(self, at: Size) -> Bool {
  @kinds[at] != :pinned
    or @rows().any(row => positions.all(other => @kinds[other].allows(row[other]) == (other != at)))
}

// Generated wafers seldom change in step. So this makes a lot for every way in which three wafers
// can agree and differ in four settings.
pub fn small_lots(kinds: [Kind; 4]) -> List<Lot> {
  patterns: List<[Level; 3]> = [[0, 0, 0], [0, 0, 1], [0, 1, 0], [0, 1, 1], [0, 1, 2]]
  List.filled_by(625, number => {
    var wafers = List.filled(3, Sample { is_derived: false, overrides: [none; 4] })
    for at, place in [1, 5, 25, 125] {
      for wafer, level in patterns[number / place % 5] {
        wafers[wafer].overrides[at] = Written { level, is_respelled: false }
      }
    }

    Lot { kinds, base: [Written { level: 0, is_respelled: true }; 4], derived: [none; 4], wafers }
  })
}
