// Applies a list of overrides to the settings that it inherits.
import ./equipment { BadValue, Setting, Value }
import ./suboptions { Suboption }

// One place for each of the equipment's settings, which is none until something sets it.
pub type Partial = List<Value?>

pub type BadOverride =
  | unknown_key(written: Text)
  | repeated_key(Setting)
  | no_value(Setting)
  | bad_value(Setting, written: Text, BadValue)

pub fn BadOverride.message(self) -> Text {
  match self {
    :unknown_key(written) => "unknown key in \"{written}\""
    :repeated_key(setting) => "{setting.name} is given more than once"
    :no_value(setting) => "{setting.name} has no value"
    :bad_value(setting, written, reason) =>
      "\"{setting.name}={written}\" {reason.message} (the limits are {setting.limits_text()})"
  }
}

spec fn sets(suboption: Suboption, key: Int) -> Bool {
  suboption is :known(named, _) and named == key
}

pub fn apply(settings: [Setting], inherited: [Value?], overrides: [Suboption]) -> Partial {
  require inherited.size == settings.size
  claim if succeeds { result.size == settings.size }

  // It succeeds just if every override can be read and no key is repeated, even with the same
  // value.
  spec are_readable = every override in overrides {
    override is :known(key, some(text))
      and key < settings.size
      and settings[key].read(text) succeeds
  }

  spec are_distinct = every key in 0..settings.size {
    overrides.count(override => sets(override, key)) <= 1
  }

  claim succeeds == (are_readable and are_distinct)

  // Every override takes effect.
  claim if succeeds {
    every override in overrides {
      override is :known(key, some(text)) and result[key] == some(settings[key].read(text))
    }
  }

  // Everything else is inherited.
  claim if succeeds {
    every key in 0..settings.size {
      overrides.any(override => sets(override, key)) or result[key] == inherited[key]
    }
  }

  var values = copy inherited, is_given = List.filled(settings.size, false)
  for at, override in overrides {
    invariant every key in 0..settings.size {
      overrides[..at].count(done => sets(done, key)) == if is_given[key] { 1 } else { 0 }
    }

    match override {
      :unknown(written) => fail BadOverride.unknown_key(written)
      :known(key, written) => {
        setting = settings[key]
        if is_given[key] {
          prove overrides.count(done => sets(done, key)) >= 2
          fail BadOverride.repeated_key(setting)
        }

        text = written else fail BadOverride.no_value(setting)
        value = setting.read(text) catch reason {
          fail BadOverride.bad_value(setting, text, reason)
        }

        values[key] = value
        is_given[key] = true
      }
    }
  }

  values
}
