// Applies a list of overrides to the settings that it inherits.
import ./equipment { Setting, Value }
import ./printing { Printer }
import ./suboptions { Suboption }
import ./value_reader { BadValue, read_value }

// One place for each of the equipment's settings, which is none until something sets it.
pub type Partial = List<Value?>

pub type BadOverride =
  | unknown_key(written: Text)
  | repeated_key(key: Text)
  | no_value(key: Text)
  | bad_value(key: Text, written: Text, BadValue, setting: Size?)  // A result has no setting.

// The limits are only written here, since their digits depend on which wafers are compared.
pub fn BadOverride.message(self, printers: [Printer]) -> Text {
  match self {
    :unknown_key(written) => "unknown key in \"{written}\""
    :repeated_key(key) => "{key} is given more than once"
    :no_value(key) => "{key} has no value"
    :bad_value(key, written, reason, none) => "\"{key}={written}\" {reason.message}"
    :bad_value(key, written, reason, some(at)) =>
      "\"{key}={written}\" {reason.message} (the limits are {printers[at].limits_text()})"
  }
}

spec fn sets(suboption: Suboption, key: Int) -> Bool {
  suboption is :known(named, _) and named == key
}

// Every override can be read and no key is repeated, even with the same value.
pub spec fn are_valid(settings: [Setting], overrides: [Suboption]) -> Bool {
  are_readable = every override in overrides {
    override is :known(key, some(text))
      and key < settings.size
      and read_value(settings[key], text) succeeds
  }

  are_distinct = every key in 0..settings.size {
    overrides.count(override => sets(override, key)) <= 1
  }

  are_readable and are_distinct
}

pub spec fn override_of(overrides: [Suboption], key: Int) -> Suboption? {
  overrides.first_where(override => sets(override, key))
}

// The value is what the override's text reads as, or there's neither.
pub spec fn reads_as(setting: Setting, override: Suboption?, value: Value?) -> Bool {
  given = override else return value is none
  given is :known(_, some(text))
    and read_value(setting, text) returns meant
    and value == some(meant)
}

pub fn apply(settings: [Setting], inherited: [Value?], overrides: [Suboption]) -> Partial {
  require inherited.size == settings.size
  claim if succeeds { result.size == settings.size }
  claim succeeds == are_valid(settings, overrides)

  // Every override takes effect.
  claim if succeeds {
    every override in overrides {
      override is :known(key, some(text)) and result[key] == some(read_value(settings[key], text))
    }
  }

  // Everything else is inherited.
  claim if succeeds {
    every key in 0..settings.size {
      overrides.any(override => sets(override, key)) or result[key] == inherited[key]
    }
  }

  // The same two rules, key by key.
  claim if succeeds {
    every key in 0..settings.size {
      override = override_of(overrides, key)
      if override is none {
        result[key] == inherited[key]
      } else {
        reads_as(settings[key], override, result[key])
      }
    }
  }

  var values = copy inherited, is_given = List.filled(settings.size, false)
  for at, override in overrides {
    invariant every key in 0..settings.size {
      overrides[..at].count(done => sets(done, key)) == if is_given[key] { 1 } else { 0 }
    }

    match override {
      :unknown(written) => fail BadOverride.unknown_key(written)
      :known(key, written) => {
        setting = settings[key]
        if is_given[key] {
          prove overrides.count(done => sets(done, key)) >= 2
          fail BadOverride.repeated_key(setting.name)
        }

        text = written else fail BadOverride.no_value(setting.name)
        value = read_value(setting, text) catch reason {
          fail BadOverride.bad_value(setting.name, text, reason, key)
        }

        values[key] = value
        is_given[key] = true
      }
    }
  }

  values
}
