// Applies a list of overrides to the settings that it inherits.
import ./equipment { Setting, Value }
import ./key_lists { BadKey }
import ./printing { Printer }
import ./suboptions { Suboption }
import ./value_reader { BadValue, read_value }

// One place for each of the equipment's settings, which is none until something sets it.
pub type Partial = List<Value?>

pub type BadOverride = bad_key(BadKey) | bad_value(setting: Size, written: Text, BadValue)

// The limits are only written here, since their digits depend on which wafers are compared.
pub fn BadOverride.message(self, printers: [Printer]) -> Text {
  match self {
    :bad_key(problem) => problem.message(key => copy printers[key].setting.name)
    :bad_value(at, written, problem) => {
      printer = printers[at]
      "{problem.message(printer.setting.name, written)} (the limits are {printer.limits_text()})"
    }
  }
}

spec fn sets(suboption: Suboption, key: Int) -> Bool {
  suboption is :known(named, _) and named == key
}

// Every override can be read and no key is repeated, even with the same value.
pub spec fn are_valid(settings: [Setting], overrides: [Suboption]) -> Bool {
  are_readable = every override in overrides {
    override is :known(key, some(text))
      and key < settings.size
      and read_value(settings[key], text) succeeds
  }

  are_distinct = every key in 0..settings.size {
    overrides.count(override => sets(override, key)) <= 1
  }

  are_readable and are_distinct
}

pub spec fn override_of(overrides: [Suboption], key: Int) -> Suboption? {
  overrides.first_where(override => sets(override, key))
}

// The value is what the override's text reads as, or there's neither.
pub spec fn reads_as(setting: Setting, override: Suboption?, value: Value?) -> Bool {
  given = override else return value is none
  given is :known(_, some(text))
    and read_value(setting, text) returns meant
    and value == some(meant)
}

pub fn apply(settings: [Setting], inherited: [Value?], overrides: [Suboption]) -> Partial {
  require inherited.size == settings.size
  claim if succeeds { result.size == settings.size }
  claim succeeds == are_valid(settings, overrides)

  // Every override takes effect.
  claim if succeeds {
    every override in overrides {
      override is :known(key, some(text)) and result[key] == some(read_value(settings[key], text))
    }
  }

  // Everything else is inherited.
  claim if succeeds {
    every key in 0..settings.size {
      overrides.any(override => sets(override, key)) or result[key] == inherited[key]
    }
  }

  var values = copy inherited, is_given = List.filled(settings.size, false)
  for at, override in overrides {
    invariant every key in 0..settings.size {
      overrides[..at].count(done => sets(done, key)) == if is_given[key] { 1 } else { 0 }
    }

    prove if override is :known(key, _) and is_given.get(key) == true {
      overrides.count(done => sets(done, key)) >= 2
    }

    (key, text) = key_lists.key_and_text(override, named => is_given[named]) catch problem {
      fail BadOverride.bad_key(problem)
    }

    value = read_value(settings[key], text) catch problem {
      fail BadOverride.bad_value(key, text, problem)
    }

    values[key] = value
    is_given[key] = true
  }

  values
}
