import ./helpers { Minutes, TimeUnit, number_labels, text_of }
import ./limits_reader { read_setting }

test "a value needs a unit that converts to its setting's" {
  power = read_setting("power", "0 .. 500 W")
  expect read_value(power, "0.3kW") == read_value(power, "300 W")
  expect read_value(power, "300") fails :no_unit
  expect read_value(power, each("300 V", "300 w", "3OO")) fails :wrong_unit
  expect read_value(power, each("", "high")) fails :not_a_number
}

test "a choice is a listed word, or a quantity in any unit" {
  gas = read_setting("gas", "Ar | CO")
  expect read_value(gas, "CO") == :word("CO")
  expect read_value(gas, each("Co", "Xe", "5")) fails :not_a_choice

  frequency = read_setting("frequency", "off | 400 kHz")
  expect frequency.allows(read_value(frequency, each("off", "0.4 MHz")))
  expect not frequency.allows(read_value(frequency, "2 MHz"))
}

test "equal quantities are the same choice, whatever else is listed" (
  a: Minutes,
  b: Minutes,
  unit: TimeUnit,
) {
  respelled = Minutes { ..a, unit }.text()
  for other in ["off", "0", "1A", "5 W", "2 rpm"] {
    setting = read_setting("time", "{a.text()} | {other} | {b.text()}")
    expect read_value(setting, respelled) == read_value(setting, a.text())
    expect (read_value(setting, respelled) == read_value(setting, b.text())) == (a.count == b.count)
    expect read_value(setting, respelled) != read_value(setting, other)
  }
}

test "a number with no unit is a choice only if it's written as that choice is" {
  others = each("", " | off", " | 9B", " | 9")
  for listed in number_labels() {
    setting = read_setting("x", "{listed}{others}")
    for written in number_labels() {
      is_equal = written.to_float() == listed.to_float()
      if written == listed {
        expect setting.allows(read_value(setting, written))
      } else if is_equal or others == " | 9B" {
        expect read_value(setting, written) fails :not_a_choice
      } else {
        expect not setting.allows(read_value(setting, written))
      }
    }
  }
}

test "a number with a unit is a choice however it's written" {
  (unit, others) = (each("A", " W", " rpm"), each("", " | off", " | 9B"))
  for listed in number_labels() {
    setting = read_setting("x", "{listed}{unit}{others}")
    for written in number_labels().filter(written => written.to_float() == listed.to_float()) {
      expect text_of(setting, read_value(setting, "{written}{unit}")) == "{listed}{unit}"
    }
  }
}

test "a typeset minus doesn't make another label" {
  for (listed, written) in [("−1", "-1"), ("-1", "−1")] {
    setting = read_setting("x", "{listed} | 0 | 1")
    expect text_of(setting, read_value(setting, written)) == listed
  }
}
