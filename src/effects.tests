import ./limits_reader { read_setting }
import ./value_reader { read_value }

test "choices rank as listed, and then other values by their amounts" {
  (limits, ranking) = each(
    ("-20 .. 450 C", "-30C 0F 0C 300K 100C 500C"),
    ("N2 | Ar | He", "N2 Ar He"),
    ("2.9 | 2.10", "2.9 2.10 1 2.2"),
    ("100 | off | 50 W", "0.1kW off 50W -5W 75W 1kW"),
  )
  setting = read_setting("x", limits)
  values = ranking.words().map(text => read_value(setting, text))
  for i, a in values {
    for j, b in values { expect is_in_order(setting, a, b) == (i <= j) }
  }
}
