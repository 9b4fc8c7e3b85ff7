import ./limits_reader { read_setting }
import ./value_reader { read_value }

test "a range includes its ends and nothing beyond them" {
  temperature = read_setting("temp", "-20 .. 450 C")
  expect temperature.allows(read_value(temperature, each("-20 C", "0 C", "723.15 K")))
  expect not temperature.allows(
    read_value(temperature, each("-20.000000000000000001 C", "723.16 K"))
  )
}
