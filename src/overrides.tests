import ./helpers { text_of }
import ./limits_reader { read_setting }

// Applies the list to a recipe that sets temp and gas. Returns the settings, or the problem.
fn outcome(list: Str) -> Text {
  settings = [
    read_setting("temp", "200 .. 450 C"),
    read_setting("gas", "Ar | N2"),
    read_setting("time", "0 .. 600 s"),
  ]
  inherited: Partial = [read_value(settings[0], "350 C"), read_value(settings[1], "Ar"), none]
  overrides = suboptions.split(list, settings.map(setting => copy setting.name))
  values = apply(settings, inherited, overrides) catch problem {
    return problem.message(settings.map(setting => Printer(setting, [])))
  }

  List.filled_by(3, at => values[at].map(value => text_of(settings[at], value)) else "-").join(", ")
}

test outcome {
  ""                        => "350 °C, Ar, -"
  "time=2min, temp=673.15K" => "400 °C, Ar, 120 s"
  "gas=N2"                  => "350 °C, N2, -"
  "gas=N2, tmep=400C"       => `unknown key in "tmep=400C"`
  "gas=N2, time=1s, gas=N2" => "gas is given more than once"
  "gas"                     => "gas has no value"
  "gas="                    => `"gas=" isn't one of the choices (the limits are Ar | N2)`
  "temp=400"                => `"temp=400" has no unit (the limits are 200 °C .. 450 °C)`
  "time=1,000s"             => `"time=1" has no unit (the limits are 0 s .. 600 s)`
}
