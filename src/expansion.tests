const limits = "setting temp: 200 .. 450 C\nsetting gas: Ar | N2\n"

// Returns a line for each wafer that's kept, and then for each recipe and wafer that's left out.
fn expanded(text: Str) -> List<Text> {
  experiment = expand(Notebook.parse("{limits}{text}"))
  (temp, gas) = (experiment.settings[0], experiment.settings[1])
  kept = experiment.wafers.map(
    wafer => "{wafer.name}: {temp.write(wafer.values[0])}, {gas.write(wafer.values[1])}"
  )
  left_out = experiment.recipes_left_out.values() + experiment.wafers_left_out
  kept + left_out.map(left => "{left.entry.name}: {left.reason.message()}")
}

test "the nearest override wins, in whatever order the recipes come" {
  expect expanded("""
    wafer W1 = hotter
    wafer W2 = hotter: temp=300C
    wafer W3 = standard
    recipe hotter = hot: temp=450C
    recipe hot = standard: temp=400C, gas=N2
    recipe standard: temp=350C, gas=Ar
    """)
    == ["W1: 450 °C, N2", "W2: 300 °C, N2", "W3: 350 °C, Ar"]
}

test "a wafer is left out unless all of its settings are known" {
  expect expanded("""
    recipe partial: temp=350C
    wafer W1 = partial: gas=Ar
    wafer W2 = partial
    wafer W3 = partial: gas=Ar, temp=hot
    wafer W4 = missing: temp=350C, gas=Ar
    wafer W5: temp=350C, gas=Ar
    wafer W6 = partial: gas=Ar
    wafer W6 = partial: gas=N2
    """)
    == [
      "W1: 350 °C, Ar",
      "W2: nothing sets gas",
      `W3: "temp=hot" isn't a number with a unit (the limits are 200 °C .. 450 °C)`,
      `W4: there's no recipe named "missing"`,
      "W5: it has no base recipe",
      "W6: another wafer has the same name",
      "W6: another wafer has the same name",
    ]
}

test "a bad recipe spoils all that inherit from it" {
  expect expanded("""
    recipe typo: tmep=350C
    recipe child = typo: temp=350C, gas=Ar
    recipe tail = a
    recipe a = b
    recipe b = a
    recipe own = own
    wafer W1 = child
    wafer W2 = tail: temp=350C, gas=Ar
    """)
    == [
      `typo: unknown key in "tmep=350C"`,
      "child: its base recipe typo is left out",
      "a: its base recipes go round in a circle",
      "b: its base recipe a is left out",
      "tail: its base recipe a is left out",
      "own: its base recipes go round in a circle",
      "W1: its base recipe child is left out",
      "W2: its base recipe tail is left out",
    ]
}
