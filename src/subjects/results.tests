// Measurements, their results, and the results that are left out.
import ../helpers { lines_under, report_on }
import ../main { run_on }
import ../models/studies { Scale, Study, Trial }

with main

test "a measurement with a setting's name stops the run" {
  lot = """
    measure temp: C
    setting temp: 200 .. 450 C
    recipe r: temp=350C
    wafer W1 = r
    """
  expect run_on(lot) == 2
  expect Stdout.out.is_empty()
  expect Log.lines == ["confounds: line 2: temp is already defined"]
}

test "a result that can't be read is left out, and its wafer is still compared" {
  lot = """
    setting power: 0 .. 600 W
    measure thickness: nm
    recipe r: power=300W
    wafer W1 = r
    wafer W2 = r: power=400W
    result W1: thickness=3s
    """
  expect run_on(lot) == 1
  expect Stdout.out == """
    2 wafers compared, 0 left out

    Left out
      result W1 (line 6): "thickness=3s" has a unit that doesn't convert

    Full settings
      wafer  recipe  power
      W1     r       300 W
      W2     r       400 W

    Fair comparisons
      power  300 W vs 400 W  W1 vs W2

    Tangled settings
      None.

    """
}

test "the first problem in each wafer's results is reported, in line order" {
  lot = """
    setting power: 0 .. 600 W
    measure thickness: nm
    measure index
    recipe r: power=300W
    wafer W1 = r
    wafer W2 = r: power=400W
    wafer W3 = r
    wafer W4 = r
    wafer W5 = r
    wafer W6 = r: pwoer=500W
    result W3: thickness=99nm, index=1.46
    result W9: thickness=100nm
    result W2: index=1.46, thickness=101
    result W1: thickness=100nm # ellipsometer, 5 sites
    result W6: thickness=130nm
    result W3: thickness=99nm
    result W4: power=300W
    result W5: thickness=98nm # 2, index=1.46
    result W9: index=1.5
    """
  expect run_on(lot) == 1
  expect Stdout.out == """
    5 wafers compared, 1 left out

    Left out
      wafer W6 (line 10): unknown key in "pwoer=500W"
      result W9 (line 12): there's no compared wafer of that name
      result W2 (line 13): "thickness=101" has no unit
      result W6 (line 15): there's no compared wafer of that name
      result W3 (line 16): thickness is given more than once
      result W4 (line 17): unknown key in "power=300W"
      result W5 (line 18): its comment looks like more overrides

    Full settings
      wafer  recipe  power
      W1     r       300 W
      W2     r       400 W
      W3     r       300 W
      W4     r       300 W
      W5     r       300 W

    Repeats, with the same full settings
      W1, W3, W4, W5

    Fair comparisons
      power  300 W vs 400 W  W1, W3, W4, W5 vs W2

    Tangled settings
      None.

    Results
      wafer  thickness
      W1     100 nm
      W2     -
      W3     -
      W4     -
      W5     -

    Effects on thickness
      Noise among repeats: unknown
      Effect unknown for: power

    """
}

test "results print for every compared wafer and each measurement that has one" {
  report = report_on("""
    setting power: 0 .. 600 W
    measure index
    measure depth: nm
    measure base: Torr
    recipe r: power=300W
    wafer W1 = r
    wafer W2 = r
    wafer W3 = r
    wafer W4 = r: power=?
    result W2: base=10Pa, index=1.4600001
    result W1: base=20mTorr
    result W3: depth=5nm, index=?
    result W4: depth=5nm
    """)
  expect lines_under("Results", report)
    == ["wafer index base", "W1 - 0.02 Torr", "W2 1.4600001 0.07501 Torr", "W3 - -"]
}

test "the units of the results change nothing in the report" (study: Study, scale: Scale) {
  rewritten = Study { ..study, trials: study.trials.map(trial => Trial { ..trial, scale }) }
  expect report_on(rewritten.text()) == report_on(study.text())
}

fn without_results(report: Str) -> List<Text> {
  sections = report.trim().split_text("\n\n").map(text => copy text.cut_text("\n  result ").0)
  sections.filter(
    text => text != "Left out"
      and not text.starts_with("Results")
      and not text.starts_with("Effects on")
  )
}

// Lines that might be taken to say something about a wafer.
table Stray      | line: Str {
  setting_as_key | "result W0: a=1"
  unreadable     | "result W1: peak=?"
  comment        | "result W2: # 2, peak=1K, b=1"
  suggested_name | "result S1: peak=1K"
  recipe_name    | "result base: peak=1K"
  left_out_name  | "result broken: peak=1K"
}

test "results change nothing else in the report" (study: Study, strays: List<Stray>) {
  others = "wafer noted = base # 2, peak=1K\nwafer broken = base: peak=1K\n"
  with_results = others + study.text() + strays.map(stray => stray.line).join("\n")
  expect without_results(report_on(with_results)).join("\n\n")
    == report_on(others + study.unmeasured_text()).trim()
}
