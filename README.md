# Wafer Experiment Confound Finder

This command is for researchers who record each test wafer as a base recipe with a few overrides. It works out every wafer's full settings, and shows which wafers form fair comparisons and which settings always changed together. It then suggests a few extra wafers, within the equipment's limits, that would separate those settings. If you add measured results, it also shows what each fair comparison did to them.

## Your first lot
You need Linux with glibc, whose `getsubopt` splits the overrides, and a C compiler. Build the program, and run it on the example:

    stet build
    tmp/main examples/oxide.txt

With no file, it reads standard input. If you move the program, keep the folder main.foreign beside it.

The example lists the equipment's limits, two recipes and six wafers:

```
# PECVD oxide, lot 7
setting temp:     200 .. 450 C
setting pressure: 100 .. 5000 mTorr
setting power:    0 .. 600 W
setting time:     1 .. 900 s
setting carrier:  N2 | He

recipe standard: temp=350C, pressure=900mTorr, power=300W, time=90s, carrier=N2
recipe dense = standard: temp=400C, pressure=1.2Torr

wafer W01 = standard
wafer W02 = standard: power=0.4kW
wafer W03 = standard: time=1.5min, temp=623.15K  # the same as W01
wafer W04 = dense
wafer W05 = dense: carrier=He
wafer W06 = dense: pwoer=400W
```

The report is:

```
5 wafers compared, 1 left out

Left out
  wafer W06 (line 16): unknown key in "pwoer=400W"

Full settings
  wafer  recipe    temp    pressure    power  carrier
  W01    standard  350 °C  900 mTorr   300 W  N2
  W02    standard  350 °C  900 mTorr   400 W  N2
  W03    standard  350 °C  900 mTorr   300 W  N2
  W04    dense     400 °C  1200 mTorr  300 W  N2
  W05    dense     400 °C  1200 mTorr  300 W  He
  On every wafer: time=90 s

Repeats, with the same full settings
  W01, W03

Fair comparisons
  power    300 W vs 400 W  W01, W03 vs W02
  carrier  N2 vs He        W04 vs W05

Tangled settings
  temp and pressure always changed together.

Suggested wafers
  wafer S1 = standard: temp=400 °C

Fair comparisons that they would add
  temp      350 °C vs 400 °C         W01, W03 vs S1
  pressure  1200 mTorr vs 900 mTorr  W04 vs S1
```

A *fair pair* is two wafers that differ in exactly one of their full settings. A setting is *tangled* if it varies but has no fair pair. Once you've run a suggested wafer, add its line to the file.

| Exit code | Meaning |
|-|-|
| 0 | Every wafer was compared, and nothing was left out |
| 1 | The report was printed, but a wafer, a recipe or a result was left out, as W06 is here |
| 2 | The file or one of its lines couldn't be understood, so there's no report |
| 3 | The report couldn't be written |

## Writing the file
| Line | Meaning |
|-|-|
| `setting NAME: LOW .. HIGH UNIT` | A setting and its limits. `~` may stand for `..`, and each end may have its own unit |
| `setting NAME: A \| B` | A setting with choices, which may be words or quantities |
| `recipe NAME: KEY=VALUE, …` | A recipe |
| `recipe NAME = BASE: KEY=VALUE, …` | A recipe that inherits from another |
| `wafer NAME = RECIPE: KEY=VALUE, …` | A wafer, whose overrides are optional |
| `measure NAME: UNIT` | A measurement, whose unit is optional. It can't have a setting's name, or another measurement's |
| `result WAFER: KEY=VALUE, …` | A wafer's results, with measurements as the keys |

The file is UTF-8 text, and its lines may come in any order. Names are single words in any script, such as `온도`, and case matters. A comment is a line that begins with `#`, or follows a `#` that stands alone.

A value needs a unit if its limits have one. The units in each row below convert to each other, and any other unit, such as rpm or %, matches only itself. Forms such as ℃, ㎛ and cm² work too, and a power of ten can be written as `5E-6`, `5x10^-6` or `5x10⁻⁶`.

| Quantity | Units |
|-|-|
| Temperature | °C (C), 도, K, °F (F) |
| Pressure | mPa, Pa, hPa, kPa, MPa, mbar, bar, mTorr, Torr, atm, psi |
| Time | μs (us), ms, s (초), min (분), h (시간) |
| Length | Å, nm, μm (um), mil, mm, cm, m |
| Power, voltage and current | mW, W, kW; mV, V, kV; μA (uA), mA, A |
| Frequency | Hz, kHz, MHz, GHz |
| Gas flow | sccm, slm |
| Implant energy and dose | eV, keV, MeV; /cm2 (cm-2), /m2 (m-2) |
| Exposure dose | mJ/cm2, J/cm2, J/m2 |
| Ramp and film rates | °C/s, °C/min (also with C or K); nm/s, nm/min, Å/s, Å/min |
| Angle | deg (°) |

## Adding results
Add these lines to the example:

```
measure thickness: nm
result W01: thickness=1000Å
result W02: thickness=112nm
result W03: thickness=0.102um
result W04: thickness=90nm
```

Before its suggestions, the report then has:

```
Results
  wafer  thickness
  W01    100 nm
  W02    112 nm
  W03    102 nm
  W04    90 nm
  W05    -

Effects on thickness
  power  300 W to 400 W  W01, W03 vs W02  +11 nm  ± 22.01 nm  within noise
  Noise among repeats: 1.414 nm (standard deviation, df 1)
  Effect unknown for: temp, pressure, carrier
```

Results are written as overrides are, but have no limits. Any problem leaves out all of that wafer's results, though the wafer itself is still compared.

Each fair comparison that's measured on both sides has a line, which goes from the lower value to the higher. The change is the second side's mean minus the first's. The noise is the spread among repeats, and gives each change a 95% margin. A change is beyond noise if its size exceeds that margin. "Effect unknown for" names the settings that vary but have no line.

## What else a report may say
These sections appear only when they're needed, and don't change the exit code.

- "Outside the limits, but still compared" warns of each such value. The wafer may really have been run that way.
- "Values with no fair comparison" lists each value that's in no fair pair, though its setting has one, as when 450 °C and 600 W were only ever run together. No wafers are suggested for these.
- "No wafer within the limits can separate" names the tangled settings that the limits leave no room to pair.
- "Settings that the suggested wafers would tangle" comes last. If a setting was outside its limits on every wafer, the suggestions move it inside, which can tangle it. Separating it takes a second round.

## Fine points
NOTES.md has the rarer rules, and the formulas for the noise and the margin.

- Choices can share the last one's unit, so `30 | 60 | 90 s` reads as `30 s | 60 s | 90 s`.
- An exponent is never shared. `1~5E15 /cm2` and `1 | 2 | 5E15 /cm2` stop the run, so write `1E15~5E15 /cm2`.
- A dash doesn't make a range. `200-450 C` stops the run, so write `200 .. 450 C`.
- A number with no unit may be a label, so it has to be written as its choice is. With `2.9 | 2.10`, `mask=2.1` is unreadable.
- A choice is printed just as it's listed. Any other value is printed in the first unit of its setting's limits, and a result in its measurement's unit.
- A value whose digits end in that unit is printed in full. Any other is rounded to four significant digits, so 100 s is `1.667 min`. A setting gets more digits where four wouldn't keep its values and limits in order.
- A suggested wafer's line is never rounded, since that could put the wafer outside the limits or lose its fair pair. So it may say `pressure=20 Pa` where the rest of the report says `150 mTorr`.

## Limits
**What the report can tell you**
- A suggestion knows only the stated limits, so it may use one such as 0 W. Check that it makes sense before you run it. The suggestions aren't always the fewest possible.
- A fractional factorial design counts as tangled, though a regression could separate its factors if their effects add up.
- The noise assumes that all groups of repeats spread alike. If they don't, quiet repeats can make a noisy comparison look beyond noise.
- Comparisons, limits and effects all use the exact values. So two different results can print alike, and a rounded value that you copy into the file isn't the one that it came from.

**What may not be read as you meant it**
- `5x10-5Torr` and `5x10^(-5)Torr` are read as 5 in an unknown unit, so a range that ends in one can get a useless suggestion. Write `5E-5Torr` or `5x10^-5Torr` instead.
- `1 | 2 | 5E15`, with no unit, is read as 1, 2 and 5E15. If all three have the exponent, write `1E15 | 2E15 | 5E15`.
- `1-5E15 /cm2` and `450-200 C` are each read as a single choice, so a wafer with any other value is left out. Write `1E15 .. 5E15 /cm2` and `200 .. 450 C` instead.
- `target=Ti # 2` is read as Ti with a comment. To keep the 2, write `Ti #2`. A comment that goes on to set another setting, as in `target=Ti # 2, time=30s`, gets the wafer left out, but one with a mistyped name is ignored.
- A temperature is never read as a difference. With `measure rise: K`, a result of `5C` is 278.15 K.
- A number has no thousands separators, and its exponent is at most 999 either way.

**Large lots**

Every two wafers are compared, so the time grows with the square of their number. With 30 settings, 1,000 wafers take under a second and 5,000 about 10 s. Each fair pair has a line, so 2,000 wafers that all differ in just one setting print 2 million lines, and need about 650 MB. A measurement on all of them adds as many lines again, which takes about six times as long and up to 1 GB.

## What's proved
The proofs cover the runs that finish, and don't rule out a crash. Every rule below also relies on these jobs, which are only tested:

- Reading the file: its lines, comments, limits and overrides, whether a value is readable, and which number, unit or choice it stands for.
- The table of units, which gives each unit's kind, size and zero.
- Handing one step's answer to the next, and writing the report, with its lines in order.

The numbers in the headings are those of the rules in NOTES.md.

**Full settings (3, 4)**
- A wafer is compared exactly when all of these hold:
  - It has a base recipe, and its chain of recipes has no circle and none missing.
  - Its overrides and those of its recipes are all readable, with no key unknown or repeated in one list.
  - None of those lines has a comment that was found to look like overrides.
  - Every setting has a value, and no other wafer has its name.
- Every other wafer is listed as left out. That the reason given is the right one is only tested.
- Each setting of a compared wafer is its own override, or else that of the nearest recipe that has one, however long the chain is.

**Units (2)**
- Two values count as the same exactly when they were read as the same word or the same number.
- Converting between units rounds nothing, so two quantities count as the same exactly when they convert to the same number.

**Comparisons (1, 5, 6)**
- Wafers are grouped as repeats exactly when their full settings are the same.
- Two wafers are set against each other exactly when they differ in just the setting that's named.
- A setting is tangled exactly when it varies and has no fair pair, and each tangled setting is in just one group. A group has exactly the settings that always changed together, and names exactly the other settings that changed whenever they did.
- A value is listed as having no fair comparison exactly when a compared wafer has it, and its setting has fair pairs but none with that value. It's listed with exactly the compared wafers that have it, in file order. So each value of a setting that varies is in a fair comparison, or is listed, or its setting is tangled.

**Suggestions (7, 8)**
- A suggested wafer's recipe, with the overrides that are chosen for it, gives every setting a value that's between the two ends of its limits, or is one of its choices. That its printed line says the same is only tested.
- Each suggested wafer has a name that no other wafer has, though a result line may already use it.
- Once the suggested wafers are run, each setting that the report calls tangled has a fair pair, or else it's listed as one that no wafer can separate. It's only listed there if no new wafers within the limits could give it a pair, either with each other or with a wafer that's compared.
- A setting is listed as one that they would tangle exactly when it isn't tangled now, but would be once they had all been run. So any setting that's then tangled was on that list, or on the list of those that no wafer can separate.
- The comparisons that they would add are exactly the fair pairs that the tangled settings would then have.

**Results and effects (2, 9)**
- Each wafer that a result line names has its results either accepted or listed as left out, and never both. Only a compared wafer's are accepted. Deciding whether to accept them, and putting each result under its measurement, are only tested.
- Under a measurement, two wafers are set against each other exactly when both have an accepted result for it and they differ in just the setting that's named. Each side has exactly the measured wafers with its full settings.
- A setting's effect is called unknown exactly when it varies among the compared wafers and has no such pair.
- A result can be converted if its unit is of its measurement's kind, and not otherwise. Converting it rounds nothing. That the whole report is the same in any units is only tested.
- Comparing a change with its margin rounds nothing. Working out the change, the noise and the margin, rounding the last two for printing, and choosing which side comes first are only tested.

**Printed values (11, 12)**
- A setting's value or a result is converted to its printed unit with nothing lost. If it's then rounded, it's off by at most a half in the last significant digit that's kept, and at least four are kept. Choosing the unit, deciding whether to round, and writing out the digits are only tested.
- Among the amounts that were gathered for a setting, the number of digits that's chosen leaves every smaller one less than every larger one, and no fewer, from four up, would do. Choosing it changes neither the setting's unit nor its limits. Gathering the compared values and the limits, and using those digits throughout the report, are only tested.

## What's checked as it runs
The program stops if the C code names a key that doesn't exist, if a wafer or a recipe doesn't have one place for each setting, or if a setting's amounts aren't in order once they've been sorted. Only a bug could cause any of those.

## What's only tested
Besides the jobs that are named above, these are only tested. Most are also tried on generated input, against a plain model where there is one.

- The tests check how the file is read, including its comments, line endings, numbers, ranges and choices, and how the C code splits the overrides.
- They try every spelling of every unit, and every way to write a power of ten (2).
- They compare the printed pairs, repeats, tangles, warnings, unpaired values, effects and left-out wafers with those of plain models.
- They check that a value is printed in full if its digits end in its unit (11), and that very close values get the right digits throughout the report.
- They paste the suggested lines back into the file. Each has to read back as that wafer (7), and the next report has to call tangled just the settings that the first one warned of.
- They check that the suggestions take at most one wafer for each tangled setting, if the recorded wafers are within the limits.
- They check that results change nothing else in the report (10), and that writing them in other units changes nothing at all (2).

To run the proofs and the tests, use `stet prove --thorough` and `stet test --thorough --scripts`. Each module's tests are beside it in src/. The tests of whole reports are in src/subjects/, and the plain models that they use are in src/models/.
