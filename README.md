# Wafer Experiment Confound Finder

Expands a laboratory's inherited process recipes, and shows which wafers form fair comparisons and which settings always changed together. It then suggests a few extra wafers, within the equipment's limits, that would separate those settings. If the file has measured results, it also shows what each fair comparison did to them.

    stet build
    tmp/main examples/oxide.txt

It needs Linux with glibc, whose `getsubopt` splits the overrides, and a C compiler to build. Keep the folder main.foreign beside the program. With no file, it reads standard input.

## An example
examples/oxide.txt has:

```
# PECVD oxide, lot 7
setting temp:     200 .. 450 C
setting pressure: 100 .. 5000 mTorr
setting power:    0 .. 600 W
setting time:     1 .. 900 s
setting carrier:  N2 | He

recipe standard: temp=350C, pressure=900mTorr, power=300W, time=90s, carrier=N2
recipe dense = standard: temp=400C, pressure=1.2Torr

wafer W01 = standard
wafer W02 = standard: power=0.4kW
wafer W03 = standard: time=1.5min, temp=623.15K  # the same as W01
wafer W04 = dense
wafer W05 = dense: carrier=He
wafer W06 = dense: pwoer=400W
```

The report is:

```
5 wafers compared, 1 left out

Left out
  wafer W06 (line 16): unknown key in "pwoer=400W"

Full settings
  wafer  recipe    temp    pressure    power  carrier
  W01    standard  350 °C  900 mTorr   300 W  N2
  W02    standard  350 °C  900 mTorr   400 W  N2
  W03    standard  350 °C  900 mTorr   300 W  N2
  W04    dense     400 °C  1200 mTorr  300 W  N2
  W05    dense     400 °C  1200 mTorr  300 W  He
  On every wafer: time=90 s

Repeats, with the same full settings
  W01, W03

Fair comparisons
  power    300 W vs 400 W  W01, W03 vs W02
  carrier  N2 vs He        W04 vs W05

Tangled settings
  temp and pressure always changed together.

Suggested wafers
  wafer S1 = standard: temp=400 °C

Fair comparisons that they would add
  temp      350 °C vs 400 °C         W01, W03 vs S1
  pressure  1200 mTorr vs 900 mTorr  W04 vs S1
```

A *fair pair* differs in exactly one of its full settings. A setting is *tangled* if it varies but has no fair pair. Once you've run a suggested wafer, add its line to the file.

A setting with a fair pair may still have values that are in none, as when 450 °C and 600 W were only ever run together. "Values with no fair comparison" then lists each of those with its wafers. No wafers are suggested for them, and they don't change the exit code.

If a setting was outside its limits on every wafer, the suggestions move it inside, which can tangle it. The report then ends with "Settings that the suggested wafers would tangle". That changes neither the exit code nor the suggestions, so separating those settings takes a second round, if the limits allow it.

| Exit code | Meaning |
|-|-|
| 0 | Every wafer was compared, and nothing was left out |
| 1 | The report was printed, but a wafer, a recipe or a result was left out, as above |
| 2 | The file or one of its lines couldn't be understood, so there's no report |
| 3 | The report couldn't be written |

## The file
It's UTF-8 text, and its lines may come in any order. Names are single words in any script, such as `온도`, and case matters. A comment is a line that begins with `#`, or follows a `#` that stands alone.

On a wafer's or a recipe's line, a comment that has a comma, then a setting's name, then `=` counts as an unreadable override at the end of the list. So a wafer with `target=Ti # 2, time=30s` is left out. Other comments are ignored, so `target=Ti # 2` alone still reads as Ti, as does `target=Ti # 2, tiem=30s`. To keep the 2, write `Ti #2`.

| Line | Meaning |
|-|-|
| `setting NAME: LOW .. HIGH UNIT` | A setting and its limits. `~` may stand for `..`, and each end may have its own unit |
| `setting NAME: A \| B` | A setting with choices, which may be words or quantities |
| `recipe NAME: KEY=VALUE, …` | A recipe |
| `recipe NAME = BASE: KEY=VALUE, …` | A recipe that inherits from another |
| `wafer NAME = RECIPE: KEY=VALUE, …` | A wafer, whose overrides are optional |
| `measure NAME: UNIT` | A measurement, whose unit is optional. It can't have a setting's name, or another measurement's |
| `result WAFER: KEY=VALUE, …` | A wafer's results, with measurements as the keys |

A power of ten can be written as `5E-6`, `5x10^-6` or `5x10⁻⁶`. The times sign may be `x`, `X`, `×` or `*`, and may have spaces around it. Every rule for exponents covers all of these. No unit can begin with such a power, so `measure n: x10¹⁵/cm²` stops the run. `5x10mm` has no exponent, so it can be a label.

A range's ends share a unit but never an exponent. If the upper end has an exponent, the lower end needs its own exponent or unit, unless it's zero. So `1~5E15 /cm2` stops the run, while `1E15~5E15 /cm2` and `0~5E15 /cm2` are read, and `1 /cm2 ~ 5E15 /cm2` really begins at 1.

A dash doesn't make a range. If a setting's only choice would be a valid range with `..` for one of its dashes, as `200-450 C` would, the run stops. `1E-6 Torr`, `1E15 cm-2` and `1-2 | 3-4` are read as choices.

If only the last choice has a unit, and a space comes before that unit, every bare number among the choices takes it. So `30 | 60 | 90 s` reads and prints as `30 s | 60 s | 90 s`, and `time=60` then has no unit. `off | 50 | 100 W` shares its unit too, while `1 | 2 | 2A` and `30 | 60 s | 1 min` don't. Any one word counts as a unit, even in `1 | 2 | 3 spare`. If the last choice has an exponent, each number that takes its unit needs its own, unless it's zero. So `1 | 2 | 5E15 /cm2` stops the run, while `0 | 1E15 | 5E15 /cm2` is read.

A number with no unit may be a label, so it has to be written as its choice is. With `2.9 | 2.10`, `mask=2.1` is unreadable. `mask=2.2` equals neither choice, so it's only outside the limits, and is compared as a number: an unlisted 2.2 and 2.20 count as the same. Quantities with units match by amount.

A value needs a unit if its limits have one. These convert, and any other unit, such as rpm or %, matches only itself. Forms such as ℃, ㎛ and cm² work too.

| Quantity | Units |
|-|-|
| Temperature | °C (C), 도, K, °F (F) |
| Pressure | mPa, Pa, hPa, kPa, MPa, mbar, bar, mTorr, Torr, atm, psi |
| Time | μs (us), ms, s (초), min (분), h (시간) |
| Length | Å, nm, μm (um), mil, mm, cm, m |
| Power, voltage and current | mW, W, kW; mV, V, kV; μA (uA), mA, A |
| Frequency | Hz, kHz, MHz, GHz |
| Gas flow | sccm, slm |
| Implant energy and dose | eV, keV, MeV; /cm2 (cm-2), /m2 (m-2) |
| Exposure dose | mJ/cm2, J/cm2, J/m2 |
| Ramp and film rates | °C/s, °C/min (also with C or K); nm/s, nm/min, Å/s, Å/min |
| Angle | deg (°) |

## How values are printed
A setting's values are printed in the unit of its limits, or in the first if they have several. A measurement's results are printed in its declared unit.

- A value whose digits end in that unit is printed in full, so 1.234567 Torr is `1234.567 mTorr`.
- Any other is rounded to four significant digits, with no zeros at the end of its decimals. So 100 s is `1.667 min`, 20 Pa is `150 mTorr`, and 0.0001 Pa is `7.501e-7 Torr`.
- A range's upper end is printed in the same way, so `5 mTorr ~ 50 Pa` is quoted as `5 mTorr .. 375 mTorr`.
- A setting gets more digits where four won't do: the fewest at which every smaller amount prints as less than every larger one, among its values on compared wafers and its range's ends or its choices. All its rounded values get that many, throughout the report, so beside 1.5 Torr, 200 Pa is `1500.1 mTorr`. Results always get four.
- A choice is printed just as it's listed, and a quantity that isn't among the choices like any other value.
- "Left out" quotes an override or a result as it was written.
- A suggested wafer's line is never rounded, since that could put the wafer outside the limits or lose its fair pair. It has another unit where it needs one, so it says `pressure=20 Pa` where the rest of the report says `150 mTorr`.

Comparisons, limits and effects all use the exact values. So two different results can print alike, and a rounded value that you copy into the file isn't the one that it came from.

## Results and effects
Add these lines to the example:

```
measure thickness: nm
result W01: thickness=1000Å
result W02: thickness=112nm
result W03: thickness=0.102um
result W04: thickness=90nm
```

Before its suggestions, the report then has:

```
Results
  wafer  thickness
  W01    100 nm
  W02    112 nm
  W03    102 nm
  W04    90 nm
  W05    -

Effects on thickness
  power  300 W to 400 W  W01, W03 vs W02  +11 nm  ± 22.01 nm  within noise
  Noise among repeats: 1.414 nm (standard deviation, df 1)
  Effect unknown for: temp, pressure, carrier
```

Results are read as overrides are, with the same units and the same rule on comments, but have no limits. A wafer's result lines count as one list, so each measurement can be given only once. Any problem leaves out all of that wafer's results, and the first is listed under "Left out". The wafer itself is still compared. Results for a wafer that isn't compared are listed there too. A measurement with no usable result isn't printed.

- Each fair comparison that's measured on both sides has a line, which goes from the lower value to the higher. Choices rank as they're listed, below any unlisted value.
- The column of wafers is padded only to its widest entry of at most 40 columns. A wider one is printed whole, with two spaces after it.
- The change is the second side's mean minus the first's.
- The noise s is pooled over all groups of repeats, paired or not. Its df adds up each measured group's measured wafers less one, and s² is the sum of squared distances from each group's own mean, divided by df. If df or s is zero, the noise is unknown, and lines end at the change.
- The margin is t × s × √(1/a + 1/b), for sides with a and b measured wafers. For df 1 to 5, t is 12.71, 4.30, 3.18, 2.78 and 2.57. It's 2.45 from df 6, 2.23 from 10, and 2.09 from 20.
- A change is beyond noise if its size exceeds the margin before any rounding, even if the two print alike.
- Changes, margins and noise are differences in the declared unit, rounded to four significant digits, with halves away from zero.
- "Effect unknown for" names the settings that vary but have no line.

## Limits
- A suggestion knows only the stated limits, so it may use one such as 0 W. Check that it makes sense before you run it.
- The noise assumes that all groups of repeats spread alike. If they don't, quiet repeats can make a noisy comparison look beyond noise.
- A temperature is never read as a difference. With `measure rise: K`, a result of `5C` is 278.15 K.
- `5x10-5Torr` and `5x10^(-5)Torr` are read as 5 in an unknown unit, so a range that ends in one can get a useless suggestion. Write `5E-5Torr` or `5x10^-5Torr` instead.
- `1 | 2 | 5E15`, with no unit, is read as 1, 2 and 5E15. If all three have the exponent, write `1E15 | 2E15 | 5E15`.
- `1-5E15 /cm2` and `450-200 C` are each read as a single choice, so a wafer with any other value is left out. Write `1E15 .. 5E15 /cm2` and `200 .. 450 C` instead.

## What's proved
The proofs cover the runs that finish, and don't rule out a crash. Every rule below also relies on these jobs, which are only tested:

- Reading the file: its lines, comments, limits and overrides, whether a value is readable, and which number, unit or choice it stands for.
- The table of units, which gives each unit's kind, size and zero.
- Handing one step's answer to the next, and writing the report, with its lines in order.

The numbers in the headings are those of the rules in NOTES.md.

**Full settings (3, 4)**
- A wafer is compared exactly when all of these hold:
  - It has a base recipe, and its chain of recipes has no circle and none missing.
  - Its overrides and those of its recipes are all readable, with no key unknown or repeated in one list.
  - None of those lines has a comment that was found to look like overrides.
  - Every setting has a value, and no other wafer has its name.
- Every other wafer is listed as left out. That the reason given is the right one is only tested.
- Each setting of a compared wafer is its own override, or else that of the nearest recipe that has one, however long the chain is.

**Units (2)**
- Two values count as the same exactly when they were read as the same word or the same number.
- Converting between units rounds nothing, so two quantities count as the same exactly when they convert to the same number.

**Comparisons (1, 5, 8)**
- Wafers are grouped as repeats exactly when their full settings are the same.
- Two wafers are set against each other exactly when they differ in just the setting that's named.
- A setting is tangled exactly when it varies and has no fair pair, and each tangled setting is in just one group. A group has exactly the settings that always changed together, and names exactly the other settings that changed whenever they did.
- A value is listed as having no fair comparison exactly when a compared wafer has it, and its setting has fair pairs but none with that value. It's listed with exactly the compared wafers that have it, in file order. So each value of a setting that varies is in a fair comparison, or is listed, or its setting is tangled.

**Suggestions (6, 7, 9)**
- A suggested wafer's recipe, with the overrides that are chosen for it, gives every setting a value that's between the two ends of its limits, or is one of its choices. That its printed line says the same is only tested.
- Each suggested wafer has a name that no other wafer has, though a result line may already use it.
- Once the suggested wafers are run, each setting that the report calls tangled has a fair pair, or else it's listed as one that no wafer can separate. It's only listed there if no new wafers within the limits could give it a pair, either with each other or with a wafer that's compared.
- A setting is listed as one that they would tangle exactly when it isn't tangled now, but would be once they had all been run. So any setting that's then tangled was on that list, or on the list of those that no wafer can separate.
- The comparisons that they would add are exactly the fair pairs that the tangled settings would then have.

**Results and effects (10, 12)**
- Each wafer that a result line names has its results either accepted or listed as left out, and never both. Only a compared wafer's are accepted. Deciding whether to accept them, and putting each result under its measurement, are only tested.
- Under a measurement, two wafers are set against each other exactly when both have an accepted result for it and they differ in just the setting that's named. Each side has exactly the measured wafers with its full settings.
- A setting's effect is called unknown exactly when it varies among the compared wafers and has no such pair.
- A result can be converted if its unit is of its measurement's kind, and not otherwise. Converting it rounds nothing. That the whole report is the same in any units is only tested.
- Comparing a change with its margin rounds nothing. Working out the change, the noise and the margin, rounding the last two for printing, and choosing which side comes first are only tested.

**Printed values (13, 15)**
- A setting's value or a result is converted to its printed unit with nothing lost. If it's then rounded, it's off by at most a half in the last significant digit that's kept, and at least four are kept. Choosing the unit, deciding whether to round, and writing out the digits are only tested.
- Among the amounts that were gathered for a setting, the number of digits that's chosen leaves every smaller one less than every larger one, and no fewer, from four up, would do. Choosing it changes neither the setting's unit nor its limits. Gathering the compared values and the limits, and using those digits throughout the report, are only tested.

## What's checked as it runs
The program stops if the C code names a key that doesn't exist, if a wafer or a recipe doesn't have one place for each setting, or if a setting's amounts aren't in order once they've been sorted. Only a bug could cause any of those.

## What's only tested
- Reading the file, its numbers and its limits, and the C code. Splitting overrides, reading limits and following chains of recipes from the file's text are each compared with a plain model on generated input, and so are finding the wafers among comments and line endings, and finding the comments that look like overrides.
- That choices with different digits are told apart or refused, that a bare number has to be written as its choice is, that equal quantities are the same choice, that choices share a unit, and that a choice is printed as it's listed.
- That a power of ten is the same amount however it's written (16), and which choices stop the run for an exponent or a dash. Each is tried on generated input.
- The table of units. Every spelling of every unit is in a test, as is that an amount that's written for a suggestion reads back the same.
- That a value is printed in full if its digits end in its unit (14), and otherwise as the nearest digits. Generated amounts are tried at four digits between every two units that convert, and whole reports on very close values are compared with a plain model's.
- Printing. The printed pairs, repeats, tangles, values with no fair comparison and warnings, and which wafers are left out, are compared with a plain model's on generated files. So are the tangles and those values for every way that three wafers can differ in four settings.
- That a suggested wafer's printed line reads back as that wafer. The lines are pasted back into generated files that have units, inherited recipes and values outside the limits, and into files with odd names, units and choices. On the generated files, the next report has to call tangled just the settings that the first one warned of.
- That the suggestions take at most one wafer for each tangled setting, if the recorded wafers are within the limits. They aren't always the fewest possible.
- The printed effects, with their order, changes, margins, noise, verdicts and padding, are compared with a plain model's on generated files. So is gathering a wafer's result lines into one list. Rounding is tried on each side of a half.
- That results, readable or not, change nothing else in the report (11), and that writing them in other units changes nothing at all (12). Both are tried on generated files.

Every two wafers are compared, so the time grows with the square of their number. With 30 settings, 1,000 wafers take under a second and 5,000 about 10 s. Each fair pair has a line, so 2,000 wafers that all differ in just one setting print 2 million lines, and need about 650 MB. A measurement on all of them adds as many lines again, which takes about six times as long and up to 1 GB.
