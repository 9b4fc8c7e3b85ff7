# Wafer Experiment Confound Finder

Expands a laboratory's inherited process recipes, and shows which wafers form fair comparisons and which settings always changed together. It then suggests a few extra wafers, within the equipment's limits, that would separate those settings.

    stet build
    tmp/main examples/oxide.txt

It needs Linux with glibc, whose `getsubopt` splits the overrides, and a C compiler to build. Keep the folder main.foreign beside the program. With no file, it reads standard input.

## An example
examples/oxide.txt has:

```
# PECVD oxide, lot 7
setting temp:     200 .. 450 C
setting pressure: 100 .. 5000 mTorr
setting power:    0 .. 600 W
setting time:     1 .. 900 s
setting carrier:  N2 | He

recipe standard: temp=350C, pressure=900mTorr, power=300W, time=90s, carrier=N2
recipe dense = standard: temp=400C, pressure=1.2Torr

wafer W01 = standard
wafer W02 = standard: power=0.4kW
wafer W03 = standard: time=1.5min, temp=623.15K  # the same as W01
wafer W04 = dense
wafer W05 = dense: carrier=He
wafer W06 = dense: pwoer=400W
```

The report is:

```
5 wafers compared, 1 left out

Left out
  wafer W06 (line 16): unknown key in "pwoer=400W"

Full settings
  wafer  recipe    temp    pressure    power  carrier
  W01    standard  350 °C  900 mTorr   300 W  N2
  W02    standard  350 °C  900 mTorr   400 W  N2
  W03    standard  350 °C  900 mTorr   300 W  N2
  W04    dense     400 °C  1200 mTorr  300 W  N2
  W05    dense     400 °C  1200 mTorr  300 W  He
  On every wafer: time=90 s

Repeats, with the same full settings
  W01, W03

Fair comparisons
  power    300 W vs 400 W  W01, W03 vs W02
  carrier  N2 vs He        W04 vs W05

Tangled settings
  temp and pressure always changed together.

Suggested wafers
  wafer S1 = standard: temp=400 °C

Fair comparisons that they would add
  temp      350 °C vs 400 °C         W01, W03 vs S1
  pressure  1200 mTorr vs 900 mTorr  W04 vs S1
```

A *fair pair* differs in exactly one of its full settings. A setting is *tangled* if it varies but has no fair pair. Once you've run a suggested wafer, add its line to the file.

| Exit code | Meaning |
|-|-|
| 0 | Every wafer was compared |
| 1 | The report was printed, but a wafer or a recipe was left out, as above |
| 2 | The file or one of its lines couldn't be understood, so there's no report |
| 3 | The report couldn't be written |

## The file
It's UTF-8 text, and its lines may come in any order. Names are single words in any script, such as `온도`, and case matters. A comment is a line that begins with `#`, or follows a `#` that stands alone.

| Line | Meaning |
|-|-|
| `setting NAME: LOW .. HIGH UNIT` | A setting and its limits. `~` may stand for `..`, and each end may have its own unit |
| `setting NAME: A \| B` | A setting with choices, which may be words or quantities |
| `recipe NAME: KEY=VALUE, …` | A recipe |
| `recipe NAME = BASE: KEY=VALUE, …` | A recipe that inherits from another |
| `wafer NAME = RECIPE: KEY=VALUE, …` | A wafer, whose overrides are optional |

A value needs a unit if its limits have one. These convert, and any other unit, such as rpm or %, matches only itself. Forms such as ℃, ㎛ and cm² work too.

| Quantity | Units |
|-|-|
| Temperature | °C (C, 도), K, °F (F) |
| Pressure | mPa, Pa, hPa, kPa, MPa, mbar, bar, mTorr, Torr, atm, psi |
| Time | μs (us), ms, s (초), min (분), h (시간) |
| Length | Å, nm, μm (um), mil, mm, cm, m |
| Power, voltage and current | mW, W, kW; mV, V, kV; μA (uA), mA, A |
| Frequency | Hz, kHz, MHz, GHz |
| Gas flow | sccm, slm |
| Implant energy and dose | eV, keV, MeV; /cm2 (cm-2), /m2 (m-2) |
| Exposure dose | mJ/cm2, J/cm2, J/m2 |
| Ramp and film rates | °C/s, °C/min (also with C or K); nm/s, nm/min, Å/s, Å/min |
| Angle | deg (°) |

## What's proved
Given the wafers' full settings:
- Every pair that's found differs in exactly one setting, and no such pair is missed.
- A setting is found tangled exactly when it varies and has none of those pairs. The settings that it always changed together with, or never changed without, are exactly the ones that are found.
- Every value of a suggested wafer passes the test of its setting's limits. Reading the limits, and that test, are only tested.

Given a list of overrides as `getsubopt` split it:
- It's refused exactly when a key is unknown or repeated, or a value is missing or can't be read. Otherwise each override takes effect, and every other setting is inherited. Reading a value is only tested.

The wafers that are compared and those that are left out also add up to the number in the file.

## What's only tested
- Reading the file, the C code, following a chain of recipes, and printing the report. The printed pairs, and which wafers are left out, are compared with a plain model's on generated files.
- Converting units. The arithmetic is on exact fractions, and every listed unit is in a test.
- That the suggestions separate every tangled setting that the limits allow, and take at most one wafer for each if the recorded wafers are within the limits. They aren't always the fewest possible. The comparisons that they would add are worked out afresh on each run.

Every two wafers are compared, so the time grows with the square of their number. With 30 settings, 1,000 wafers take about 0.3 s and 5,000 about 6 s.
