# Reviews

## 2027-01-08, at 4d29d08
No bug found.

### What was tried
- 2,500 random files in mixed units, against a separate model with exact fractions. The fair pairs, printed values, changes, margins and verdicts all agreed. Pasted back, every suggested wafer was within the limits, and the model found just the tangles that the report had warned of.
- Odd numbers (`--5`, `1e1000`, `1,000`, `10³`, 5,000 digits), look-alike units, control characters, and comments that aren't UTF-8.
- The same file twice, the report piped back in, an empty file, a folder, links to the file and to the program, a missing main.foreign, and a full or closed output.
- Large files: 100,000 measured repeats, 300 settings, a circle of 50,000 recipes and a 2 MB line each took under 3 s. A setting with 2,000 choices, all run, took 11 s.

### For the owner to decide
Each of these was seen, and could hurt a user. All but 4 follow a rule that README.md or NOTES.md gives. The worst come first.

1. **A lone `#` can hide a difference, with no warning.** `wafer B = r: target=Ti # 2`, `wafer B = r: target=Ti # 2, tiem=30s` and `wafer B = r # 2: time=30s` all lose what follows the `#`. B can then be called a repeat, or be put in a pair that isn't fair, and the exit code is 0. `result A # 2: m=5nm` loses its result in the same way. Should a comment with any `KEY=VALUE` in it get a warning?
2. **Choices don't share an exponent, and aren't refused as a range is.** `setting dose: 1 | 2 | 5E15 /cm2` is read as 1 /cm2, 2 /cm2 and 5E15 /cm2. With one wafer at 1E15 /cm2 and 50 keV, and another at 2E15 /cm2 and 80 keV, both are called outside the limits, and two wafers are suggested at `dose=1 /cm2`. Should it stop the run, as `1~5E15 /cm2` does?
3. **Different values print alike, so the report can seem to contradict itself.** Take limits in minutes, A at `t=100s, w=100W`, and B at `t=1.667min, w=200W`, as if copied from the report. Both print as `1.667 min`, yet "t and w always changed together", and a wafer is suggested to compare `1.667 min vs 1.667 min`. With limits of `5 mTorr ~ 120 Pa`, running the quoted limit gives `p is 900.1 mTorr (the limits are 5 mTorr .. 900.1 mTorr)`. Should such values get more digits? NOTES.md asks this too.
4. **Many repeats widen every line under "Effects on".** Each line is padded to the longest list of wafers. With 200 measured repeats of a baseline and 30 other values of one setting, named like `LOT27-0200`, the lines are about 2,470 characters wide, with the change at the far end. With 1,000 repeats and 500 other values, the report is 1.5 GB (12 MB without results), and takes 9 s and 3.1 GB of memory. With 850 other values it's 4.4 GB, 29 s and 8.9 GB, though README.md's largest figure is 1.1 GB for 2,000 wafers. Should long lists be left unpadded?
5. **A difference of temperatures is read as a temperature.** With `measure rise: K`, results of `5K` and `5C` give a change of `+273.2 K`, with no warning. Should a measurement be able to say that it's a difference?
6. **Two labels can be taken for one, which makes a pair that isn't fair.** With `setting mask: 2.9a | 2.10a`, `mask=2.1a` is read as 2.10a, with no warning. With `2.8 | 2.9`, masks 2.10 and 2.1 are both warned of as outside the limits, but count as the same. Should labels match only as they're written?
7. **A suggestion can take the name of a stray result.** If the file has `result S1: m=5` but no wafer S1, the result is listed as left out, and a wafer S1 is suggested. Adding that line would give it the old result. Should such names be skipped?
8. **A suggested wafer's line can be in another unit.** With limits in mTorr and a wafer at `0.2mbar`, it says `p=20 Pa`, and the rest of the report says `150 mTorr`. That keeps the pair exact, but the ticket asks for one unit "throughout the report". NOTES.md asks this too.

## 2027-01-08, a second review, at 62595b2
Two bugs found. Both need a number that's written with `x10`, with no space before its unit.

### Bugs
1. **A limit written with `x10^-5` is misread, and wafers are suggested far outside it.**

       setting p: 1E-6 ~ 5x10^-5Torr
       setting t: 1 ~ 900 s
       recipe r: p=5x10^-5Torr, t=60s
       wafer A = r
       wafer B = r: p=8x10^-5Torr, t=1000s

   - Right answer: suggest `p=1e-6 Torr`, as it does when the file has `5E-5Torr` and `8E-5Torr`. Or stop the run, as it does for a range with `×10` or with a space before the unit. SPEC.md and rule 6 keep suggestions within the stated limits, and README.md says that a range's ends never share an exponent.
   - What it did: it exits with 0, quotes the limits as `1e-6 x10^-5Torr .. 5 x10^-5Torr`, and suggests two wafers at `p=1e-6 x10^-5Torr`. That's 1E-11 Torr, which is 100,000 times below the lower limit.

2. **A raised exponent is printed as plain digits, so the value reads as another number.**

       setting dose: 1x10¹⁵/cm² ~ 9x10¹⁵/cm²
       recipe r
       wafer A = r: dose=2x10¹⁵/cm²
       wafer B = r: dose=5x10¹⁵/cm²

   - Right answer: print 2E15 and 5E15 /cm2 in some form, or refuse the numbers, as it does `10³`. Rule 13 says that a printed value is the one that was written.
   - What it did: it prints `2 x1015/cm2 vs 5 x1015/cm2`, with no warning, and exits with 0. Likewise `2x10³rpm` prints as `2 x103rpm`. Quoted limits, results and suggested wafers' lines lose their raised digits too.

### What was tried
- 4,000 random files with shuffled lines, inherited recipes, words among the choices, limits that allow one value, values outside the limits, and names that clash with S1 or a recipe. The tangles, their wording and the warnings agreed with a separate model. Suggestions were pasted back until there were no more, which took at most two rounds. None was outside the limits, repeated a wafer or added no comparison.
- 20,000 files with random damage, and the example cut off at every byte. Nothing panicked.
- 4,322 unusual characters, each in a name, a choice and a unit. Wherever the file was read in full, its suggested lines read back and ended the tangle.
- Limits and values as a laboratory might type them, such as `200∼450 C`, `1분30초`, `10:1` and `5% H2`, and files in CP949 and UTF-16.
- A named pipe, a slow pipe, closed standard input and error, odd file names, an empty environment, 60 runs at once, and a run that was suspended and resumed.
- Wide files: 5,000 wafers with 30 settings, 1,000 tangled settings, 2,000 measurements, 49 measurements on 200 wafers, and a full factorial of 12 settings. The slowest took about 10 s.

### For the owner to decide
These follow rules that README.md or NOTES.md gives, and aren't among the eight above. The worst come first.

1. **A suggestion can be within the limits but useless.** Take `power: 0 .. 600 W` and `time: 1 .. 900 s`. With a control at (0 W, 60 s) and wafers at (590 W, 60 s) and (500 W, 90 s), it suggests (0 W, 90 s), which tests the time with the power off. With wafers at (600 W, 60 s) and (650 W, 1000 s), it suggests two at 0 W, which was never run. Should it prefer values near those of the tangled wafers?
2. **A shared unit can put choices out of order, with no warning.** `setting t: 30 | 60 | 2 min`, meant as 30 s, 60 s and 2 min, is read as 30 min, 60 min and 2 min. Tangled wafers at 30 s and 60 s are called outside the limits, and get suggestions at `t=30 min`. Should that stop the run, as a backward range does?
3. **Quiet repeats elsewhere can turn a noisy comparison into "beyond noise".** Results of 100 and 200 against 190 and 290 give `+90 ± 304.1 within noise`. Add eight repeats at a third value that all measure 1, as a count of particles might, and the same line is `+90 ± 81.67 beyond noise`. Should it warn when the groups' spreads are far apart?
4. **A bare 0 among the choices leaves out wafers that would otherwise be compared.** With `0 | 100 W | 200 W`, wafers at `0W` and `150W` are left out, as not among the choices. With `0 | 100 | 200 W`, both are compared. NOTES.md calls the first list words, but also says that an unlisted quantity "is only outside the limits". Should the 0 take the others' unit?
