# Reviews

## 2027-01-08, at 4d29d08
No bug found.

### What was tried
- 2,500 random files in mixed units, against a separate model with exact fractions. The fair pairs, printed values, changes, margins and verdicts all agreed. Pasted back, every suggested wafer was within the limits, and the model found just the tangles that the report had warned of.
- Odd numbers (`--5`, `1e1000`, `1,000`, `10³`, 5,000 digits), look-alike units, control characters, and comments that aren't UTF-8.
- The same file twice, the report piped back in, an empty file, a folder, links to the file and to the program, a missing main.foreign, and a full or closed output.
- Large files: 100,000 measured repeats, 300 settings, a circle of 50,000 recipes and a 2 MB line each took under 3 s. A setting with 2,000 choices, all run, took 11 s.

### For the owner to decide
Each of these was seen, and could hurt a user. All but 4 follow a rule that README.md or NOTES.md gives. The worst come first.

1. **A lone `#` can hide a difference, with no warning.** `wafer B = r: target=Ti # 2`, `wafer B = r: target=Ti # 2, tiem=30s` and `wafer B = r # 2: time=30s` all lose what follows the `#`. B can then be called a repeat, or be put in a pair that isn't fair, and the exit code is 0. `result A # 2: m=5nm` loses its result in the same way. Should a comment with any `KEY=VALUE` in it get a warning?
2. **Choices don't share an exponent, and aren't refused as a range is.** `setting dose: 1 | 2 | 5E15 /cm2` is read as 1 /cm2, 2 /cm2 and 5E15 /cm2. With one wafer at 1E15 /cm2 and 50 keV, and another at 2E15 /cm2 and 80 keV, both are called outside the limits, and two wafers are suggested at `dose=1 /cm2`. Should it stop the run, as `1~5E15 /cm2` does?
3. **Different values print alike, so the report can seem to contradict itself.** Take limits in minutes, A at `t=100s, w=100W`, and B at `t=1.667min, w=200W`, as if copied from the report. Both print as `1.667 min`, yet "t and w always changed together", and a wafer is suggested to compare `1.667 min vs 1.667 min`. With limits of `5 mTorr ~ 120 Pa`, running the quoted limit gives `p is 900.1 mTorr (the limits are 5 mTorr .. 900.1 mTorr)`. Should such values get more digits? NOTES.md asks this too.
4. **Many repeats widen every line under "Effects on".** Each line is padded to the longest list of wafers. With 200 measured repeats of a baseline and 30 other values of one setting, named like `LOT27-0200`, the lines are about 2,470 characters wide, with the change at the far end. With 1,000 repeats and 500 other values, the report is 1.5 GB (12 MB without results), and takes 9 s and 3.1 GB of memory. With 850 other values it's 4.4 GB, 29 s and 8.9 GB, though README.md's largest figure is 1.1 GB for 2,000 wafers. Should long lists be left unpadded?
5. **A difference of temperatures is read as a temperature.** With `measure rise: K`, results of `5K` and `5C` give a change of `+273.2 K`, with no warning. Should a measurement be able to say that it's a difference?
6. **Two labels can be taken for one, which makes a pair that isn't fair.** With `setting mask: 2.9a | 2.10a`, `mask=2.1a` is read as 2.10a, with no warning. With `2.8 | 2.9`, masks 2.10 and 2.1 are both warned of as outside the limits, but count as the same. Should labels match only as they're written?
7. **A suggestion can take the name of a stray result.** If the file has `result S1: m=5` but no wafer S1, the result is listed as left out, and a wafer S1 is suggested. Adding that line would give it the old result. Should such names be skipped?
8. **A suggested wafer's line can be in another unit.** With limits in mTorr and a wafer at `0.2mbar`, it says `p=20 Pa`, and the rest of the report says `150 mTorr`. That keeps the pair exact, but the ticket asks for one unit "throughout the report". NOTES.md asks this too.
