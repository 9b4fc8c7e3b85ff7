# Notes

## Rules that must always hold
1. Two wafers are called a fair pair only if their full settings differ in exactly one place, and no such pair is missed.
2. The same quantity is the same setting or result, however I write its unit or its power of ten, so those never change an effect or a verdict. Different quantities are never rounded together.
3. A wafer with an override that can't be read is in no comparison, and I'm told why.
4. A wafer has its recipe's settings, except for those that it overrides.
5. Settings are said to have always changed together exactly when they did.
6. Every compared value of a setting that varies is in a fair comparison of that setting, or the report names the value, or calls the setting tangled.
7. No suggested wafer is outside the equipment's limits, and its line reads back as that wafer.
8. If I run the suggested wafers, each tangled setting has a fair pair, or I was told that the limits rule that out. Any other setting that's then tangled was named as one that they would tangle.
9. An effect is credited to a setting only from wafers that differ in just that setting, and no such measured pair is missed.
10. Results never change which wafers are compared, paired or suggested.
11. A printed value is the one that I wrote, converted. A choice is printed as it's listed, any other value in full if its digits end in its setting's or measurement's unit, and the rest right to at least four significant digits.
12. Among a setting's compared values and limits, a smaller amount always prints as less than a larger one.

## Other rules
These are the rules that neither SPEC.md nor README.md gives.

### Lines
- A line with an unknown first word, a bad name or bad limits stops the run. So does a setting or a recipe that's defined twice, or a file with no settings. A name can't be just `#`.
- A line ends at LF, CR LF, CR or any other of Unicode's line breaks, and so does a comment.
- Full-width letters, digits and punctuation read as ASCII, and decomposed Hangul reads as composed.
- Bytes that aren't UTF-8 are ignored in a comment, make an override, a measured value or a base's name unreadable, and stop the run anywhere else.

### Numbers and units
- A typeset minus or a dash reads as `-` in any quantity, so `−1` is the choice `-1`. That's the only way to respell a bare choice, so `-1.0` isn't `-1`, and neither `1e3` nor `1x10^3` is `1E3`.
- In a power of ten, the times sign may be `x`, `X`, `×` or `*`, with or without spaces, and a raised exponent may have a plain sign, as in `5x10-³`. Every rule for exponents covers all of these. A number can't have two exponents. `5x10mm` has none, so it can be a label.
- A unit can't begin with a number or a power of ten, or hold a space or a comma. So a measurement in `5 nm`, `1/s`, `x10¹⁵/cm²`, `ohm cm` or `nm,um` stops the run. `measure index:` has no unit.
- 도, C and F always convert as temperatures, and C and F print as °C and °F. A tilt whose limits are in 도 is compared and printed in 도, but a wafer that gives it in ° is left out, and so is the reverse.

### Ranges and choices
- A bare lower end takes the upper end's unit. Bare numbers among choices take the last one's, if no other has a unit and a space comes before it. So `off | 50 | 100 W` and `1 | 2 | 3 spare` share a unit, while `1 | 2 | 2A` and `30 | 60 s | 1 min` don't. A shared unit is printed with each choice.
- If the upper end has an exponent, a bare lower end needs its own, unless it's zero. So does each choice that takes its unit from a last one with an exponent.
- A setting's only choice stops the run if it would be a valid range with `..` for one of its dashes, as `0-.5` and `1-2 | 1-2` would. `1E-6 Torr` and `1-2 | 3-4` are choices.
- Two choices that are the same number in the same unit but are written differently, as in `2.1 | 2.10`, stop the run. So does a choice or a unit that a suggested wafer's line couldn't carry, such as one with a control character or a lone `#` at its end.
- Choices that begin with numbers are quantities if their units convert to each other, and otherwise words, as in `1A | 1B` or `0 | 100 W | 200 W`. Either way, a choice that has a unit matches an equal quantity in any unit.
- A value that equals no choice is only outside the limits if it converts to the choices' quantities, and is otherwise unreadable. It's compared as a number, so an unlisted 2.2 and 2.20 are the same.

### Overrides and results
- A key that's given twice in one list is refused, even with the same value, and all of a wafer's result lines are one list. A stray comma is ignored, and so are spaces around a comma or an equals sign, even in a choice such as `O2 = 5%`.
- A comment that has a comma, then a key, then `=` is a problem at the end of its own line. The keys are the settings on a wafer's or a recipe's line, and the measurements on a result's.
- A recipe with an unreadable override, a missing base or a circle of bases is left out, along with all that inherit from it, even if they override the bad key.
- "Left out" gives only the first problem of each recipe, each wafer and each wafer's results, and quotes it as it was written. It also lists results for a wafer that isn't compared, even an empty list.
- All that comes before a result line's colon is the wafer's name, so `result W1 = r: …` and `result W1 index=1.46` stop the run.

### Suggestions
- A suggestion uses values that have been run, where the limits allow those, and otherwise a stated limit or choice. Suggestions are named S1, S2 and so on, skipping the names that wafer lines use.
- If a suggested value needs another unit, that may not be the one that was written. With limits in mTorr, 0.2 mbar is suggested as 20 Pa.

### Effects
- A measurement with no usable result isn't printed.
- Choices rank as they're listed, below any unlisted value.
- The noise s is pooled over all groups of repeats, paired or not. Its df adds up each measured group's measured wafers less one, and s² is the sum of squared distances from each group's own mean, divided by df. If df or s is zero, the noise is unknown, and lines end at the change.
- The margin is t × s × √(1/a + 1/b), for sides with a and b measured wafers. For df 1 to 5, t is 12.71, 4.30, 3.18, 2.78 and 2.57. It's 2.45 from df 6, 2.23 from 10, and 2.09 from 20.
- The column of wafers is padded only to its widest entry of at most 40 columns. A wider one is printed whole, with two spaces after it.

### Rounding
- All of a setting's rounded values get the same digits throughout the report, and so does its range's upper end. Rounded results always get four. No zeros are printed at the end of the decimals.
- Changes, margins and noise are differences in the measurement's unit, rounded to four significant digits, with halves away from zero.
