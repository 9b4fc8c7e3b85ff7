# Notes

## Rules that must always hold
1. Two wafers are called a fair pair only if their full settings differ in exactly one place, and no such pair is missed.
2. The same quantity is the same setting in whatever unit I write it, and different quantities are never rounded together.
3. A wafer with an override that can't be read is in no comparison, and I'm told why.
4. A wafer has its recipe's settings, except for those that it overrides.
5. Settings are said to have always changed together exactly when they did.
6. No suggested wafer is outside the equipment's limits, and its line reads back as that wafer.
7. If I run the suggested wafers, each tangled setting has a fair pair, or I'm told that the limits rule that out.
8. Every compared value of a setting that varies is in a fair comparison of that setting, or the report names the value, or calls the setting tangled.
9. If I run the suggested wafers, any setting that's then tangled was named in the report as one that they would tangle or that no wafer can separate.
10. An effect is credited to a setting only from wafers that differ in just that setting, and no such measured pair is missed.
11. Results never change which wafers are compared, paired or suggested.
12. The units in which I write results never change an effect or a verdict.
13. A printed value is the one that I wrote, converted, and is right to at least four significant digits.
14. A value whose digits end in its setting's or measurement's unit is printed in full in that unit, unless it's a choice, which is printed as it's listed.
15. Among a setting's compared values and limits, a smaller amount always prints as less than a larger one.
16. A power of ten is the same amount in whichever way I write it.

## Other rules
- A fractional factorial design counts as tangled, though a regression could separate its factors if their effects add up.
- A wafer with a value outside the limits is compared, with a warning, since it may really have been run that way.
- A wafer is also left out if it has no base recipe, if that recipe is missing or left out, if nothing sets one of its settings, or if another wafer has its name.
- A recipe with an unreadable override, a missing base or a circle of bases is left out, along with all that inherit from it, even if they override the bad key.
- Only the first problem of each wafer or recipe is reported.
- A line with an unknown first word, a bad name or bad limits stops the run. So does a setting or a recipe that's defined twice, or a file with no settings.
- A choice or a unit that a suggested wafer's line couldn't carry stops the run too, such as one with a control character, or a choice that ends in a lone `#`. A name can't be just `#`.
- A key that's given twice in one list is refused, even with the same value. A stray comma is ignored, and so are spaces around a comma or an equals sign, even in a choice such as `O2 = 5%`.
- A word that isn't one of a setting's choices is unreadable. A quantity that isn't one of them is only outside the limits.
- Choices that begin with numbers are quantities if their units convert to each other, and otherwise words, as in `1A | 1B` or `0 | 100 W | 200 W`. Either way, a choice that has a unit matches an equal quantity in any unit.
- Two choices that are the same number in the same unit but are written differently, as in `2.1 | 2.10`, stop the run.
- A typeset minus isn't a different way of writing a number, so `−1` is the choice `-1`, though `-1.0` is unreadable.
- A temperature in the file, even a result, is a point on its scale and never a difference, so 5 K isn't 5 °C.
- 도, C and F convert as temperatures. A tilt whose limits are in 도 is compared and printed in 도, but a wafer that gives it in ° is left out, and so is the reverse. C and F are printed as °C and °F, even if they stood for coulombs or farads.
- A number's exponent is at most 999 either way, since it's expanded exactly. Numbers have no thousands separators. In a quantity, a typeset minus or a dash reads as `-`.
- A raised exponent may have a plain sign, as in `5x10-³`. A number can't have two exponents, as in `1E3x10^2`.
- A bare choice has to be written as it's listed even if it has a power of ten, so with `1E3 | 2E3`, both `1e3` and `1x10^3` are unreadable.
- A choice that's listed twice is still a setting's only one, so `1-2 | 1-2` stops the run as `1-2` does. So does `0-.5`, since `0 .. .5` is a range.
- A choice is printed just as the limits list it, with any unit that it shares.
- In a suggested wafer's line, a value whose digits would never end in its setting's unit is printed in a unit in which they do, which may not be the one that was written. So with limits in mTorr, 0.2 mbar is suggested as 20 Pa.
- A line ends at LF, CR LF, CR or any other of Unicode's line breaks, such as a word processor's, and so does a comment.
- Full-width letters, digits and punctuation read as ASCII, and decomposed Hangul reads as composed.
- Bytes that aren't UTF-8 are ignored in a comment, make an override, a measured value or a base's name unreadable, and stop the run anywhere else.
- A suggestion uses values that have been run, where the limits allow those, and otherwise a stated limit or choice. Suggestions are named S1, S2 and so on, skipping the names that wafer lines use. A name that only a result line has isn't skipped.
- A measurement's unit is bad if a range couldn't have it, as with `5 nm`, `1/s`, `ohm cm` or `nm,um`. `measure index:` has no unit.
- All that comes before a result line's colon is the wafer's name, so `result W1 = r: …` and `result W1 index=1.46` have bad names and stop the run. A result line with an empty list gives nothing, but still needs a compared wafer.
- A comment that looks like more results is a problem at the end of its own line, so it's reported ahead of one on the wafer's later lines. Only a measurement's name makes a result's comment look so, and only a setting's name a wafer's or a recipe's.
