# Notes

## Open questions
SPEC.md is a short brief. These are the choices made where it's silent, which the owner may want to change.

- **What do the laboratory's records look like?** No sample came with the brief, so the program reads a plain text file of its own design, which holds the equipment's limits, the recipes and the wafers.
- **When can't a factor's effect be told apart?** Here, when it varies but has no fair pair. So a fractional factorial design counts as tangled, though a regression could separate its factors if their effects add up.
- **When is a factor separated?** Here, once it has one fair pair. Not every one of its values gets a pair.
- **Is a recorded value outside the limits unreadable?** Here it isn't, since the wafer may really have been run that way. The wafer is compared, with a warning.
- **May a value leave out its unit?** Here it may not. `pressure=20` is unreadable, since a wrong guess would make a false fair pair.

## Rules that must always hold
1. Two wafers are called a fair pair only if their full settings differ in exactly one place, and no such pair is missed.
2. The same quantity is the same setting in whatever unit I write it, and different quantities are never rounded together.
3. A wafer with an override that can't be read is in no comparison, and I'm told why.
4. A wafer has its recipe's settings, except for those that it overrides.
5. Settings are said to have always changed together exactly when they did.
6. No suggested wafer is outside the equipment's limits.
7. If I run the suggested wafers, each tangled setting has a fair pair, or I'm told that the limits rule that out.
