# Notes

## Open questions
- SPEC.md doesn't say which updates are supported. We take anything built from whole numbers, `+`, `-` and `*` that, over one pass, adds to a variable or replaces it, using only variables that are solved already.
- SPEC.md doesn't say when the comparison is tested. We test it before each pass, as `while` does, so a loop can stop after 0 passes.
- SPEC.md doesn't say how large a number can be. We never round or overflow, as in Python, so a loop that would stop only by overflowing in C or Java is said never to stop.

## Rules that must always hold
1. A formula gives the value that I'd get by running the updates in the order I wrote them, after any number of passes.
2. The pass that I'm told the loop stops on meets the comparison, and no earlier pass does.
3. If I'm told that the loop never stops, no pass meets the comparison, and I'm given a true reason.
4. If the two sides of my equality test jump past each other before the loop stops, I'm told on which pass.
5. An update that can't be solved is named, and I'm never shown a guess for anything that depends on it.
6. A line that can't be understood is refused with its number. It's never ignored.
