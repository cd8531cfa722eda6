# Reviews

## 2027-01-09, at 8cefd10
No bug was found.

### What was tried
- 12,000 random loops, from a generator written for this review, with branches, prints, comments and awkward names. Python ran each for up to 200 passes. The printed formulas, stops, traces and final values all agreed with it, and each division by zero was reported or warned of wherever a verdict was given. Over half were also given to `--run`.
- About 90 loops by hand: `#`, `:`, quotes and backslashes in texts, damaged prints, prints that crash, odd white space and line ends, UTF-16, a loop cut short, a loop given twice, and one inside another.
- The limits: a stop, a crash and a standstill around pass 1,000,000, a number just over 1,000 digits, brackets 998 to 1,000 deep, 3,000 nested `if`s, 1,000 variables, a bound of 5,001 digits, and a million passes with numbers of 490 digits. None took two seconds.
- A link, a folder, a missing file, a full disk, and the report piped back in.

### For the owner to decide
README.md or NOTES.md allows each of these, but a student could be misled or held up. A `;` stands for a new line.
1. **Some crashes get no warning.** `i = 0; x = 1; while i != 5:; i += 2; x = 1 << 3 - i` is said never to stop, but Python crashes on pass 2, on a negative shift. Likewise a loop of 2,000 passes with `x = 2.0 ** i` is said to finish, but Python overflows on pass 1,024. Should shifts and powers get a warning, as division does?
2. **`--run` doesn't run a solved loop whose print crashes.** `i = 0; while i < 5:; print(10 // i); i += 1` gets "stops after 5 passes", a warning and `i = 5`, even with `--run`. Python crashes on pass 1, and `--run` would say so if the loop had anything unsolved. Should a warning be enough to make it run?
3. **A print can cost a student the run's answer.** `i = 0; x = 1; while i < 5:; x *= 2; i += 1` can be run. With `print(x / i)` added, `--run` refuses it. With `print(x, 2 ** -i)` it gives up on pass 1 and leaves x unsolved. Python finishes both with x = 32. These are the two open questions in NOTES.md, and printing an average is common.
4. **"Never stops" ignores overflow.** `i = 0; while i > -1:; i += 1` is said never to stop, though it does stop in Java. C's and Java's spellings are accepted, and only NOTES.md mentions overflow. Should the report or README.md say so?
