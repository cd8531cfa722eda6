# Reviews

## 2027-01-09, at 8cefd10
No bug was found.

### What was tried
- 12,000 random loops, from a generator written for this review, with branches, prints, comments and awkward names. Python ran each for up to 200 passes. The printed formulas, stops, traces and final values all agreed with it, and each division by zero was reported or warned of wherever a verdict was given. Over half were also given to `--run`.
- About 90 loops by hand: `#`, `:`, quotes and backslashes in texts, damaged prints, prints that crash, odd white space and line ends, UTF-16, a loop cut short, a loop given twice, and one inside another.
- The limits: a stop, a crash and a standstill around pass 1,000,000, a number just over 1,000 digits, brackets 998 to 1,000 deep, 3,000 nested `if`s, 1,000 variables, a bound of 5,001 digits, and a million passes with numbers of 490 digits. None took two seconds.
- A link, a folder, a missing file, a full disk, and the report piped back in.

### For the owner to decide
README.md or NOTES.md allows each of these, but a student could be misled or held up. A `;` stands for a new line.
1. **Some crashes get no warning.** `i = 0; x = 1; while i != 5:; i += 2; x = 1 << 3 - i` is said never to stop, but Python crashes on pass 2, on a negative shift. Likewise a loop of 2,000 passes with `x = 2.0 ** i` is said to finish, but Python overflows on pass 1,024. Should shifts and powers get a warning, as division does?
2. **`--run` doesn't run a solved loop whose print crashes.** `i = 0; while i < 5:; print(10 // i); i += 1` gets "stops after 5 passes", a warning and `i = 5`, even with `--run`. Python crashes on pass 1, and `--run` would say so if the loop had anything unsolved. Should a warning be enough to make it run?
3. **A print can cost a student the run's answer.** `i = 0; x = 1; while i < 5:; x *= 2; i += 1` can be run. With `print(x / i)` added, `--run` refuses it. With `print(x, 2 ** -i)` it gives up on pass 1 and leaves x unsolved. Python finishes both with x = 32. These are the two open questions in NOTES.md, and printing an average is common.
4. **"Never stops" ignores overflow.** `i = 0; while i > -1:; i += 1` is said never to stop, though it does stop in Java. C's and Java's spellings are accepted, and only NOTES.md mentions overflow. Should the report or README.md say so?

## 2027-01-09, at 63d8330
No bug was found. This review looked where the one above didn't, and its four questions still stand.

### What was tried
- 6,000 loops built from known roots, with repeated roots, roots between passes, and roots near 2^32, 2^64 and 10^100. Of those, 1,425 stop after pass 200, and 595 never stop. Their formulas, stops, ranges, 558 skips, traces and final values were all exact.
- 30,000 steps of `--run` arithmetic on numbers at the edges of machine words, with either sign, and reading, squaring and printing numbers of up to 200,000 digits. All agreed with Python.
- Twelve runs of 300 to 1,000,000 passes, such as Collatz, counting primes and a binary search. Python got the same stops and final values. None took two seconds.
- 6,000 random loops, many of them damaged, against the program as it was before prints (148794f). The answers were the same, apart from one loop that the damage had given a print.
- Options in odd places, odd file names, a terminal, slow and non-blocking pipes, and closed input and output.
- About 45 loops by hand: no variables, names that clash with n, wide letters, pasted text, many skips, and high degrees.

### For the owner to decide
A `;` stands for a new line.
1. **A `//` comment can be read as division.** `i = 0; step = 3; while i < 10:; i += 2 // step` with `--run` "never stops". That's right in Python, but a C or Java student means a comment and gets 5 passes. It takes a comment that reads as arithmetic on the loop's own variables. Should README.md say that `//` never starts one?
2. **Pasted indentation gets advice that can't be followed.** In `i = 0; while i < 3:; i += 1`, indent the update with no-break spaces (U+00A0), as a copy from a web page may. It's refused with "this line is outside the loop. Indent it, or leave it out", though it looks indented. Python refuses it too, but names the character. Should the message?
3. **A loop that flips between two values gets no verdict.** `x = 0; while x != 2:; x = 1 - x` with `--run` gives up after 1,000,000 passes, and "may or may not stop". README.md says that a longer cycle isn't noticed. Should it be?
4. **A high degree has no limit, even where no formula comes of it.** `i = 0; x = 0; while i < 5:; i++; x = i`, then `x = x * x` 13 times, and then `x %= 7`, had printed nothing when it was stopped after 100 seconds. README.md warns of the time, and a student is unlikely to write this. Should it give up at some degree?
5. **NOTES.md overstates the limit on brackets.** It says that 1,000 deep is refused. But a condition with 600 brackets around a call, and 600 more inside that, gets its right report. At 1,997 deep nothing crashed, so only the wording is off.
