# Notes

## Rules that must always hold
1. Every formula, and every value, stop and crash that a run shows, is what I'd get by running my lines in the order I wrote them. So a run agrees with each formula, and a print never changes one.
2. The pass that I'm told the loop stops on meets the comparison, and no earlier pass does. If my starting values already meet a supported comparison, I'm told so, and they're the final values.
3. If I'm told that the loop never stops, by the formulas or by a run, no pass meets the comparison, and I'm given a true reason.
4. If the two sides of my equality test jump past each other before the loop stops, I'm told on which pass. A run lists its first five such passes, and counts them all.
5. An update that can't be solved is named, and I'm never shown a guess for anything that depends on it.
6. A line that can't be understood is refused with its number, and is never ignored. Every line number that I'm given counts my prints too.
7. If the formulas tell me when my loop stops, or that it never does, I'm warned of each line that could end it first by dividing by zero, in a call, by a negative shift or by raising zero to a negative power.
8. A run always ends. If `--run` can run my loop and doesn't give up, it reports any division by zero that ends it.

## Other rules
### Reading a loop
- Every line has to be UTF-8, even in a comment, and one byte-order mark can come first. A line ends at a line feed, a carriage return or the two together.
- An unusual space is any of Unicode's white space but a space, a tab or a form feed, or one of the zero-width U+180E, U+200B to U+200D, U+2060 and U+FEFF. Its message takes the place of any other for that line, unless the line isn't UTF-8. One between quotes, or after a quote that isn't closed, isn't named, even outside a print. A line that has only spaces is blank, unless one is U+180E.
- A variable needs a starting value even if the loop sets it before reading it, and can have only one.
- A name can't be `while`, `until`, `if`, `elif`, `else`, `and`, `or`, `not`, `True`, `False`, `break`, `continue` or `return`. Nor can it have combining marks, which most Hindi words have. Only a function's name can have dots, so `math.sqrt(i)` is read and `math.pi` is refused.
- In a condition, `true` and `false` are truth values, unless the loop has a variable of that name.
- A shift ranks below `+` and `-`, as in Python. So the amount in `1 << 3 - i` is `3 - i`, and in `x << 3 & i` it's 3.
- `^` is called a power and ranks as one, though it's a bit operation in C and Python. So `2 ^ i` is the divisor in `x / 2 ^ i`, the amount in `x << 2 ^ i` and the exponent in `x ** 2 ^ i`.
- `--i` inside an expression is refused, since C and Python disagree about it. So is `i == !x`.
- As in Python, the lines under an `if` have to line up, and an `elif` or an `else` needs an `if` that lines up with it. `else if` means `elif`.
- A loop with no updates gets a report. Any line after the loop but a print is refused, so that an update which wasn't indented is noticed.
- A print that lines up with the `while` follows the loop, even if nothing is indented above it. It can't come straight after an `if` that has no lines yet.
- `print(` is only a print where an update could start, so in `x = print(i)` it's a call. A variable can be called `print`, `end` or `sep`, and prints still work. Like a call, a print can have spaces before its bracket, and a comma after its last argument.
- Brackets nested 1,000 deep are refused, since they could overflow the stack. A print's own pair doesn't count, and nor does one around the loop's whole comparison. In an `if`'s condition, the count starts again inside the outermost call, so 600 around a call and 600 more inside it are accepted. There's no other limit on a loop's size.

### The report
- The number of passes is called n. If the loop has its own n it's k, and failing that, passes.
- A variable depends on those whose values from before a pass go into it as the updates are written, even if they cancel out, as in `x = y - y`. So after `t = 2 * i` and `x += t`, x depends on i, and not on t.
- A formula that doesn't hold on the first few passes says so, and gives those values.
- Warnings end "When it stops", in line order. A line gets each at most once, in the order dividing, calling, shifting, raising.
- For a warning, a number with only minus signs and brackets around it, as in `x / (-2)`, still counts as a written number. `~2`, `2 ** 3`, `(1 + 1)` and `True` don't. `-0` and `-(-2)` aren't negative.

### A run
- `--run` refuses a line even if no pass would reach it. A line that can't be read at all is refused first, wherever it is.
- What a comparison, `not`, `and` or `or` gives is a truth value, and comparing one uses it as a number. So `--run` refuses `(a or b) + 1`, `(a < b) == (c < d)` and `x == True`.
- A run works out a line from the left, and a row of `**` from the right once it has all their operands. `0 ** 0` is 1.
- A number of more than 1,000 digits doesn't end a run if it's only read, copied, compared or printed. Any arithmetic whose result is that long does, even a minus sign.
- A run tests the comparison after its millionth pass too, so it can crash or give up on pass 1,000,001.
- A run's trace marks each of its rows that skips the test, whether or not that skip is listed.
