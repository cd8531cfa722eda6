# Notes

## Open questions
- Is `2 ^ i` the divisor in `x / 2 ^ i`? We call `^` a power, so we say that it is, and warn. In C and Python the divisor is just 2.

## Rules that must always hold
1. A formula gives the value that I'd get by running the updates in the order I wrote them, after any number of passes.
2. The pass that I'm told the loop stops on meets the comparison, and no earlier pass does.
3. If I'm told that the loop never stops, no pass meets the comparison, and I'm given a true reason.
4. If the two sides of my equality test jump past each other before the loop stops, I'm told on which pass.
5. An update that can't be solved is named, and I'm never shown a guess for anything that depends on it.
6. A line that can't be understood is refused with its number. It's never ignored.
7. If my starting values already meet a supported comparison, I'm told so, and the final values are those starting values.
8. If I'm told when my loop stops, or that it never does, I'm warned of each line that could end it first by dividing by zero or in a call.

## Other rules
- Numbers never round or overflow, so a loop that would stop only by overflowing in C or Java is said never to stop.
- A called function is taken to change no variable.
- Warnings end "When it stops", in line order. A line gets each at most once, and the one about dividing comes first.
- A divisor with only minus signs and brackets around it, as in `x / (-2)`, still counts as a written number. `~2`, `2 ** 3`, `(1 + 1)` and `True` don't.
- A loop with no updates gets a report.
- Only the loop's own equality test is checked for skips, and not an `if`'s.
- `^` is called a power, though it's a bit operation in C and Python.
- `i == !x` is refused, and so is a name with combining marks, which most Hindi words have.
- A variable needs a starting value even if the loop sets it before reading it, and can have only one.
- The number of passes is called n. If the loop has its own n it's k, and failing that, passes.
- A variable depends on those whose values from before a pass go into it as the updates are written, even if they cancel out, as in `x = y - y`. So after `t = 2 * i` and `x += t`, x depends on i, and not on t.
- Formulas are listed with each after those that it depends on. One that doesn't hold on the first few passes says so, and gives those values.
- The trace has passes 0 to 5, the two around each skip, and the last two. With no known last pass, it has pass 1,000,000. It leaves out unsolved variables.
- A line ends at a line feed, a carriage return or the two together.
- Every line has to be UTF-8, even in a comment. One byte-order mark can come first.
- A line after the loop is refused, so that an update which wasn't indented is noticed.
- As in Python, the lines under an `if` have to line up, and an `elif` or an `else` needs an `if` that lines up with it. `else if` means `elif`.
- A variable or a function can't be called `while`, `until`, `if`, `elif`, `else`, `and`, `or`, `not`, `True`, `False`, `break`, `continue` or `return`.
- A function's name can have dots in it, as `math.sqrt` does. A variable's can't, so `math.pi` is refused.
- `--i` inside an expression is refused, since C and Python disagree about it.
- Brackets nested 1,000 deep are refused, since they could overflow the stack. There's no other limit on size.
