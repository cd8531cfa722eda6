# What This Loop Computes

You can trace five passes of a loop by hand, but not a million. `loopcalc` is a command that shows a beginning programmer what a small loop of additions computes. It finds an exact formula for each variable, and the pass on which the loop stops. If the loop never stops, it says why. If the loop jumps over the equality test that would have stopped it, it points that out.

## Getting started
Build it with `stet release -o out/loopcalc`. Then give it a file that has some starting values and a loop. If you name no file, it reads the loop from standard input.

```
$ cat examples/total.loop
i = 0
total = 0
while total < 1_000_000:
    i += 1
    total += i
$ out/loopcalc examples/total.loop
Formulas, after n passes
  i = n
  total = (n^2 + n) / 2

When it stops
  The loop stops after 1,414 passes, the first time that total >= 1_000_000.

Trace
      n      i      total
      0      0          0
      1      1          1
      2      2          3
      3      3          6
      4      4         10
      5      5         15
    ...
  1,413  1,413    998,991
  1,414  1,414  1,000,405  <- stops

Final values
  i = 1,414
  total = 1,000,405
```

There are more loops to try. examples/skip.loop never stops, and examples/unsolved.loop can only be partly solved. If a loop has no formula or might crash, add `--run` to have it [run pass by pass](#running-a-loop-pass-by-pass).

## What's proved, and what's only tested
Stet's compiler has proved these for every loop, and for any number of passes:
- Each formula gives the value that running the updates in their written order gives.
- The pass that the loop is said to stop on is the first that would stop it. If it's said never to stop, no pass would.
- The skipped equality tests, and the values in the trace and at the end, are the running loop's.
- A run always ends, shows what running your lines gives, and agrees with the formulas.

The proofs about formulas take it that no line ends the loop early, as a division by zero would. The report warns of such lines, but the warnings are only tested.

The proofs start once the loop's text has been read, and end before the answers are put into words. So reading the loop and wording the report are only tested, against Python on thousands of random loops. It's also only tested that a supported loop does get its formulas, and that the right loops are run or refused. [The proofs in detail](#the-proofs-in-detail) and [the tests in detail](#the-tests-in-detail) come after the rules for writing a loop.

## Writing a loop
1. Give each variable a whole number to start with, one to a line.
2. Write `while` or `until`, and one comparison: `==`, `!=`, `<`, `<=`, `>` or `>=`. It's tested before each pass.
3. Indent the updates below it. They use `=`, `+=`, `-=`, `*=`, `++` or `--`.

The comparison and the updates can use whole numbers of any size, variables, `+`, `-`, `*` and brackets. Write a number in digits, and not as `1e6` or `+5`. A whole number with a leading zero, such as `010`, is refused, though `0` and `00` are zero. `++` and `--` go after the variable. `#` starts a comment. `//` never does, so `i += 2 // step` is read as a division.

A variable is solved if a pass adds to it (`total += i * i`) or replaces it (`last = i`), using only other solved variables. These are named and left unsolved, along with whatever depends on them:
- a variable that's multiplied, as in `x *= 2`
- variables that depend on each other, as Fibonacci's do
- division, remainders, powers, bit operations, decimals and function calls
- an update under an `if`, `elif` or `else`

If the starting values already meet the comparison, the loop is said to stop before its first pass, whatever its updates are, and every variable's final value is its starting value. A comparison that itself uses something unsupported is always left unsolved.

An `if`'s condition can use all of that arithmetic, comparisons, `and`, `or`, `not`, `True` and `False`, or C's spellings of them. It can't change a variable, as `i++ > 3` would. A function's arguments can only be arithmetic, and a call is taken to change no variable. Only the loop's own equality test is checked for skips, and not an `if`'s.

## Warnings
If the loop is said never to stop, or to stop after one pass or more, you're warned of each line inside it that could end it sooner. That's a line that:
- divides or takes a remainder, unless it's by a written number other than zero
- calls a function
- shifts with `<<` or `>>`, unless the amount is a written number that isn't negative
- raises to a power with `**`, unless the base is a written number other than zero, or the exponent is a written number that isn't negative

A condition counts, as do the arguments of a function or a print, and an update that's under an `if` or is replaced afterward. Other errors aren't looked for. In particular, overflow isn't, in whole numbers or in decimals. So a loop that would overflow in C or Java can be said never to stop, and `2.0 ** i` gets no warning.

## Refusals and exit codes
A line that isn't in one of these forms and isn't a print, such as `break`, is refused with its number. If a refused line has an unusual or invisible space outside its texts and comment, as pasted text often does, the message names the first, as in `U+00A0`, and says to replace it. The exit code is 0 for a report, 1 for a refused loop, 2 for a wrong option or an unreadable file, and 3 if output was lost. A closed pipe ends it with 141, as it does other commands.

## How long it takes
The time grows with the formulas' degree, the number of variables and the length of the numbers. It hardly depends on the number of passes. One formula of degree 500 takes under a second with small numbers, and several seconds with numbers in the millions. Degree 2,000 takes about a minute. A chain of 100 formulas up to degree 200 can take five seconds. A power takes next to no time if it's replaced before the end of the pass, or only goes into something that's unsolved. But it can still be worked out where terms cancel, as in `x = x - x` or `x *= 0`.

## Printing
A loop can have prints in it and after it. The report doesn't show what they would print.

```
$ cat examples/countdown.loop
i = 3
while i > 0:
    print("T minus", i, end="... ")
    if i % 2 == 0: print('#', i * i)
    i -= 1
print("Liftoff!")
$ out/loopcalc examples/countdown.loop
Formulas, after n passes
  i = -n + 3

When it stops
  The loop stops after 3 passes, the first time that i <= 0.

Trace
  n  i
  0  3
  1  2
  2  1
  3  0  <- stops

Final values
  i = 0
```

A print is `print(`, any number of arguments with commas between them, and `)`, all on one line.
- An argument is arithmetic, as in an update, or a text in single or double quotes. `end=` and `sep=` may each come once after those, with a text.
- Within a text, `#`, commas and brackets are ordinary characters, and a backslash takes the next character with it.
- A print can stand wherever an update can, even as the only line of the loop or of a branch.
- Prints can follow the loop, lined up with its `while` or `until`. Those have no effect on the report. Only more of them, comments and blank lines can come after one.

The report's line numbers count the prints. Printing leaves nothing unsolved and isn't a call, so a solved loop stays solved if it gains an `if` that only prints. But inside the loop, a print's arithmetic can end it as an update's can. So `print(10 // i)` and `print(abs(i))` get warnings.

These are refused, with exit code 1 and the line's number:
- a print before the loop, or anything else after a print that follows the loop
- an unclosed text or bracket, or a variable with no starting value
- `f"..."` or another prefix, triple quotes, or two texts with no comma between them
- a text in arithmetic, in brackets or in a call, as in `"*" * i` or `len("a")`
- a comparison as an argument, or another option, such as `flush=`

## Running a loop pass by pass
`--run` runs the loop pass by pass. A report suggests it wherever it would do so.

```
$ cat examples/euclid.loop
a = 1071
b = 462
rest = 0
while b != 0:
    rest = a % b
    a = b
    b = rest
$ out/loopcalc --run examples/euclid.loop
Left unsolved
  a is unsolved, because a and b depend on each other.
    line 6: a = b
  b is unsolved, because a and b depend on each other.
    line 7: b = rest
  rest is unsolved, because it depends on a.
    line 5: rest = a % b

When it stops
  The loop stops after 3 passes, the first time that b == 0.

Trace
  n      a    b  rest
  0  1,071  462     0
  1    462  147   147
  2    147   21    21
  3     21    0     0  <- stops

Final values
  a = 21
  b = 0
  rest = 0
```

A loop is run, or else refused, if anything in it is unsolved or unsupported. Prints, and an `if` that only prints, don't count as unsupported. A solved loop is never refused. It's run if it has a warning and a run would accept all its lines, and otherwise it gets its usual report. So does any loop whose usual report says that it stops before its first pass.

It runs whole-number arithmetic, and `if`, `elif` and `else`, as Python does:
- `//` rounds down, and `%` takes its divisor's sign. Both rank with `*`, from the left. `-2 ** 2` is -4, and `2 ** 3 ** 2` is 512.
- Comparisons bind tighter than `not`, and then come `and` (`&&`) and `or` (`||`). `0 < i < 5` means `0 < i and i < 5`. A condition is worked out only until its answer is known. Any number but zero is true.

It refuses `/`, `^`, `!`, bit operations, decimals, calls and truth values that are used as numbers, with exit code 1 and the first such line's number.

A print inside the loop shows nothing, but its arithmetic is worked out from the left. So it can be refused, crash or make the run give up, just as an update's can. The one difference is that an argument's last step can be a `/`, as in `print(100 * x / (i + 1))` or `print((x / 2))`. The run works out the left side and then the right, and crashes if that's zero. It doesn't work out the quotient. Any other `/` is refused, as in `print(x / i * 100)`.

The first of these to happen ends the run. The comparison belongs to the pass after it.
- The loop stops.
- It crashes, because a line divides or takes a remainder by zero.
- A pass leaves every variable as it was, so it never stops. A longer cycle isn't noticed.
- The run gives up, after 1,000,000 passes, on a negative exponent (even in `0 ** -1`), or when any step of a line's arithmetic makes a number of more than 1,000 digits.

"Formulas" and "Left unsolved" stay as they are, and the rest comes from the run, with no warnings. The first five skips of an equality test are listed, and all are counted. The advice on them is left out if the run reaches the stop, and only then are there final values. The trace has every variable, for passes 0 to 5, the two around each listed skip, and the last two unless a number got too long.

If the run gives up, the usual verdict and its warnings follow. If the formulas solve the comparison, the later sections are then the usual ones too.

A million passes of a short loop take under a second with small numbers, and a second or two with numbers of several hundred digits. The time grows with the loop's length and the number of variables.

## The proofs in detail
These hold for every loop, and for any number of passes. They start once the loop's text has been read, and end before the answers are put into words. They show that a formula is right, but it's only tested that a loop gets one.

src/outline.stet defines what running a loop means for the formulas, and src/meaning.stet for `--run`. Below, a pass "meets the comparison" if it leaves a `while`'s test false, or an `until`'s true.

### The formulas
These proofs take it that an unsupported update, a print or an `if`'s condition changes no other variable, and doesn't end the loop. So a loop that would end by dividing by zero, or in a call of `exit()`, can be said never to stop. The warnings beside that verdict are only tested.

The formulas are worked out from a simpler copy of your loop, and the rules below are proved of that copy. The copy is proved to match your loop until the loop crashes, meets a negative exponent or makes a number of more than 1,000 digits. It's only tested that `/`, `^`, bit operations, decimals and calls are recognized as unsupported, and that supported arithmetic isn't.
- Each formula gives the value that running the updates in their written order gives. A value that's worked out from an unsupported update never gets a formula.
- Adding prints, or `if`s that only print, never changes the values that a variable's formula gives. That the variable still gets a formula, written the same way, is only tested.
- A formula's value at a given pass is exact, and so is rewriting it in powers of n.
- The stopping pass meets the comparison, and no earlier pass does.
- The loop is said to stop before its first pass exactly when its starting values meet a supported comparison. Then every variable's final value is its starting value, and the trace has just pass 0.
- If the loop is said never to stop, no pass meets the comparison.
- The reason for that is true. The sides compare as shown in each range of passes, and the formula for the left side minus the right is correct. If the sides are said to stay the same distance apart, or to move further apart, then from some pass on they always do.
- The passes that are said to skip the loop's equality test are exactly those on which the two sides jump past each other while the loop is running. They're in order, and the values before and after each are the running loop's.
- With the suggested comparison, the loop would stop on the first skip and no sooner.
- The trace has passes 0 to 5, the two around each skip, and the last two or else the millionth. It has no others, and none after a known stop. Just the stop and the skips are marked.
- The values in the trace, and the final values, are the running loop's. Every solved variable gets them. An unsolved one gets none, except for its final value in a loop that never runs.
- Every update that uses something unsupported, or whose variable is unsolved, is listed under "Left unsolved".

### A run
- It always ends, within 1,000,000 passes.
- Each value that it keeps for the trace or the end is what running the lines in their written order gives.
- Its stop or crash is real, and is the first. It gives up only at one of its three limits, and names the right pass and line.
- If it finds that the loop never stops, then no pass ever meets the comparison or crashes.
- It lists just the first five skips, with the right values, and counts them all. With the suggested comparison, the loop would stop on the first skip and no sooner.
- Its values agree with each formula.
- If the formulas say when the loop stops, or that it never does, the run says the same unless it crashes or gives up. It never goes past their stop.

### Checked on every run
These aren't proved. The program checks them as it goes, and would stop sooner than give a wrong answer.
- Reducing a formula's fraction leaves no remainder.
- The solver never uses an update that it passed over.
- `--run` never works out anything that it should have refused.

## The tests in detail
Everything in this list is only tested.
- The loop is read correctly, and no part of a line is ignored. Python's own parser judges 5,500 random loops with a damaged line, of which 1,500 are drawn with prints. Each has to be refused at its first bad line, or else get a report that's right for the damaged loop.
- A refusal names an unusual space. 19 of them are tried in each part of each kind of line.
- The answers are turned into the right text. That covers the digits, the written formulas, the wording, the trace's layout, and that each answer is printed in its place. Python runs 3,800 random loops, and checks their printed reports.
- Just the right lines get warnings. Python's parser says which those are in the same loops, and any division, call, shift or power that ends one of their first passes has to have been warned of.
- An unsolved variable's reason is true, an update that's said to be replaced afterward is, and each formula comes after those that it depends on. The same loops check these.
- `--run` follows Python's rules, and its report is worded correctly. That covers how operators rank and branches nest as they're read, which `/` is a last step, which loops are run or refused, and which passes the trace has and how they're marked. Python checks the whole report for over 4,000 random loops. Only a few of those go past 4,000 passes.
- A solved loop that divides by zero does get run. Wherever Python finds such a crash in the first 200 passes of those loops, and no line is refused, `--run` has to report it.
- Prints that can't fail change nothing in a report but its line numbers, which count them. 800 random loops are compared with and without prints.
- Every loop in the supported forms does get solved, and the command finishes with the right exit code.
- A power that's replaced, or only goes into something unsolved, is passed over without changing the report. 300 random loops have 30 such squarings, and each has to get its report within a second.
- A minus sign or a constant factor doesn't make a loop much slower to solve.

## Changing the program
Run `stet prove --thorough` to check the proofs, and `stet test --thorough --scripts` to run the tests. The scripts in test/ need Python 3.10 or later. NOTES.md has the rules that must always hold, and the finer ones that this page leaves out.

A loop goes through these files in src/. After the first step, explanation.stet leads it through the rest.
1. parser.stet reads the text into a `Script`, which is the loop as it's written.
2. findings.stet gathers what can be said without running it. outliner.stet makes an `Outline`, which is the solver's simpler copy. From that, solver.stet finds the formulas and stopping.stet the stopping pass. hazards.stet finds the lines of the `Script` to warn of.
3. choice.stet decides whether to run it, and runner.stet runs the `Script`.
4. report.stet puts the answers into words.
