import ./helpers { report_of, section_of }

test "the order of the updates changes the formula" {
  top = "total = 0;i = 0;while i < 9:;"
  expect section_of("Formulas", top + " i += 1; total += i") == ["i = n", "total = (n^2 + n) / 2"]
  expect section_of("Formulas", top + " total += i; i += 1") == ["i = n", "total = (n^2 - n) / 2"]
}

test "a replaced variable's first values are given beside its formula" {
  expect section_of("Formulas", "i = 0;a = 7;b = 8;while i < 9:; b = a; a = i; i++") == [
    "i = n",
    "a = n - 1  (for n >= 1; before that it's 7)",
    "b = n - 2  (for n >= 2; before that it's 8, 7)",
  ]
}

test "the number of passes isn't named after a variable" {
  expect section_of("Formulas, after k passes", "n = 5;while n > 0:; n--") == ["n = -k + 5"]
  expect section_of("Formulas", "n = 5;k = 0;passes = 1;while n > 0:; k++")
    == ["n = 5", "k = passes_", "passes = 1"]
}

test "each unsolved variable is named with its updates" {
  expect section_of("Left unsolved", "x = 1;y = 0;z = 0;while x < 9:; x *= 2; y += x; z = z % 2")
    == [
      "x is unsolved, because a pass multiplies its old value instead of just adding to it.",
      "  line 5: x *= 2",
      "y is unsolved, because it depends on x.",
      "  line 6: y += x",
      "z is unsolved, because line 7 uses a remainder.",
      "  line 7: z = z % 2",
    ]
  expect section_of("Left unsolved", "a = 1;b = 1;while a < 9:; a += b; b += a")[0]
    == "a is unsolved, because a and b depend on each other."
}

test "a decimal, a bit operation or a call is named however it's spelled" {
  (code, reason) = each(
    ("x += .5", "uses a number with a decimal point"),
    ("x = ~i", "uses a bit operation"),
    ("x += math.sqrt(i)", "calls a function"),
    ("if Math.abs(~i) > .5: x++", "depends on an `if`"),
  )
  source = "i = 0;x = 0;while i < 9:; i++; {code}"
  expect section_of("Left", source)[0] == "x is unsolved, because line 5 {reason}."
  expect section_of("Final", source) == ["i = 9", "x is unsolved"]
}

test "an unsupported update is named even if its result is thrown away" {
  expect section_of("Left unsolved", "x = 1;while x < 9:; x /= 2; x = 3")
    == ["Line 3 uses division, but x is replaced afterward.", "  line 3: x /= 2"]
}

test "a loop that stops has its pass and its final values" {
  source = "i = 0;total = 0;x = 1;while total < 1_000_000:; i++; total += i; x *= 2"
  expect section_of("When", source)
    == ["The loop stops after 1,414 passes, the first time that total >= 1_000_000."]
  expect section_of("Final", source) == ["i = 1,414", "total = 1,000,405", "x is unsolved"]
  expect section_of("Skipped", source).is_empty()
}

test "no passes, and one pass" {
  expect section_of("When", "i = 5;while i < 5:; i++")
    == ["The loop stops before its first pass, because i >= 5 already."]
  expect section_of("Final", "i = 5;while i < 5:; i = 0") == ["i = 5"]
  expect section_of("When", "i = 4;while i < 5:; i++")
    == ["The loop stops after 1 pass, the first time that i >= 5."]
}

test "a skipped equality test is pointed out, with a way to mend it" {
  source = "i = 0;while i != 10:; i += 3"
  expect section_of("When", source) == [
    "The loop never stops, because i == 10 is never true.",
    "  for n = 0 to 3:  i < 10",
    "  for n >= 4:      i > 10",
    "The left side minus the right is 3*n - 10.",
    "Its highest power wins in the end, and only takes the two sides further apart.",
  ]
  expect section_of("Skipped", source) == [
    "Pass 4 jumps over i == 10: it goes from 9 < 10 to 12 > 10.",
    "To stop after pass 4, write `while i < 10` or `until i >= 10`.",
  ]
  expect section_of("Final", source).is_empty()
  expect section_of("Skipped", "i = 5;while i != 0:; i -= 2")[1]
    == "To stop after pass 3, write `while i > 0` or `until i <= 0`."
}

test "a loop whose sides stop moving never stops" {
  expect section_of("When", "i = 0;while i < 10:; i = 1") == [
    "The loop never stops, because i >= 10 is never true.",
    "  for n >= 0:  i < 10",
    "The left side minus the right is -9  (for n >= 1; before that it's -10).",
    "That stays the same however many more passes there are.",
  ]
  expect section_of("When", "i = 0;while i >= 0:; i++")[1..3]
    == ["  for n = 0:   i == 0", "  for n >= 1:  i > 0"]
}

test "there's no guess about an unsolved comparison" {
  source = "x = 1;while x < 9:; x *= 2"
  expect section_of("When", source)
    == ["The test x >= 9 is unsolved, because it depends on x.", "The loop may or may not stop."]
  expect section_of("Final", source).is_empty()
}

test "the trace has the first passes and the last two" {
  expect section_of("Trace", "i = 0;total = 0;while total < 1_000_000:; i++; total += i") == [
    "    n      i      total",
    "    0      0          0",
    "    1      1          1",
    "    2      2          3",
    "    3      3          6",
    "    4      4         10",
    "    5      5         15",
    "  ...",
    "1,413  1,413    998,991",
    "1,414  1,414  1,000,405  <- stops",
  ]
}

test "the trace doesn't go past the stop" {
  expect section_of("Trace", "i = 5;while i < 5:; i++") == ["n  i", "0  5  <- stops"]
  expect section_of("Trace", "i = 4;while i < 5:; i++") == ["n  i", "0  4", "1  5  <- stops"]
}

test "the trace of an endless loop has its skip and its millionth pass" {
  expect section_of("Trace", "i = 0;while i != 100:; i += 3")[7..] == [
    "      ...",
    "       33         99",
    "       34        102  <- skips the test",
    "      ...",
    "1,000,000  3,000,000",
  ]
}

test "the trace leaves out what's unsolved" {
  expect section_of("Trace, if the loop gets that far", "x = 1;i = 0;while x < 9:; x *= 2; i++")[0]
    == "        n          i"
  expect section_of("Trace", "x = 1;while x < 9:; x *= 2").is_empty()
}

test "a loop that never runs is said to stop, though its variable is unsolved" {
  source = """
    x = 100
    while x < 9:
        x *= 2
    """
  expect report_of(source) == """
    Left unsolved
      x is unsolved, because a pass multiplies its old value instead of just adding to it.
        line 3: x *= 2

    When it stops
      The loop stops before its first pass, because x >= 9 already.

    Final values
      x = 100

    """
}

test "a loop that never runs ends with its starting values, and traces just pass 0" {
  source = """
    a = 1200
    b = 0
    steps = 0
    until b == 0:
        a = a % b
        b = a - b
        steps += 1
    """
  expect report_of(source) == """
    Formulas, after n passes
      steps = n

    Left unsolved
      a is unsolved, because a and b depend on each other.
        line 5: a = a % b
      b is unsolved, because a and b depend on each other.
        line 6: b = a - b

    When it stops
      The loop stops before its first pass, because b == 0 already.

    Trace
      n  steps
      0      0  <- stops

    Final values
      a = 1,200
      b = 0
      steps = 0

    """
}

test "a loop that does run stays unsolved, though it would stop after one pass" {
  source = """
    x = 8
    steps = 0
    while x < 9:
        steps += 1
        x = x * 2 // steps
    """
  expect report_of(source) == """
    Formulas, after n passes
      steps = n

    Left unsolved
      x is unsolved, because line 5 uses division.
        line 5: x = x * 2 // steps

    When it stops
      The test x >= 9 is unsolved, because it depends on x.
      The loop may or may not stop.

    Trace, if the loop gets that far
              n      steps
              0          0
              1          1
              2          2
              3          3
              4          4
              5          5
            ...
      1,000,000  1,000,000

    To run this loop pass by pass, add --run.

    """
}

test "a loop that never runs has no unsolved final value" {
  expect section_of("Final", "i = 5;x = 7;while i < 5:; i++; x *= 2") == ["i = 5", "x = 7"]
}

test "a comparison that uses something unsupported stays unsolved, even if it starts out met" {
  source = "x = 100;while {each("x / 2", "abs(x)", "x + 0.5", "x + 0 * (x % 2)")} < 9:; x *= 2"
  expect section_of("When", source).last() == "The loop may or may not stop."
  expect section_of("Final", source).is_empty()
}

test "a loop that never stops is warned of a line that could end it" {
  source = """
    i = 0
    x = 0
    while i != 10:
        i += 3
        x = 1 // (6 - i)
    """
  expect report_of(source) == """
    Formulas, after n passes
      i = 3*n

    Left unsolved
      x is unsolved, because line 5 uses division.
        line 5: x = 1 // (6 - i)

    When it stops
      The loop never stops, because i == 10 is never true.
        for n = 0 to 3:  i < 10
        for n >= 4:      i > 10
      The left side minus the right is 3*n - 10.
      Its highest power wins in the end, and only takes the two sides further apart.
      Warning: line 5 ends the loop if it divides by zero.

    Skipped equality test
      Pass 4 jumps over i == 10: it goes from 9 < 10 to 12 > 10.
      To stop after pass 4, write `while i < 10` or `until i >= 10`.

    Trace
              n          i
              0          0
              1          3
              2          6
              3          9
              4         12  <- skips the test
              5         15
            ...
      1,000,000  3,000,000

    To run this loop pass by pass, add --run.

    """
}

test "a loop that stops is warned of a line that could end it sooner" {
  source = """
    i = 0
    total = 0
    avg = 0
    while i < 10:
        total += i
        avg = total / i
        i += 1
    """
  expect report_of(source) == """
    Formulas, after n passes
      i = n
      total = (n^2 - n) / 2

    Left unsolved
      avg is unsolved, because line 6 uses division.
        line 6: avg = total / i

    When it stops
      The loop stops after 10 passes, the first time that i >= 10.
      Warning: line 6 ends the loop if it divides by zero.

    Trace
        n   i  total
        0   0      0
        1   1      0
        2   2      1
        3   3      3
        4   4      6
        5   5     10
      ...
        9   9     36
       10  10     45  <- stops

    Final values
      i = 10
      total = 45
      avg is unsolved

    """
}

test "each line inside the loop gets each warning once, in order" {
  source = """
    i = 0
    x = 5
    y = 0
    while i < 3:
        i += 1
        if 10 % i == 0:
            x = abs(x / i) + abs(7 // i)
        x /= 2 - i
        y = i // 0
        y = i
    """
  expect report_of(source) == """
    Formulas, after n passes
      i = n
      y = n

    Left unsolved
      x is unsolved, because line 7 depends on an `if`.
        line 7: x = abs(x / i) + abs(7 // i)
        line 8: x /= 2 - i
      Line 9 uses division, but y is replaced afterward.
        line 9: y = i // 0

    When it stops
      The loop stops after 3 passes, the first time that i >= 3.
      Warning: line 6 ends the loop if it divides by zero.
      Warning: line 7 ends the loop if it divides by zero.
      Warning: line 7 ends the loop if a function it calls fails or exits.
      Warning: line 8 ends the loop if it divides by zero.
      Warning: line 9 ends the loop if it divides by zero.

    Trace
      n  i  y
      0  0  0
      1  1  1
      2  2  2
      3  3  3  <- stops

    Final values
      i = 3
      x is unsolved
      y = 3

    """
}

test "dividing by a written number other than zero gets no warning" {
  source = """
    i = 00
    x = 80
    while i < 2:
        i += 1
        x //= 2
        x += i % -3
        x = x / 2.0 * i + 0.05
    """
  expect report_of(source) == """
    Formulas, after n passes
      i = n

    Left unsolved
      x is unsolved, because line 5 uses division.
        line 5: x //= 2
        line 6: x += i % -3
        line 7: x = x / 2.0 * i + 0.05

    When it stops
      The loop stops after 2 passes, the first time that i >= 2.

    Trace
      n  i
      0  0
      1  1
      2  2  <- stops

    Final values
      i = 2
      x is unsolved

    """
}

test "a comment gets no warning" {
  expect section_of("When", "i = 0;while i < 1:; i++  # f(1 / i); # exit()")
    == ["The loop stops after 1 pass, the first time that i >= 1."]
}

test "--run is suggested just where it would run the loop" {
  (source, is_suggested) = each(
    ("while x < 9:; x *= 2", true),
    ("while x ** 2 < 9:; x++", true),
    ("while x < 9:; x %= 2; x = 9", true),
    ("while x < 9:; x++; print(1 // x)", true),
    ("while x < 9:; x++", false),
    ("while x < 9:; x++; print(x // 2)", false),
    ("while x < 9:; x++; print(1 // x); print(0.5)", false),
    ("while x > 9:; x++; print(1 // x)", false),
    ("while x > 9:; x *= 2", false),
    ("while x < 9:; x /= 2", false),
    ("while x < 9:; if !x: x++", false),
  )
  report = report_of("x = 1;" + source)
  expect report.ends_with("\n\nTo run this loop pass by pass, add --run.\n") == is_suggested
}

test "a solved loop stays solved if it gains an if that only prints" {
  plain = "i = 0\nwhile i < 9:\n i += 2\n"
  printing = plain + " if i % 3 == 0: print(i / 2, i ** 2)\n else:\n  print(0.5)\n"
  expect report_of(printing, may_run: each(false, true)) == report_of(plain)
}

test "a print that could end the loop is warned of" {
  expect section_of("When", "i = 0;while i < 9:; print(i); print(1 // i, abs(i)); i++") == [
    "The loop stops after 9 passes, the first time that i >= 9.",
    "Warning: line 4 ends the loop if it divides by zero.",
    "Warning: line 4 ends the loop if a function it calls fails or exits.",
  ]
}

test "a negative shift, or zero to a negative power, is warned of" {
  source = """
    i = 0
    x = 1
    while i != 5:
        i += 2
        x = 1 << 3 - i
        x >>= 1
        x **= 2 - i
    """
  expect report_of(source) == """
    Formulas, after n passes
      i = 2*n

    Left unsolved
      x is unsolved, because line 5 uses a bit operation.
        line 5: x = 1 << 3 - i
        line 6: x >>= 1
        line 7: x **= 2 - i

    When it stops
      The loop never stops, because i == 5 is never true.
        for n = 0 to 2:  i < 5
        for n >= 3:      i > 5
      The left side minus the right is 2*n - 5.
      Its highest power wins in the end, and only takes the two sides further apart.
      Warning: line 5 ends the loop if it shifts by a negative amount.
      Warning: line 7 ends the loop if it raises zero to a negative power.

    Skipped equality test
      Pass 3 jumps over i == 5: it goes from 4 < 5 to 6 > 5.
      To stop after pass 3, write `while i < 5` or `until i >= 5`.

    Trace
              n          i
              0          0
              1          2
              2          4
              3          6  <- skips the test
              4          8
              5         10
            ...
      1,000,000  2,000,000

    """
}

test "a line's warnings are for dividing, calling, shifting and raising, in that order" {
  source = """
    i = 0
    while i < 2:
        print(2 ** i, (-2) ** -i, i ** 2, i >> 1, i << 0, i ^ i)
        print(i ** -1, 1 << i, abs(i), 1 / i, i >> -1)
        i += 1
    """
  expect report_of(source, may_run: each(false, true)) == """
    Formulas, after n passes
      i = n

    When it stops
      The loop stops after 2 passes, the first time that i >= 2.
      Warning: line 4 ends the loop if it divides by zero.
      Warning: line 4 ends the loop if a function it calls fails or exits.
      Warning: line 4 ends the loop if it shifts by a negative amount.
      Warning: line 4 ends the loop if it raises zero to a negative power.

    Trace
      n  i
      0  0
      1  1
      2  2  <- stops

    Final values
      i = 2

    """
}

test "squarings that end in a remainder are listed, and aren't worked out" {
  source = "i = 0\nx = 0\nwhile i < 5:\n i++\n x = i\n" + " x = x * x\n".repeat(13) + " x %= 7\n"
  squarings = List.filled_by(13, i => "line {6 + i}: x = x * x").join("\n    ")
  expect report_of(source) == """
    Formulas, after n passes
      i = n

    Left unsolved
      x is unsolved, because line 19 uses a remainder.
        line 5: x = i
        {squarings}
        line 19: x %= 7

    When it stops
      The loop stops after 5 passes, the first time that i >= 5.

    Trace
      n  i
      0  0
      1  1
      2  2
      3  3
      4  4
      5  5  <- stops

    Final values
      i = 5
      x is unsolved

    To run this loop pass by pass, add --run.

    """
}
