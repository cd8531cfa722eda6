// The formulas, and then what's left unsolved.
import ./helpers { report_of, section_of }

test "the order of the updates changes the formula" {
  top = "total = 0;i = 0;while i < 9:;"
  expect section_of("Formulas", top + " i += 1; total += i") == ["i = n", "total = (n^2 + n) / 2"]
  expect section_of("Formulas", top + " total += i; i += 1") == ["i = n", "total = (n^2 - n) / 2"]
}

test "a replaced variable's first values are given beside its formula" {
  expect section_of("Formulas", "i = 0;a = 7;b = 8;while i < 9:; b = a; a = i; i++") == [
    "i = n",
    "a = n - 1  (for n >= 1; before that it's 7)",
    "b = n - 2  (for n >= 2; before that it's 8, 7)",
  ]
}

test "the number of passes isn't named after a variable" {
  expect section_of("Formulas, after k passes", "n = 5;while n > 0:; n--") == ["n = -k + 5"]
  expect section_of("Formulas", "n = 5;k = 0;passes = 1;while n > 0:; k++")
    == ["n = 5", "k = passes_", "passes = 1"]
}

test "each unsolved variable is named with its updates" {
  expect section_of("Left unsolved", "x = 1;y = 0;z = 0;while x < 9:; x *= 2; y += x; z = z % 2")
    == [
      "x is unsolved, because a pass multiplies its old value instead of just adding to it.",
      "  line 5: x *= 2",
      "y is unsolved, because it depends on x.",
      "  line 6: y += x",
      "z is unsolved, because line 7 uses a remainder.",
      "  line 7: z = z % 2",
    ]
  expect section_of("Left unsolved", "a = 1;b = 1;while a < 9:; a += b; b += a")[0]
    == "a is unsolved, because a and b depend on each other."
}

test "a decimal, a bit operation or a call is named however it's spelled" {
  (code, reason) = each(
    ("x += .5", "uses a number with a decimal point"),
    ("x = ~i", "uses a bit operation"),
    ("x += math.sqrt(i)", "calls a function"),
    ("if Math.abs(~i) > .5: x++", "depends on an `if`"),
  )
  source = "i = 0;x = 0;while i < 9:; i++; {code}"
  expect section_of("Left", source)[0] == "x is unsolved, because line 5 {reason}."
  expect section_of("Final", source) == ["i = 9", "x is unsolved"]
}

test "an unsupported update is named even if its result is thrown away" {
  expect section_of("Left unsolved", "x = 1;while x < 9:; x /= 2; x = 3")
    == ["Line 3 uses division, but x is replaced afterward.", "  line 3: x /= 2"]
}

test "a square that cancels out is solved, beside a variable that isn't" {
  source = """
    i = 0
    x = 5
    y = 1
    while i < 3:
        i += 1
        x += x * (i - i) * x + i
        y *= i
    """
  expect report_of(source) == """
    Formulas, after n passes
      i = n
      x = (n^2 + n + 10) / 2

    Left unsolved
      y is unsolved, because a pass multiplies its old value instead of just adding to it.
        line 7: y *= i

    When it stops
      The loop stops after 3 passes, the first time that i >= 3.

    Trace
      n  i   x
      0  0   5
      1  1   6
      2  2   8
      3  3  11  <- stops

    Final values
      i = 3
      x = 11
      y is unsolved

    To run this loop pass by pass, add --run.

    """
}

test "a line that multiplies and has an operator that's unsupported gets one of those reasons" {
  multiplied = "a pass multiplies its old value instead of just adding to it"
  (code, reason) = each(
    ("x * x << 1", multiplied),
    ("2 * x * x << 1", "line 3 uses a bit operation"),
    ("2 * x * x << 1 * 1 * 1", multiplied),
    ("2 * x * x << 1 + 1 * 1", "line 3 uses a bit operation"),
    ("1 - 2 * x * x & 1 | 1", multiplied),
    ("2 * x * x + 1 << 1", multiplied),
    ("2 * x * x % 7", "line 3 uses a remainder"),
    ("2 * x * x ^ 1 ^ 1", multiplied),
  )
  expect section_of("Left", "x = 1;while x < 9:; x = {code}")[0]
    == "x is unsolved, because {reason}."
}

test "squarings that end in a remainder are listed, and aren't worked out" {
  source = "i = 0\nx = 0\nwhile i < 5:\n i++\n x = i\n" + " x = x * x\n".repeat(13) + " x %= 7\n"
  squarings = List.filled_by(13, i => "line {6 + i}: x = x * x").join("\n    ")
  expect report_of(source) == """
    Formulas, after n passes
      i = n

    Left unsolved
      x is unsolved, because line 19 uses a remainder.
        line 5: x = i
        {squarings}
        line 19: x %= 7

    When it stops
      The loop stops after 5 passes, the first time that i >= 5.

    Trace
      n  i
      0  0
      1  1
      2  2
      3  3
      4  4
      5  5  <- stops

    Final values
      i = 5
      x is unsolved

    To run this loop pass by pass, add --run.

    """
}
