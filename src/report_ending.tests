// The formulas' verdict: a loop that stops, never runs, never stops, or has an unsolved comparison.
import ./helpers { report_of, section_of }

test "a loop that stops has its pass and its final values" {
  source = "i = 0;total = 0;x = 1;while total < 1_000_000:; i++; total += i; x *= 2"
  expect section_of("When", source)
    == ["The loop stops after 1,414 passes, the first time that total >= 1_000_000."]
  expect section_of("Final", source) == ["i = 1,414", "total = 1,000,405", "x is unsolved"]
  expect section_of("Skipped", source).is_empty()
}

test "no passes, and one pass" {
  expect section_of("When", "i = 5;while i < 5:; i++")
    == ["The loop stops before its first pass, because i >= 5 already."]
  expect section_of("Final", "i = 5;while i < 5:; i = 0") == ["i = 5"]
  expect section_of("When", "i = 4;while i < 5:; i++")
    == ["The loop stops after 1 pass, the first time that i >= 5."]
}

test "a loop that never runs is said to stop, though its variable is unsolved" {
  source = """
    x = 100
    while x < 9:
        x *= 2
    """
  expect report_of(source) == """
    Left unsolved
      x is unsolved, because a pass multiplies its old value instead of just adding to it.
        line 3: x *= 2

    When it stops
      The loop stops before its first pass, because x >= 9 already.

    Final values
      x = 100

    """
}

test "a loop that never runs ends with its starting values, and traces just pass 0" {
  source = """
    a = 1200
    b = 0
    steps = 0
    until b == 0:
        a = a % b
        b = a - b
        steps += 1
    """
  expect report_of(source) == """
    Formulas, after n passes
      steps = n

    Left unsolved
      a is unsolved, because a and b depend on each other.
        line 5: a = a % b
      b is unsolved, because a and b depend on each other.
        line 6: b = a - b

    When it stops
      The loop stops before its first pass, because b == 0 already.

    Trace
      n  steps
      0      0  <- stops

    Final values
      a = 1,200
      b = 0
      steps = 0

    """
}

test "a loop that never runs has no unsolved final value" {
  expect section_of("Final", "i = 5;x = 7;while i < 5:; i++; x *= 2") == ["i = 5", "x = 7"]
}

test "a loop whose sides stop moving never stops" {
  expect section_of("When", "i = 0;while i < 10:; i = 1") == [
    "The loop never stops, because i >= 10 is never true.",
    "  for n >= 0:  i < 10",
    "The left side minus the right is -9  (for n >= 1; before that it's -10).",
    "That stays the same however many more passes there are.",
  ]
  expect section_of("When", "i = 0;while i >= 0:; i++")[1..3]
    == ["  for n = 0:   i == 0", "  for n >= 1:  i > 0"]
}

test "a skipped equality test is pointed out, with a way to mend it" {
  source = "i = 0;while i != 10:; i += 3"
  expect section_of("When", source) == [
    "The loop never stops, because i == 10 is never true.",
    "  for n = 0 to 3:  i < 10",
    "  for n >= 4:      i > 10",
    "The left side minus the right is 3*n - 10.",
    "Its highest power wins in the end, and only takes the two sides further apart.",
  ]
  expect section_of("Skipped", source) == [
    "Pass 4 jumps over i == 10: it goes from 9 < 10 to 12 > 10.",
    "To stop after pass 4, write `while i < 10` or `until i >= 10`.",
  ]
  expect section_of("Final", source).is_empty()
  expect section_of("Skipped", "i = 5;while i != 0:; i -= 2")[1]
    == "To stop after pass 3, write `while i > 0` or `until i <= 0`."
}

test "an equality test that's skipped and then met is pointed out too" {
  source = """
    # A ball is thrown upward.
    height = 0
    speed = 8
    last = 99
    until height == 10:
        last = height
        height += speed
        speed -= 3
    """
  expect report_of(source) == """
    Formulas, after n passes
      speed = -3*n + 8
      height = (-3*n^2 + 19*n) / 2
      last = (-3*n^2 + 25*n - 22) / 2  (for n >= 1; before that it's 99)

    When it stops
      The loop stops after 5 passes, the first time that height == 10.

    Skipped equality test
      Pass 2 jumps over height == 10: it goes from 8 < 10 to 13 > 10.
      To stop after pass 2, write `while height < 10` or `until height >= 10`.

    Trace
      n  height  speed  last
      0       0      8    99
      1       8      5     0
      2      13      2     8  <- skips the test
      3      15     -1    13
      4      14     -4    15
      5      10     -7    14  <- stops

    Final values
      height = 10
      speed = -7
      last = 14

    """
}

test "there's no guess about an unsolved comparison" {
  source = "x = 1;while x < 9:; x *= 2"
  expect section_of("When", source)
    == ["The test x >= 9 is unsolved, because it depends on x.", "The loop may or may not stop."]
  expect section_of("Final", source).is_empty()
}

test "a loop that does run stays unsolved, though it would stop after one pass" {
  source = """
    x = 8
    steps = 0
    while x < 9:
        steps += 1
        x = x * 2 // steps
    """
  expect report_of(source) == """
    Formulas, after n passes
      steps = n

    Left unsolved
      x is unsolved, because line 5 uses division.
        line 5: x = x * 2 // steps

    When it stops
      The test x >= 9 is unsolved, because it depends on x.
      The loop may or may not stop.

    Trace, if the loop gets that far
              n      steps
              0          0
              1          1
              2          2
              3          3
              4          4
              5          5
            ...
      1,000,000  1,000,000

    To run this loop pass by pass, add --run.

    """
}

test "a comparison that uses something unsupported stays unsolved, even if it starts out met" {
  source = "x = 100;while {each("x / 2", "abs(x)", "x + 0.5", "x + 0 * (x % 2)")} < 9:; x *= 2"
  expect section_of("When", source).last() == "The loop may or may not stop."
  expect section_of("Final", source).is_empty()
}
