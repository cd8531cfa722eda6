// Reports of a run: one that stops, stands still, crashes or gives up.
import ./helpers { report_of, section_of }

test "a run follows Python's arithmetic and conditions" {
  source = """
    n = -3
    x = 0
    while n < 2 ** 2:
        if n != 0 and 6 % n == 0:
            x = -7 // n * 2 + n % 2
        elif not -1 < n < 1 or x:
            x -= -n ** 2 + 2 ** 3 ** 2
        n += 1
    """
  expect report_of(source, may_run: true) == """
    Formulas, after k passes
      n = k - 3

    Left unsolved
      x is unsolved, because line 7 depends on an `if`.
        line 5: x = -7 // n * 2 + n % 2
        line 7: x -= -n ** 2 + 2 ** 3 ** 2

    When it stops
      The loop stops after 7 passes, the first time that n >= 2 ** 2.

    Trace
      k   n     x
      0  -3     0
      1  -2     5
      2  -1     6
      3   0    15
      4   1  -497
      5   2   -13
      6   3    -8
      7   4    -5  <- stops

    Final values
      n = 4
      x = -5

    """
}

test "a run lists five skips, counts the rest, and marks each one in its trace" {
  source = """
    a = 144
    b = 89
    steps = 0
    while a != b:
        if a > b:
            a -= b
        else:
            b -= a
        steps += 1
    """
  expect report_of(source, may_run: true) == """
    Formulas, after n passes
      steps = n

    Left unsolved
      a is unsolved, because line 6 depends on an `if`.
        line 6: a -= b
      b is unsolved, because line 8 depends on an `if`.
        line 8: b -= a

    When it stops
      The loop stops after 10 passes, the first time that a == b.

    Skipped equality test
      Pass 1 jumps over a == b: it goes from 144 > 89 to 55 < 89.
      Pass 2 jumps over a == b: it goes from 55 < 89 to 55 > 34.
      Pass 3 jumps over a == b: it goes from 55 > 34 to 21 < 34.
      Pass 4 jumps over a == b: it goes from 21 < 34 to 21 > 13.
      Pass 5 jumps over a == b: it goes from 21 > 13 to 8 < 13.
      The run made 9 such jumps in all.

    Trace
        n    a   b  steps
        0  144  89      0
        1   55  89      1  <- skips the test
        2   55  34      2  <- skips the test
        3   21  34      3  <- skips the test
        4   21  13      4  <- skips the test
        5    8  13      5  <- skips the test
      ...
        9    1   2      9  <- skips the test
       10    1   1     10  <- stops

    Final values
      a = 1
      b = 1
      steps = 10

    """
}

test "a loop of exactly a million passes stops" {
  source = """
    i = 0
    total = 0
    while i < 1_000_000:
        if i % 3 == 0 or i % 5 == 0:
            total += i
        i += 1
    """
  expect report_of(source, may_run: true) == """
    Formulas, after n passes
      i = n

    Left unsolved
      total is unsolved, because line 5 depends on an `if`.
        line 5: total += i

    When it stops
      The loop stops after 1,000,000 passes, the first time that i >= 1_000_000.

    Trace
              n          i            total
              0          0                0
              1          1                0
              2          2                0
              3          3                0
              4          4                3
              5          5                3
            ...
        999,999    999,999  233,332,166,669
      1,000,000  1,000,000  233,333,166,668  <- stops

    Final values
      i = 1,000,000
      total = 233,333,166,668

    """
}

test "a run that stands still never stops" {
  source = """
    i = 0
    total = 0
    while i < 10:
        if i % 2 == 0:
            total += i
            i += 1
    """
  expect report_of(source, may_run: true) == """
    Left unsolved
      i is unsolved, because line 6 depends on an `if`.
        line 6: i += 1
      total is unsolved, because line 5 depends on an `if`.
        line 5: total += i

    When it stops
      The loop never stops, because pass 2 leaves every variable as it was.

    Trace
      n  i  total
      0  0      0
      1  1      0
      2  1      0

    """
}

test "`//` is a division, and never starts a comment" {
  source = """
    i = 0
    step = 3
    while i < 10:
        i += 2 // step
    """
  expect report_of(source, may_run: true) == """
    Formulas, after n passes
      step = 3

    Left unsolved
      i is unsolved, because line 4 uses division.
        line 4: i += 2 // step

    When it stops
      The loop never stops, because pass 1 leaves every variable as it was.

    Trace
      n  i  step
      0  0     3
      1  0     3

    """
}

test "a run's crash takes the place of the formulas' verdict" {
  source = """
    i = 0
    x = 0
    while i != 10:
        i += 3
        x = 1 // (6 - i)
    """
  expect report_of(source, may_run: true) == """
    Formulas, after n passes
      i = 3*n

    Left unsolved
      x is unsolved, because line 5 uses division.
        line 5: x = 1 // (6 - i)

    When it stops
      The loop crashes on pass 2, because line 5 divides by zero.

    Trace
      n  i  x
      0  0  0
      1  3  0

    """
}

test "a run that gives up is followed by the usual verdict" {
  source = """
    x = 1
    while x != 100:
        x *= 2
    """
  expect report_of(source, may_run: true) == """
    Left unsolved
      x is unsolved, because a pass multiplies its old value instead of just adding to it.
        line 3: x *= 2

    When it stops
      The run gave up on pass 3,322, because line 3 makes a number of more than 1,000 digits.
      The test x == 100 is unsolved, because it depends on x.
      The loop may or may not stop.

    Skipped equality test
      Pass 7 jumps over x == 100: it goes from 64 < 100 to 128 > 100.
      To stop after pass 7, write `while x < 100` or `until x >= 100`.

    Trace
      n    x
      0    1
      1    2
      2    4
      3    8
      4   16
      5   32
      6   64
      7  128  <- skips the test

    """
}

test "a run that goes round in a circle gives up, and traces its last two passes" {
  source = """
    x = 1
    while x != 0:
        x = -x
    """
  expect report_of(source, may_run: true) == """
    Left unsolved
      x is unsolved, because a pass multiplies its old value instead of just adding to it.
        line 3: x = -x

    When it stops
      The run gave up after 1,000,000 passes.
      The test x == 0 is unsolved, because it depends on x.
      The loop may or may not stop.

    Skipped equality test
      Pass 1 jumps over x == 0: it goes from 1 > 0 to -1 < 0.
      Pass 2 jumps over x == 0: it goes from -1 < 0 to 1 > 0.
      Pass 3 jumps over x == 0: it goes from 1 > 0 to -1 < 0.
      Pass 4 jumps over x == 0: it goes from -1 < 0 to 1 > 0.
      Pass 5 jumps over x == 0: it goes from 1 > 0 to -1 < 0.
      The run made 1,000,000 such jumps in all.
      To stop after pass 1, write `while x > 0` or `until x <= 0`.

    Trace
              n   x
              0   1
              1  -1  <- skips the test
              2   1  <- skips the test
              3  -1  <- skips the test
              4   1  <- skips the test
              5  -1  <- skips the test
            ...
        999,999  -1  <- skips the test
      1,000,000   1  <- skips the test

    """
}

test "a run that gives up leaves the rest to the formulas, if they solve the comparison" {
  source = """
    i = 0
    f = 1
    while i < 500:
        i += 1
        f *= i
    """
  expect report_of(source, may_run: true) == """
    Formulas, after n passes
      i = n

    Left unsolved
      f is unsolved, because a pass multiplies its old value instead of just adding to it.
        line 5: f *= i

    When it stops
      The run gave up on pass 450, because line 5 makes a number of more than 1,000 digits.
      The loop stops after 500 passes, the first time that i >= 500.

    Trace
        n    i
        0    0
        1    1
        2    2
        3    3
        4    4
        5    5
      ...
      499  499
      500  500  <- stops

    Final values
      i = 500
      f is unsolved

    """
}

test "the formulas' verdict keeps its warnings after a run gives up" {
  source = "i = 0;x = 0;while i < 9:; x = 2 ** (1 - i) // (i + 1); i++"
  expect section_of("When", source, may_run: true) == [
    "The run gave up on pass 3, because line 4 has a negative exponent.",
    "The loop stops after 9 passes, the first time that i >= 9.",
    "Warning: line 4 ends the loop if it divides by zero.",
  ]
}

test "a run gives up on zero to a negative power, which is then warned of" {
  source = """
    i = 0
    while i < 5:
        print(i ** -1)
        i += 1
    """
  expect report_of(source, may_run: true) == """
    Formulas, after n passes
      i = n

    When it stops
      The run gave up on pass 1, because line 3 has a negative exponent.
      The loop stops after 5 passes, the first time that i >= 5.
      Warning: line 3 ends the loop if it raises zero to a negative power.

    Trace
      n  i
      0  0
      1  1
      2  2
      3  3
      4  4
      5  5  <- stops

    Final values
      i = 5

    """
}

test "a solved loop's run can reach the stop, or give up and leave it to the formulas" {
  expect section_of("When", "i = 1;while i < 9:; print(1 // i); i++", may_run: true)
    == ["The loop stops after 8 passes, the first time that i >= 9."]
  expect section_of("When", "i = 1;while i > 0:; print(1 // i); i++", may_run: true)[..2] == [
    "The run gave up after 1,000,000 passes.",
    "The loop never stops, because i <= 0 is never true.",
  ]
}
