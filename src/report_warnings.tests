// The warnings beside the formulas' verdict: which lines get them, and then their order.
import ./helpers { report_of, section_of }

test "a loop that stops is warned of a line that could end it sooner" {
  source = """
    i = 0
    total = 0
    avg = 0
    while i < 10:
        total += i
        avg = total / i
        i += 1
    """
  expect report_of(source) == """
    Formulas, after n passes
      i = n
      total = (n^2 - n) / 2

    Left unsolved
      avg is unsolved, because line 6 uses division.
        line 6: avg = total / i

    When it stops
      The loop stops after 10 passes, the first time that i >= 10.
      Warning: line 6 ends the loop if it divides by zero.

    Trace
        n   i  total
        0   0      0
        1   1      0
        2   2      1
        3   3      3
        4   4      6
        5   5     10
      ...
        9   9     36
       10  10     45  <- stops

    Final values
      i = 10
      total = 45
      avg is unsolved

    """
}

test "a loop that never stops is warned of a line that could end it" {
  source = """
    i = 0
    x = 0
    while i != 10:
        i += 3
        x = 1 // (6 - i)
    """
  expect report_of(source) == """
    Formulas, after n passes
      i = 3*n

    Left unsolved
      x is unsolved, because line 5 uses division.
        line 5: x = 1 // (6 - i)

    When it stops
      The loop never stops, because i == 10 is never true.
        for n = 0 to 3:  i < 10
        for n >= 4:      i > 10
      The left side minus the right is 3*n - 10.
      Its highest power wins in the end, and only takes the two sides further apart.
      Warning: line 5 ends the loop if it divides by zero.

    Skipped equality test
      Pass 4 jumps over i == 10: it goes from 9 < 10 to 12 > 10.
      To stop after pass 4, write `while i < 10` or `until i >= 10`.

    Trace
              n          i
              0          0
              1          3
              2          6
              3          9
              4         12  <- skips the test
              5         15
            ...
      1,000,000  3,000,000

    To run this loop pass by pass, add --run.

    """
}

test "a negative shift, or zero to a negative power, is warned of" {
  source = """
    i = 0
    x = 1
    while i != 5:
        i += 2
        x = 1 << 3 - i
        x >>= 1
        x **= 2 - i
    """
  expect report_of(source) == """
    Formulas, after n passes
      i = 2*n

    Left unsolved
      x is unsolved, because line 5 uses a bit operation.
        line 5: x = 1 << 3 - i
        line 6: x >>= 1
        line 7: x **= 2 - i

    When it stops
      The loop never stops, because i == 5 is never true.
        for n = 0 to 2:  i < 5
        for n >= 3:      i > 5
      The left side minus the right is 2*n - 5.
      Its highest power wins in the end, and only takes the two sides further apart.
      Warning: line 5 ends the loop if it shifts by a negative amount.
      Warning: line 7 ends the loop if it raises zero to a negative power.

    Skipped equality test
      Pass 3 jumps over i == 5: it goes from 4 < 5 to 6 > 5.
      To stop after pass 3, write `while i < 5` or `until i >= 5`.

    Trace
              n          i
              0          0
              1          2
              2          4
              3          6  <- skips the test
              4          8
              5         10
            ...
      1,000,000  2,000,000

    """
}

test "a print that could end the loop is warned of" {
  expect section_of("When", "i = 0;while i < 9:; print(i); print(1 // i, abs(i)); i++") == [
    "The loop stops after 9 passes, the first time that i >= 9.",
    "Warning: line 4 ends the loop if it divides by zero.",
    "Warning: line 4 ends the loop if a function it calls fails or exits.",
  ]
}

test "dividing by a written number other than zero gets no warning" {
  source = """
    i = 00
    x = 80
    while i < 2:
        i += 1
        x //= 2
        x += i % -3
        x = x / 2.0 * i + 0.05
    """
  expect report_of(source) == """
    Formulas, after n passes
      i = n

    Left unsolved
      x is unsolved, because line 5 uses division.
        line 5: x //= 2
        line 6: x += i % -3
        line 7: x = x / 2.0 * i + 0.05

    When it stops
      The loop stops after 2 passes, the first time that i >= 2.

    Trace
      n  i
      0  0
      1  1
      2  2  <- stops

    Final values
      i = 2
      x is unsolved

    """
}

test "the operators' ranks decide whether an operand is a written number" {
  source = """
    i = 0
    while i < 2:
        print(1 << 3 & i, i >> -(-2), i / (-2), i / .5, (-2) ** i, i ^ -1)
        print(i / 2 ^ i)
        print(i << 2 ^ i, i ** 2 ^ i)
        print(i << 1 + 1, i % 0.0)
        print(max(1, abs(2) ** i))
        if !(1 // i) && i: print("1 << i")
        i += 1
    """
  expect report_of(source) == """
    Formulas, after n passes
      i = n

    When it stops
      The loop stops after 2 passes, the first time that i >= 2.
      Warning: line 4 ends the loop if it divides by zero.
      Warning: line 5 ends the loop if it shifts by a negative amount.
      Warning: line 5 ends the loop if it raises zero to a negative power.
      Warning: line 6 ends the loop if it divides by zero.
      Warning: line 6 ends the loop if it shifts by a negative amount.
      Warning: line 7 ends the loop if a function it calls fails or exits.
      Warning: line 7 ends the loop if it raises zero to a negative power.
      Warning: line 8 ends the loop if it divides by zero.

    Trace
      n  i
      0  0
      1  1
      2  2  <- stops

    Final values
      i = 2

    """
}

test "a comment gets no warning" {
  expect section_of("When", "i = 0;while i < 1:; i++  # f(1 / i); # exit()")
    == ["The loop stops after 1 pass, the first time that i >= 1."]
}

test "each line inside the loop gets each warning once, in order" {
  source = """
    i = 0
    x = 5
    y = 0
    while i < 3:
        i += 1
        if 10 % i == 0:
            x = abs(x / i) + abs(7 // i)
        x /= 2 - i
        y = i // 0
        y = i
    """
  expect report_of(source) == """
    Formulas, after n passes
      i = n
      y = n

    Left unsolved
      x is unsolved, because line 7 depends on an `if`.
        line 7: x = abs(x / i) + abs(7 // i)
        line 8: x /= 2 - i
      Line 9 uses division, but y is replaced afterward.
        line 9: y = i // 0

    When it stops
      The loop stops after 3 passes, the first time that i >= 3.
      Warning: line 6 ends the loop if it divides by zero.
      Warning: line 7 ends the loop if it divides by zero.
      Warning: line 7 ends the loop if a function it calls fails or exits.
      Warning: line 8 ends the loop if it divides by zero.
      Warning: line 9 ends the loop if it divides by zero.

    Trace
      n  i  y
      0  0  0
      1  1  1
      2  2  2
      3  3  3  <- stops

    Final values
      i = 3
      x is unsolved
      y = 3

    """
}

test "a line's warnings are for dividing, calling, shifting and raising, in that order" {
  source = """
    i = 0
    while i < 2:
        print(2 ** i, (-2) ** -i, i ** 2, i >> 1, i << 0, i ^ i)
        print(i ** -1, 1 << i, abs(i), 1 / i, i >> -1)
        i += 1
    """
  expect report_of(source, may_run: each(false, true)) == """
    Formulas, after n passes
      i = n

    When it stops
      The loop stops after 2 passes, the first time that i >= 2.
      Warning: line 4 ends the loop if it divides by zero.
      Warning: line 4 ends the loop if a function it calls fails or exits.
      Warning: line 4 ends the loop if it shifts by a negative amount.
      Warning: line 4 ends the loop if it raises zero to a negative power.

    Trace
      n  i
      0  0
      1  1
      2  2  <- stops

    Final values
      i = 2

    """
}
