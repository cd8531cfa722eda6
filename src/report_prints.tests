// Reports for loops that print: from the formulas, and then from a run.
import ./helpers { report_of, section_of }
import ./unrunnable

test "prints in and after a loop aren't shown" {
  source = """
    i = 10
    while i > 0:
        print("T minus", i)
        i -= 1
    print("Liftoff!")
    print()
    """
  expect report_of(source) == """
    Formulas, after n passes
      i = -n + 10

    When it stops
      The loop stops after 10 passes, the first time that i <= 0.

    Trace
        n   i
        0  10
        1   9
        2   8
        3   7
        4   6
        5   5
      ...
        9   1
       10   0  <- stops

    Final values
      i = 0

    """
}

test "a print can be the loop's only line" {
  source = """
    i = 0
    while i < 5:
        print(i)
    """
  expect report_of(source) == """
    Formulas, after n passes
      i = 0

    When it stops
      The loop never stops, because i >= 5 is never true.
        for n >= 0:  i < 5
      The left side minus the right is -5.
      That stays the same however many more passes there are.

    Trace
              n  i
              0  0
              1  0
              2  0
              3  0
              4  0
              5  0
            ...
      1,000,000  0

    """
}

test "a text can hold what looks like code or a comment" {
  source = """
    i = 0
    while i != 7:
        print("#", i, "(so far, \\"odd\\" :)", 'it\\'s', "\\\\")  # don't "mind
        i += 2
    """
  expect report_of(source) == """
    Formulas, after n passes
      i = 2*n

    When it stops
      The loop never stops, because i == 7 is never true.
        for n = 0 to 3:  i < 7
        for n >= 4:      i > 7
      The left side minus the right is 2*n - 7.
      Its highest power wins in the end, and only takes the two sides further apart.

    Skipped equality test
      Pass 4 jumps over i == 7: it goes from 6 < 7 to 8 > 7.
      To stop after pass 4, write `while i < 7` or `until i >= 7`.

    Trace
              n          i
              0          0
              1          2
              2          4
              3          6
              4          8  <- skips the test
              5         10
            ...
      1,000,000  2,000,000

    """
}

test "an unsolved update's line number counts the prints" {
  source = """
    x = 1
    steps = 0
    while x < 1000:
        print("x is", x)
        x *= 2
        print("now", x + 1)
        steps += 1
    print(steps)
    """
  expect report_of(source) == """
    Formulas, after n passes
      steps = n

    Left unsolved
      x is unsolved, because a pass multiplies its old value instead of just adding to it.
        line 5: x *= 2

    When it stops
      The test x >= 1000 is unsolved, because it depends on x.
      The loop may or may not stop.

    Trace, if the loop gets that far
              n      steps
              0          0
              1          1
              2          2
              3          3
              4          4
              5          5
            ...
      1,000,000  1,000,000

    To run this loop pass by pass, add --run.

    """
}

test "a loop whose branches only print is solved, and so isn't run" {
  source = """
    i = 1
    total = 0
    while i <= 100:
        if i % 3 == 0:
            print("Fizz")
        elif i % 5 == 0: print('Buzz')
        else:
            print(i, i * i, sep=", ", end="")
        total += i
        i += 1
    """
  expect report_of(source, may_run: true) == """
    Formulas, after n passes
      i = n + 1
      total = (n^2 + n) / 2

    When it stops
      The loop stops after 100 passes, the first time that i > 100.

    Trace
        n    i  total
        0    1      0
        1    2      1
        2    3      3
        3    4      6
        4    5     10
        5    6     15
      ...
       99  100  4,950
      100  101  5,050  <- stops

    Final values
      i = 101
      total = 5,050

    """
}

test "a solved loop stays solved if it gains an if that only prints" {
  plain = "i = 0\nwhile i < 9:\n i += 2\n"
  printing = plain + " if i % 3 == 0: print(i / 2, i ** 2)\n else:\n  print(0.5)\n"
  expect report_of(printing, may_run: each(false, true)) == report_of(plain)
}

test "a run goes through prints" {
  source = """
    n = 6
    steps = 0
    while n != 1:
        print(n, end=" ")
        if n % 2 == 0:
            print("even")
            n = n // 2
        else:
            n = 3 * n + 1
        steps += 1
    print("steps:", steps)
    """
  expect report_of(source, may_run: true) == """
    Formulas, after k passes
      steps = k

    Left unsolved
      n is unsolved, because line 9 depends on an `if`.
        line 7: n = n // 2
        line 9: n = 3 * n + 1

    When it stops
      The loop stops after 8 passes, the first time that n == 1.

    Trace
        k   n  steps
        0   6      0
        1   3      1
        2  10      2
        3   5      3
        4  16      4
        5   8      5
      ...
        7   2      7
        8   1      8  <- stops

    Final values
      n = 1
      steps = 8

    """
}

test "a run accepts a print of an average" {
  source = """
    i = 0
    x = 1
    while i < 5:
        x *= 2
        i += 1
        print(x / i, 100 * x / (i + 1), (x / 2))
    """
  expect report_of(source, may_run: true) == """
    Formulas, after n passes
      i = n

    Left unsolved
      x is unsolved, because a pass multiplies its old value instead of just adding to it.
        line 4: x *= 2

    When it stops
      The loop stops after 5 passes, the first time that i >= 5.

    Trace
      n  i   x
      0  0   1
      1  1   2
      2  2   4
      3  3   8
      4  4  16
      5  5  32  <- stops

    Final values
      i = 5
      x = 32

    """
  expect report_of(source + "\n    print(x / i * 100)", may_run: true) fails unrunnable.Unrunnable {
    line: 7,
    reason: :slash,
  }
}

test "a solved loop that prints an average is warned of it, and can be run" {
  source = """
    i = 0
    total = 0
    while i < 3:
        total += i
        print("average", total / i)
        i += 1
    """
  expect report_of(source) == """
    Formulas, after n passes
      i = n
      total = (n^2 - n) / 2

    When it stops
      The loop stops after 3 passes, the first time that i >= 3.
      Warning: line 5 ends the loop if it divides by zero.

    Trace
      n  i  total
      0  0      0
      1  1      0
      2  2      1
      3  3      3  <- stops

    Final values
      i = 3
      total = 3

    To run this loop pass by pass, add --run.

    """
  expect section_of("When", source, may_run: true)
    == ["The loop crashes on pass 1, because line 5 divides by zero."]
}
