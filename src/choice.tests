import ./helpers { report_of, section_of }

test "--run is suggested just where it would run the loop" {
  (source, is_suggested) = each(
    ("while x < 9:; x *= 2", true),
    ("while x ** 2 < 9:; x++", true),
    ("while x < 9:; x %= 2; x = 9", true),
    ("while x < 9:; x++; print(1 // x)", true),
    ("while x < 9:; x++", false),
    ("while x < 9:; x++; print(x // 2)", false),
    ("while x < 9:; x++; print(1 // x); print(0.5)", false),
    ("while x > 9:; x++; print(1 // x)", false),
    ("while x > 9:; x *= 2", false),
    ("while x < 9:; x /= 2", false),
    ("while x < 9:; if !x: x++", false),
  )
  report = report_of("x = 1;" + source)
  expect report.ends_with("\n\nTo run this loop pass by pass, add --run.\n") == is_suggested
}

test "a loop is run if just its comparison, or an update that's replaced, is unsupported" {
  expect section_of("When", "x = 100;while x // 2 < 9:; x++", may_run: true)
    == ["The loop stops before its first pass, because x // 2 >= 9 already."]
  expect section_of("Trace", "x = 100;while x // 2 < 9:; x++", may_run: true)
    == ["n    x", "0  100  <- stops"]
  expect section_of("When", "x = 1;while x < 9:; x %= 0; x = 9", may_run: true)
    == ["The loop crashes on pass 1, because line 3 divides by zero."]
}

test "an unsolved loop is refused at its first such line, even if no pass would work that out" {
  source = """
    x = 1
    while x < 9:
        x *= 2
        if False and (x > 1) + 1 == 2: x += 1
        x = abs(x)
    """
  expect report_of(source, may_run: true) fails Unrunnable { line: 4, reason: :truth_as_number }
}

test "a solved loop that has a warning is run" {
  source = """
    i = 0
    while i < 12:
        if 12 % i == 0: print(i)
        i += 1
    """
  expect report_of(source, may_run: true) == """
    Formulas, after n passes
      i = n

    When it stops
      The loop crashes on pass 1, because line 3 divides by zero.

    Trace
      n  i
      0  0

    """
  expect report_of(source).ends_with("  i = 12\n\nTo run this loop pass by pass, add --run.\n")
}

test "a solved loop with no warning, or one that's known never to start, gets the usual report" {
  source = each(
    "i = 0\nwhile i < 5_000_000:\n i++",
    "i = 0\nwhile i != 10:\n i += 3",
    "x = 100\nwhile x < 9:\n x *= 2",
    "x = 100\nwhile x < 9:\n x /= 2",
  )
  expect report_of(source, may_run: true) == report_of(source)
}

test "a solved loop that has a warning and can't be run gets the usual report" {
  line = each("print(abs(i))", "print(1 // i, 0.5)", "if !(1 % i): print(i)")
  source = "i = 0\nwhile i < 9:\n {line}\n i++"
  usual = report_of(source)
  expect report_of(source, may_run: true) == usual
    and usual.contains("Warning")
    and usual.ends_with("i = 9\n")
}
