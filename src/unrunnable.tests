import ./helpers { script_of }

// The loop begins on line 2.
fn found_in(source: Str) -> Unrunnable? { first_in(script_of("x = 1;" + source)) }

test "what can't be run is found wherever it is" {
  (code, reason) = each(
    ("x / 2", Reason.slash),
    ("x ^ 2", Reason.caret),
    ("x << 1", Reason.bits),
    ("x >> 1", Reason.bits),
    ("x & 1", Reason.bits),
    ("x | 1", Reason.bits),
    ("-~x", Reason.bits),
    ("~x ** 2", Reason.bits),
    ("2.0", Reason.decimal),
    ("abs(x)", Reason.call),
  )
  arithmetic = each("?", "1 - -(?) * 2", "x % (?) + 1", "(?) ** 2", "2 ** ?").replace("?", code)
  (line, source) = each(
    (2, "while ? < 9:"),
    (2, "until 9 == ?:; x /= 2"),
    (3, "while x < 9:; x = ?"),
    (3, "while x < 9:; print(x, ?)"),
    (3, "while x < 9:; print((?) / 2)"),
    (3, "while x < 9:; print(2 / (?))"),
    (3, "while x < 9:; if False and not 0 < x < ?: x /= 2"),
    (3, "while x < 9:; if ? > 0 or x: x++"),
    (4, "while x < 9:; if x: x++; elif ?: x++"),
    (5, "while x < 9:; if x: x++; else:;  x -= ?"),
  )
  whole = source.replace("?", arithmetic)
  is_accepted = whole.ends_with("print(x, x / 2)") or whole.ends_with("print(x, 2 ** x / 2)")
  expect found_in(whole) == if is_accepted { none } else { Unrunnable { line, reason } }
}

test "a print's argument can have a `/` as its last step, and nothing else that can't be run" {
  top = "while x < 9:; "
  accepted = each("x / 2", "100 * x / (x + 1)", "((x / 2))", "-x // 2 / x ** 2")
  expect found_in(top + "print(x, {accepted})") is none
  (argument, reason) = each(
    ("x / 2 * 100", Reason.slash),
    ("x / 2 / 2", Reason.slash),
    ("1 + x / 2", Reason.slash),
    ("-(x / 2)", Reason.slash),
    ("x / 2 ^ x", Reason.slash),
    ("x / 2 ** x ^ x", Reason.slash),
    ("x / 2 << 1", Reason.slash),
    ("x / (2 ^ x)", Reason.caret),
    ("x ^ 2 / 2", Reason.caret),
    ("x << 1 / 2", Reason.bits),
    ("x / 2.0", Reason.decimal),
    ("abs(x / 2)", Reason.call),
  )
  expect found_in(top + "print(x, {argument})") == Unrunnable { line: 3, reason }
}

test "the short form of an update counts" {
  expect found_in("while x < 9:; x {each("/", "^", "<<", ">>", "&", "|")}= 2")?.line == 3
  expect found_in("while x < 9:; x {each("//", "%", "**", "*")}= 2") is none
}

test "`!` is refused, and `!=` isn't" {
  expect found_in("while x < 9:; if {each("!x", "not !x", "x && (!!x)")}: x++")?.reason
    == :exclamation
  expect found_in("while x != 9:; if x != 1 && x!=2 || not x: x++") is none
}

test "a truth value can't be used as a number" {
  truth = each("True", "false", "(x > 1)", "((not x))", "(not not x)", "(x and 2)", "(x || 2)")
  misused = each("? + 1", "2 * ?", "-?", "? ** 2", "2 ** ?", "? == 1", "0 < x < ?", "? != ?")
  expect found_in("while x < 9:; if {misused.replace("?", truth)}: x++")?.reason == :truth_as_number
  expect found_in("while x < 9:; if not {truth} and ({truth}) or (x) * 2: x++") is none
}
