import ./helpers { script_of }

// The loop begins on line 2.
fn found_in(source: Str) -> Unrunnable? { first_in(script_of("x = 1;" + source)) }

// Some code that can't be run, and why. A `/` is left out, since a print can have one.
fn never_runnable() -> (Text, Reason) {
  each(
    ("x ^ 2", Reason.caret),
    ("x << 1", Reason.bits),
    ("x >> 1", Reason.bits),
    ("x & 1", Reason.bits),
    ("x | 1", Reason.bits),
    ("-~x", Reason.bits),
    ("~x ** 2", Reason.bits),
    ("2.0", Reason.decimal),
    ("abs(x)", Reason.call),
  )
}

fn arithmetic_with(code: Str) -> Text {
  each("?", "1 - -(?) * 2", "x % (?) + 1", "(?) ** 2", "2 ** ?").replace("?", code)
}

fn expect_found_in_every_statement(code: Str, reason: Reason) {
  (line, source) = each(
    (2, "while ? < 9:"),
    (2, "until 9 == ?:; x /= 2"),
    (3, "while x < 9:; x = ?"),
    (3, "while x < 9:; print((?) / 2)"),
    (3, "while x < 9:; print(2 / (?))"),
    (3, "while x < 9:; if False and not 0 < x < ?: x /= 2"),
    (3, "while x < 9:; if ? > 0 or x: x++"),
    (4, "while x < 9:; if x: x++; elif ?: x++"),
    (5, "while x < 9:; if x: x++; else:;  x -= ?"),
  )
  expect found_in(source.replace("?", arithmetic_with(code))) == Unrunnable { line, reason }
}

test "what can't be run is found wherever it is" {
  (code, reason) = never_runnable()
  expect_found_in_every_statement(code, reason)
  expect found_in("while x < 9:; print(x, {arithmetic_with(code)})")
    == Unrunnable { line: 3, reason }
}

test "a `/` is found too, outside a print or on either side of a printed quotient" {
  expect_found_in_every_statement("x / 2", :slash)
}

test "a print's argument can have a `/` as its last step, and nothing else that can't be run" {
  top = "while x < 9:; "
  accepted = each("x / 2", "100 * x / (x + 1)", "((x / 2))", "-x // 2 / x ** 2", "2 ** x / 2")
  expect found_in(top + "print(x, {accepted})") is none
  (argument, reason) = each(
    ("x / 2 * 100", Reason.slash),
    ("x / 2 / 2", Reason.slash),
    ("1 + x / 2", Reason.slash),
    ("-(x / 2)", Reason.slash),
    ("1 - -(x / 2) * 2", Reason.slash),
    ("x % (x / 2) + 1", Reason.slash),
    ("(x / 2) ** 2", Reason.slash),
    ("x / 2 ^ x", Reason.slash),
    ("x / 2 ** x ^ x", Reason.slash),
    ("x / 2 << 1", Reason.slash),
    ("x / (2 ^ x)", Reason.caret),
    ("x ^ 2 / 2", Reason.caret),
    ("x << 1 / 2", Reason.bits),
    ("x / 2.0", Reason.decimal),
    ("abs(x / 2)", Reason.call),
  )
  expect found_in(top + "print(x, {argument})") == Unrunnable { line: 3, reason }
}

test "the short form of an update counts" {
  expect found_in("while x < 9:; x {each("/", "^", "<<", ">>", "&", "|")}= 2")?.line == 3
  expect found_in("while x < 9:; x {each("//", "%", "**", "*")}= 2") is none
}

test "`!` is refused, and `!=` isn't" {
  expect found_in("while x < 9:; if {each("!x", "not !x", "x && (!!x)")}: x++")?.reason
    == :exclamation
  expect found_in("while x != 9:; if x != 1 && x!=2 || not x: x++") is none
}

test "a truth value can't be used as a number" {
  truth = each("True", "false", "(x > 1)", "((not x))", "(not not x)", "(x and 2)", "(x || 2)")
  misused = each("? + 1", "2 * ?", "-?", "? ** 2", "2 ** ?", "? == 1", "0 < x < ?", "? != ?")
  expect found_in("while x < 9:; if {misused.replace("?", truth)}: x++")?.reason == :truth_as_number
  expect found_in("while x < 9:; if not {truth} and ({truth}) or (x) * 2: x++") is none
}
