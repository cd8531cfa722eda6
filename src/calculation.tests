import scan
import ./conditions
import ./expressions
import ./helpers { whole }

// In each of these, x is 0.
fn value(text: Str) -> Integer {
  var input = scan.new(text)
  value_of(expressions.read_expression(edit input, Map.of_pairs([("x", 0)])), [whole(0)])
}

fn holds(text: Str) -> Bool {
  var input = scan.new(text)
  is_true(conditions.read_condition(edit input, Map.of_pairs([("x", 0)])), [whole(0)])
}

test "`//` rounds down, and `%` takes its divisor's sign" {
  (left, right, quotient, remainder) =
    each((7, 2, 3, 1), (-7, 2, -4, 1), (7, -2, -4, -1), (-7, -2, 3, -1))
  expect value("{left} // {right}") == whole(quotient)
  expect value("{left} % {right}") == whole(remainder)
}

test "operators rank as they do in Python" {
  (text, expected) = each(
    ("7 // 2 * 2", 6),
    ("2 * 7 // 2 % 4", 3),
    ("9 - 7 % 4 - 1", 5),
    ("-2 ** 2", -4),
    ("(-2) ** 2", 4),
    ("2 ** 3 ** 2", 512),
    ("2 * 3 ** 2 // 4", 4),
    ("2 ** -x ** 2 * 3", 3),
  )
  expect value(text) == whole(expected)
}

test "dividing by zero is a problem, and so is a negative exponent" {
  expect value(each("1 // x", "1 % x", "0 * (x // x)", "(1 // x) ** 0")) fails :zero_divisor
  expect value(each("2 ** -1", "1 ** -1", "x ** -1", "2 ** -1 ** 2")) fails :negative_exponent
}

test "the first problem wins" {
  expect value(each("1 // x + 2 ** -1", "(1 // x) ** 2 ** -1")) fails :zero_divisor
  expect value(each("2 ** -1 + 1 // x", "2 ** -1 // x")) fails :negative_exponent
}

test "every step can have 1,000 digits, and no more" {
  nines = "9".repeat(1000)
  expect value(each("{nines} + 0", "-{nines}", "10 ** 999", "2 ** 3321")).abs().decimal().size
    == 1000
  expect value(
    each("{nines} + 1 - 1", "-{nines} - 1", "{nines} * 2 * 0", "-{nines}9")
  ) fails :too_long
  expect value(
    each("10 ** 1000 % 7", "2 ** 3322", "(-3) ** 2096", "{nines}99 // 10")
  ) fails :too_long
}

test "a longer number can be read" {
  long = "1" + "0".repeat(1000)
  expect value("{long} % 7 + ({long} - {long}) + {long} ** 0") == whole(5)
  expect holds("x < {long}")
}

test "a huge exponent takes no time" {
  huge = each("10 ** 12", "10 ** 999")
  expect value("{each("2", "(-2)", "(10 ** 999)")} ** {huge}") fails :too_long
  expect value("0 ** {huge}") == whole(0)
  expect value("{each("1", "(-1)")} ** {huge}") == whole(1)
  expect value("(-1) ** ({huge} + 1)") == whole(-1)
  expect value("0 ** 0") == whole(1)
}

test "any number but zero is true" {
  expect holds(each("1", "-3", "not x", "not not 2", "True", "not x == 1", "1 or x and x"))
  expect not holds(each("x", "2 - 2", "false", "not 1 and x", "(1 or x) && x"))
}

test "each comparison in a row has to hold" {
  expect holds(each("-1 < x < 5", "3 > 2 > 1", "1 != x != 1", "x == 0 <= 0 >= x"))
  expect not holds(each("0 < x < 5", "-1 < x < 0", "2 == 2 == 1"))
}

test "a condition is worked out only until its answer is known" {
  expect holds(each("x == 0 or 1 // x", "not (x and 1 // x)", "not 1 < x < 1 // x"))
  expect holds(each("x or 1 // x", "1 && 1 // x", "-1 < x < 1 // x")) fails :zero_divisor
}
