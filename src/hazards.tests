import ./helpers { script_of }

// The line comes after an `if`, so that it can be an `else`, and is given a line under it if it
// needs one.
fn risks(code: Str) -> List<Risk> {
  under = if code.ends_with(":") { ";  x++" } else { "" }
  script = script_of("x = 0;x2 = 0;i = 0;while i < 9:; if x: x++; {code}{under}")
  of(script).map(hazard => hazard.risk)
}

fn divided_by(divisor: Str) -> Text {
  place = each("x ?= #", "x = i ? #", "x=(i?#)**2", "if i ? # == 1:", "else: x += 1 ? # * i")
  place.replace("?", each("/", "//", "%")).replace("#", divisor)
}

test "a written number other than zero is a safe divisor" {
  divisor = each("2", "-3", "1_0", "2.0", "0.05", ".5", "5.", "(2)", "- ( (-2) )")
  expect risks(divided_by(divisor)).is_empty()
}

test "zero isn't, however it's written" {
  expect risks(divided_by(each("0", "00", "-0", "0.0", ".0", "0.", "(0)"))) == [:zero_divisor]
}

test "nor is anything that only has a number in it" {
  divisor = each("i", "x2", "~2", "(2 - i)", "((2) * 3)", "2 ** i", "(2) ** i", "-2 ^ i")
  expect risks(divided_by(divisor)) == [:zero_divisor]
  expect risks(
    each("x /= 2 * i", "x %= (2) - 2", "x //= 1 // 2", "if x / (2 > i):", "if x / True:")
  ) == [:zero_divisor]
}

test "a name before a bracket is a call, unless it's a keyword" {
  expect risks(each("x = exit()", "x = math.sqrt (2)", "if iffy(x):", "if not f(g(x)): x = h()"))
    == [:failed_call]
  expect risks(each("if (x):", "else if(x) and(i) or not(x):", "if 1_0or(x):", "x *= (i)"))
    .is_empty()
}

test "a division comes before a call, wherever they are in the line" {
  expect risks(each("x = f(1 / i)", "x = 1 / f(i)", "if f(x): x %= i"))
    == [:zero_divisor, :failed_call]
}

test "a shift is safe just if its whole amount is a written number that isn't negative" {
  place = each("x ?= #", "x = 1 ? #", "x = (i ? #) - i", "x = i ? # & i", "if i ? # < i && x:")
    .replace("?", each("<<", ">>"))
  expect risks(place.replace("#", each("2", "0", "-0", "(2)", "-(-2)", "2.0"))).is_empty()
  amount = each("i", "-1", "(-(1))", "~2", "3 - i", "3 + i", "(3) * i", "3 % 2", "2 ** i", "2 ^ i")
  expect risks(place.replace("#", amount)) == [:negative_shift]
}

test "a power is safe if its whole exponent is a written number that isn't negative" {
  place = each("x **= #", "x = 0 ** #", "x = i ** # * -i", "print(-i**#, i)")
  expect risks(place.replace("#", each("2", "0", "-0", "-(-2)", ".5"))).is_empty()
  exponent = each("i", "-1", "-.5", "~2", "(2 - i)", "2 ** i", "2 ^ i")
  expect risks(place.replace("#", exponent)) == [:zero_to_negative_power]
  expect risks("x **= 2 * i") == [:zero_to_negative_power]
}

test "or if its base is a written number other than zero" {
  place = each("x = # ** i", "x = i - # ** -1", "x = (-# ** i)", "x = ~# ** i", "if not # ** i:")
  expect risks(place.replace("#", each("2", "0.5", "(2)", "( -(2) )"))).is_empty()
  base = each("0", "(-0.0)", "x2", "(~2)", "(i - 2)", "(i - (2))", "((2) * i)", "2 ** i")
  expect risks(place.replace("#", base)) == [:zero_to_negative_power]
  expect risks(each("x = f(2) ** i", "x = f((2)) ** i")) == [:failed_call, :zero_to_negative_power]
}

test "other errors aren't looked for" {
  expect risks(each("x = i ^ -1", "x ^= i", "x = 2.0 ** i", "x = 0.5 & i")).is_empty()
}

test "a print isn't a call, but what's in it counts" {
  place = each("?", "if x: ?", "else:?")
  expect risks(place.replace("?", each("print()", "print (x / 2, (i) % 3)"))).is_empty()
  expect risks(place.replace("?", "print(x, 1 // i)")) == [:zero_divisor]
  expect risks(place.replace("?", each("print(abs(x))", "print(print(x))"))) == [:failed_call]
}

test "print is a call where an update can't start" {
  expect risks(each("x = print(i)", "if print(i): print(i)")) == [:failed_call]
}

test "a print's texts bring no risk, and hide none" {
  expect risks(`print("1 / i", 'f(x)', "\": g(", end="%")`).is_empty()
  expect risks(`print("\\", 1 / i, "'", f(x), "'")`) == [:zero_divisor, :failed_call]
  expect risks(`print(":", print(x))`) == [:failed_call]
}

test "a risk is found in every part of a line" {
  place = each(
    "if !(?):",
    "if not ! ? > 0:",
    "if x or 0 < x < ?:",
    "if -(x and ?) ** 2:",
    "x = ~(?) & 1",
    "x = 1 | 2 - ?",
    "x = 2 ** (?)",
    "print((?) / 2)",
  )
  expect risks(place.replace("?", "1 // i")) == [:zero_divisor]
}
