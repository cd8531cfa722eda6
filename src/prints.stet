// Reads a print. Just its arithmetic is kept, since working that out can end the loop.
import scan { Scanner }
import ./expressions { Mistake, Names, expected, read_expression, read_name }
import ./script { Argument, Arithmetic, Operation }
import ./texts { eat_text, is_at_quote }

// Moves past `print(`, if that comes next. It's only a print where an update could start.
fn eat_opening(edit input: Scanner) -> Bool {
  var ahead = input
  if not ahead.eat_token("print") or not ahead.eat_token("(") { return false }
  input = ahead
  true
}

pub fn is_print(code: Str) -> Bool {
  var input = scan.new(code)
  eat_opening(edit input)
}

// Returns none if the code doesn't start as a print does.
pub fn read_print(code: Str, names: Names) -> List<Argument>? {
  var input = scan.new(code), arguments = List<Argument>(), options = List<Text>()
  if not eat_opening(edit input) { return none }
  while not input.eat_token(")") {
    if read_option(edit input) is some(option) {
      if options.has(option) { fail Mistake { message: "`{option}=` can only come once" } }
      if not read_text(edit input) { fail expected(input, "a text in quotes") }
      options.push(option)
    } else if not options.is_empty() and not input.is_at_end() {
      fail Mistake { message: "`end=` and `sep=` have to come after what's printed" }
    } else if not read_text(edit input) {
      arithmetic = read_expression(edit input, names)
      arguments.push(as_quotient(arithmetic) else :plain(arithmetic))
    }

    if not input.eat_token(",") and input.peek() != ')' { fail expected(input, "`,` or `)`") }
  }

  if input.skip_to_token() is not none { fail expected(input, "the end of the line") }
  arguments
}

// Returns none unless the last step is a `/`.
fn as_quotient(arithmetic: Arithmetic) -> Argument? {
  if arithmetic is :brackets(inner) { return as_quotient(inner) }
  :product(first, factors) = arithmetic else return none
  some(Operation { operator: :division, operand }) = factors.last() else return none

  // Python would work out the `^` of `x / 2 ^ i` after the `/`.
  if operand is :powers(bases, _) and bases.any(base => base.operator is :caret) { return none }
  :quotient(dividend: :product(first, factors[..factors.size - 1]), divisor: operand)
}

// Reads `end=` or `sep=`, if one comes next. Without the `=`, those are variables.
fn read_option(edit input: Scanner) -> Text? {
  var ahead = input
  name = try read_name(edit ahead)
  if ahead.eat_token("==") or not ahead.eat_token("=") { return none }
  if name is not "end" | "sep" {
    fail Mistake { message: "a print can have `end=` and `sep=`, but not `{name}=`" }
  }

  input = ahead
  name
}

// Reads a text that's a whole argument. Returns false if the argument doesn't start with a text.
fn read_text(edit input: Scanner) -> Bool {
  _ = input.skip_to_token()
  var ahead = copy input
  if read_name(edit ahead) is some(prefix) and is_at_quote(ahead) {
    fail Mistake {
      message: "a text can't have `{prefix}` before it. Use commas, as in `print(\"i is\", i)`",
    }
  }

  closing = eat_text(edit input) else return false
  if closing is :unclosed { fail Mistake { message: "a text has no closing quote" } }
  if input.skip_to_token() is some('+' | '-' | '*' | '/' | '%') {
    fail Mistake { message: "a text can't be used in arithmetic" }
  }

  true
}
