// Finds how a line could end the loop early.
//
// This goes by the line's text, once that's been accepted. Its Expression won't do, since that
// leaves out a condition, a function's arguments, a print and an update under an `if`.
import scan { Scanner }
import ./expressions { read_numeral, read_operator }
import ./prints
import ./program { Hazard, Risk }

pub fn in_line(code: Str, line: Int) -> List<Hazard> {
  var input = scan.new(code), risks = Set<Risk>()

  // A print isn't a call. It can start the line, or follow a branch's colon.
  _ = prints.eat_opening(edit input)
  while input.skip_to_token() is not none {
    if input.eat(":") {
      _ = prints.eat_opening(edit input)
    } else if read_token(edit input) is some(risk) {
      _ = risks.add(risk)
    }
  }

  Risk.all.filter(risk => risks.has(risk)).map(risk => Hazard { line, risk })
}

// Moves past one name, number, text or symbol, and returns the risk that it brings, if any.
fn read_token(edit input: Scanner) -> Risk? {
  if expressions.read_name(edit input) is some(name) {
    if not expressions.is_keyword(name) and input.eat_token("(") { return :failed_call }
  } else if read_operator(edit input, "") is some(operator) {
    if operator.feature is some(:division | :remainder) and not has_safe_divisor(input) {
      return :zero_divisor
    }
  } else if read_numeral(edit input) is none and not prints.eat_text(edit input) {
    _ = input.next()
  }

  none
}

// The number has to be the whole divisor. It isn't in `x /= 2 - i`, or in `x / 2 ** i`.
fn has_safe_divisor(after_operator: Scanner) -> Bool {
  var input = copy after_operator
  is_assignment = input.eat("=")
  if not eat_nonzero_number(edit input) { return false }
  if is_assignment { return input.skip_to_token() is none }
  read_operator(edit input, "") is not some(:power | :caret)
}

// Minus signs and brackets can be around it, as in `-(2)`.
fn eat_nonzero_number(edit input: Scanner) -> Bool {
  var depth = 0
  loop {
    _ = input.eat_token("-")
    if not input.eat_token("(") { break }
    depth += 1
  }

  written = read_numeral(edit input) else return false
  for _ in 0..depth {
    if not input.eat_token(")") { return false }
  }

  written.bytes.any(byte => byte is '1'..='9')
}
