// Finds how a line could end the loop early.
//
// This goes by the line's text, once that's been accepted. Its Expression won't do, since that
// leaves out a condition, a function's arguments, a print and an update under an `if`.
import scan { Scanner }
import ./expressions { read_numeral, read_operator }
import ./prints
import ./program { Hazard, Risk }
import ./script { Operator }
import ./signs { Sign }

pub fn in_line(code: Str, line: Int) -> List<Hazard> {
  var input = scan.new(code), risks = Set<Risk>()

  // A print isn't a call. It can start the line, or follow a branch's colon.
  _ = prints.eat_opening(edit input)
  while input.skip_to_token() is not none {
    if input.eat(":") {
      _ = prints.eat_opening(edit input)
    } else if read_token(edit input) is some(risk) {
      _ = risks.add(risk)
    }
  }

  Risk.all.filter(risk => risks.has(risk)).map(risk => Hazard { line, risk })
}

// Moves past one name, number, text or symbol, and returns the risk that it brings, if any.
fn read_token(edit input: Scanner) -> Risk? {
  if expressions.read_name(edit input) is some(name) {
    if not expressions.is_keyword(name) and input.eat_token("(") { return :failed_call }
  } else if read_operator(edit input, "") is some(operator) {
    return risk_of(operator, sign_after(operator, input))
  } else if not prints.eat_text(edit input) {
    start = input.offset()

    // Any power of a written number other than zero is safe, so its `**` is passed over.
    if read_number(edit input)?.sign is some(:negative | :positive) { _ = input.eat_token("**") }
    if input.offset() == start { _ = input.next() }
  }

  none
}

// `right` is the sign of the operator's right side, if that's a written number.
table risk_of(operator: Operator, right: Sign?) -> Risk? {
  :division or :floor_division or :remainder | none or some(:zero) => :zero_divisor
  :shift_left or :shift_right | none or some(:negative)            => :negative_shift
  :power                      | none or some(:negative)            => :zero_to_negative_power
  _                           | _                                  => none
}

// The number has to be the operator's whole right side. It isn't in `x /= 2 - i`, in `x / 2 ** i`
// or in `x << 2 - i`.
fn sign_after(operator: Operator, after_operator: Scanner) -> Sign? {
  var input = copy after_operator
  is_assignment = input.eat("=")
  number = try read_number(edit input)
  is_whole_side = if is_assignment {
    input.skip_to_token() is none
  } else if operator is :shift_left | :shift_right {
    input.skip_to_token() is not some('+' | '-')
      and read_operator(edit input, "") is none
        | some(:shift_left | :shift_right | :bit_and | :bit_or)
  } else {
    read_operator(edit input, "") is not some(:power | :caret)
  }

  if is_whole_side and number.is_closed { number.sign } else { none }
}

// It's closed if every bracket before it closes straight after it, as in `-(2)` but not `(2 - i)`.
type Number { sign: Sign, is_closed: Bool }

// Moves past minus signs and opening brackets, whether or not a number follows them.
fn read_number(edit input: Scanner) -> Number? {
  var depth = 0, is_negative = false
  loop {
    if input.eat_token("-") { is_negative = not is_negative }
    if not input.eat_token("(") { break }
    depth += 1
  }

  written = try read_numeral(edit input)
  while depth > 0 and input.eat_token(")") { depth -= 1 }
  is_zero = not written.bytes.any(byte => byte is '1'..='9')
  sign: Sign = if is_zero { :zero } else if is_negative { :negative } else { :positive }
  Number { sign, is_closed: depth == 0 }
}
