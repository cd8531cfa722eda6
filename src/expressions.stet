// Reads the arithmetic in a line.
import big { Integer }
import scan { Scanner }
import unicode
import ./program { Expression, Feature }

// What's wrong with a line, in words for the student.
pub data Mistake { message: Text }

// Each variable's position, by its name.
pub type Names = Map<Text, Size>

// A symbol comes before any that it starts with.
pub table UnsupportedOperator | symbol: Str | feature: Feature {
  floor_division              | "//"        | :division
  division                    | "/"         | :division
  remainder                   | "%"         | :remainder
  stars                       | "**"        | :power
  caret                       | "^"         | :power
  shift_left                  | "<<"        | :bits
  shift_right                 | ">>"        | :bits
  bit_and                     | "&"         | :bits
  bit_or                      | "|"         | :bits
}

const keywords: List<Text> = [
  "while", "until", "if", "elif", "else", "and", "or", "not", "True", "False", "break", "continue",
  "return",
]

const digits = ascii_set("0123456789_")

pub fn expected(input: Scanner, what: Str) -> Mistake {
  rest = input.rest.trim()
  place = if rest.is_empty() { "at the end of the line" } else { "before `{rest}`" }
  Mistake { message: "expected {what} {place}" }
}

pub fn read_name(edit input: Scanner) -> Text? {
  if (try input.skip_to_token()).is_digit() { return none }
  name: Text = input.eat_chars_while(c => unicode.is_letter(c) or c.is_digit() or c == '_')
  if name.is_empty() { none } else { name }
}

// Reads the next word only if it's one of these.
pub fn read_one_of(edit input: Scanner, words: [Text]) -> Text? {
  var ahead = input
  word = try read_name(edit ahead)
  if not words.has(word) { return none }
  input = ahead
  word
}

pub fn read_digits(edit input: Scanner) -> Integer? {
  if not (try input.skip_to_token()).is_digit() { return none }
  written = input.eat_while(digits).replace("_", "")
  Integer.parse_decimal(written, written.size)
}

// Otherwise a stray keyword, as in `x = if (i)`, would pass for a function or a variable.
pub fn refuse_keyword(name: Text) {
  if keywords.has(name) { fail Mistake { message: "`{name}` can't be used here" } }
}

pub fn look_up(name: Str, names: Names) -> Size {
  names.get(name) else fail Mistake {
    message: "`{name}` has no starting value. Add a line such as `{name} = 0` above the loop",
  }
}

pub fn read_expression(edit input: Scanner, names: Names) -> Expression {
  max_depth 1000  // Deeper brackets could overflow the stack.

  var terms: List<Expression> = [read_term(edit input, names)]
  loop {
    if input.eat_token("+") {
      terms.push(read_term(edit input, names))
    } else if eat_subtraction(edit input) {
      terms.push(:negation(read_term(edit input, names)))
    } else {
      return joined(terms, :sum)
    }
  }
}

// Leaves the `--i` of `x --i` unread, so that it's refused there as it is anywhere else.
pub fn eat_subtraction(edit input: Scanner) -> Bool {
  var ahead = copy input
  is_decrement = ahead.eat_token("--") and read_name(edit ahead) is not none
  not is_decrement and input.eat_token("-")
}

// One unsupported operator leaves the whole expression unsolved, so its precedence doesn't matter.
fn read_term(edit input: Scanner, names: Names) -> Expression {
  var factors: List<Expression> = [read_factor(edit input, names)]
  loop {
    if read_unsupported_operator(edit input, "") is some(feature) {
      factors.push(:unsupported(feature))
    } else if not input.eat_token("*") {
      return joined(factors, :product)
    }

    factors.push(read_factor(edit input, names))
  }
}

pub fn read_unsupported_operator(edit input: Scanner, suffix: Str) -> Feature? {
  for operator in UnsupportedOperator.all {
    if input.eat_token("{operator.symbol}{suffix}") { return operator.feature }
  }

  none
}

fn read_factor(edit input: Scanner, names: Names) -> Expression {
  // In C, `--i` changes i, and in Python it doesn't, so either reading would mislead someone.
  is_negative = input.eat_token("-")
  operand = read_operand(edit input, names)
  if is_negative { :negation(operand) } else { operand }
}

pub fn read_operand(edit input: Scanner, names: Names) -> Expression {
  if input.eat_token("(") {
    inner = read_expression(edit input, names)
    if not input.eat_token(")") { fail expected(input, "`)`") }
    return inner
  }

  if read_digits(edit input) is some(number) {
    if not input.eat(".") { return :number(number) }
    input.skip_while(digits)
    return :unsupported(:fraction)
  }

  name = read_name(edit input) else fail expected(input, "a number or a variable")
  refuse_keyword(name)
  if not input.eat_token("(") { return :variable(look_up(name, names)) }
  while not input.eat_token(")") {
    _ = read_expression(edit input, names)
    if not input.eat_token(",") and input.peek() != ')' { fail expected(input, "`)`") }
  }

  :unsupported(:call)
}

type Join = sum | product

// Joins by halves, so that a long line doesn't make a deep tree.
fn joined(operands: [Expression], join: Join) -> Expression {
  require operands.size > 0

  if operands.size == 1 { return operands[0] }
  half = operands.size / 2
  (left, right) = (joined(operands[..half], join), joined(operands[half..], join))
  match join {
    :sum => :sum(left, right)
    :product => :product(left, right)
  }
}
