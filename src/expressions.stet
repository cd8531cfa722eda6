// Reads the arithmetic in a line.
import big { Integer }
import scan { Scanner }
import unicode
import ./program { Expression, Feature }

// What's wrong with a line, in words for the student.
pub data Mistake { message: Text }

// Each variable's position, by its name.
pub type Names = Map<Text, Size>

// A symbol comes before any that it starts with.
pub table UnsupportedOperator | symbol: Str | feature: Feature {
  floor_division              | "//"        | :division
  division                    | "/"         | :division
  remainder                   | "%"         | :remainder
  stars                       | "**"        | :power
  caret                       | "^"         | :power
  shift_left                  | "<<"        | :bits
  shift_right                 | ">>"        | :bits
  bit_and                     | "&"         | :bits
  bit_or                      | "|"         | :bits
}

const keywords: List<Text> = [
  "while", "until", "if", "elif", "else", "and", "or", "not", "True", "False", "break", "continue",
  "return",
]

const digits = ascii_set("0123456789_")

pub fn expected(input: Scanner, what: Str) -> Mistake {
  rest = input.rest.trim()
  place = if rest.is_empty() { "at the end of the line" } else { "before `{rest}`" }
  Mistake { message: "expected {what} {place}" }
}

pub fn read_name(edit input: Scanner) -> Text? {
  if (try input.skip_to_token()).is_digit() { return none }
  name: Text = input.eat_chars_while(c => unicode.is_letter(c) or c.is_digit() or c == '_')
  if name.is_empty() { none } else { name }
}

// Reads the next word only if it's one of these.
pub fn read_one_of(edit input: Scanner, words: [Text]) -> Text? {
  var ahead = input
  word = try read_name(edit ahead)
  if not words.has(word) { return none }
  input = ahead
  word
}

pub fn is_keyword(name: Text) -> Bool { keywords.has(name) }

// Otherwise a stray keyword, as in `x = if (i)`, would pass for a function or a variable.
pub fn refuse_keyword(name: Text) {
  if is_keyword(name) { fail Mistake { message: "`{name}` can't be used here" } }
}

pub fn look_up(name: Str, names: Names) -> Size {
  names.get(name) else fail Mistake {
    message: "`{name}` has no starting value. Add a line such as `{name} = 0` above the loop",
  }
}

pub fn read_expression(edit input: Scanner, names: Names) -> Expression {
  max_depth 1000  // Deeper brackets could overflow the stack.

  var terms: List<Expression> = [read_term(edit input, names)]
  loop {
    if input.eat_token("+") {
      terms.push(read_term(edit input, names))
    } else if eat_subtraction(edit input) {
      terms.push(:negation(read_term(edit input, names)))
    } else {
      return joined(terms, :sum)
    }
  }
}

// Leaves the `--i` of `x --i` unread, so that it's refused there as it is anywhere else.
pub fn eat_subtraction(edit input: Scanner) -> Bool {
  var ahead = copy input
  is_decrement = ahead.eat_token("--") and read_name(edit ahead) is not none
  not is_decrement and input.eat_token("-")
}

// One unsupported operator leaves the whole expression unsolved, so its precedence doesn't matter.
fn read_term(edit input: Scanner, names: Names) -> Expression {
  var factors: List<Expression> = [read_factor(edit input, names)]
  loop {
    if read_unsupported_operator(edit input, "") is some(feature) {
      factors.push(:unsupported(feature))
    } else if not input.eat_token("*") {
      return joined(factors, :product)
    }

    factors.push(read_factor(edit input, names))
  }
}

pub fn read_unsupported_operator(edit input: Scanner, suffix: Str) -> Feature? {
  for operator in UnsupportedOperator.all {
    if input.eat_token("{operator.symbol}{suffix}") { return operator.feature }
  }

  none
}

fn read_factor(edit input: Scanner, names: Names) -> Expression {
  prefix = read_prefix(edit input)
  operand = read_operand(edit input, names)
  match prefix {
    none => operand
    some(:minus) => :negation(operand)
    some(:complement) => :product(:unsupported(:bits), operand)
  }
}

// `complement` is any run of `-` and `~` that has a `~` in it.
pub type Prefix = minus | complement

// This never reads two `-` in a row. In C, `--i` changes i, and in Python it doesn't, so either
// reading would mislead someone.
pub fn read_prefix(edit input: Scanner) -> Prefix? {
  var prefix: Prefix? = if input.eat_token("-") { :minus } else { none }
  while input.eat_token("~") {
    prefix = :complement
    _ = input.eat_token("-")
  }

  prefix
}

pub fn read_operand(edit input: Scanner, names: Names) -> Expression {
  if input.eat_token("(") {
    inner = read_expression(edit input, names)
    if not input.eat_token(")") { fail expected(input, "`)`") }
    return inner
  }

  if read_number(edit input) is some(number) { return number }

  name = read_dotted_name(edit input)
  if input.eat_token("(") {
    while not input.eat_token(")") {
      _ = read_expression(edit input, names)
      if not input.eat_token(",") and input.peek() != ')' { fail expected(input, "`)`") }
    }

    return :unsupported(:call)
  }

  if name.has('.') {
    fail Mistake { message: "`{name}` can't be a variable, because it has a dot in it" }
  }

  :variable(look_up(name, names))
}

pub fn read_number(edit input: Scanner) -> Expression? {
  written = try read_numeral(edit input)
  if written.has('.') { return :unsupported(:fraction) }
  number = try Integer.parse_decimal(written.replace("_", ""), written.size)
  if written.starts_with("0") and not number.is_zero() {
    fail Mistake {
      message: "`{written}` has a leading zero, which means base 8 in C and is an error in Python",
    }
  }

  :number(number)
}

// A number as it's written. A decimal point needs a digit on just one side, as in `.5` or `5.`.
pub fn read_numeral(edit input: Scanner) -> Text? {
  _ = input.skip_to_token()
  if input.rest.bytes is not ['0'..='9', ..] | ['.', '0'..='9', ..] { return none }
  start = input.offset()
  input.skip_while(digits)
  if input.eat(".") { input.skip_while(digits) }
  input.text_since(start)
}

// A function's name can have several parts, as `math.sqrt` does.
fn read_dotted_name(edit input: Scanner) -> Text {
  var parts: List<Text> = [
    read_name(edit input) else fail expected(input, "a number or a variable"),
  ]
  while input.eat_token(".") {
    parts.push(read_name(edit input) else fail expected(input, "the rest of a function's name"))
  }

  for word in parts { refuse_keyword(word) }
  parts.join(".")
}

type Join = sum | product

// Joins by halves, so that a long line doesn't make a deep tree.
fn joined(operands: [Expression], join: Join) -> Expression {
  require operands.size > 0

  if operands.size == 1 { return operands[0] }
  half = operands.size / 2
  (left, right) = (joined(operands[..half], join), joined(operands[half..], join))
  match join {
    :sum => :sum(left, right)
    :product => :product(left, right)
  }
}
