// Reads the arithmetic in a line.
import big { Integer }
import scan { Scanner }
import unicode
import ./conditions
import ./script { Arithmetic, Base, Operation, Operator, Prefix, Rank, Term }

// What's wrong with a line, in words for the student.
pub data Mistake { message: Text }

// Each variable's position, by its name.
pub type Names = Map<Text, Size>

const keywords: List<Text> = [
  "while", "until", "if", "elif", "else", "and", "or", "not", "True", "False", "break", "continue",
  "return",
]

const digits = ascii_set("0123456789_")

pub fn expected(input: Scanner, what: Str) -> Mistake {
  rest = input.rest.trim()
  place = if rest.is_empty() { "at the end of the line" } else { "before `{rest}`" }
  Mistake { message: "expected {what} {place}" }
}

pub fn read_name(edit input: Scanner) -> Text? {
  if (try input.skip_to_token()).is_digit() { return none }
  name: Text = input.eat_chars_while(c => unicode.is_letter(c) or c.is_digit() or c == '_')
  if name.is_empty() { none } else { name }
}

// Reads the next word only if it's one of these.
pub fn read_one_of(edit input: Scanner, words: [Text]) -> Text? {
  var ahead = input
  word = try read_name(edit ahead)
  if not words.has(word) { return none }
  input = ahead
  word
}

// Otherwise a stray keyword, as in `x = if (i)`, would pass for a function or a variable.
pub fn refuse_keyword(name: Text) {
  if keywords.has(name) { fail Mistake { message: "`{name}` can't be used here" } }
}

pub fn look_up(name: Str, names: Names) -> Size {
  names.get(name) else fail Mistake {
    message: "`{name}` has no starting value. Add a line such as `{name} = 0` above the loop",
  }
}

pub fn read_expression(edit input: Scanner, names: Names) -> Arithmetic {
  max_depth 1000  // Deeper brackets could overflow the stack.

  read_arithmetic(edit input, names, :arithmetic)
}

// Only a condition can have a truth value in it.
pub type Place = arithmetic | condition

// This reads the operators of the lowest rank, and each function below it reads the next rank up.
pub fn read_arithmetic(edit input: Scanner, names: Names, place: Place) -> Arithmetic {
  first = read_sum(edit input, names, place)
  var operations = List<Operation>()
  while place is :arithmetic or not conditions.is_at_connective(input) {
    operator = eat_operator(edit input, :bitwise) else break
    operations.push(Operation { operator, operand: read_sum(edit input, names, place) })
  }

  if operations.is_empty() { first } else { :bitwise(first, operations) }
}

fn read_sum(edit input: Scanner, names: Names, place: Place) -> Arithmetic {
  first = read_term(edit input, names, place)
  var terms = List<Term>()
  loop {
    is_subtracted = eat_subtraction(edit input)
    if not is_subtracted and not input.eat_token("+") { break }
    terms.push(Term { is_subtracted, operand: read_term(edit input, names, place) })
  }

  if terms.is_empty() { first } else { :sum(first, terms) }
}

// Leaves the `--i` of `x --i` unread, so that it's refused there as it is anywhere else.
fn eat_subtraction(edit input: Scanner) -> Bool {
  var ahead = copy input
  is_decrement = ahead.eat_token("--") and read_name(edit ahead) is not none
  not is_decrement and input.eat_token("-")
}

fn read_term(edit input: Scanner, names: Names, place: Place) -> Arithmetic {
  first = read_factor(edit input, names, place)
  var factors = List<Operation>()
  while eat_operator(edit input, :product) is some(operator) {
    factors.push(Operation { operator, operand: read_factor(edit input, names, place) })
  }

  if factors.is_empty() { first } else { :product(first, factors) }
}

fn eat_operator(edit input: Scanner, rank: Rank) -> Operator? {
  _ = input.skip_to_token()
  for operator in Operator.all {
    if operator.rank == rank and input.eat(operator.symbol) { return operator }
  }

  none
}

fn read_factor(edit input: Scanner, names: Names, place: Place) -> Arithmetic {
  var bases = List<Base>()
  loop {
    prefix = read_prefix(edit input)
    operand = read_operand(edit input, names, place)
    operator = eat_operator(edit input, :power) else {
      last: Arithmetic = if prefix is some(sign) { :prefixed(sign, operand) } else { operand }
      return if bases.is_empty() { last } else { :powers(bases, last) }
    }

    bases.push(Base { prefix, operand, operator })
  }
}

// This never reads two `-` in a row. In C, `--i` changes i, and in Python it doesn't, so either
// reading would mislead someone.
fn read_prefix(edit input: Scanner) -> Prefix? {
  var prefix: Prefix? = if input.eat_token("-") { :minus } else { none }
  while input.eat_token("~") {
    prefix = :complement
    _ = input.eat_token("-")
  }

  prefix
}

fn read_operand(edit input: Scanner, names: Names, place: Place) -> Arithmetic {
  if place is :condition and conditions.read_operand(edit input, names) is some(operand) {
    return operand
  }

  if input.eat_token("(") {
    inner = read_expression(edit input, names)
    if not input.eat_token(")") { fail expected(input, "`)`") }
    return :brackets(inner)
  }

  if read_number(edit input) is some(number) { return number }

  name = read_dotted_name(edit input)
  if input.eat_token("(") { return :call(read_arguments(edit input, names)) }
  if name.has('.') {
    fail Mistake { message: "`{name}` can't be a variable, because it has a dot in it" }
  }

  :variable(look_up(name, names))
}

// Reads from after a call's opening bracket.
fn read_arguments(edit input: Scanner, names: Names) -> List<Arithmetic> {
  var arguments = List<Arithmetic>()
  while not input.eat_token(")") {
    arguments.push(read_expression(edit input, names))
    if not input.eat_token(",") and input.peek() != ')' { fail expected(input, "`)`") }
  }

  arguments
}

pub fn read_number(edit input: Scanner) -> Arithmetic? {
  written = try read_numeral(edit input)
  if written.has('.') {
    return :decimal(is_zero: not written.bytes.any(byte => byte is '1'..='9'))
  }

  number = try Integer.parse_decimal(written.replace("_", ""), written.size)
  if written.starts_with("0") and not number.is_zero() {
    fail Mistake {
      message: "`{written}` has a leading zero, which means base 8 in C and is an error in Python",
    }
  }

  :number(number)
}

// A number as it's written. A decimal point needs a digit on just one side, as in `.5` or `5.`.
fn read_numeral(edit input: Scanner) -> Text? {
  _ = input.skip_to_token()
  if input.rest.bytes is not ['0'..='9', ..] | ['.', '0'..='9', ..] { return none }
  start = input.offset()
  input.skip_while(digits)
  if input.eat(".") { input.skip_while(digits) }
  input.text_since(start)
}

// A function's name can have several parts, as `math.sqrt` does.
fn read_dotted_name(edit input: Scanner) -> Text {
  var parts: List<Text> = [
    read_name(edit input) else fail expected(input, "a number or a variable"),
  ]
  while input.eat_token(".") {
    parts.push(read_name(edit input) else fail expected(input, "the rest of a function's name"))
  }

  for word in parts { refuse_keyword(word) }
  parts.join(".")
}
