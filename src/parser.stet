// Reads a loop: starting values, then a `while` or `until` line, then indented updates.
// Prints can be among the updates, and can follow the loop.
import big
import scan { Scanner }
import ./comments
import ./conditions
import ./expressions { Mistake, Names, expected, read_expression, read_name, read_one_of }
import ./prints
import ./script {
  Arithmetic, Base, Condition, Operation, Line, Operator, Script, Side, Statement, Stop, Term,
  Variable,
}
import ./spaces

// `line` is none if the fault is something that's missing.
pub data Refusal { line: Int?, message: Text }

const line_keywords: List<Text> = ["while", "until", "if", "elif", "else"]

type Reader {
  variables: List<Variable> = [],
  names: Names = Map(),
  stop: Stop<Arithmetic>? = none,
  body: List<Line> = [],
  loop_indent: Text = "",
  blocks: List<Block> = [],  // The loop's body, and then the branches that the last line is in.
  opener: Int? = none,       // The line that the next one has to be indented under, if any.
  has_ended: Bool = false,   // A print has followed the loop.
}

// Lines that line up. An `elif` or an `else` can only come next if an `if` is still open.
type Block { indent: Text, has_open_if: Bool = false }

pub fn parse(source: [u8]) -> Script {
  var reader = Reader {}
  for index, bytes in lines_of(source) {
    line = bytes.utf8() else fail Refusal { line: index + 1, message: "this line isn't UTF-8 text" }
    code = comments.without_comment(line)
    if code.is_blank() { continue }
    reader.read_line(code.trim_end(), index + 1) catch e {
      // An unusual space is enough to get a line refused, and would make other advice baffling.
      if spaces.first_unusual(code) is some(space) {
        fail Refusal { line: index + 1, message: spaces.advice_for(space) }
      }

      message = match e {
        Mistake(mistake) => mistake.message
        TooDeep(_) => "the brackets are nested too deeply"
      }

      fail Refusal { line: index + 1, message }
    }
  }

  if reader.opener is some(line) {
    fail Refusal { line, message: "nothing is indented under this line" }
  }

  stop = reader.stop else fail Refusal {
    line: none,
    message: "there's no loop. Add a line such as `while i < 10:` and indent the updates below it",
  }

  Script { variables: reader.variables, stop, body: reader.body }
}

// A carriage return ends a line even by itself. Otherwise a comment would swallow the next line.
fn lines_of(source: [u8]) -> List<List<u8>> {
  unmarked = source.strip_prefix("\u{feff}") else source
  unified = unmarked.replace("\r\n", "\n").replace("\r", "\n")
  unified.split('\n').map(line => copy line)
}

fn Reader.read_line(edit self, code: Str, line: Int) {
  var input = scan.new(code.trim_start())
  indent = code[..code.size - input.remaining()]
  if indent == @loop_indent and @stop is not none and prints.is_print(input.rest) {
    @read_print_after_loop(input.rest)
  } else if @has_ended {
    fail Mistake {
      message: "the loop has ended, so only a print that lines up with it can come here",
    }
  } else if @stop is not none {
    @read_body_line(input.rest, indent, line)
  } else if read_one_of(edit input, line_keywords) is some(keyword) {
    if keyword is not "while" | "until" {
      fail Mistake { message: "`{keyword}` is outside the loop" }
    }

    @stop = read_stop(input.rest, @names, line, keyword == "while")
    @loop_indent = indent
  } else {
    @read_start(input.rest)
  }
}

// It has to be well formed, but has no effect on the report.
fn Reader.read_print_after_loop(edit self, code: Str) {
  if @opener is some(line) { fail not_indented_under(line) }
  _ = prints.read_print(code, @names)
  @has_ended = true
}

fn Reader.read_start(edit self, code: Str) {
  if prints.is_print(code) {
    fail Mistake { message: "a print can't come before the loop" }
  }

  var input = scan.new(code)
  form = "expected a starting value such as `i = 0`, or a loop such as `while i < 10:`"
  name = read_name(edit input) else fail Mistake { message: form }
  if not input.eat_token("=") { fail Mistake { message: form } }
  expressions.refuse_keyword(name)
  if @names.has(name) {
    fail Mistake { message: "`{name}` already has a starting value" }
  }

  is_negative = input.eat_token("-")
  not_whole = Mistake { message: "`{name}` has to start as a whole number, such as -3 or 1_000" }
  some(:number(magnitude)) = expressions.read_number(edit input) else fail not_whole
  if input.skip_to_token() is not none { fail not_whole }

  @names[name] = @variables.size
  @variables.push(Variable { name, start: if is_negative { magnitude.neg() } else { magnitude } })
}

// A `while` loop stops when its comparison is false, so that's kept as the opposite one.
fn read_stop(code: Str, names: Names, line: Int, is_while: Bool) -> Stop<Arithmetic> {
  var input = scan.new(without_outer_brackets(code.trim_suffix(":").trim()))
  left = read_side(edit input, names)
  comparison = conditions.read_comparison(edit input)
    else fail expected(input, "one of ==, !=, <, <=, > and >=")
  right = read_side(edit input, names)
  if input.skip_to_token() is not none { fail expected(input, "`:` after one comparison") }
  Stop { left, comparison: if is_while { comparison.opposite() } else { comparison }, right, line }
}

// Strips the brackets of `(a < b)`, but not those of `(a) < (b)`.
fn without_outer_brackets(text: Str) -> Str {
  inner = text.strip_prefix("(")?.strip_suffix(")") else return text
  var depth = 0
  for byte in inner.bytes {
    if byte == '(' { depth += 1 }
    if byte == ')' { depth -= 1 }
    if depth < 0 { return text }
  }

  inner
}

fn read_side(edit input: Scanner, names: Names) -> Side<Arithmetic> {
  start = input.offset()
  value = read_expression(edit input, names)
  Side { value, source: single_spaced(input.text_since(start)) }
}

fn Reader.read_body_line(edit self, code: Str, indent: Str, line: Int) {
  @read_indent(indent)
  var input = scan.new(code), depth = @blocks.size - 1
  clause = read_clause(edit input)
  if clause is some(kind) {
    @body.push(Line { number: line, depth, statement: read_branch(edit input, @names, kind) })
    depth += 1
  }

  @blocks[@blocks.size - 1].add(clause)
  @opener = if input.is_at_end() { line } else { none }
  if @opener is not none { return }

  @body.push(Line { number: line, depth, statement: read_statement(input.rest, @names) })
}

// `otherwise` is an `else` with no condition.
type Clause = first | alternative | otherwise

// Reads an `if`, `elif` or `else`, if the line starts with one.
fn read_clause(edit input: Scanner) -> Clause? {
  match try read_one_of(edit input, ["if", "elif", "else"]) {
    "if" => :first
    "elif" => :alternative
    else => if read_one_of(edit input, ["if"]) is none { :otherwise } else { :alternative }
  }
}

// Reads from after a clause's keyword as far as its colon.
fn read_branch(edit input: Scanner, names: Names, clause: Clause) -> Statement {
  condition: Condition = if clause is :otherwise {
    :constant(true)
  } else {
    conditions.read_condition(edit input, names)
  }

  if not input.eat_token(":") { fail expected(input, "`:`") }
  :branch(is_alternative: clause is not :first, condition)
}

// `clause` is none for a plain update or print.
fn Block.add(edit self, clause: Clause?) {
  if clause is some(:alternative | :otherwise) and not @has_open_if {
    fail Mistake { message: "this line has no `if` to go with it" }
  }

  @has_open_if = clause is some(:first | :alternative)
}

// Opens or closes blocks, so that the last is the one that this line is in.
fn Reader.read_indent(edit self, indent: Str) {
  if not is_deeper(indent, @loop_indent) {
    fail Mistake { message: "this line is outside the loop. Indent it, or leave it out" }
  }

  if @opener is some(line) and not is_deeper(indent, @blocks[@blocks.size - 1].indent) {
    fail not_indented_under(line)
  }

  if @opener is not none or @blocks.is_empty() { @blocks.push(Block { indent }) }
  others = if @blocks.size > 1 { "the lines above it" } else { "the first update" }
  depth = @blocks.find_last_where(block => block.indent == indent)
    else fail Mistake { message: "this line doesn't line up with {others}" }
  @blocks.truncate(depth + 1)
}

fn not_indented_under(line: Int) -> Mistake {
  Mistake { message: "this line has to be indented under line {line}" }
}

fn is_deeper(indent: Str, outer: Str) -> Bool {
  indent.size > outer.size and indent.starts_with(outer)
}

fn read_statement(code: Str, names: Names) -> Statement {
  arguments = prints.read_print(code, names) else return read_update(code, names)
  :print(arguments)
}

fn read_update(code: Str, names: Names) -> Statement {
  var input = scan.new(code)
  not_update = Mistake { message: "expected an update, such as `i += 1` or `total = total + i`" }
  name = read_name(edit input) else fail not_update
  action = read_action(edit input) else fail not_update
  target = expressions.look_up(name, names)
  current = Arithmetic.variable(target)
  value: Arithmetic = match action {
    :assign => read_expression(edit input, names)
    :add(is_subtracted) =>
      :sum(current, [Term { is_subtracted, operand: read_expression(edit input, names) }])
    :step(amount) =>
      :sum(current, [Term { is_subtracted: false, operand: :number(big.Integer.from_int(amount)) }])
    :apply(operator) => applied(current, operator, :brackets(read_expression(edit input, names)))
  }

  if input.skip_to_token() is not none { fail expected(input, "the end of the line") }
  :update(target, value, single_spaced(code))
}

// Makes a row that has just this operator.
fn applied(take left: Arithmetic, operator: Operator, take right: Arithmetic) -> Arithmetic {
  match operator.rank {
    :bitwise => :bitwise(left, [Operation { operator, operand: right }])
    :product => :product(left, [Operation { operator, operand: right }])
    :power => :powers([Base { prefix: none, operand: left, operator }], right)
  }
}

type Action = assign | add(is_subtracted: Bool) | step(Int) | apply(Operator)

fn read_action(edit input: Scanner) -> Action? {
  if input.eat_token("==") { return none }
  if input.eat_token("=") { return :assign }
  if input.eat_token("+=") { return :add(is_subtracted: false) }
  if input.eat_token("-=") { return :add(is_subtracted: true) }
  if input.eat_token("++") { return :step(1) }
  if input.eat_token("--") { return :step(-1) }
  for operator in Operator.all {
    var ahead = input
    if ahead.eat_token(operator.symbol) and ahead.eat("=") {
      input = ahead
      return :apply(operator)
    }
  }

  none
}

fn single_spaced(text: Str) -> Text { text.words().list().join(" ") }
