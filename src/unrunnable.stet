// Finds what `--run` refuses, which is whatever isn't plain arithmetic on whole numbers.
import ./script { Argument, Arithmetic, Condition, Operator, Script }

pub table Reason  | description: Str {
  slash           | "`/`, which only rounds in some languages. To round down, write `//`"
  caret           | "`^`, which is a bit operation in C and Python. For a power, write `**`"
  exclamation     | "`!`, which binds more tightly than `not` does. Write `not`"
  bits            | "a bit operation, since it only does arithmetic"
  decimal         | "a number with a decimal point, since it only has whole numbers"
  call            | "a call, since it can't know what the function does"
  truth_as_number | "a truth value that's used as a number. Compare numbers, or write an `if`"
}

pub data Unrunnable { line: Int, reason: Reason }

// A line counts even if no pass would reach it.
pub fn first_in(script: Script) -> Unrunnable? {
  if (in_arithmetic(script.stop.left.value) else in_arithmetic(script.stop.right.value))
      is some(reason) {
    return Unrunnable { line: script.stop.line, reason }
  }

  for line in script.body {
    found = match line.statement {
      :update(_, value, _) => in_arithmetic(value)
      :branch(_, condition) => in_condition(condition)
      :print(arguments) => in_any(arguments, argument => in_argument(argument))
    }

    if found is some(reason) { return Unrunnable { line: line.number, reason } }
  }

  none
}

fn in_argument(argument: Argument) -> Reason? {
  match argument {
    :plain(arithmetic) => in_arithmetic(arithmetic)
    :quotient(dividend, divisor) => in_arithmetic(dividend) else in_arithmetic(divisor)
  }
}

fn in_condition(condition: Condition) -> Reason? {
  match condition {
    :constant(_) => none
    :nonzero(number) => in_arithmetic(number)
    :comparisons(first, links) =>
      in_arithmetic(first) else in_any(links, link => in_arithmetic(link.operand))
    :negation(inner) => in_condition(inner)
    :all_of(parts) | :any_of(parts) => in_any(parts, each_part => in_condition(each_part))
    :exclamation(_) => :exclamation
  }
}

fn in_arithmetic(arithmetic: Arithmetic) -> Reason? {
  match arithmetic {
    :number(_) | :variable(_) => none
    :brackets(inner) | :prefixed(:minus, inner) => in_arithmetic(inner)
    :prefixed(:complement, _) => :bits
    :sum(first, terms) =>
      in_arithmetic(first) else in_any(terms, term => in_arithmetic(term.operand))
    :bitwise(first, operations) | :product(first, operations) => in_arithmetic(first) else in_any(
      operations,
      operation => in_operator(operation.operator) else in_arithmetic(operation.operand),
    )
    :powers(bases, exponent) => in_any(bases, base => if base.prefix == :complement {
      :bits
    } else {
      in_arithmetic(base.operand) else in_operator(base.operator)
    }) else in_arithmetic(exponent)
    :decimal(_) => :decimal
    :call(_) => :call
    :truth(_) => :truth_as_number
  }
}

table in_operator(operator: Operator) -> Reason? {
  :times or :floor_division or :remainder or :power => none
  :division => :slash
  :caret    => :caret
  :shift_left or :shift_right or :bit_and or :bit_or => :bits
}

fn in_any<T>(items: [T], look: fn(T) -> Reason?) -> Reason? {
  for item in items {
    if look(item) is some(reason) { return reason }
  }

  none
}
