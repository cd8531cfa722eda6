// Turns what's written into what the solver follows: sums, products, and marks for all the rest.
import ./program { Expression, Program, Side, Stop, Update }
import ./script { Arithmetic, Factor, Line, Prefix, Script, Term }

pub fn of(written: Script) -> Program {
  (left, right) = (written.stop.left, written.stop.right)
  stop = Stop {
    left: Side { value: expression_of(left.value), source: left.source },
    comparison: written.stop.comparison,
    right: Side { value: expression_of(right.value), source: right.source },
    line: written.stop.line,
  }

  Program {
    variables: written.variables,
    updates: updates_in(written.body),
    stop,
    hazards: written.hazards,
  }
}

// An update under an `if` is unsupported whatever the condition is.
fn updates_in(body: [Line]) -> List<Update> {
  var updates = List<Update>()
  for line in body {
    :update(target, written, source) = line.statement else continue
    value: Expression = if line.depth == 0 { expression_of(written) } else { :unsupported(:branch) }
    updates.push(Update { target, value, line: line.number, source })
  }

  updates
}

pub fn expression_of(arithmetic: Arithmetic) -> Expression {
  match arithmetic {
    :number(number) => :number(number)
    :variable(index) => :variable(index)
    :brackets(inner) => expression_of(inner)
    :prefixed(prefix, inner) => with_prefix(prefix, expression_of(inner))
    :sum(first, terms) => sum_of(first, terms)
    :product(first, factors) => product_of(first, factors)
    :powers(_, _) => product_of(arithmetic, [])
    :decimal => :unsupported(:fraction)
    :call => :unsupported(:call)
    :truth(_) => :unsupported(:branch)  // Only an `if` can have one.
  }
}

fn with_prefix(prefix: Prefix?, take operand: Expression) -> Expression {
  match prefix {
    none => operand
    some(:minus) => :negation(operand)
    some(:complement) => :product(:unsupported(:bits), operand)
  }
}

fn sum_of(first: Arithmetic, terms: [Term]) -> Expression {
  var operands: List<Expression> = [expression_of(first)]
  for term in terms {
    operand = expression_of(term.operand)
    operands.push(if term.is_subtracted { :negation(operand) } else { operand })
  }

  joined(operands, :sum)
}

// One unsupported operator leaves the whole product unsolved, so it's just one more factor.
fn product_of(first: Arithmetic, factors: [Factor]) -> Expression {
  var operands = factors_in(first)
  for factor in factors {
    if factor.operator.feature is some(feature) { operands.push(:unsupported(feature)) }
    operands.append(factors_in(factor.operand))
  }

  joined(operands, :product)
}

fn factors_in(arithmetic: Arithmetic) -> List<Expression> {
  :powers(bases, exponent) = arithmetic else return [expression_of(arithmetic)]
  var operands = List<Expression>()
  for base in bases {
    operands.push(with_prefix(base.prefix, expression_of(base.operand)))
    operands.push(:unsupported(:power))
  }

  operands.push(expression_of(exponent))
  operands
}

type Join = sum | product

// Joins by halves, so that a long line doesn't make a deep tree.
fn joined(operands: [Expression], join: Join) -> Expression {
  require operands.size > 0

  if operands.size == 1 { return operands[0] }
  half = operands.size / 2
  (left, right) = (joined(operands[..half], join), joined(operands[half..], join))
  match join {
    :sum => :sum(left, right)
    :product => :product(left, right)
  }
}
