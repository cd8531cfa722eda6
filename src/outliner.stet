// Turns a Script into its Outline: sums, products, and marks for all the rest.
import ./meaning { Progress }
import ./outline { Expression, Feature, Outline, Update, Value }
import ./pass { Pass }
import ./script { Arithmetic, Line, Operation, Operator, Prefix, Script, Side, Stop, Term }

part proofs/outliner

pub spec fn allows(known: Value, number: Int) -> Bool {
  known is :unknown or known == :known(number)
}

pub spec fn agree(known: [Value], real: [Int]) -> Bool {
  known.size == real.size and every i in 0..real.size { allows(known[i], real[i]) }
}

// Whatever the outline knows of the variables and the comparison after n passes is true of the
// script.
pub spec fn agrees_after(n: Int, outline: Outline, written: Script) -> Bool {
  known = outline.after_passes(n)
  outline.stop.comparison == written.stop.comparison
    and (if meaning.after_passes(written, n) returns state { agree(known, state) })
    and if meaning.sides(written, n) returns (left, right) {
      allows(outline.stop.left.value.evaluate(known), left)
        and allows(outline.stop.right.value.evaluate(known), right)
    }
}

pub spec fn update_lines(body: [Line]) -> [Line] {
  body.filter(line => line.statement is :update(_, _, _))
}

pub fn outline_of(written: Script) -> Outline {
  claim every pass: Pass { agrees_after(pass.number, result, written) } by {
    passes_agree(result, written, pass.number)
  }

  (left, right) = (written.stop.left, written.stop.right)
  stop = Stop {
    left: Side { value: expression_of(left.value), source: left.source },
    comparison: written.stop.comparison,
    right: Side { value: expression_of(right.value), source: right.source },
    line: written.stop.line,
  }

  Outline { variables: written.variables, updates: updates_in(written.body), stop }
}

// An update under an `if` is unsupported whatever the condition is.
fn updates_in(body: [Line]) -> List<Update> {
  claim are_updates_of(result, body, body.size)

  // Each comes from its own line alone, so a print has no part in any.
  claim result.size == update_lines(body).size and every i in 0..result.size {
    line = update_lines(body)[i]
    line.statement is :update(target, written, _)
      and result[i].target == target
      and result[i].value
        == if line.depth == 0 { expression_of(written) } else { :unsupported(:branch) }
  }

  var updates = List<Update>()
  for line in body {
    :update(target, written, source) = line.statement else continue
    value: Expression = if line.depth == 0 { expression_of(written) } else { :unsupported(:branch) }
    updates.push(Update { target, value, line: line.number, source })
  }

  updates
}

pub fn expression_of(arithmetic: Arithmetic) -> Expression {
  claim stands_for(result, arithmetic)

  match arithmetic {
    :number(number) => :number(number)
    :variable(index) => :variable(index)
    :brackets(inner) => expression_of(inner)
    :prefixed(prefix, inner) => with_prefix(prefix, expression_of(inner))
    :bitwise(first, operations) => bitwise_of(first, operations)
    :sum(first, terms) => sum_of(first, terms)
    :product(_, _) | :powers(_, _) => joined(factors_in(arithmetic), :product)
    :decimal(_) => :unsupported(:fraction)
    :call(_) => :unsupported(:call)
    :truth(_) => :unsupported(:branch)  // Only an `if` can have one.
  }
}

fn with_prefix(prefix: Prefix?, take operand: Expression) -> Expression {
  match prefix {
    none => operand
    some(:minus) => :negation(operand)
    some(:complement) => :product(:unsupported(:bits), operand)
  }
}

fn sum_of(first: Arithmetic, terms: [Term]) -> Expression {
  claim stands_for(result, :sum(first, terms))

  var operands: List<Expression> = [expression_of(first)]
  for done, term in terms {
    invariant every now: Views {
      if agree(now.known, now.real)
          and meaning.value(:sum(first, terms), now.real) returns whole
          and total(operands, :sum, now.known) is :known(so_far) {
        meaning.sum(so_far, terms[done..], now.real) == whole
      }
    }

    operand = expression_of(term.operand)
    operands.push(if term.is_subtracted { :negation(operand) } else { operand })
  }

  joined(operands, :sum)
}

// One unsupported operator leaves the whole product unsolved, so it's just one more factor.
fn factors_of_product(first: Arithmetic, factors: [Operation]) -> List<Expression> {
  claim are_factors_of(result, :product(first, factors))

  var operands = factors_in(first)
  for done, factor in factors {
    invariant every now: Views {
      if agree(now.known, now.real)
          and meaning.value(:product(first, factors), now.real) returns whole
          and total(operands, :product, now.known) is :known(so_far) {
        meaning.product(so_far, factors[done..], now.real) == whole
      }
    }

    if feature_of(factor.operator) is some(feature) { operands.push(:unsupported(feature)) }
    spec at = operands.size
    operands.append(factors_in(factor.operand))
    prove every now: Views {
      total(operands, :product, now.known) == combined(
        total(operands[..at], :product, now.known),
        total(operands[at..], :product, now.known),
        :product,
      )
    } by {
      total_splits(operands, at, :product, now.known)
    }
  }

  operands
}

// What the solver can't follow in an operator.
pub table feature_of(operator: Operator) -> Feature? {
  :times                       => none
  :division or :floor_division => :division
  :remainder                   => :remainder
  :power or :caret             => :power
  :shift_left or :shift_right or :bit_and or :bit_or => :bits
}

fn factors_in(arithmetic: Arithmetic) -> List<Expression> {
  claim are_factors_of(result, arithmetic)

  if arithmetic is :product(first, factors) { return factors_of_product(first, factors) }
  :powers(bases, exponent) = arithmetic else return [expression_of(arithmetic)]
  var operands = List<Expression>()
  for done, base in bases {
    invariant if done == 0 { operands.is_empty() } else { operands.last() == :unsupported(:power) }

    operands.push(with_prefix(base.prefix, expression_of(base.operand)))
    operands.push(:unsupported(:power))
  }

  operands.push(expression_of(exponent))
  operands
}

// Each bit operator is marked by one more factor between the two terms beside it, just as a `%` is.
// The value is unknown however its parts are grouped or signed. But the solver names the first
// obstacle that it meets, so for `2 * x * x << 1` this grouping decides which reason is shown.
fn bitwise_of(first: Arithmetic, operations: [Operation]) -> Expression {
  require operations.size > 0
  claim is_unknown(result)

  var terms: List<List<Expression>> = [[]]
  add_terms(edit terms, first)
  for done, operation in operations {
    invariant if done > 0 { has_mark(terms) }

    terms[terms.size - 1].push(:unsupported(:bits))
    add_terms(edit terms, operation.operand)
  }

  var products = List<Expression>()
  for factors in take terms { products.push(joined(factors, :product)) }
  joined(products, :sum)
}

// Each term is a list of factors. The first of the new ones carries on the last of the old.
fn add_terms(edit terms: List<List<Expression>>, arithmetic: Arithmetic) {
  claim if has_mark(old terms) { has_mark(terms) }

  :sum(first, others) = arithmetic else return terms[terms.size - 1].append(factors_in(arithmetic))
  terms[terms.size - 1].append(factors_in(first))
  for term in others { terms.push(factors_in(term.operand)) }
}

type Join = sum | product

// Joins by halves, so that a long line doesn't make a deep tree.
fn joined(take operands: List<Expression>, join: Join) -> Expression {
  require operands.size > 0
  claim every now: Views {
    result.evaluate(now.known) == total(operands, join, now.known)
  } by {
    total_splits(operands, operands.size / 2, join, now.known)
  }

  claim every operand in operands {
    if is_unknown(operand) { is_unknown(result) }
  }

  if operands.size == 1 { return operands.remove(0) }
  later = operands.split_off(operands.size / 2)
  (left, right) = (joined(operands, join), joined(later, join))
  match join {
    :sum => :sum(left, right)
    :product => :product(left, right)
  }
}
