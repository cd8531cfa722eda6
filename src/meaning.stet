// What it means to run a script. This is the plain way, which the claims compare the run with.
//
// A run refuses some things before it starts. They're given any value here, and the code panics on
// them.
import big { Integer }
import ./script { Arithmetic, Base, Condition, Factor, Link, Operator, Prefix, Problem, Term }

pub spec fn numbers(values: [Integer]) -> [Int] { values.map(value => value.value()) }

// Each step of a line's arithmetic can have 1,000 digits.
pub spec fn step(number: Int) -> Int fails Problem {
  if max(number, -number) >= big.power(10, 1000) { fail :too_long }
  number
}

pub spec fn power(base: Int, exponent: Int) -> Int fails Problem {
  if exponent < 0 { fail :negative_exponent }
  step(big.power(base, exponent))
}

pub spec fn applied(operator: Operator, left: Int, right: Int) -> Int fails Problem {
  if operator is :floor_division | :remainder and right == 0 { fail :zero_divisor }
  match operator {
    :times => step(left * right)
    :floor_division => step(left.floor_div(right))
    :remainder => step(left.floor_mod(right))
    :power => power(left, right)
    else => 0
  }
}

pub spec fn prefixed(prefix: Prefix?, number: Int) -> Int fails Problem {
  if prefix == :minus { step(-number) } else { number }
}

pub spec fn value(arithmetic: Arithmetic, state: [Int]) -> Int fails Problem {
  match arithmetic {
    :number(number) => number.value()
    :variable(index) => state.get(index) else 0
    :brackets(inner) => value(inner, state)
    :prefixed(prefix, inner) => prefixed(prefix, value(inner, state))
    :sum(first, terms) => sum(value(first, state), terms, state)
    :product(first, factors) => product(value(first, state), factors, state)
    :powers(bases, exponent) => powers(bases, exponent, state)
    :decimal | :call | :truth(_) => 0
  }
}

pub spec fn sum(left: Int, terms: [Term], state: [Int]) -> Int fails Problem {
  term = terms.first() else return left
  right = value(term.operand, state)
  sum(step(if term.is_subtracted { left - right } else { left + right }), terms[1..], state)
}

pub spec fn product(left: Int, factors: [Factor], state: [Int]) -> Int fails Problem {
  factor = factors.first() else return left
  product(applied(factor.operator, left, value(factor.operand, state)), factors[1..], state)
}

pub spec fn powers(bases: [Base], exponent: Arithmetic, state: [Int]) -> Int fails Problem {
  base = bases.first() else return value(exponent, state)
  left = value(base.operand, state)
  prefixed(base.prefix, power(left, powers(bases[1..], exponent, state)))
}

pub spec fn truth(condition: Condition, state: [Int]) -> Bool fails Problem {
  match condition {
    :constant(constant) => constant
    :nonzero(number) => value(number, state) != 0
    :comparisons(first, links) => all_hold(value(first, state), links, state)
    :negation(inner) => not truth(inner, state)
    :all_of(parts) => all_true(parts, state)
    :any_of(parts) => any_true(parts, state)
    :exclamation => false
  }
}

pub spec fn all_hold(left: Int, links: [Link], state: [Int]) -> Bool fails Problem {
  link = links.first() else return true
  right = value(link.operand, state)
  link.comparison.holds(left, right) and all_hold(right, links[1..], state)
}

pub spec fn all_true(parts: [Condition], state: [Int]) -> Bool fails Problem {
  first = parts.first() else return true
  truth(first, state) and all_true(parts[1..], state)
}

pub spec fn any_true(parts: [Condition], state: [Int]) -> Bool fails Problem {
  first = parts.first() else return false
  truth(first, state) or any_true(parts[1..], state)
}
