// Works out a line's arithmetic or its condition. These fail with the first Problem that they meet.
import big { Integer }
import ./program { Comparison }
import ./script { Arithmetic, Base, Condition, Factor, Link, Operator, Prefix, Problem, Term }
import ./signs { Sign }
import ./stopping

// This is the least number with more than 1,000 digits.
const too_long = Integer.from_int(10).pow(1000)

pub fn is_true(condition: Condition, values: [Integer]) -> Bool {
  match condition {
    :constant(truth) => truth
    :nonzero(number) => not value_of(number, values).is_zero()
    :comparisons(first, links) => all_compare(first, links, values)
    :negation(inner) => not is_true(inner, values)
    :all_of(parts) => not has_part(false, parts, values)
    :any_of(parts) => has_part(true, parts, values)
    :exclamation => panic("a run refuses this before it starts")
  }
}

// The parts after the one that's found aren't worked out.
fn has_part(wanted: Bool, parts: [Condition], values: [Integer]) -> Bool {
  for condition in parts {
    if is_true(condition, values) == wanted { return true }
  }

  false
}

fn all_compare(first: Arithmetic, links: [Link], values: [Integer]) -> Bool {
  var left = value_of(first, values)
  for link in links {
    right = value_of(link.operand, values)
    if not compares(left, link.comparison, right) { return false }
    left = right
  }

  true
}

pub fn compares(left: Integer, comparison: Comparison, right: Integer) -> Bool {
  order = left.compare(right)
  sign: Sign = if order < 0 { :negative } else if order == 0 { :zero } else { :positive }
  stopping.is_met(comparison, sign)
}

pub fn value_of(arithmetic: Arithmetic, values: [Integer]) -> Integer {
  match arithmetic {
    :number(number) => number
    :variable(index) => values[index]
    :brackets(inner) => value_of(inner, values)
    :prefixed(prefix, inner) => with_prefix(prefix, value_of(inner, values))
    :sum(first, terms) => sum_of(first, terms, values)
    :product(first, factors) => product_of(first, factors, values)
    :powers(bases, exponent) => powers_of(bases, exponent, values)
    :decimal | :call | :truth(_) => panic("a run refuses this before it starts")
  }
}

fn with_prefix(prefix: Prefix?, take number: Integer) -> Integer {
  match prefix {
    none => number
    some(:minus) => limited(number.neg())
    some(:complement) => panic("a run refuses this before it starts")
  }
}

fn sum_of(first: Arithmetic, terms: [Term], values: [Integer]) -> Integer {
  var total = value_of(first, values)
  for term in terms {
    operand = value_of(term.operand, values)
    total = limited(if term.is_subtracted { total.sub(operand) } else { total.add(operand) })
  }

  total
}

fn product_of(first: Arithmetic, factors: [Factor], values: [Integer]) -> Integer {
  var product = value_of(first, values)
  for factor in factors {
    product = apply(factor.operator, product, value_of(factor.operand, values))
  }

  product
}

// As in Python, the operands are worked out from the left, and then the powers from the right.
fn powers_of(bases: [Base], exponent: Arithmetic, values: [Integer]) -> Integer {
  var operands = List<Integer>()
  for base in bases { operands.push(value_of(base.operand, values)) }
  var power = value_of(exponent, values)
  for i, base in reverse bases { power = with_prefix(base.prefix, raised(operands[i], power)) }
  power
}

fn apply(operator: Operator, left: Integer, right: Integer) -> Integer {
  match operator {
    :times => limited(left.mul(right))
    :floor_division => limited(divided(left, right).quotient)
    :remainder => limited(divided(left, right).remainder)
    :power => raised(left, right)
    :division | :caret | :shift_left | :shift_right | :bit_and | :bit_or =>
      panic("a run refuses this before it starts")
  }
}

fn divided(left: Integer, right: Integer) -> big.Division {
  left.div_rem_floor(right) else fail Problem.zero_divisor
}

// A power that's far too long is known to be so without working it out.
fn raised(base: Integer, exponent: Integer) -> Integer {
  if exponent.sign() < 0 { fail Problem.negative_exponent }
  if exponent.is_zero() { return Integer.from_int(1) }

  // The powers of 0, 1 and -1 repeat.
  doublings = base.magnitude.bit_length() - 1
  if doublings <= 0 {
    return if exponent.magnitude.is_odd() { base } else { base.abs() }
  }

  // Each factor of `base` adds at least `doublings` bits.
  most = too_long.magnitude.bit_length() / doublings
  count = exponent.to_int() else fail Problem.too_long
  if count > most { fail Problem.too_long }
  limited(base.pow(count))
}

fn limited(take number: Integer) -> Integer {
  if number.magnitude.compare(too_long.magnitude) >= 0 { fail Problem.too_long }
  number
}
