// Works out a line's arithmetic or its condition. These fail with the first Problem that they meet.
import big { Integer }
import ./comparisons { compares }
import ./meaning { numbers }
import ./script {
  Argument, Arithmetic, Base, Condition, Operation, Link, Operator, Prefix, Problem, Term,
}

part proofs/calculation

// This is the least number with more than 1,000 digits.
const too_long = Integer.from_int(10).pow(1000)

pub fn is_true(condition: Condition, values: [Integer]) -> Bool {
  claim if succeeds { result == meaning.truth(condition, numbers(values)) }
  claim if fails problem { meaning.truth(condition, numbers(values)) fails problem }

  match condition {
    :constant(truth) => truth
    :nonzero(number) => not value_of(number, values).is_zero()
    :comparisons(first, links) => all_compare(value_of(first, values), links, values)
    :negation(inner) => not is_true(inner, values)
    :all_of(parts) => are_all_true(parts, values)
    :any_of(parts) => is_any_true(parts, values)
    :exclamation(_) => panic("a run refuses this before it starts")
  }
}

fn are_all_true(parts: [Condition], values: [Integer]) -> Bool {
  claim if succeeds { result == meaning.all_true(parts, numbers(values)) }
  claim if fails problem { meaning.all_true(parts, numbers(values)) fails problem }

  for condition in parts {
    if not is_true(condition, values) { return false }
  }

  true
}

fn is_any_true(parts: [Condition], values: [Integer]) -> Bool {
  claim if succeeds { result == meaning.any_true(parts, numbers(values)) }
  claim if fails problem { meaning.any_true(parts, numbers(values)) fails problem }

  for condition in parts {
    if is_true(condition, values) { return true }
  }

  false
}

fn all_compare(take first: Integer, links: [Link], values: [Integer]) -> Bool {
  claim if succeeds {
    result == meaning.all_hold(first.value(), links, numbers(values))
  }

  claim if fails problem {
    meaning.all_hold(first.value(), links, numbers(values)) fails problem
  }

  var left = first
  for i, link in links {
    invariant if meaning.all_hold(left.value(), links[i..], numbers(values)) returns rest {
      meaning.all_hold((old first).value(), links, numbers(values)) == rest
    }

    invariant if meaning.all_hold(left.value(), links[i..], numbers(values)) fails problem {
      meaning.all_hold((old first).value(), links, numbers(values)) fails problem
    }

    right = value_of(link.operand, values)
    if not compares(left, link.comparison, right) { return false }
    left = right
  }

  true
}

// Nothing is shown, but an argument can still end the run.
pub fn work_out(argument: Argument, values: [Integer]) {
  claim if succeeds { meaning.problem_in(argument, numbers(values)) is none }
  claim if fails problem { meaning.problem_in(argument, numbers(values)) == problem }

  match argument {
    :plain(arithmetic) => _ = value_of(arithmetic, values)
    :quotient(dividend, divisor) => {
      _ = value_of(dividend, values)
      if value_of(divisor, values).is_zero() { fail Problem.zero_divisor }
    }
  }
}

pub fn value_of(arithmetic: Arithmetic, values: [Integer]) -> Integer {
  claim if succeeds { result.value() == meaning.value(arithmetic, numbers(values)) }
  claim if fails problem { meaning.value(arithmetic, numbers(values)) fails problem }

  match arithmetic {
    :number(number) => number
    :variable(index) => values[index]
    :brackets(inner) => value_of(inner, values)
    :prefixed(prefix, inner) => with_prefix(prefix, value_of(inner, values))
    :sum(first, terms) => sum_of(value_of(first, values), terms, values)
    :product(first, factors) => product_of(value_of(first, values), factors, values)
    :powers(bases, exponent) => powers_of(bases, exponent, values)
    :bitwise(_, _) | :decimal(_) | :call(_) | :truth(_) =>
      panic("a run refuses this before it starts")
  }
}

fn with_prefix(prefix: Prefix?, take number: Integer) -> Integer {
  claim if succeeds { result.value() == meaning.prefixed(prefix, number.value()) }
  claim if fails problem { meaning.prefixed(prefix, number.value()) fails problem }

  match prefix {
    none => number
    some(:minus) => limited(number.neg())
    some(:complement) => panic("a run refuses this before it starts")
  }
}

fn sum_of(take first: Integer, terms: [Term], values: [Integer]) -> Integer {
  claim if succeeds {
    result.value() == meaning.sum(first.value(), terms, numbers(values))
  }

  claim if fails problem {
    meaning.sum(first.value(), terms, numbers(values)) fails problem
  }

  var total = first
  for i, term in terms {
    invariant if meaning.sum(total.value(), terms[i..], numbers(values)) returns rest {
      meaning.sum((old first).value(), terms, numbers(values)) == rest
    }

    invariant if meaning.sum(total.value(), terms[i..], numbers(values)) fails problem {
      meaning.sum((old first).value(), terms, numbers(values)) fails problem
    }

    operand = value_of(term.operand, values)
    total = limited(if term.is_subtracted { total.sub(operand) } else { total.add(operand) })
  }

  total
}

fn product_of(take first: Integer, factors: [Operation], values: [Integer]) -> Integer {
  claim if succeeds {
    result.value() == meaning.product(first.value(), factors, numbers(values))
  }

  claim if fails problem {
    meaning.product(first.value(), factors, numbers(values)) fails problem
  }

  var product = first
  for i, factor in factors {
    invariant if meaning.product(product.value(), factors[i..], numbers(values)) returns rest {
      meaning.product((old first).value(), factors, numbers(values)) == rest
    }

    invariant if meaning.product(product.value(), factors[i..], numbers(values)) fails problem {
      meaning.product((old first).value(), factors, numbers(values)) fails problem
    }

    product = apply(factor.operator, product, value_of(factor.operand, values))
  }

  product
}

// As in Python, the operands are worked out from the left, and then the powers from the right.
fn powers_of(bases: [Base], exponent: Arithmetic, values: [Integer]) -> Integer {
  claim if succeeds {
    result.value() == meaning.powers(bases, exponent, numbers(values))
  }

  claim if fails problem {
    meaning.powers(bases, exponent, numbers(values)) fails problem
  }

  var operands = List<Integer>()
  for i, base in bases {
    invariant operands.size == i and every k in 0..i {
      operands[k].value() == meaning.value(bases[k].operand, numbers(values))
    }

    invariant every k in 0..=i {
      if meaning.powers(bases[k..], exponent, numbers(values)) fails problem {
        meaning.powers(bases, exponent, numbers(values)) fails problem
      }
    }

    operands.push(value_of(base.operand, values))
  }

  var power = value_of(exponent, values)
  for i, base in reverse bases {
    invariant power.value() == meaning.powers(bases[i..], exponent, numbers(values))

    power = with_prefix(base.prefix, apply(base.operator, operands[i], power))
  }

  power
}

// Without `inline`, a long run takes more time.
inline fn apply(operator: Operator, left: Integer, right: Integer) -> Integer {
  claim if succeeds {
    result.value() == meaning.applied(operator, left.value(), right.value())
  }

  claim if fails problem {
    meaning.applied(operator, left.value(), right.value()) fails problem
  }

  match operator {
    :times => limited(left.mul(right))
    :floor_division => limited(divided(left, right).quotient)
    :remainder => limited(divided(left, right).remainder)
    :power => raised(left, right)
    :division | :caret | :shift_left | :shift_right | :bit_and | :bit_or =>
      panic("a run refuses this before it starts")
  }
}

fn divided(left: Integer, right: Integer) -> big.Division {
  left.div_rem_floor(right) else fail Problem.zero_divisor
}

// A power that's far too long is known to be so without working it out.
fn raised(base: Integer, exponent: Integer) -> Integer {
  claim if succeeds {
    result.value() == meaning.power(base.value(), exponent.value())
  }

  claim if fails problem { meaning.power(base.value(), exponent.value()) fails problem }

  if exponent.sign() < 0 { fail Problem.negative_exponent }
  if exponent.is_zero() { return Integer.from_int(1) }

  // The powers of 0, 1 and -1 repeat.
  doublings = base.magnitude.bit_length() - 1
  if doublings <= 0 {
    proof small_powers_repeat(base.value(), exponent.value())
    return if exponent.magnitude.is_odd() { base } else { base.abs() }
  }

  // Each factor of `base` adds at least `doublings` bits.
  proof each_factor_adds_bits(base.value(), doublings, exponent.value())
  prove if doublings * exponent.value() >= too_long.magnitude.bit_length() {
    big.power(2, doublings * exponent.value()) > too_long.value()
  } by {
    big.power_of_two_is_monotonic(too_long.magnitude.bit_length(), doublings * exponent.value())
  }

  most = too_long.magnitude.bit_length() / doublings
  count = exponent.to_int() else fail Problem.too_long
  if count > most { fail Problem.too_long }
  limited(base.pow(count))
}

fn limited(take number: Integer) -> Integer {
  claim if succeeds { result.value() == meaning.step(number.value()) }
  claim if fails problem { meaning.step(number.value()) fails problem }

  if number.magnitude.compare(too_long.magnitude) >= 0 { fail Problem.too_long }
  number
}
