// Writes a polynomial as it's written at school, such as (n^2 + n) / 2.
import big { Integer }
import ./pass { Pass }
import ./polynomial { Polynomial, choose, newton_sum }

part proofs/powers

// `coefficients[k]` multiplies the kth power, and the whole sum is divided by `denominator`.
pub data Powers { coefficients: List<Integer>, denominator: Integer }

// The sum of the terms from the kth power up, divided by n to the kth.
pub spec fn horner(coefficients: [Integer], k: Int, n: Int) -> Int {
  decreases coefficients.size - k

  if k < 0 or k >= coefficients.size { return 0 }
  coefficients[k].value() + n * horner(coefficients, k + 1, n)
}

pub spec fn Powers.equals(self, p: Polynomial) -> Bool {
  @denominator.value() > 0 and every pass: Pass {
    horner(@coefficients, 0, pass.number) == @denominator.value() * p.at(pass.number)
  }
}

pub fn Powers.of(p: Polynomial) -> Powers {
  claim result.equals(p)

  // `falling` is n(n - 1)(n - 2)..., with `order` factors, and `factorial` is order's.
  one = Integer.from_int(1)
  var sum = List<Integer>(), falling: List<Integer> = [one], factorial = copy one
  for order, difference in p.differences {
    invariant factorial.value() > 0
    invariant every pass: Pass {
      horner(falling, 0, pass.number) == factorial.value() * choose(pass.number, order)
    }

    invariant every pass: Pass {
      horner(sum, 0, pass.number) == factorial.value() * newton_sum(p, 0, pass.number, order)
    }

    next = Integer.from_int(order + 1)
    sum = combined(sum, next, falling, difference.mul(next))
    falling = combined(times_n(falling), one, falling, Integer.from_int(-order))
    factorial = factorial.mul(next)
    prove every pass: Pass {
      horner(falling, 0, pass.number) == factorial.value() * choose(pass.number, order + 1)
    } by {
      polynomial.next_choice(pass.number, order)
    }
  }

  prove every pass: Pass {
    horner(sum, 0, pass.number) == factorial.value() * p.at(pass.number)
  } by {
    polynomial.newton_formula(p, 0, pass.number, p.differences.size)
  }

  Powers { coefficients: sum, denominator: factorial }.in_lowest_terms(proof_only(p))
}

// Returns a * x + b * y.
fn combined(a: [Integer], x: Integer, b: [Integer], y: Integer) -> List<Integer> {
  claim every pass: Pass {
    horner(result, 0, pass.number)
      == horner(a, 0, pass.number) * x.value() + horner(b, 0, pass.number) * y.value()
  }

  zero = Integer.from_int(0)
  sum = List.filled_by(
    max(a.size, b.size),
    k => (a.get(k) else zero).mul(x).add((b.get(k) else zero).mul(y)),
  )
  prove every pass: Pass {
    horner(sum, 0, pass.number)
      == horner(a, 0, pass.number) * x.value() + horner(b, 0, pass.number) * y.value()
  } by {
    combined_values(a, x.value(), b, y.value(), sum, 0, pass.number)
  }

  sum
}

fn times_n(coefficients: [Integer]) -> List<Integer> {
  claim every pass: Pass {
    horner(result, 0, pass.number) == pass.number * horner(coefficients, 0, pass.number)
  }

  var raised = copy coefficients
  raised.insert(0, Integer.from_int(0))
  prove every pass: Pass {
    horner(raised, 0, pass.number) == pass.number * horner(coefficients, 0, pass.number)
  } by {
    raised_values(coefficients, raised, 0, pass.number)
  }

  raised
}

fn Powers.in_lowest_terms(self, p: ProofOnly<Polynomial>) -> Powers {
  proved require @equals(p)
  claim result.equals(p)

  var common = copy @denominator.magnitude
  for coefficient in @coefficients { common = common.gcd(coefficient.magnitude) }
  divisor = common.to_integer()
  lowest = Powers {
    coefficients: List.filled_by(
      @coefficients.size,
      k => divided_exactly(@coefficients[k], divisor),
    ),
    denominator: divided_exactly(@denominator, divisor),
  }

  prove every pass: Pass {
    horner(lowest.coefficients, 0, pass.number) == lowest.denominator.value() * p.at(pass.number)
  } by {
    combined_values(lowest.coefficients, divisor.value(), [], 0, @coefficients, 0, pass.number)
  }

  lowest
}

// The library's gcd isn't proved, so this checks that it divides the number.
fn divided_exactly(number: Integer, divisor: Integer) -> Integer {
  claim divisor.value() != 0 and result.value() * divisor.value() == number.value()

  division = number.div_rem_floor(divisor) else panic("a common divisor isn't 0")
  if not division.remainder.is_zero() { panic("a common divisor leaves no remainder") }
  division.quotient
}

// `n` is the name for the number of passes.
pub fn Powers.written(self, n: Str) -> Text {
  var sum = "", terms = 0
  for power, coefficient in reverse @coefficients {
    if coefficient.is_zero() { continue }
    if terms > 0 {
      sum += if coefficient.negative { " - " } else { " + " }
    } else if coefficient.negative {
      sum += "-"
    }

    sum += term(coefficient.magnitude.decimal(), n, power)
    terms += 1
  }

  if terms == 0 { return "0" }
  if @denominator == Integer.from_int(1) { sum } else { "({sum}) / {@denominator}" }
}

fn term(digits: Str, n: Str, power: Int) -> Text {
  if power == 0 { return digits }
  raised = if power == 1 { "{n}" } else { "{n}^{power}" }
  if digits == "1" { raised } else { "{digits}*{raised}" }
}
