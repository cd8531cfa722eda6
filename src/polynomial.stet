// Polynomials in the pass number whose values are whole numbers.
//
// One is kept as its value at pass 0, how much that grows in the next pass, how much the growth
// grows, and so on. So n^2, which goes 0, 1, 4, 9, is [0, 1, 2]. In this form there are no
// fractions, and a running total just has one more number at the front.
import big { Integer }
import ./pass { Pass }

part proofs/polynomial

pub data Polynomial { differences: List<Integer> }

// The value after n passes.
pub spec fn Polynomial.at(self, n: Int) -> Int { @difference_at(0, n) }

// On each pass, every difference grows by the next one.
pub spec fn Polynomial.difference_at(self, order: Int, n: Int) -> Int {
  if n <= 0 { return @entry(order) }
  @difference_at(order, n - 1) + @difference_at(order + 1, n - 1)
}

pub spec fn Polynomial.entry(self, order: Int) -> Int {
  if 0 <= order < @differences.size { @differences[order].value() } else { 0 }
}

pub fn Polynomial.constant(value: Integer) -> Polynomial {
  claim every pass: Pass { result.at(pass.number) == value.value() }

  constant = trimmed([value])
  prove every pass: Pass { constant.at(pass.number) == value.value() } by {
    constant_values(constant, pass.number)
  }

  constant
}

pub fn Polynomial.is_zero(self) -> Bool {
  claim if result {
    every pass: Pass { @at(pass.number) == 0 }
  }

  prove if @differences.is_empty() {
    every pass: Pass { @at(pass.number) == 0 }
  } by {
    prove every pass: Pass { @at(pass.number) == 0 } by { constant_values(self, pass.number) }
  }

  @differences.is_empty()
}

// Drops the zeros at the end, so that equal polynomials are `==`.
fn trimmed(take differences: List<Integer>) -> Polynomial {
  claim result.differences.size <= differences.size
  claim every order in 0..differences.size { result.entry(order) == differences[order].value() }

  var size = differences.size
  while size > 0 and differences[size - 1].is_zero() { size -= 1 }
  differences.truncate(size)
  Polynomial { differences }
}

fn Polynomial.difference(self, order: Size) -> Integer {
  claim result.value() == @entry(order)

  if order < @differences.size { @differences[order] } else { Integer.from_int(0) }
}

// The value is the sum of each difference times "n choose its order".
pub fn Polynomial.value_at(self, n: Integer) -> Integer {
  proved require n.value() >= 0
  claim result.value() == @at(n.value())

  var total = Integer.from_int(0), ways = Integer.from_int(1)
  for order, difference in @differences {
    invariant ways.value() == choose(n.value(), order)
    invariant total.value() == newton_sum(self, 0, n.value(), order)

    total = total.add(difference.mul(ways))
    proof next_choice(n.value(), order)
    divisor = Integer.from_int(order + 1)
    division = ways.mul(n.sub_int(order)).div_rem_floor(divisor) else panic("the divisor isn't 0")
    ways = division.quotient
  }

  proof newton_formula(self, 0, n.value(), @differences.size)
  total
}

pub fn Polynomial.plus(self, other: Polynomial) -> Polynomial {
  claim every pass: Pass {
    result.at(pass.number) == @at(pass.number) + other.at(pass.number)
  }

  size = max(@differences.size, other.differences.size)
  sum = trimmed(List.filled_by(size, order => @difference(order).add(other.difference(order))))
  prove every pass: Pass {
    sum.at(pass.number) == @at(pass.number) + other.at(pass.number)
  } by {
    sum_values(self, other, sum, 0, pass.number)
  }

  sum
}

// Most products have a constant factor, as every subtraction does, and those need far less work.
pub fn Polynomial.times(self, other: Polynomial) -> Polynomial {
  claim every pass: Pass {
    result.at(pass.number) == @at(pass.number) * other.at(pass.number)
  }

  if other.differences.size <= 1 {
    @times_constant(other)
  } else if @differences.size <= 1 {
    other.times_constant(self)
  } else {
    @times_by_values(other)
  }
}

fn Polynomial.times_constant(self, constant: Polynomial) -> Polynomial {
  proved require constant.differences.size <= 1
  claim every pass: Pass {
    result.at(pass.number) == @at(pass.number) * constant.at(pass.number)
  }

  factor = constant.difference(0)
  product = trimmed(List.filled_by(@differences.size, order => @differences[order].mul(factor)))
  prove every pass: Pass {
    product.at(pass.number) == @at(pass.number) * constant.at(pass.number)
  } by {
    constant_values(constant, pass.number)
    scaled_values(self, factor.value(), product, 0, pass.number)
  }

  product
}

// Multiplies the first few values, and takes their differences.
fn Polynomial.times_by_values(self, other: Polynomial) -> Polynomial {
  claim every pass: Pass {
    result.at(pass.number) == @at(pass.number) * other.at(pass.number)
  }

  size = @differences.size + other.differences.size
  var row = List<Integer>()
  for n in 0..size {
    pass = Integer.from_int(n)
    row.push(@value_at(pass).mul(other.value_at(pass)))
  }

  var differences = List<Integer>()
  for order in 0..size {
    invariant differences.size == order and row.size == size - order
    invariant every k in 0..order {
      differences[k].value() == product_difference(self, other, 0, 0, k, 0)
    }

    invariant every i in 0..row.size {
      row[i].value() == product_difference(self, other, 0, 0, order, i)
    }

    differences.push(row[0])
    row = steps_between(row)
    prove every i in 0..row.size {
      row[i].value() == product_difference(self, other, 0, 0, order + 1, i)
    } by {
      product_grows(self, other, 0, 0, order, i)
    }
  }

  product = trimmed(differences)
  prove every pass: Pass {
    product.at(pass.number) == @at(pass.number) * other.at(pass.number)
  } by {
    product_values(self, other, product, 0, pass.number)
  }

  product
}

fn steps_between(values: [Integer]) -> List<Integer> {
  require values.size > 0
  claim result.size == values.size - 1
  claim every i in 0..result.size {
    result[i].value() == values[i + 1].value() - values[i].value()
  }

  List.filled_by(values.size - 1, i => values[i + 1].sub(values[i]))
}

// The running total of the values so far, which starts at 0.
pub fn Polynomial.summed(self) -> Polynomial {
  claim result.at(0) == 0
  claim every pass: Pass {
    result.at(pass.number + 1) == result.at(pass.number) + @at(pass.number)
  }

  var differences = copy @differences
  differences.insert(0, Integer.from_int(0))
  total = trimmed(differences)
  prove every pass: Pass {
    total.at(pass.number + 1) == total.at(pass.number) + @at(pass.number)
  } by {
    shifted_values(total, self, 0, pass.number)
  }

  total
}

// The polynomial that has each of these values one pass later.
pub fn Polynomial.delayed(self) -> Polynomial {
  claim every pass: Pass { result.at(pass.number + 1) == @at(pass.number) }

  var earlier = copy self
  for order in reverse 0..@differences.size {
    // One pass from `earlier` has to give these differences, so each is found from the next.
    invariant every k in order..@differences.size {
      earlier.entry(k) + earlier.entry(k + 1) == @entry(k)
    }

    earlier.differences[order] = @differences[order].sub(earlier.difference(order + 1))
  }

  prove every pass: Pass { earlier.at(pass.number + 1) == @at(pass.number) } by {
    delayed_values(self, earlier, 0, pass.number)
  }

  earlier
}

// How much the value changes from each pass to the next.
pub fn Polynomial.slope(self) -> Polynomial {
  claim every pass: Pass {
    result.at(pass.number) == @at(pass.number + 1) - @at(pass.number)
  }

  slope = Polynomial { differences: @differences.last_items(max(@differences.size - 1, 0)) }
  prove every pass: Pass {
    slope.at(pass.number) == @at(pass.number + 1) - @at(pass.number)
  } by {
    shifted_values(self, slope, 0, pass.number)
  }

  slope
}
