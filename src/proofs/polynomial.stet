// Why the operations on differences give the right values.
part of polynomial

proof fn is_zero_past_the_end(p: Polynomial, order: Int, n: Int) {
  require order >= p.differences.size
  claim p.difference_at(order, n) == 0

  if n > 0 {
    is_zero_past_the_end(p, order, n - 1)
    is_zero_past_the_end(p, order + 1, n - 1)
  }
}

proof fn constant_values(p: Polynomial, n: Int) {
  require p.differences.size <= 1
  claim p.at(n) == p.entry(0)

  if n > 0 {
    constant_values(p, n - 1)
    is_zero_past_the_end(p, 1, n - 1)
  }
}

proof fn sum_values(a: Polynomial, b: Polynomial, sum: Polynomial, order: Int, n: Int) {
  require order >= 0, sum.differences.size <= max(a.differences.size, b.differences.size)
  require every k in 0..max(a.differences.size, b.differences.size) {
    sum.entry(k) == a.entry(k) + b.entry(k)
  }

  claim sum.difference_at(order, n) == a.difference_at(order, n) + b.difference_at(order, n)

  if n > 0 {
    sum_values(a, b, sum, order, n - 1)
    sum_values(a, b, sum, order + 1, n - 1)
  }
}

proof fn scaled_values(p: Polynomial, factor: Int, scaled: Polynomial, order: Int, n: Int) {
  require order >= 0, scaled.differences.size <= p.differences.size
  require every k in 0..p.differences.size { scaled.entry(k) == p.entry(k) * factor }
  claim scaled.difference_at(order, n) == p.difference_at(order, n) * factor

  if n > 0 {
    scaled_values(p, factor, scaled, order, n - 1)
    scaled_values(p, factor, scaled, order + 1, n - 1)
  }
}

proof fn shifted_values(total: Polynomial, step: Polynomial, order: Int, n: Int) {
  require order >= 0, total.differences.size <= step.differences.size + 1
  require every k in 0..step.differences.size { total.entry(k + 1) == step.entry(k) }
  claim total.difference_at(order + 1, n) == step.difference_at(order, n)

  if n > 0 {
    shifted_values(total, step, order, n - 1)
    shifted_values(total, step, order + 1, n - 1)
  }
}

proof fn delayed_values(p: Polynomial, earlier: Polynomial, order: Int, n: Int) {
  require order >= 0, n >= 0, earlier.differences.size == p.differences.size
  require every k in 0..p.differences.size { earlier.entry(k) + earlier.entry(k + 1) == p.entry(k) }
  claim earlier.difference_at(order, n + 1) == p.difference_at(order, n)

  if n > 0 {
    delayed_values(p, earlier, order, n - 1)
    delayed_values(p, earlier, order + 1, n - 1)
  }
}

// Pascal's triangle.
pub spec fn choose(n: Int, k: Int) -> Int {
  if k < 0 { return 0 }
  if k == 0 { return 1 }
  if n <= 0 { return 0 }
  choose(n - 1, k) + choose(n - 1, k - 1)
}

pub proof fn next_choice(n: Int, k: Int) {
  require n >= 0, k >= 0
  claim choose(n, k + 1) * (k + 1) == choose(n, k) * (n - k)

  if n > 0 {
    next_choice(n - 1, k)
    if k > 0 { next_choice(n - 1, k - 1) }
  }
}

// The first few terms of Newton's formula for one of the differences.
pub spec fn newton_sum(p: Polynomial, order: Int, n: Int, terms: Int) -> Int {
  if terms <= 0 { return 0 }
  newton_sum(p, order, n, terms - 1) + p.entry(order + terms - 1) * choose(n, terms - 1)
}

proof fn newton_sum_starts(p: Polynomial, order: Int, terms: Int) {
  require terms > 0
  claim newton_sum(p, order, 0, terms) == p.entry(order)

  if terms > 1 { newton_sum_starts(p, order, terms - 1) }
}

proof fn newton_sum_grows(p: Polynomial, order: Int, n: Int, terms: Int) {
  require n > 0
  claim newton_sum(p, order, n, terms)
    == newton_sum(p, order, n - 1, terms) + newton_sum(p, order + 1, n - 1, terms - 1)

  if terms > 0 { newton_sum_grows(p, order, n, terms - 1) }
}

pub proof fn newton_formula(p: Polynomial, order: Int, n: Int, terms: Int) {
  require n >= 0, order + terms >= p.differences.size
  claim newton_sum(p, order, n, terms) == p.difference_at(order, n)

  if terms <= 0 {
    // With no terms, both sides are 0.
    is_zero_past_the_end(p, order, n)
  } else if n == 0 {
    newton_sum_starts(p, order, terms)
  } else {
    newton_sum_grows(p, order, n, terms)
    newton_formula(p, order, n - 1, terms)
    newton_formula(p, order + 1, n - 1, terms - 1)
  }
}

// A difference of the product of a's ith difference and b's jth, by the product rule.
spec fn product_difference(
  a: Polynomial,
  b: Polynomial,
  i: Int,
  j: Int,
  order: Int,
  n: Int,
) -> Int {
  if order <= 0 { return a.difference_at(i, n) * b.difference_at(j, n) }
  product_difference(a, b, i + 1, j, order - 1, n)
    + product_difference(a, b, i, j + 1, order - 1, n)
    + product_difference(a, b, i + 1, j + 1, order - 1, n)
}

proof fn product_grows(a: Polynomial, b: Polynomial, i: Int, j: Int, order: Int, n: Int) {
  require order >= 0, n >= 0
  claim product_difference(a, b, i, j, order, n + 1)
    == product_difference(a, b, i, j, order, n) + product_difference(a, b, i, j, order + 1, n)

  if order > 0 {
    product_grows(a, b, i + 1, j, order - 1, n)
    product_grows(a, b, i, j + 1, order - 1, n)
    product_grows(a, b, i + 1, j + 1, order - 1, n)
  }
}

proof fn product_ends(a: Polynomial, b: Polynomial, i: Int, j: Int, order: Int, n: Int) {
  require order >= 0, i + j + order >= a.differences.size + b.differences.size
  claim product_difference(a, b, i, j, order, n) == 0

  if order > 0 {
    product_ends(a, b, i + 1, j, order - 1, n)
    product_ends(a, b, i, j + 1, order - 1, n)
    product_ends(a, b, i + 1, j + 1, order - 1, n)
  } else if i >= a.differences.size {
    is_zero_past_the_end(a, i, n)
  } else {
    // If the first factor isn't 0, the second is.
    is_zero_past_the_end(b, j, n)
  }
}

proof fn product_values(a: Polynomial, b: Polynomial, product: Polynomial, order: Int, n: Int) {
  require order >= 0, n >= 0, product.differences.size <= a.differences.size + b.differences.size
  require every k in 0..a.differences.size + b.differences.size {
    product.entry(k) == product_difference(a, b, 0, 0, k, 0)
  }

  claim product.difference_at(order, n) == product_difference(a, b, 0, 0, order, n)

  if n > 0 {
    product_values(a, b, product, order, n - 1)
    product_values(a, b, product, order + 1, n - 1)
    product_grows(a, b, 0, 0, order, n - 1)
  } else if order >= a.differences.size + b.differences.size {
    product_ends(a, b, 0, 0, order, 0)
  }
}
