// Why the operations on coefficients give the right values.
part of powers

spec fn coefficient_at(coefficients: [Integer], k: Int) -> Int {
  if 0 <= k < coefficients.size { coefficients[k].value() } else { 0 }
}

proof fn combined_values(
  a: [Integer],
  x: Int,
  b: [Integer],
  y: Int,
  sum: [Integer],
  k: Int,
  n: Int,
) {
  require 0 <= k <= sum.size, sum.size == max(a.size, b.size)
  require every i in 0..sum.size {
    sum[i].value() == coefficient_at(a, i) * x + coefficient_at(b, i) * y
  }

  decreases sum.size - k
  claim horner(sum, k, n) == horner(a, k, n) * x + horner(b, k, n) * y

  if k < sum.size { combined_values(a, x, b, y, sum, k + 1, n) }
}

proof fn raised_values(coefficients: [Integer], raised: [Integer], k: Int, n: Int) {
  require 0 <= k <= coefficients.size, raised.size == coefficients.size + 1
  require every i in 0..coefficients.size { raised[i + 1] == coefficients[i] }
  decreases coefficients.size - k
  claim horner(raised, k + 1, n) == horner(coefficients, k, n)

  if k < coefficients.size { raised_values(coefficients, raised, k + 1, n) }
}
