// Why some powers don't have to be worked out.
part of calculation

proof fn small_powers_repeat(base: Int, exponent: Int) {
  require -1 <= base <= 1, exponent >= 1
  claim big.power(base, exponent) == if exponent % 2 == 1 { base } else { max(base, -base) }

  if exponent > 1 { small_powers_repeat(base, exponent - 1) }
}

proof fn each_factor_adds_bits(base: Int, doublings: Int, exponent: Int) {
  require doublings >= 0, exponent >= 0, max(base, -base) >= big.power(2, doublings)
  claim max(big.power(base, exponent), -big.power(base, exponent))
    >= big.power(2, doublings * exponent)

  if exponent > 0 {
    each_factor_adds_bits(base, doublings, exponent - 1)
    big.exponents_add(2, doublings, doublings * (exponent - 1))
  }
}
