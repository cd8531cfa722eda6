// Why a loop that stands still for one pass does so for good.
part of runner

import big

proof fn equal_by_value(a: [big.Integer], b: [big.Integer]) {
  claim (a == b) == (meaning.numbers(a) == meaning.numbers(b))

  prove every i in 0..min(a.size, b.size) {
    (a[i] == b[i]) == (meaning.numbers(a)[i] == meaning.numbers(b)[i])
  } by {
    a[i].equals_by_value(b[i])
  }
}

proof fn stays_still(script: Script, first: Int, n: Int) {
  require stands_still(script, first), goes_on(script, first - 1)
  claim if n >= first { stands_still(script, n) and goes_on(script, n) }

  if n > first { stays_still(script, first, n - 1) }
}
