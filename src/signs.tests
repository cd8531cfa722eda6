import ./helpers { Smalls, whole, with_differences }
import ./polynomial { Polynomial }

fn with_roots(roots: [Integer]) -> Sequence {
  n = Polynomial.constant(whole(1)).summed()
  var product = Polynomial.constant(whole(1))
  for root in roots {
    product = product.times(n.plus(Polynomial.constant(root.neg())))
  }

  Sequence { early: [], later: product }
}

fn stretch(first: Integer, sign: Sign) -> Stretch { Stretch { first, sign } }

// With differences this small, there's no change of sign as late as pass 200.
test "the stretches are those that trying each pass finds" (early: Smalls, differences: Smalls) {
  values = Sequence {
    early: early.map(value => whole(value)),
    later: with_differences(differences),
  }

  var expected = List<Stretch>()
  for n in 0..200 {
    sign = Sign.all[values.value_at(whole(n)).sign() + 1]
    if expected.last()?.sign != sign { expected.push(stretch(whole(n), sign)) }
  }

  expect stretches_of(values) == expected
}

test "a far value that only touches zero is found" {
  far = whole(10).pow(40)
  expect stretches_of(with_roots([far, far]))
    == [stretch(whole(0), :positive), stretch(far, :zero), stretch(far.add_int(1), :positive)]
}

test "each of many roots is found" {
  roots = List.filled_by(20, i => whole(3).pow(i + 1))
  zeros = stretches_of(with_roots(roots)).filter(found => found.sign == :zero)
  expect zeros.map(found => found.first) == roots
}
