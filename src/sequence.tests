import ./helpers { Small, Smalls, whole, with_differences }

fn sample(early: Smalls, differences: Smalls) -> Sequence {
  Sequence { early: early.map(value => whole(value)), later: with_differences(differences) }
}

test "each operation acts on the values, early and late" (
  first: (Smalls, Smalls),
  second: (Smalls, Smalls),
  start: Small,
) {
  (a, b) = (sample(first.0, first.1), sample(second.0, second.1))
  (sum, product, opposite) = (a.plus(b), a.times(b), a.negated())
  (total, latest) = (a.added_to(whole(start)), a.assigned_to(whole(start)))
  expect total.value_at(whole(0)) == whole(start)
  expect latest.value_at(whole(0)) == whole(start)
  for number in 0..10 {
    (n, next) = (whole(number), whole(number + 1))
    expect sum.value_at(n) == a.value_at(n).add(b.value_at(n))
    expect product.value_at(n) == a.value_at(n).mul(b.value_at(n))
    expect opposite.value_at(n) == a.value_at(n).neg()
    expect total.value_at(next) == total.value_at(n).add(a.value_at(n))
    expect latest.value_at(next) == a.value_at(n)
  }
}

test "an early value is kept only if the polynomial doesn't give it" {
  five = Sequence.constant(whole(5))
  expect five.assigned_to(whole(5)) == five
  expect five.assigned_to(whole(4)).early == [whole(4)]
  expect five.assigned_to(whole(4)).plus(five.assigned_to(whole(4)).negated()).is_zero()
}
