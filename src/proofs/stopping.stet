// Why the first pass of each stretch is the only one to look at.
part of stopping

// Which of the first `count` stretches has pass n.
spec fn stretch_with(n: Int, stretches: [Stretch], count: Int) -> Int {
  require n >= 0, signs.are_in_order(stretches), 1 <= count <= stretches.size
  require count == stretches.size or n < stretches[count].first.value()
  claim is_in(n, stretches, result)

  if stretches[count - 1].first.value() <= n {
    count - 1
  } else {
    stretch_with(n, stretches, count - 1)
  }
}

proof fn change_starts_a_stretch(stretches: [Stretch], gap: Sequence, n: Int) {
  require are_signs_of(stretches, gap), n >= 1, jumps_zero(gap, n)
  claim any index in 1..stretches.size { stretches[index].first.value() == n }

  index = stretch_with(n, stretches, stretches.size)
  prove is_in(Pass { number: n }.number, stretches, index)
  prove not is_in(Pass { number: n - 1 }.number, stretches, index)
}
