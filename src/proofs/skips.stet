// Why the two sides keep their order until the first skip.
part of skips

proof fn gap_is_difference(ending: Ending, program: Program, n: Int) {
  require ending.is_right(program), n >= 0
  claim has_sides(program, n, ending.left.at(n), ending.right.at(n))
  claim ending.gap.at(n) == ending.left.at(n) - ending.right.at(n)

  prove stopping.has_gap(program, n, ending.gap.at(Pass { number: n }.number))
}

proof fn keeps_first_sign(ending: Ending, program: Program, n: Int) {
  require ending.is_right(program), ending.skips.size > 0, 0 <= n < ending.skips[0].value()
  claim sign_of(ending.gap.at(n)) == ending.stretches[0].sign and ending.gap.at(n) != 0

  gap_is_difference(ending, program, n)
  prove not stopping.meets(program, :equal, n)
  if n > 0 {
    keeps_first_sign(ending, program, n - 1)
    prove not jumps_zero(ending.gap, Pass { number: n }.number)
  } else {
    prove signs.is_in(Pass { number: 0 }.number, ending.stretches, 0)
  }
}
