// Why the two sides keep their order until the first skip.
part of skips

proof fn keeps_first_sign(ending: Ending, outline: Outline, n: Int) {
  require ending.is_right(outline), ending.skips.size > 0, 0 <= n < ending.skips[0].value()
  claim sign_of(ending.gap.at(n)) == ending.stretches[0].sign and ending.gap.at(n) != 0

  // The gap isn't 0, or the loop would have stopped, and it can't cross 0 without a skip.
  if n > 0 { keeps_first_sign(ending, outline, n - 1) }
}
