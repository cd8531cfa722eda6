// Why looking at the ends of a range tells the sign of every pass in it.
part of signs

// Like `are_signs_of`, but only as far as pass `last`.
spec fn are_signs_through(stretches: [Stretch], values: Sequence, last: Int) -> Bool {
  are_in_order(stretches)
    and stretches[stretches.size - 1].first.value() <= last
    and every i in 0..stretches.size {
      every n in 0..=last {
        if is_in(n, stretches, i) { sign_of(values.at(n)) == stretches[i].sign }
      }
    }
}

spec fn has_slope(values: Sequence, low: Int, high: Int, direction: Sign) -> Bool {
  every n in low..high { sign_of(values.at(n + 1) - values.at(n)) == direction }
}

proof fn slope_in_stretch(
  values: Sequence,
  slope: Sequence,
  slopes: [Stretch],
  index: Int,
  low: Int,
  high: Int,
) {
  require are_signs_of(slopes, slope), slope.early.is_empty(), low >= values.early.size
  require every pass: Pass {
    slope.later.at(pass.number) == values.later.at(pass.number + 1) - values.later.at(pass.number)
  }

  require 0 <= index < slopes.size, slopes[index].first.value() <= low
  require index + 1 == slopes.size or high <= slopes[index + 1].first.value()
  claim has_slope(values, low, high, slopes[index].sign)
}

proof fn moves_one_way(values: Sequence, low: Int, high: Int, direction: Sign) {
  require low <= high, has_slope(values, low, high, direction)
  decreases high - low
  claim low == high or sign_of(values.at(high) - values.at(low)) == direction

  if low < high { moves_one_way(values, low, high - 1, direction) }
}

proof fn keeps_sign(found: [Stretch], values: Sequence, low: Int, high: Int, direction: Sign) {
  require 0 <= low <= high, are_signs_through(found, values, low)
  require has_slope(values, low, high, direction),
    sign_of(values.at(low)) == sign_of(values.at(high))
  claim are_signs_through(found, values, high)

  prove every n in low..=high { sign_of(values.at(n)) == sign_of(values.at(low)) } by {
    // The value at n is between those at the two ends, which have the same sign.
    moves_one_way(values, low, n, direction)
    moves_one_way(values, n, high, direction)
  }
}

proof fn lasts_forever(found: [Stretch], values: Sequence, far: Int) {
  require far >= 0, are_signs_through(found, values, far)
  require every pass: Pass {
    if pass.number >= far { sign_of(values.at(pass.number)) == sign_of(values.at(far)) }
  }

  claim are_signs_of(found, values)
}
