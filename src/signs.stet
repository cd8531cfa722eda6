// Finds every pass on which a sequence changes sign, however far away it is.
//
// While its slope keeps one sign, a sequence only rises, only falls or stays level, so a binary
// search finds its changes there. The slope's own signs are found in the same way.
import big { Integer }
import ./comparisons { Sign, sign_of }
import ./pass { Pass }
import ./sequence { Sequence }

part proofs/signs

// Passes in a row that have one sign. A stretch lasts until the next one, and the last never ends.
pub data Stretch { first: Integer, sign: Sign }

pub spec fn is_in(n: Int, stretches: [Stretch], index: Int) -> Bool {
  0 <= index < stretches.size
    and stretches[index].first.value() <= n
    and (index + 1 == stretches.size or n < stretches[index + 1].first.value())
}

// They start at pass 0 and go forward, and each has another sign than the one before it.
pub spec fn are_in_order(stretches: [Stretch]) -> Bool {
  stretches.size > 0
    and stretches[0].first.value() == 0
    and (every j in 0..stretches.size {
      every i in 0..j { stretches[i].first.value() < stretches[j].first.value() }
    })
    and (every i in 1..stretches.size { stretches[i - 1].sign != stretches[i].sign })
}

pub spec fn are_signs_of(stretches: [Stretch], values: Sequence) -> Bool {
  are_in_order(stretches) and every i in 0..stretches.size {
    every pass: Pass {
      if is_in(pass.number, stretches, i) { sign_of(values.at(pass.number)) == stretches[i].sign }
    }
  }
}

pub fn stretches_of(values: Sequence) -> List<Stretch> {
  claim are_signs_of(result, values)

  var reached = Integer.from_int(0)
  var found: List<Stretch> = [Stretch { first: reached, sign: sign_at(values, reached) }]
  for done in 0..values.early.size {
    invariant reached.value() == done and are_signs_through(found, values, done)

    next = reached.add_int(1)
    extend(
      edit found,
      values,
      reached,
      next,
      proof_only(sign_of(values.at(done + 1) - values.at(done))),
    )
    reached = next
  }

  if values.later.is_zero() { return found }
  slope = Sequence { early: [], later: values.later.slope() }
  slopes = stretches_of(slope)
  for i in 1..slopes.size {
    turn = slopes[i].first
    if turn.compare(reached) > 0 {
      proof slope_in_stretch(values, slope, slopes, i - 1, reached.value(), turn.value())
      extend(edit found, values, reached, turn, proof_only(slopes[i - 1].sign))
      reached = turn
    }
  }

  // From here on it goes one way for good, so once it has its slope's sign, it keeps it.
  direction = slopes[slopes.size - 1].sign
  var far = copy reached
  while direction != :zero and sign_at(values, far) != direction { far = far.mul_int(2).add_int(1) }

  proof slope_in_stretch(values, slope, slopes, slopes.size - 1, reached.value(), far.value())
  extend(edit found, values, reached, far, proof_only(direction))
  prove every pass: Pass {
    if pass.number >= far.value() {
      sign_of(values.at(pass.number)) == sign_of(values.at(far.value()))
    }
  } by {
    slope_in_stretch(values, slope, slopes, slopes.size - 1, far.value(), pass.number)
    moves_one_way(values, far.value(), pass.number, direction)
  }

  proof lasts_forever(found, values, far.value())
  found
}

fn sign_at(values: Sequence, n: Integer) -> Sign {
  proved require n.value() >= 0
  claim result == sign_of(values.at(n.value()))

  Sign.of(values.value_at(n))
}

// Adds the changes of sign from `low` to `high`, between which the values go one way.
fn extend(
  edit found: List<Stretch>,
  values: Sequence,
  low: Integer,
  high: Integer,
  direction: ProofOnly<Sign>,
) {
  proved require 0 <= low.value() <= high.value(), are_signs_through(found, values, low.value())
  proved require has_slope(values, low.value(), high.value(), direction)
  claim are_signs_through(found, values, high.value())

  var reached = copy low
  while sign_at(values, reached) != sign_at(values, high) {
    invariant low.value() <= reached.value() <= high.value()
    invariant are_signs_through(found, values, reached.value())

    change = find_change(values, reached, high)
    proof keeps_sign(found, values, reached.value(), change.value() - 1, direction)
    stretch = Stretch { first: change, sign: sign_at(values, change) }
    found.push(stretch)
    reached = change
  }

  proof keeps_sign(found, values, reached.value(), high.value(), direction)
}

// A binary search for a pass on which the sign stops being the one at `low`.
fn find_change(values: Sequence, low: Integer, high: Integer) -> Integer {
  spec first_sign = sign_of(values.at(low.value()))
  proved require 0 <= low.value() < high.value(), sign_of(values.at(high.value())) != first_sign
  claim low.value() < result.value() <= high.value()
  claim sign_of(values.at(result.value() - 1)) == first_sign
  claim sign_of(values.at(result.value())) != first_sign

  sign = sign_at(values, low)
  var same = copy low, changed = copy high
  while same.add_int(1).compare(changed) < 0 {
    invariant low.value() <= same.value() < changed.value() <= high.value()
    invariant sign_of(values.at(same.value())) == sign
      and sign_of(values.at(changed.value())) != sign

    middle = same.add(changed).shr(1)
    if sign_at(values, middle) == sign { same = middle } else { changed = middle }
  }

  changed
}
