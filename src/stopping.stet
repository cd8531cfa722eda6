// Finds the first pass that meets the stopping comparison, or shows that there's none.
import big { Integer }
import ./polynomial { Pass }
import ./program { Comparison, Expression, Program }
import ./sequence { Sequence }
import ./signs { Sign, Stretch, are_signs_of, is_in, sign_of }
import ./solver { Outcome, are_right }

part proofs/stopping

pub data Ending {
  left: Sequence,
  right: Sequence,
  gap: Sequence,             // This is the left side minus the right.
  stretches: List<Stretch>,  // These are the gap's signs, which are the reason for the answer.
  stop: Integer?,            // This is none if the loop never stops.
  skips: List<Integer>,      // These are the passes that jump over an equality test.
}

// Running the loop for n passes gives the comparison's left side minus its right this value.
pub spec fn has_gap(program: Program, n: Int, gap: Int) -> Bool {
  :known(left) = program.stop.left.value.evaluate(program.after_passes(n)) else return false
  :known(right) = program.stop.right.value.evaluate(program.after_passes(n)) else return false
  left - right == gap
}

// Running the loop for n passes makes the stopping comparison true.
pub spec fn stops_after(program: Program, n: Int) -> Bool {
  :known(left) = program.stop.left.value.evaluate(program.after_passes(n)) else return false
  :known(right) = program.stop.right.value.evaluate(program.after_passes(n)) else return false
  program.stop.comparison.holds(left, right)
}

// The loop is still going when pass n begins.
pub spec fn is_reached(n: Int, stop: Integer?) -> Bool {
  n >= 1 and if stop is some(last) { n <= last.value() }
}

// Pass n takes the gap from one side of zero straight to the other.
pub spec fn jumps_zero(gap: Sequence, n: Int) -> Bool {
  (gap.at(n - 1) < 0 and gap.at(n) > 0) or (gap.at(n - 1) > 0 and gap.at(n) < 0)
}

// Fails with an Obstacle if a side of the comparison has no formula.
pub fn find_ending(program: Program, outcomes: [Outcome]) -> Ending {
  proved require are_right(outcomes, program)

  // The pass meets the comparison, and no earlier one does.
  claim if succeeds and result.stop is some(stop) {
    stop.value() >= 0
      and stops_after(program, stop.value())
      and every n in 0..stop.value() { not stops_after(program, n) }
  }

  // A loop that's said never to stop doesn't.
  claim if succeeds and result.stop is none {
    every pass: Pass { not stops_after(program, pass.number) }
  }

  // The reason is true: the gap is the real one, and has the signs that it's said to have.
  claim if succeeds {
    are_signs_of(result.stretches, result.gap)
      and every pass: Pass { has_gap(program, pass.number, result.gap.at(pass.number)) }
  }

  // The skips of an equality test are the jumps that the loop makes before it stops.
  claim if succeeds and program.stop.comparison is :equal {
    are_skips(result.skips, result.gap, result.stop)
  }

  left = solver.formula_of(program.stop.left.value, program, outcomes)
  right = solver.formula_of(program.stop.right.value, program, outcomes)
  gap = left.plus(right.negated())
  stretches = signs.stretches_of(gap)
  stop = first_stop(program.stop.comparison, gap, stretches)
  skips = if program.stop.comparison is :equal { find_skips(gap, stretches, stop) } else { [] }

  Ending { left, right, gap, stretches, stop, skips }
}

table is_met(comparison: Comparison, gap: Sign) -> Bool {
  :equal or :at_most or :at_least   | :zero     => true
  :unequal or :at_most or :less     | :negative => true
  :unequal or :at_least or :greater | :positive => true
  _                                 | _         => false
}

fn first_stop(comparison: Comparison, gap: Sequence, stretches: [Stretch]) -> Integer? {
  proved require are_signs_of(stretches, gap)
  claim if result is some(stop) {
    stop.value() >= 0 and comparison.holds(gap.at(stop.value()), 0)
  }

  claim every pass: Pass {
    if is_reached(pass.number + 1, result) { not comparison.holds(gap.at(pass.number), 0) }
  }

  prove every pass: Pass {
    is_in(pass.number, stretches, stretch_with(pass.number, stretches, stretches.size))
  }

  index = try stretches.find_where(stretch => is_met(comparison, stretch.sign))
  stretches[index].first
}

pub spec fn are_skips(skips: [Integer], gap: Sequence, stop: Integer?) -> Bool {
  (every skip in skips {
    is_reached(skip.value(), stop) and jumps_zero(gap, skip.value())
  })
    and every pass: Pass {
      if is_reached(pass.number, stop) and jumps_zero(gap, pass.number) {
        any skip in skips { skip.value() == pass.number }
      }
    }
}

fn find_skips(gap: Sequence, stretches: [Stretch], stop: Integer?) -> List<Integer> {
  proved require are_signs_of(stretches, gap)
  claim are_skips(result, gap, stop)

  var skips = List<Integer>()
  for i in 1..stretches.size {
    invariant every skip in skips {
      is_reached(skip.value(), stop) and jumps_zero(gap, skip.value())
    }

    invariant every k in 1..i {
      if is_reached(stretches[k].first.value(), stop)
          and jumps_zero(gap, stretches[k].first.value()) {
        any skip in skips { skip.value() == stretches[k].first.value() }
      }
    }

    pass = stretches[i].first
    is_too_late = stop is some(last) and pass.compare(last) > 0
    if not is_too_late and stretches[i - 1].sign != :zero and stretches[i].sign != :zero {
      skips.push(pass)
    }
  }

  prove every pass: Pass {
    if is_reached(pass.number, stop) and jumps_zero(gap, pass.number) {
      any skip in skips { skip.value() == pass.number }
    }
  } by {
    change_starts_a_stretch(stretches, gap, pass.number)
  }

  skips
}
