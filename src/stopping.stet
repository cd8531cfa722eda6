// Finds the first pass that meets the stopping comparison, or shows that there's none.
import big { Integer }
import ./comparisons { Comparison, Sign, is_met, sign_of }
import ./outcome { Obstacle, Outcome }
import ./outline { Expression, Outline }
import ./pass { Pass }
import ./sequence { Sequence }
import ./signs { Stretch, are_signs_of, is_in }
import ./sketches
import ./solver { are_right }

part proofs/stopping

pub data Ending {
  left: Sequence,
  right: Sequence,
  gap: Sequence,             // This is the left side minus the right.
  stretches: List<Stretch>,  // These are the gap's signs, which are the reason for the answer.
  stop: Integer?,            // This is none if the loop never stops.
  skips: List<Integer>,      // These are the passes that jump over an equality test.
}

pub type Answer =
  | at_once        // The loop stops before its first pass, which takes no formula to see.
  | found(Ending)  // It makes at least one pass.
  | unknown(Obstacle)

// Running the loop for n passes gives the comparison's left side minus its right this value.
pub spec fn has_gap(outline: Outline, n: Int, gap: Int) -> Bool {
  :known(left) = outline.stop.left.value.evaluate(outline.after_passes(n)) else return false
  :known(right) = outline.stop.right.value.evaluate(outline.after_passes(n)) else return false
  left - right == gap
}

// Running the loop for n passes gives the comparison's sides these values.
pub spec fn has_sides(outline: Outline, n: Int, left: Int, right: Int) -> Bool {
  outline.stop.left.value.evaluate(outline.after_passes(n)) == :known(left)
    and outline.stop.right.value.evaluate(outline.after_passes(n)) == :known(right)
}

// Running the loop for n passes makes this comparison of the two sides true.
pub spec fn meets(outline: Outline, comparison: Comparison, n: Int) -> Bool {
  :known(left) = outline.stop.left.value.evaluate(outline.after_passes(n)) else return false
  :known(right) = outline.stop.right.value.evaluate(outline.after_passes(n)) else return false
  comparison.holds(left, right)
}

// The pass meets the comparison, and no earlier one does.
pub spec fn first_meets(outline: Outline, comparison: Comparison, pass: Int) -> Bool {
  pass >= 0
    and meets(outline, comparison, pass)
    and every n in 0..pass { not meets(outline, comparison, n) }
}

// The loop is still going when pass n begins.
pub spec fn is_reached(n: Int, stop: Integer?) -> Bool {
  n >= 1 and if stop is some(last) { n <= last.value() }
}

// Pass n takes the gap from one side of zero straight to the other.
pub spec fn jumps_zero(gap: Sequence, n: Int) -> Bool {
  (gap.at(n - 1) < 0 and gap.at(n) > 0) or (gap.at(n - 1) > 0 and gap.at(n) < 0)
}

// The loop stops on the pass that it's said to, and one that's said never to stop doesn't.
pub spec fn Ending.has_right_stop(self, outline: Outline) -> Bool {
  match @stop {
    some(stop) => first_meets(outline, outline.stop.comparison, stop.value())
    none => every pass: Pass { not meets(outline, outline.stop.comparison, pass.number) }
  }
}

// The sides are the running loop's.
pub spec fn Ending.has_right_sides(self, outline: Outline) -> Bool {
  every pass: Pass {
    has_sides(outline, pass.number, @left.at(pass.number), @right.at(pass.number))
  }
}

// The reason is true: the gap is the real one, and has the signs that it's said to have.
pub spec fn Ending.has_right_reason(self, outline: Outline) -> Bool {
  are_signs_of(@stretches, @gap)
    and every pass: Pass { has_gap(outline, pass.number, @gap.at(pass.number)) }
}

// The skips of an equality test are the jumps that the loop makes before it stops, in order.
// No other test has any.
pub spec fn Ending.has_right_skips(self, outline: Outline) -> Bool {
  if outline.stop.comparison is not :equal { return @skips.is_empty() }
  are_skips(@skips, @gap, @stop) and is_increasing(@skips)
}

pub spec fn Ending.is_right(self, outline: Outline) -> Bool {
  @has_right_stop(outline)
    and @has_right_sides(outline)
    and @has_right_reason(outline)
    and @has_right_skips(outline)
}

// The starting values meet the comparison. They can't if it uses something unsupported.
pub spec fn never_runs(outline: Outline) -> Bool { meets(outline, outline.stop.comparison, 0) }

pub spec fn Answer.is_right(self, outline: Outline) -> Bool {
  match self {
    :at_once => never_runs(outline)
    :found(ending) => not never_runs(outline) and ending.is_right(outline)
    :unknown(_) => not never_runs(outline)
  }
}

pub fn answer_for(outline: Outline, outcomes: [Outcome]) -> Answer {
  proved require are_right(outcomes, outline)
  claim result.is_right(outline)

  if is_met_at_start(outline) { return :at_once }
  ending = find_ending(outline, outcomes) catch obstacle { return :unknown(obstacle) }
  :found(ending)
}

fn is_met_at_start(outline: Outline) -> Bool {
  claim result == never_runs(outline)

  left = value_at_start(outline.stop.left.value, outline) else return false
  right = value_at_start(outline.stop.right.value, outline) else return false
  is_met(outline.stop.comparison, Sign.of(left.sub(right)))
}

// Returns none if the expression uses something unsupported.
fn value_at_start(expression: Expression, outline: Outline) -> Integer? {
  claim expression.evaluate(outline.after_passes(0))
    == if result is some(number) { :known(number.value()) } else { :unknown }

  match expression {
    :number(number) => number
    :variable(index) => outline.variables[index].start
    :negation(inner) => (try value_at_start(inner, outline)).neg()
    :sum(left, right) => (try value_at_start(left, outline)).add(try value_at_start(right, outline))
    :product(left, right) =>
      (try value_at_start(left, outline)).mul(try value_at_start(right, outline))
    :unsupported(_) => none
  }
}

// Fails with an Obstacle if a side of the comparison has no formula.
fn find_ending(outline: Outline, outcomes: [Outcome]) -> Ending {
  proved require are_right(outcomes, outline)
  claim if succeeds { result.is_right(outline) }

  if sketches.obstacle_to_comparison(outline.stop, outcomes) is some(obstacle) { fail obstacle }
  left = solver.formula_of(outline.stop.left.value, outline, outcomes)
  right = solver.formula_of(outline.stop.right.value, outline, outcomes)
  gap = left.plus(right.negated())
  stretches = signs.stretches_of(gap)
  stop = first_stop(outline.stop.comparison, gap, stretches)
  skips = if outline.stop.comparison is :equal { find_skips(gap, stretches, stop) } else { [] }

  Ending { left, right, gap, stretches, stop, skips }
}

fn first_stop(comparison: Comparison, gap: Sequence, stretches: [Stretch]) -> Integer? {
  proved require are_signs_of(stretches, gap)
  claim if result is some(stop) {
    stop.value() >= 0 and comparison.holds(gap.at(stop.value()), 0)
  }

  claim every pass: Pass {
    if is_reached(pass.number + 1, result) { not comparison.holds(gap.at(pass.number), 0) }
  }

  prove every pass: Pass {
    is_in(pass.number, stretches, stretch_with(pass.number, stretches, stretches.size))
  }

  index = try stretches.find_where(stretch => is_met(comparison, stretch.sign))
  stretches[index].first
}

pub spec fn are_skips(skips: [Integer], gap: Sequence, stop: Integer?) -> Bool {
  (every skip in skips {
    is_reached(skip.value(), stop) and jumps_zero(gap, skip.value())
  })
    and every pass: Pass {
      if is_reached(pass.number, stop) and jumps_zero(gap, pass.number) {
        any skip in skips { skip.value() == pass.number }
      }
    }
}

pub spec fn is_increasing(passes: [Integer]) -> Bool {
  every j in 0..passes.size {
    every i in 0..j { passes[i].value() < passes[j].value() }
  }
}

fn find_skips(gap: Sequence, stretches: [Stretch], stop: Integer?) -> List<Integer> {
  proved require are_signs_of(stretches, gap)
  claim are_skips(result, gap, stop) and is_increasing(result)

  var skips = List<Integer>()
  for i in 1..stretches.size {
    invariant every skip in skips { skip.value() <= stretches[i - 1].first.value() }

    // Each skip so far is a real one, and no real one has been missed.
    invariant every skip in skips {
      is_reached(skip.value(), stop) and jumps_zero(gap, skip.value())
    }

    invariant every k in 1..i {
      if is_reached(stretches[k].first.value(), stop)
          and jumps_zero(gap, stretches[k].first.value()) {
        any skip in skips { skip.value() == stretches[k].first.value() }
      }
    }

    pass = stretches[i].first
    is_too_late = stop is some(last) and pass.compare(last) > 0
    if not is_too_late and stretches[i - 1].sign != :zero and stretches[i].sign != :zero {
      skips.push(pass)
    }
  }

  prove every pass: Pass {
    if is_reached(pass.number, stop) and jumps_zero(gap, pass.number) {
      any skip in skips { skip.value() == pass.number }
    }
  } by {
    change_starts_a_stretch(stretches, gap, pass.number)
  }

  skips
}
