// The values that the report shows: a short trace, and those that the loop ends with.
import big { Integer }
import ./outcome { Outcome }
import ./outline { Outline }
import ./pass { Pass }
import ./solver { are_right }
import ./stopping { Answer, is_increasing }
import ./trace { Mark, Row, Values, first_passes }

// This is shown when there's no last pass to show.
const distant_pass = 1_000_000

// Just the solved variables have values, and those are what running the loop for n passes gives.
pub spec fn are_values_after(
  n: Int,
  values: [Integer?],
  outline: Outline,
  outcomes: [Outcome],
) -> Bool {
  values.size == outcomes.size and every i in 0..values.size {
    (values[i] is not none) == (outcomes[i] is :solved(_))
      and if values[i] is some(value) { outline.after_passes(n).get(i) == :known(value.value()) }
  }
}

pub spec fn stops_on(n: Int, answer: Answer) -> Bool {
  match answer {
    :at_once => n == 0
    :found(ending) => ending.stop is some(stop) and stop.value() == n
    :unknown(_) => false
  }
}

pub spec fn skips_on(n: Int, answer: Answer) -> Bool {
  answer is :found(ending) and any skip in ending.skips { skip.value() == n }
}

pub spec fn is_early_or_by_a_skip(n: Int, answer: Answer) -> Bool {
  0 <= n <= 5 or skips_on(n, answer) or skips_on(n + 1, answer)
}

// Passes 0 to 5, the two around each skip, and the last two or else the millionth.
pub spec fn is_traced(n: Int, answer: Answer) -> Bool {
  if answer is :at_once {
    n == 0
  } else if answer is :found(ending) and ending.stop is some(stop) {
    0 <= n <= stop.value() and (is_early_or_by_a_skip(n, answer) or n >= stop.value() - 1)
  } else {
    is_early_or_by_a_skip(n, answer) or n == 1_000_000
  }
}

// Returns none unless the loop is known to stop.
pub fn at_the_end(answer: Answer, outcomes: [Outcome], outline: Outline) -> Values? {
  proved require are_right(outcomes, outline), answer.is_right(outline)
  claim (result is not none)
    == (answer is :at_once or (answer is :found(ending) and ending.stop is not none))
  claim if result is some(values) and not stopping.never_runs(outline) {
    every pass: Pass {
      if stopping.first_meets(outline, outline.stop.comparison, pass.number) {
        are_values_after(pass.number, values, outline, outcomes)
      }
    }
  }

  // A loop that never runs ends as it started, whether or not its variables are solved.
  claim if stopping.never_runs(outline) {
    result is some(values)
      and values.size == outline.variables.size
      and every i in 0..values.size { values[i] == outline.variables[i].start }
  }

  if answer is :at_once {
    return outline.variables.map(variable => some(variable.start))
  }

  values_after(try last_pass(answer), outcomes, proof_only(outline))
}

pub fn trace_rows(answer: Answer, outcomes: [Outcome], outline: ProofOnly<Outline>) -> List<Row> {
  proved require are_right(outcomes, outline), answer.is_right(outline)

  // It has the passes that it should and no others, once each and in order.
  claim every row in result { is_traced(row.pass.value(), answer) }
  claim every pass: Pass {
    if is_traced(pass.number, answer) {
      any row in result { row.pass.value() == pass.number }
    }
  }

  claim every i in 1..result.size { result[i - 1].pass.value() < result[i].pass.value() }

  // Each row has the running loop's values, and is marked just if its pass stops or skips.
  claim every row in result {
    are_values_after(row.pass.value(), row.values, outline, outcomes)
      and (row.mark == :stop) == stops_on(row.pass.value(), answer)
      and (row.mark == :skip) == skips_on(row.pass.value(), answer)
  }

  // It never shows a pass that a loop with a known ending doesn't get to.
  claim if answer is not :unknown(_) {
    every row in result {
      every n in 0..row.pass.value() { not stopping.meets(outline, outline.stop.comparison, n) }
    }
  }

  passes = in_order(passes_to_trace(answer, outline))
  List.filled_by(passes.size, i => Row {
    pass: passes[i],
    values: values_after(passes[i], outcomes, outline),
    mark: mark_for(passes[i], answer, outline),
  })
}

fn last_pass(answer: Answer) -> Integer? {
  match answer {
    :at_once => Integer.from_int(0)
    :found(ending) => ending.stop
    :unknown(_) => none
  }
}

fn values_after(passes: Integer, outcomes: [Outcome], outline: ProofOnly<Outline>) -> Values {
  proved require are_right(outcomes, outline), passes.value() >= 0
  claim are_values_after(passes.value(), result, outline, outcomes)

  List.filled_by(outcomes.size, i => match outcomes[i] {
    :solved(formula) => some(formula.value_at(passes))
    :unsolved(_) => none
  })
}

spec fn has_pass(passes: [Integer], n: Int) -> Bool {
  any pass in passes { pass.value() == n }
}

// They're in no order, and some may be repeated.
fn passes_to_trace(answer: Answer, outline: ProofOnly<Outline>) -> List<Integer> {
  proved require answer.is_right(outline)
  claim every pass in result { pass.value() >= 0 and is_traced(pass.value(), answer) }
  claim every pass: Pass {
    if is_traced(pass.number, answer) { has_pass(result, pass.number) }
  }

  passes = early_and_skipping_passes(answer, outline)
  match last_pass(answer) {
    some(stop) => up_to(stop, with_pass(with_pass(passes, stop.sub_int(1)), stop))
    none => with_pass(passes, Integer.from_int(distant_pass))
  }
}

fn early_and_skipping_passes(answer: Answer, outline: ProofOnly<Outline>) -> List<Integer> {
  proved require answer.is_right(outline)
  claim every pass in result {
    pass.value() >= 0 and is_early_or_by_a_skip(pass.value(), answer)
  }

  claim every pass: Pass {
    if is_early_or_by_a_skip(pass.number, answer) { has_pass(result, pass.number) }
  }

  var passes = List.filled_by(first_passes + 1, n => Integer.from_int(n))
  :found(ending) = answer else return passes
  for done, skip in ending.skips {
    invariant every n in 0..=5 { has_pass(passes, n) }
    invariant every i in 0..done {
      has_pass(passes, ending.skips[i].value() - 1) and has_pass(passes, ending.skips[i].value())
    }

    passes = with_pass(with_pass(passes, skip.sub_int(1)), skip)
  }

  passes
}

fn with_pass(take passes: List<Integer>, pass: Integer) -> List<Integer> {
  claim every item in result { has_pass(old passes, item.value()) or item == pass }
  claim has_pass(result, pass.value())
    and every item in old passes { has_pass(result, item.value()) }

  passes.push(pass)
  passes
}

fn up_to(stop: Integer, passes: [Integer]) -> List<Integer> {
  claim every pass in result {
    has_pass(passes, pass.value()) and 0 <= pass.value() <= stop.value()
  }

  claim every pass in passes {
    if 0 <= pass.value() <= stop.value() { has_pass(result, pass.value()) }
  }

  zero = Integer.from_int(0)
  passes.filter(pass => pass.compare(zero) >= 0 and pass.compare(stop) <= 0)
}

// Sorts the passes, and drops the repeats.
fn in_order(passes: [Integer]) -> List<Integer> {
  claim is_increasing(result)
  claim every pass in result { has_pass(passes, pass.value()) }
  claim every pass in passes { has_pass(result, pass.value()) }

  var sorted = List<Integer>()
  for pass in passes {
    invariant is_increasing(sorted)

    place = sorted.find_where(other => other.compare(pass) >= 0) else sorted.size
    if place == sorted.size or sorted[place].compare(pass) != 0 { sorted.insert(place, pass) }
  }

  sorted
}

fn mark_for(pass: Integer, answer: Answer, outline: ProofOnly<Outline>) -> Mark? {
  proved require answer.is_right(outline)
  claim (result == :stop) == stops_on(pass.value(), answer)
  claim (result == :skip) == skips_on(pass.value(), answer)

  if last_pass(answer) is some(stop) and stop.compare(pass) == 0 {
    :stop
  } else if answer is :found(ending) and ending.skips.any(skip => skip.compare(pass) == 0) {
    :skip
  } else {
    none
  }
}
