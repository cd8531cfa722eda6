// Runs a loop pass by pass, until it ends or the run has to give up.
import ./comparisons
import ./journal { Journal }
import ./meaning { goes_on, stands_still }
import ./pass { Pass }
import ./passes { State }
import ./script { Fault, Script }
import ./trace { Mark }

part proofs/runner

pub const max_passes = 1_000_000

pub type End =
  | stopped    // The comparison is met.
  | unchanged  // The last pass left every variable as it was.
  | out_of_passes
  | fault(Fault)  // The pass after the last couldn't be finished.

// The loop itself may well have gone on.
pub fn End.gave_up(self) -> Bool {
  match self {
    :stopped | :unchanged => false
    :out_of_passes => true
    :fault(fault) => fault.problem is not :zero_divisor
  }
}

// `last` is the loop after the last pass that was finished.
pub data Run { end: End, last: State, journal: Journal }

// This is what happens once the loop has made n passes.
pub spec fn End.is_right(self, script: Script, n: Int) -> Bool {
  is_moving = goes_on(script, n) and not stands_still(script, n)
  match self {
    :stopped => meaning.meets(script, script.stop.comparison, n)
    :unchanged => stands_still(script, n)
    :out_of_passes => is_moving and n == 1_000_000
    :fault(fault) => (meaning.sides(script, n) fails found and found == fault)
      or (is_moving
        and n < 1_000_000
        and meaning.after_passes(script, n + 1) fails found
        and found == fault)
  }
}

// The script can't have anything that's unrunnable.
pub fn run(script: Script) -> Run {
  claim terminates
  claim result.last.is_right(script) and result.last.passes <= 1_000_000

  claim result.journal.has_right_skips(script, result.last.passes)
  claim result.journal.has_right_rows(script, result.last.passes)

  // Its end is real, and is the first to happen.
  claim result.end.is_right(script, result.last.passes)
  claim every n in 0..result.last.passes { goes_on(script, n) and not stands_still(script, n) }

  // A loop that's said never to stop neither stops nor crashes, however long it runs.
  claim every pass: Pass {
    if result.end is :unchanged { goes_on(script, pass.number) }
  } by {
    stays_still(script, result.last.passes, pass.number)
  }

  var journal = Journal {}, before: State? = none, last = passes.start(script)
  loop {
    decreases max_passes - last.passes

    // The run has followed the loop this far.
    invariant last.is_right(script) and passes.is_before(before, last, script)

    // Nothing has ended it yet, so whatever does is the first.
    invariant every n in 0..last.passes { goes_on(script, n) and not stands_still(script, n) }

    journal.add(before, last, proof_only(script))
    if end_at(last, before, script) is some(end) { return finish(end, before, last, journal) }
    after = passes.next(script, last) catch fault {
      return finish(:fault(fault), before, last, journal)
    }

    before = last
    last = after
  }
}

// The last two passes aren't traced if their numbers are likely to fill the screen.
fn finish(end: End, before: State?, take last: State, take journal: Journal) -> Run {
  if end is not :fault(Fault { problem: :too_long, .. }) { journal.trace_both(before, last) }
  Run { end, last, journal }
}

// Returns none if the next pass's updates are to be run.
fn end_at(state: State, before: State?, script: Script) -> End? {
  proved require state.is_right(script), passes.is_before(before, state, script)
  claim if result is some(end) { end.is_right(script, state.passes) }
  claim if result is none {
    goes_on(script, state.passes)
      and not stands_still(script, state.passes)
      and state.passes != max_passes
  }

  proof if before is some(earlier) { equal_by_value(earlier.values, state.values) }
  match state.tested {
    :problem(problem) => :fault(Fault { line: script.stop.line, problem })
    :sides(sides) if comparisons.compares(sides.left, script.stop.comparison, sides.right) =>
      :stopped
    :sides(_) if before is some(earlier) and earlier.values == state.values => :unchanged
    :sides(_) => if state.passes == max_passes { :out_of_passes } else { none }
  }
}

pub fn Run.mark_for(self, state: State) -> Mark? {
  if @end is :stopped and state.passes == @last.passes { return :stop }
  if state.skip is none { none } else { :skip }
}
