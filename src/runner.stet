// Runs a loop pass by pass, until it ends or the run has to give up.
import ./calculation
import ./passes { State }
import ./script { Fault, Script }

pub const max_passes = 1_000_000

pub type End =
  | stopped    // The comparison is met.
  | unchanged  // The last pass left every variable as it was.
  | out_of_passes
  | fault(Fault)  // The pass after the last couldn't be finished.

// `last` is the loop after the last pass that was finished.
pub data Run { end: End, last: State }

// The script can't have anything that's unrunnable.
pub fn run(script: Script) -> Run {
  var before: State? = none, last = passes.start(script)
  loop {
    if end_at(last, before, script) is some(end) { return Run { end, last } }
    after = passes.next(script, last) catch fault { return Run { end: :fault(fault), last } }
    before = last
    last = after
  }
}

// Returns none if the next pass's updates are to be run.
fn end_at(state: State, before: State?, script: Script) -> End? {
  match state.tested {
    :problem(problem) => :fault(Fault { line: script.stop.line, problem })
    :sides(sides) if calculation.compares(sides.left, script.stop.comparison, sides.right) =>
      :stopped
    :sides(_) if before is some(earlier) and earlier.values == state.values => :unchanged
    :sides(_) => if state.passes == max_passes { :out_of_passes } else { none }
  }
}
