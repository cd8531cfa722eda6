// Runs a loop pass by pass, until it ends or the run has to give up.
import ./calculation
import ./journal { Journal }
import ./passes { State }
import ./script { Fault, Script }
import ./values { Mark }

pub const max_passes = 1_000_000

pub type End =
  | stopped    // The comparison is met.
  | unchanged  // The last pass left every variable as it was.
  | out_of_passes
  | fault(Fault)  // The pass after the last couldn't be finished.

// The loop itself may well have gone on.
pub fn End.gave_up(self) -> Bool {
  match self {
    :stopped | :unchanged => false
    :out_of_passes => true
    :fault(fault) => fault.problem is not :zero_divisor
  }
}

// `last` is the loop after the last pass that was finished.
pub data Run { end: End, last: State, journal: Journal }

// The script can't have anything that's unrunnable.
pub fn run(script: Script) -> Run {
  var journal = Journal {}, before: State? = none, last = passes.start(script)
  loop {
    journal.add(before, last)
    if end_at(last, before, script) is some(end) { return finish(end, before, last, journal) }
    after = passes.next(script, last) catch fault {
      return finish(:fault(fault), before, last, journal)
    }

    before = last
    last = after
  }
}

// The last two passes aren't traced if their numbers are likely to fill the screen.
fn finish(end: End, before: State?, take last: State, take journal: Journal) -> Run {
  if end is not :fault(Fault { problem: :too_long, .. }) { journal.trace_both(before, last) }
  Run { end, last, journal }
}

// Returns none if the next pass's updates are to be run.
fn end_at(state: State, before: State?, script: Script) -> End? {
  match state.tested {
    :problem(problem) => :fault(Fault { line: script.stop.line, problem })
    :sides(sides) if calculation.compares(sides.left, script.stop.comparison, sides.right) =>
      :stopped
    :sides(_) if before is some(earlier) and earlier.values == state.values => :unchanged
    :sides(_) => if state.passes == max_passes { :out_of_passes } else { none }
  }
}

pub fn Run.mark_for(self, state: State) -> Mark? {
  if @end is :stopped and state.passes == @last.passes { return :stop }
  if state.skip is none { none } else { :skip }
}
