// A run and the formulas share a report, so they must never contradict each other.
import ./outcome { Outcome }
import ./outline { Outline }
import ./outliner
import ./pass { Pass }
import ./passes { State }
import ./runner { Run }
import ./script { Script }
import ./solver
import ./stopping { Answer }

pub spec fn fits_formulas(state: State, outcomes: [Outcome]) -> Bool {
  state.values.size == outcomes.size and every i in 0..outcomes.size {
    if outcomes[i] is :solved(formula) { state.values[i].value() == formula.at(state.passes) }
  }
}

// A run never passes the formulas' stop. If it stops, or never will, they say the same.
pub spec fn fits_answer(run: Run, answer: Answer) -> Bool {
  :found(ending) = answer else return true
  stop = ending.stop else return run.end is not :stopped
  match run.end {
    :stopped => run.last.passes == stop.value()
    :unchanged => false
    :out_of_passes | :fault(_) => run.last.passes <= stop.value()
  }
}

pub spec fn holds(run: Run, outcomes: [Outcome], answer: Answer) -> Bool {
  fits_answer(run, answer)
    and fits_formulas(run.last, outcomes)
    and every state in run.journal.traced { fits_formulas(state, outcomes) }
}

pub proof fn always_holds(script: Script, outline: Outline, outcomes: [Outcome], answer: Answer) {
  require every pass: Pass { outliner.agrees_after(pass.number, outline, script) }
  require solver.are_right(outcomes, outline), answer.is_right(outline)
  claim if runner.run(script) returns run { holds(run, outcomes, answer) }
}
