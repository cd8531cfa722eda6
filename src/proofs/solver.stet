// Why a formula that starts right and follows one pass is right for every pass.
part of solver

spec fn is_form_of(form: Form, outcome: Outcome) -> Bool {
  :linear(linear) = form else return true
  outcome == :solved(linear.rest) and every pass: Pass { linear.factor.at(pass.number) == 0 }
}

// The snapshot is the start of one of the program's passes, and its x is this variable's value.
spec fn is_real(now: Snapshot, program: Program, variable: Int) -> Bool {
  now.state == program.after_passes(now.pass.number) and now.state.get(variable) == :known(now.x)
}

proof fn matches_by_induction(
  program: Program,
  variable: Int,
  effect: Linear,
  formula: Sequence,
  n: Int,
) {
  require n >= 0, 0 <= variable < program.variables.size
  require formula.at(0) == program.variables[variable].start.value()
  require every pass: Pass {
    formula.at(pass.number + 1)
      == effect.factor.at(pass.number) * formula.at(pass.number) + effect.rest.at(pass.number)
  }

  require every now: Snapshot {
    if is_real(now, program, variable) {
      program.after_passes(now.pass.number + 1)[variable] == :known(effect.at(now))
    }
  }

  claim program.after_passes(n)[variable] == :known(formula.at(n))

  if n > 0 {
    matches_by_induction(program, variable, effect, formula, n - 1)
    now = Snapshot {
      pass: Pass { number: n - 1 },
      x: formula.at(n - 1),
      state: program.after_passes(n - 1),
    }

    prove is_real(now, program, variable)
    prove effect.at(now) == formula.at(n)
  }
}
