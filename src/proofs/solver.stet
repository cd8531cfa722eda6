// Why a formula that starts right and follows one pass is right for every pass.
part of solver

spec fn is_form_of(form: Form, outcome: Outcome) -> Bool {
  :linear(linear) = form else return true
  outcome == :solved(linear.rest) and every pass: Pass { linear.factor.at(pass.number) == 0 }
}

// The snapshot is the start of one of the outline's passes, and its x is this variable's value.
spec fn is_real(now: Snapshot, outline: Outline, variable: Int) -> Bool {
  now.state == outline.after_passes(now.pass.number) and now.state.get(variable) == :known(now.x)
}

proof fn matches_by_induction(
  outline: Outline,
  variable: Int,
  effect: Linear,
  formula: Sequence,
  n: Int,
) {
  require n >= 0, 0 <= variable < outline.variables.size
  require formula.at(0) == outline.variables[variable].start.value()
  require every pass: Pass {
    formula.at(pass.number + 1)
      == effect.factor.at(pass.number) * formula.at(pass.number) + effect.rest.at(pass.number)
  }

  require every now: Snapshot {
    if is_real(now, outline, variable) {
      outline.after_passes(now.pass.number + 1)[variable] == :known(effect.at(now))
    }
  }

  claim outline.after_passes(n)[variable] == :known(formula.at(n))

  if n > 0 {
    matches_by_induction(outline, variable, effect, formula, n - 1)
    now = Snapshot {
      pass: Pass { number: n - 1 },
      x: formula.at(n - 1),
      state: outline.after_passes(n - 1),
    }

    prove is_real(now, outline, variable)
    prove effect.at(now) == formula.at(n)
  }
}
