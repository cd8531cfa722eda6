// Finds each variable's formula, starting with those that the others depend on.
import big
import graph { Graph }
import ./outcome { Outcome }
import ./outline { Expression, Outline }
import ./pass { Pass }
import ./sequence { Sequence }
import ./sketches
import ./so_far { SoFar }
import ./symbolic { Form, Linear, Snapshot, describe }

part proofs/solver

// `outcomes` goes with the outline's variables, and `order` is the order that they were taken in.
pub data Solution { outcomes: List<Outcome>, order: List<Int> }

// The formula gives what running the updates gives, after any number of passes.
pub spec fn matches_running(formula: Sequence, outline: Outline, variable: Int) -> Bool {
  every pass: Pass {
    outline.after_passes(pass.number).get(variable) == :known(formula.at(pass.number))
  }
}

pub spec fn are_right(outcomes: [Outcome], outline: Outline) -> Bool {
  outcomes.size == outline.variables.size and every variable in 0..outcomes.size {
    if outcomes[variable] is :solved(formula) { matches_running(formula, outline, variable) }
  }
}

// The report goes by `order`, so a variable that was missing from it would never be mentioned.
pub spec fn Solution.has_all_in_order(self) -> Bool {
  every variable in 0..@outcomes.size { @order.has(variable) }
}

pub fn solve(outline: Outline) -> Solution {
  claim are_right(result.outcomes, outline)
  claim result.has_all_in_order()

  var so_far = SoFar(outline.variables.size), order = List<Int>()
  groups = dependency_groups(outline)
  for done, group in groups {
    invariant are_right(so_far.outcomes, outline)
    invariant every i in 0..done {
      every variable in groups[i] { order.has(variable) }
    }

    for variable in group {
      outcome: Outcome = if group.size > 1 {
        :unsolved(:cycle(group))
      } else {
        solve_variable(outline, so_far, variable)
      }

      so_far.record(variable, outcome)
    }

    order.extend(group)
  }

  Solution { outcomes: so_far.into_outcomes(), order }
}

// Groups the variables that depend on each other. A group comes after those that it depends on.
fn dependency_groups(outline: Outline) -> List<List<Int>> {
  claim every variable in 0..outline.variables.size {
    any group in result { group.has(variable) }
  }

  // For each variable, the ones whose values at the start of the pass have gone into it so far.
  var sources = List.filled_by(outline.variables.size, variable => Set<Int>.of([variable]))
  for update in outline.updates {
    var found = Set<Int>()
    update.value.each_variable(variable => found.add_all(sources[variable]))
    sources[update.target] = found
  }

  dependencies = Graph.of_lists(sources.map(variables => variables.keys().sorted()))
  components = dependencies.strongly_connected_components()
  var groups = List.filled(components.count, List<Int>())
  for variable, label in components.labels {
    invariant every k in 0..variable { groups[components.labels[k]].has(k) }

    groups[label].push(variable)
  }

  groups
}

// The variables' forms at the start of a pass.
fn known_forms(outcomes: [Outcome]) -> List<Form> {
  claim result.size == outcomes.size
  claim every variable in 0..outcomes.size { is_form_of(result[variable], outcomes[variable]) }

  List.filled_by(outcomes.size, variable => match outcomes[variable] {
    :solved(formula) => Form.linear(Linear.of(formula))
    :unsolved(_) => Form.blocked(:needs(variable))
  })
}

fn solve_variable(outline: Outline, so_far: SoFar, variable: Size) -> Outcome {
  proved require are_right(so_far.outcomes, outline)
  claim if result is :solved(formula) { matches_running(formula, outline, variable) }

  is_needed = symbolic.updates_needed_for(variable, outline)
  if sketches.obstacle_to_variable(variable, outline, so_far.sketches, is_needed)
      is some(obstacle) {
    return :unsolved(obstacle)
  }

  var forms = known_forms(so_far.outcomes)
  forms[variable] = :linear(Linear.x())
  var after = symbolic.run_pass(outline, forms, is_needed)
  effect = after.swap_remove(variable).into_linear() catch obstacle { return :unsolved(obstacle) }

  // `effect` is what every real pass does to the variable.
  prove every now: Snapshot {
    if is_real(now, outline, variable) {
      outline.after_passes(now.pass.number + 1)[variable] == :known(effect.at(now))
    }
  }

  start = outline.variables[variable].start
  formula = if effect.factor.is_zero() {
    effect.rest.assigned_to(start)
  } else if effect.factor.plus(Sequence.constant(big.Integer.from_int(-1))).is_zero() {
    effect.rest.added_to(start)
  } else {
    return :unsolved(:multiplied)
  }

  prove every pass: Pass {
    outline.after_passes(pass.number).get(variable) == :known(formula.at(pass.number))
  } by {
    matches_by_induction(outline, variable, effect, formula, pass.number)
  }

  :solved(formula)
}

// The formula for an expression's value after each pass. Fails with an Obstacle if it has none.
pub fn formula_of(expression: Expression, outline: Outline, outcomes: [Outcome]) -> Sequence {
  proved require are_right(outcomes, outline)
  claim if succeeds {
    every pass: Pass {
      expression.evaluate(outline.after_passes(pass.number)) == :known(result.at(pass.number))
    }
  }

  forms = known_forms(outcomes)
  formula = symbolic.form_of(expression, forms, outline.stop.line).into_linear().rest
  prove every pass: Pass {
    expression.evaluate(outline.after_passes(pass.number)) == :known(formula.at(pass.number))
  } by {
    now = Snapshot { pass, x: 0, state: outline.after_passes(pass.number) }
    prove describe(forms, now)
  }

  formula
}
