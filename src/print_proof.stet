// Proves that a print never changes a variable's formula.
import ./outline { Outline, Value }
import ./outliner { update_lines }
import ./pass { Pass }
import ./script { Script }
import ./solver

// They can differ in their prints, in the `if`s around those, and in every line's number.
pub spec fn have_same_updates(a: Script, b: Script) -> Bool {
  (first, second) = (update_lines(a.body), update_lines(b.body))
  a.variables == b.variables and first.size == second.size and every i in 0..first.size {
    first[i].depth == second[i].depth and first[i].statement == second[i].statement
  }
}

pub proof fn changes_no_formula(plain: Script, printing: Script, variable: Int, pass: Pass) {
  require have_same_updates(plain, printing)
  claim if solver.solve(outliner.outline_of(plain)).outcomes.get(variable) is some(:solved(before))
      and solver.solve(outliner.outline_of(printing)).outcomes.get(variable)
        is some(:solved(after)) {
    before.at(pass.number) == after.at(pass.number)
  }

  if outliner.outline_of(plain) returns a and outliner.outline_of(printing) returns b {
    same_after_passes(a, b, pass.number)
  }
}

spec fn are_alike(a: Outline, b: Outline) -> Bool {
  a.variables == b.variables and a.updates.size == b.updates.size and every i in 0..a.updates.size {
    a.updates[i].target == b.updates[i].target and a.updates[i].value == b.updates[i].value
  }
}

proof fn same_after_passes(a: Outline, b: Outline, n: Int) {
  require are_alike(a, b)
  claim a.after_passes(n) == b.after_passes(n)

  if n > 0 {
    same_after_passes(a, b, n - 1)
    same_after_updates(a, b, a.after_passes(n - 1), a.updates.size)
  }
}

proof fn same_after_updates(a: Outline, b: Outline, state: [Value], count: Int) {
  require are_alike(a, b)
  claim a.after_updates(state, count) == b.after_updates(state, count)

  if count > 0 { same_after_updates(a, b, state, count - 1) }
}
