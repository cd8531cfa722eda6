// A print never changes a variable's formula.
import ./outline { update_lines }
import ./pass { Pass }
import ./program { Program, Value }
import ./script { Script }
import ./solver

// They can differ in their prints, in the `if`s around those, and in every line's number.
pub spec fn have_same_updates(a: Script, b: Script) -> Bool {
  (first, second) = (update_lines(a.body), update_lines(b.body))
  a.variables == b.variables and first.size == second.size and every i in 0..first.size {
    first[i].depth == second[i].depth and first[i].statement == second[i].statement
  }
}

pub proof fn changes_no_formula(plain: Script, printing: Script, variable: Int, pass: Pass) {
  require have_same_updates(plain, printing)
  claim if solver.solve(outline.of(plain)).outcomes.get(variable) is some(:solved(before))
      and solver.solve(outline.of(printing)).outcomes.get(variable) is some(:solved(after)) {
    before.at(pass.number) == after.at(pass.number)
  }

  if outline.of(plain) returns a and outline.of(printing) returns b {
    same_after_passes(a, b, pass.number)
  }
}

spec fn are_alike(a: Program, b: Program) -> Bool {
  a.variables == b.variables and a.updates.size == b.updates.size and every i in 0..a.updates.size {
    a.updates[i].target == b.updates[i].target and a.updates[i].value == b.updates[i].value
  }
}

proof fn same_after_passes(a: Program, b: Program, n: Int) {
  require are_alike(a, b)
  claim a.after_passes(n) == b.after_passes(n)

  if n > 0 {
    same_after_passes(a, b, n - 1)
    same_after_updates(a, b, a.after_passes(n - 1), a.updates.size)
  }
}

proof fn same_after_updates(a: Program, b: Program, state: [Value], count: Int) {
  require are_alike(a, b)
  claim a.after_updates(state, count) == b.after_updates(state, count)

  if count > 0 { same_after_updates(a, b, state, count - 1) }
}
