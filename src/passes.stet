// Takes a loop from one pass to the next, by running its lines in their written order.
import big { Integer }
import ./calculation { is_true, value_of }
import ./script { Fault, Line, Problem, Script, Skipping }
import ./skips { Jump, Sides }

// The loop after a whole number of passes. It has a `skip` if the last one jumped over the test.
pub data State { passes: Int, values: List<Integer>, tested: Tested, skip: Jump? }

// What comes of working out the loop's comparison.
pub type Tested = sides(Sides) | problem(Problem)

pub fn start(script: Script) -> State {
  values = script.variables.map(variable => variable.start)
  State { passes: 0, tested: compare_sides(script, values), values, skip: none }
}

// Fails with a Fault if a line can't be finished.
pub fn next(script: Script, state: State) -> State {
  var values = copy state.values, skipping = Skipping.nothing
  for line in script.body {
    skipping = run_line(line, edit values, skipping) catch problem {
      fail Fault { line: line.number, problem }
    }
  }

  (passes, tested) = (state.passes + 1, compare_sides(script, values))
  skip = if script.stop.comparison is :equal {
    jump_between(state.tested, tested, passes)
  } else {
    none
  }

  State { passes, values, tested, skip }
}

fn jump_between(earlier: Tested, later: Tested, pass: Int) -> Jump? {
  :sides(before) = earlier else return none
  :sides(after) = later else return none
  if (before.comparison, after.comparison) is not (:less, :greater) | (:greater, :less) {
    return none
  }

  Jump { pass: Integer.from_int(pass), before, after }
}

// Returns what's being skipped after this line.
fn run_line(line: Line, edit values: List<Integer>, skipping: Skipping) -> Skipping {
  if skipping is :false_branch(depth) | :finished_if(depth) and line.depth > depth {
    return skipping
  }

  match line.statement {
    :update(target, value, _) => {
      values[target] = value_of(value, values)
      :nothing
    }
    :branch(is_alternative, condition) => {
      if is_alternative and skipping != :false_branch(line.depth) {
        return :finished_if(line.depth)
      }

      if is_true(condition, values) { :nothing } else { :false_branch(line.depth) }
    }
  }
}

fn compare_sides(script: Script, values: [Integer]) -> Tested {
  left = value_of(script.stop.left.value, values) catch problem { return :problem(problem) }
  right = value_of(script.stop.right.value, values) catch problem { return :problem(problem) }
  order = left.compare(right)
  :sides(Sides {
    left,
    comparison: if order < 0 { :less } else if order == 0 { :equal } else { :greater },
    right,
  })
}
