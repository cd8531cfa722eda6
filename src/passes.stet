// Takes a loop from one pass to the next, by running its lines in their written order.
import big { Integer }
import ./calculation { is_true, value_of }
import ./comparisons { Jump, Sides }
import ./meaning { Progress, numbers }
import ./script { Fault, Line, Problem, Script, Skipping }

// The loop after a whole number of passes. It has a `skip` if the last one jumped over the test.
pub data State { passes: Int, values: List<Integer>, tested: Tested, skip: Jump? }

// What comes of working out the loop's comparison.
pub type Tested = sides(Sides) | problem(Problem)

// They're the loop's after n passes, and compare as they're said to.
pub spec fn are_sides_after(n: Int, sides: Sides, script: Script) -> Bool {
  meaning.sides(script, n) returns (left, right)
    and (left, right) == (sides.left.value(), sides.right.value())
    and sides.comparison is :less | :equal | :greater
    and sides.comparison.holds(left, right)
}

pub spec fn is_skip(jump: Jump, script: Script) -> Bool {
  meaning.skips_on(script, jump.pass.value())
    and are_sides_after(jump.pass.value() - 1, jump.before, script)
    and are_sides_after(jump.pass.value(), jump.after, script)
}

pub spec fn State.is_right(self, script: Script) -> Bool {
  @passes >= 0
    and (meaning.after_passes(script, @passes) returns state and state == numbers(@values))
    and match @tested {
      :sides(sides) => are_sides_after(@passes, sides, script)
      :problem(problem) => meaning.sides(script, @passes) fails fault
        and fault == Fault { line: script.stop.line, problem }
    }
    and match @skip {
      some(jump) => jump.pass.value() == @passes and is_skip(jump, script)
      none => not meaning.skips_on(script, @passes)
    }
}

// Only pass 0 has nothing before it.
pub spec fn is_before(before: State?, state: State, script: Script) -> Bool {
  earlier = before else return state.passes == 0
  earlier.is_right(script) and earlier.passes + 1 == state.passes
}

pub fn start(script: Script) -> State {
  claim result.passes == 0 and result.is_right(script)

  values = script.variables.map(variable => variable.start)
  State { passes: 0, tested: compare_sides(script, values), values, skip: none }
}

// Fails with a Fault if a line can't be finished.
pub fn next(script: Script, state: State) -> State {
  proved require state.is_right(script)
  claim if succeeds {
    result.passes == state.passes + 1 and result.is_right(script)
  }

  claim if fails fault { meaning.after_passes(script, state.passes + 1) fails fault }

  var values = copy state.values, skipping = Skipping.nothing
  for i, line in script.body {
    spec now = Progress { state: numbers(values), skipping }

    invariant if meaning.after_lines(script.body[i..], now) returns after {
      meaning.after_passes(script, state.passes + 1) == after
    }

    invariant if meaning.after_lines(script.body[i..], now) fails fault {
      meaning.after_passes(script, state.passes + 1) fails fault
    }

    skipping = run_line(line, edit values, skipping) catch problem {
      fail Fault { line: line.number, problem }
    }
  }

  (passes, tested) = (state.passes + 1, compare_sides(script, values))
  skip = if script.stop.comparison is :equal {
    jump_between(state.tested, tested, passes)
  } else {
    none
  }

  State { passes, values, tested, skip }
}

fn jump_between(earlier: Tested, later: Tested, pass: Int) -> Jump? {
  :sides(before) = earlier else return none
  :sides(after) = later else return none
  if (before.comparison, after.comparison) is not (:less, :greater) | (:greater, :less) {
    return none
  }

  Jump { pass: Integer.from_int(pass), before, after }
}

// Returns what's being skipped after this line.
fn run_line(line: Line, edit values: List<Integer>, skipping: Skipping) -> Skipping {
  spec before = Progress { state: numbers(old values), skipping }
  claim if succeeds {
    meaning.after_line(line, before) == Progress { state: numbers(values), skipping: result }
  }

  claim if fails problem { meaning.after_line(line, before) fails problem }

  if skipping is :false_branch(depth) | :finished_if(depth) and line.depth > depth {
    return skipping
  }

  match line.statement {
    :update(target, value, _) => {
      values[target] = value_of(value, values)
      :nothing
    }
    :branch(is_alternative, condition) => {
      if is_alternative and skipping != :false_branch(line.depth) {
        return :finished_if(line.depth)
      }

      if is_true(condition, values) { :nothing } else { :false_branch(line.depth) }
    }
    :print(arguments) => {
      for argument in arguments { calculation.work_out(argument, values) }
      :nothing
    }
  }
}

fn compare_sides(script: Script, values: [Integer]) -> Tested {
  left = value_of(script.stop.left.value, values) catch problem { return :problem(problem) }
  right = value_of(script.stop.right.value, values) catch problem { return :problem(problem) }
  :sides(Sides.of(left, right))
}
