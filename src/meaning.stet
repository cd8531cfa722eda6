// What it means to run a script. This is the plain way, which the claims compare the run with.
//
// A run refuses some things before it starts. They're given any value here, and the code panics on
// them.
import big { Integer }
import ./comparisons { Comparison }
import ./script {
  Argument, Arithmetic, Base, Condition, Operation, Fault, Line, Link, Operator, Prefix, Problem,
  Script, Skipping, Term,
}

pub spec fn numbers(values: [Integer]) -> [Int] { values.map(value => value.value()) }

// Each step of a line's arithmetic can have 1,000 digits.
pub spec fn step(number: Int) -> Int fails Problem {
  if max(number, -number) >= big.power(10, 1000) { fail :too_long }
  number
}

pub spec fn power(base: Int, exponent: Int) -> Int fails Problem {
  if exponent < 0 { fail :negative_exponent }
  step(big.power(base, exponent))
}

pub spec fn applied(operator: Operator, left: Int, right: Int) -> Int fails Problem {
  if operator is :floor_division | :remainder and right == 0 { fail :zero_divisor }
  match operator {
    :times => step(left * right)
    :floor_division => step(left.floor_div(right))
    :remainder => step(left.floor_mod(right))
    :power => power(left, right)
    else => 0
  }
}

pub spec fn prefixed(prefix: Prefix?, number: Int) -> Int fails Problem {
  if prefix == :minus { step(-number) } else { number }
}

pub spec fn value(arithmetic: Arithmetic, state: [Int]) -> Int fails Problem {
  match arithmetic {
    :number(number) => number.value()
    :variable(index) => state.get(index) else 0
    :brackets(inner) => value(inner, state)
    :prefixed(prefix, inner) => prefixed(prefix, value(inner, state))
    :sum(first, terms) => sum(value(first, state), terms, state)
    :product(first, factors) => product(value(first, state), factors, state)
    :powers(bases, exponent) => powers(bases, exponent, state)
    :bitwise(_, _) | :decimal(_) | :call(_) | :truth(_) => 0
  }
}

pub spec fn sum(left: Int, terms: [Term], state: [Int]) -> Int fails Problem {
  term = terms.first() else return left
  right = value(term.operand, state)
  sum(step(if term.is_subtracted { left - right } else { left + right }), terms[1..], state)
}

pub spec fn product(left: Int, factors: [Operation], state: [Int]) -> Int fails Problem {
  factor = factors.first() else return left
  product(applied(factor.operator, left, value(factor.operand, state)), factors[1..], state)
}

pub spec fn powers(bases: [Base], exponent: Arithmetic, state: [Int]) -> Int fails Problem {
  base = bases.first() else return value(exponent, state)
  left = value(base.operand, state)
  prefixed(base.prefix, applied(base.operator, left, powers(bases[1..], exponent, state)))
}

pub spec fn truth(condition: Condition, state: [Int]) -> Bool fails Problem {
  match condition {
    :constant(constant) => constant
    :nonzero(number) => value(number, state) != 0
    :comparisons(first, links) => all_hold(value(first, state), links, state)
    :negation(inner) => not truth(inner, state)
    :all_of(parts) => all_true(parts, state)
    :any_of(parts) => any_true(parts, state)
    :exclamation(_) => false
  }
}

pub spec fn all_hold(left: Int, links: [Link], state: [Int]) -> Bool fails Problem {
  link = links.first() else return true
  right = value(link.operand, state)
  link.comparison.holds(left, right) and all_hold(right, links[1..], state)
}

pub spec fn all_true(parts: [Condition], state: [Int]) -> Bool fails Problem {
  first = parts.first() else return true
  truth(first, state) and all_true(parts[1..], state)
}

pub spec fn any_true(parts: [Condition], state: [Int]) -> Bool fails Problem {
  first = parts.first() else return false
  truth(first, state) or any_true(parts[1..], state)
}

// A quotient's left side is worked out and then its right, but the quotient itself isn't.
pub spec fn problem_in(argument: Argument, state: [Int]) -> Problem? {
  match argument {
    :plain(arithmetic) => _ = value(arithmetic, state) catch problem { return problem }
    :quotient(dividend, divisor) => {
      _ = value(dividend, state) catch problem { return problem }
      right = value(divisor, state) catch problem { return problem }
      if right == 0 { return :zero_divisor }
    }
  }

  none
}

// A print's arguments are worked out from the left.
pub spec fn first_problem(arguments: [Argument], state: [Int]) -> Problem? {
  first = arguments.first() else return none
  problem_in(first, state) else first_problem(arguments[1..], state)
}

// Partway through a pass.
pub spec data Progress { state: List<Int>, skipping: Skipping }

pub spec fn after_line(line: Line, now: Progress) -> Progress fails Problem {
  if now.skipping is :false_branch(depth) | :finished_if(depth) and line.depth > depth {
    return now
  }

  match line.statement {
    :update(target, arithmetic, _) => {
      number = value(arithmetic, now.state)
      if target >= now.state.size { return Progress { ..now, skipping: :nothing } }
      Progress { state: now.state.with_item_at(target, number), skipping: :nothing }
    }
    :branch(is_alternative, condition) => {
      skipping: Skipping = if is_alternative and now.skipping != :false_branch(line.depth) {
        :finished_if(line.depth)
      } else if truth(condition, now.state) {
        :nothing
      } else {
        :false_branch(line.depth)
      }

      Progress { ..now, skipping }
    }
    :print(arguments) => {
      if first_problem(arguments, now.state) is some(problem) { fail problem }
      Progress { ..now, skipping: :nothing }
    }
  }
}

// Runs the lines in their written order.
pub spec fn after_lines(lines: [Line], now: Progress) -> [Int] fails Fault {
  line = lines.first() else return now.state
  after = after_line(line, now) catch problem { fail Fault { line: line.number, problem } }
  after_lines(lines[1..], after)
}

// The value of each variable after n passes, whatever the loop's comparison says.
pub spec fn after_passes(script: Script, n: Int) -> [Int] fails Fault {
  if n <= 0 {
    return script.variables.map(variable => variable.start.value())
  }

  after_lines(script.body, Progress { state: after_passes(script, n - 1), skipping: :nothing })
}

// The comparison's two sides after n passes.
pub spec fn sides(script: Script, n: Int) -> (Int, Int) fails Fault {
  state = after_passes(script, n)
  (value(script.stop.left.value, state), value(script.stop.right.value, state)) catch problem {
    fail Fault { line: script.stop.line, problem }
  }
}

pub spec fn meets(script: Script, comparison: Comparison, n: Int) -> Bool {
  sides(script, n) returns (left, right) and comparison.holds(left, right)
}

// After n passes, the comparison lets the next one begin.
pub spec fn goes_on(script: Script, n: Int) -> Bool {
  sides(script, n) succeeds and not meets(script, script.stop.comparison, n)
}

// Pass n leaves every variable as it was.
pub spec fn stands_still(script: Script, n: Int) -> Bool {
  n >= 1
    and after_passes(script, n - 1) returns before
    and after_passes(script, n) returns after
    and before == after
}

// Pass n takes the sides of an equality test straight past each other.
pub spec fn skips_on(script: Script, n: Int) -> Bool {
  n >= 1
    and script.stop.comparison is :equal
    and ((meets(script, :less, n - 1) and meets(script, :greater, n))
      or (meets(script, :greater, n - 1) and meets(script, :less, n)))
}
