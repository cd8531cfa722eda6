import ./helpers { outline_of, whole }
import ./model { Sample }
import ./outcome { Obstacle }

fn solved(updates: Str) -> Solution {
  solve(outline_of("a = 1;b = 2;c = 3;until a > 0:; " + updates))
}

fn expect_formulas_match(sample: Sample, outcomes: [Outcome]) {
  for n, state in sample.run(30) {
    for variable, outcome in outcomes {
      if outcome is :solved(formula) { expect formula.value_at(whole(n)) == state[variable] }
    }
  }
}

test "any formula matches running the loop" (sample: Sample) {
  expect_formulas_match(sample, solve(outline_of(sample.source("until a > 0:"))).outcomes)
}

test "a loop in the supported forms is solved in full" (generated: Sample) {
  sample = generated.solvable()
  outcomes = solve(outline_of(sample.source("until a > 0:"))).outcomes
  expect outcomes.all(outcome => outcome is :solved(_))
  expect_formulas_match(sample, outcomes)
}

test "variables are solved in the order that they depend on each other" {
  solution = solved("a += b; b += c; c += 1")
  expect solution.order == [2, 1, 0]
  expect solution.outcomes.all(outcome => outcome is :solved(_))
}

test "a temporary variable isn't a cycle" {
  expect solved("b = a + c; a = b").outcomes.all(outcome => outcome is :solved(_))
}

test "what's unsolved says why" {
  expect solved(each("a *= 2", "a = -a", "a += a", "a *= a", "b += 1; a *= b")).outcomes[0]
    == :unsolved(:multiplied)
  expect solved("a = a / 2; b += a").outcomes[..2]
    == [:unsolved(:unsupported(5, :division)), :unsolved(:needs(0))]
  expect solved("c = a + b; a = b; b = c").outcomes
    == [:unsolved(:cycle([0, 1])), :unsolved(:cycle([0, 1])), :unsolved(:needs(0))]
}

test "a cycle can go through the old value of a variable that's divided" {
  outcomes = solved("b -= a; a += b; c /= b; b *= c").outcomes
  expect outcomes.all(outcome => outcome == :unsolved(:cycle([0, 1, 2])))
}

test "an unsolved variable doesn't hold back the others" {
  expect solved("a *= 2; b += c").outcomes[1] is :solved(_)
}

// What the formulas themselves run into, when every update is worked out.
fn plain_obstacle(outline: Outline, outcomes: [Outcome], variable: Size) -> Obstacle? {
  var forms = known_forms(outcomes)
  forms[variable] = :linear(Linear.x())
  match symbolic.run_pass(outline, forms, List.filled(outline.updates.size, true))[variable] {
    :blocked(obstacle) => obstacle
    :linear(effect) if effect.factor.is_zero() or effect.factor == Linear.x().factor => none
    :linear(_) => :multiplied
    :skipped => panic("every update is worked out")
  }
}

test "a sketch only finds the obstacle that the formulas would" (sample: Sample) {
  outline = outline_of(sample.source("until a > 0:"))
  outcomes = solve(outline).outcomes
  sketched = sketches.of_all(outcomes)
  for variable in 0..outcomes.size {
    is_needed = symbolic.updates_needed_for(variable, outline)
    if sketches.obstacle_to_variable(variable, outline, sketched, is_needed) is some(obstacle) {
      expect plain_obstacle(outline, outcomes, variable) == obstacle
    }
  }
}

test "a factor that cancels out is no obstacle" {
  factor = each("0", "(c - c)", "(b * b - b * b)", "(1_000_000_007 - 1_000_000_007)")
  updates = "b++; a += a * {factor} * a"
  expect solved(updates).outcomes[0] is :solved(_)
  expect solved(updates + "; a %= 7").outcomes[0] == :unsolved(:unsupported(7, :remainder))
}

test "a factor that only looks like zero to a sketch is an obstacle all the same" {
  updates = each(
    "a += a * 1_000_000_007",
    "a += a * (1_000_000_006 + 1) * a; a %= 7",
    "a += a * (b - 1_000_005) * a; a %= 7; b++",
    "a += a * b * a; a %= 7; b = 0",
  )
  expect solved(updates).outcomes[0] == :unsolved(:multiplied)
}
