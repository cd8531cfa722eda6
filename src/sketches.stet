// Finds what leaves a value unsolved, without working out any formula.
//
// Each squaring doubles a formula's degree, so a few lines could take hours, only for a later step
// to leave the result unsolved. This follows the same steps as symbolic.stet does, with one small
// number in place of each formula. It finds the same obstacle, or else none.
import big { Integer }
import ./outcome { Obstacle, Outcome }
import ./outline { Expression, Outline }
import ./script { Stop }
import ./sequence { Sequence }

// Others would give the same answers, but these make a chance remainder of 0 or 1 rare.
const sample_pass = 1_000_003
const modulus = 1_000_000_007

// A formula's remainder on the sample pass. If it's exact, the formula is just that number.
pub type Sample { remainder: Int, is_exact: Bool }

// `linear` stands for a Linear. It's `unsure` after a factor that may or may not have canceled out.
pub type Sketch = linear(factor: Sample, rest: Sample) | blocked(Obstacle) | unsure

// The variable's sketch at the start of a pass.
pub fn of(variable: Size, outcome: Outcome) -> Sketch {
  match outcome {
    :solved(formula) => :linear(factor: exactly(0), rest: sample_of(formula))
    :unsolved(_) => :blocked(:needs(variable))
  }
}

pub fn of_all(outcomes: [Outcome]) -> List<Sketch> {
  List.filled_by(outcomes.size, variable => of(variable, outcomes[variable]))
}

// `start` goes with the outline's variables, and `is_needed` with its updates.
pub fn obstacle_to_variable(
  variable: Size,
  outline: Outline,
  start: [Sketch],
  is_needed: [Bool],
) -> Obstacle? {
  var sketches = copy start
  sketches[variable] = :linear(factor: exactly(1), rest: exactly(0))
  for index, update in outline.updates {
    if is_needed[index] {
      sketches[update.target] = sketch_of(update.value, sketches, update.line)
    }
  }

  match sketches[variable] {
    :linear(factor, _) if factor.differs_from(0) and factor.differs_from(1) => :multiplied
    :blocked(obstacle) => obstacle
    :linear(_, _) | :unsure => none
  }
}

pub fn obstacle_to_comparison(stop: Stop<Expression>, outcomes: [Outcome]) -> Obstacle? {
  sketches = of_all(outcomes)
  left = sketch_of(stop.left.value, sketches, stop.line)
  right = sketch_of(stop.right.value, sketches, stop.line)
  if sum_of(left, right) is :blocked(obstacle) { obstacle } else { none }
}

fn sketch_of(expression: Expression, sketches: [Sketch], line: Int) -> Sketch {
  match expression {
    :number(number) => :linear(factor: exactly(0), rest: sample_of(Sequence.constant(number)))
    :variable(index) => sketches[index]
    :negation(inner) =>
      product_of(sketch_of(inner, sketches, line), :linear(factor: exactly(0), rest: exactly(-1)))
    :sum(left, right) => sum_of(sketch_of(left, sketches, line), sketch_of(right, sketches, line))
    :product(left, right) =>
      product_of(sketch_of(left, sketches, line), sketch_of(right, sketches, line))
    :unsupported(feature) => :blocked(:unsupported(line, feature))
  }
}

fn sum_of(left: Sketch, right: Sketch) -> Sketch {
  :linear(left_factor, left_rest) = left else return left
  :linear(right_factor, right_rest) = right else return right
  :linear(factor: left_factor.plus(right_factor), rest: left_rest.plus(right_rest))
}

fn product_of(left: Sketch, right: Sketch) -> Sketch {
  :linear(left_factor, left_rest) = left else return left
  :linear(right_factor, right_rest) = right else return right
  if left_factor.is_zero() or right_factor.is_zero() {
    factor = left_factor.times(right_rest).plus(left_rest.times(right_factor))
    :linear(factor, rest: left_rest.times(right_rest))
  } else if left_factor.differs_from(0) and right_factor.differs_from(0) {
    :blocked(:multiplied)
  } else {
    :unsure
  }
}

fn sample_of(formula: Sequence) -> Sample {
  value = formula.value_at(Integer.from_int(sample_pass))
  division = value.div_rem_truncated(Integer.from_int(modulus)) else panic("the modulus isn't 0")
  is_constant = formula.early.is_empty() and formula.later.differences.size <= 1
  Sample {
    remainder: division.remainder.to_int() else panic("it's less than the modulus"),
    is_exact: is_constant and division.quotient.is_zero(),
  }
}

fn exactly(number: Int) -> Sample { reduced(number, is_exact: true) }

fn reduced(number: Int, is_exact: Bool) -> Sample {
  Sample { remainder: number % modulus, is_exact: is_exact and number.abs() < modulus }
}

fn Sample.is_zero(self) -> Bool { @is_exact and @remainder == 0 }

// True only if the formula can't be this number on every pass.
fn Sample.differs_from(self, number: Int) -> Bool { (@remainder - number) % modulus != 0 }

fn Sample.plus(self, other: Sample) -> Sample {
  reduced(@remainder + other.remainder, @is_exact and other.is_exact)
}

fn Sample.times(self, other: Sample) -> Sample {
  if @is_zero() or other.is_zero() { return exactly(0) }
  reduced(@remainder * other.remainder, @is_exact and other.is_exact)
}
