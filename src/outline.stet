// The solver's simpler copy of a loop, and what it means to run that. The loop as it's written is a
// Script. An Outline has no prints or conditions, and just a mark for whatever can't be solved.
import big { Integer }
import ./script { Stop, Variable }

pub data Outline { variables: List<Variable>, updates: List<Update>, stop: Stop<Expression> }

// `target` is a position in the list of variables. `x += 1` is kept as `x = x + 1`.
pub data Update { target: Size, value: Expression, line: Int, source: Text }

pub type Expression =
  | number(Integer)
  | variable(Size)
  | negation(Expression)
  | sum(Expression, Expression)
  | product(Expression, Expression)
  | unsupported(Feature)

// Visits a variable once for each time that it's read.
pub fn Expression.each_variable(self, visit: fn(Size)) {
  match self {
    :number(_) | :unsupported(_) => {}
    :variable(index) => visit(index)
    :negation(inner) => inner.each_variable(visit)
    :sum(left, right) | :product(left, right) => {
      left.each_variable(visit)
      right.each_variable(visit)
    }
  }
}

// What can be read but not solved.
pub table Feature | description: Str {
  division        | "uses division"
  remainder       | "uses a remainder"
  power           | "uses a power (write a square as i * i)"
  bits            | "uses a bit operation"
  fraction        | "uses a number with a decimal point"
  call            | "calls a function"
  branch          | "depends on an `if`"
}

// The rest of this file is the plain way to run an outline, which the claims compare the solver
// with. An unsupported expression is unknown, and so is anything that's worked out from one.
pub spec type Value = known(Int) | unknown

pub spec fn Expression.evaluate(self, state: [Value]) -> Value {
  match self {
    :number(number) => :known(number.value())
    :variable(index) => state.get(index) else :unknown
    :negation(inner) => {
      :known(x) = inner.evaluate(state) else return :unknown
      :known(-x)
    }
    :sum(left, right) => {
      :known(x) = left.evaluate(state) else return :unknown
      :known(y) = right.evaluate(state) else return :unknown
      :known(x + y)
    }
    :product(left, right) => {
      :known(x) = left.evaluate(state) else return :unknown
      :known(y) = right.evaluate(state) else return :unknown
      :known(x * y)
    }
    :unsupported(_) => :unknown
  }
}

// Runs the first `count` updates, in their written order.
pub spec fn Outline.after_updates(self, state: [Value], count: Int) -> [Value] {
  claim result.size == state.size

  if count <= 0 or count > @updates.size { return state }
  earlier = @after_updates(state, count - 1)
  update = @updates[count - 1]
  if update.target >= earlier.size { return earlier }
  earlier.with_item_at(update.target, update.value.evaluate(earlier))
}

// The value of each variable after n passes.
pub spec fn Outline.after_passes(self, n: Int) -> [Value] {
  claim result.size == @variables.size

  if n <= 0 {
    return @variables.map(variable => Value.known(variable.start.value()))
  }

  @after_updates(@after_passes(n - 1), @updates.size)
}
