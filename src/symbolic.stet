// Runs one pass with formulas in place of numbers, to see what it does to one variable.
import big { Integer }
import ./outcome { Obstacle }
import ./outline { Expression, Outline, Value }
import ./pass { Pass }
import ./sequence { Sequence }

// A value partway through a pass. It's `factor * x + rest`, where x is the value that the variable
// which is being solved had when the pass began.
pub data Linear { factor: Sequence, rest: Sequence }

// A `skipped` value hasn't been worked out, since nothing needs it. It's never a reason to show.
pub type Form = linear(Linear) | blocked(Obstacle) | skipped

// A moment in a real run: the passes before this one, x, and the variables' values.
pub spec data Snapshot { pass: Pass, x: Int, state: List<Value> }

pub spec fn Snapshot.after_updates(self, outline: Outline, count: Int) -> Snapshot {
  Snapshot { ..self, state: outline.after_updates(@state, count) }
}

pub spec fn Linear.at(self, now: Snapshot) -> Int {
  @factor.at(now.pass.number) * now.x + @rest.at(now.pass.number)
}

pub spec fn Form.describes(self, value: Value, now: Snapshot) -> Bool {
  :linear(linear) = self else return true
  value == :known(linear.at(now))
}

pub spec fn describe(forms: [Form], now: Snapshot) -> Bool {
  forms.size == now.state.size
    and every i in 0..forms.size { forms[i].describes(now.state[i], now) }
}

// A value that doesn't depend on x.
pub fn Linear.of(take rest: Sequence) -> Linear {
  claim result.rest == rest
  claim every pass: Pass { result.factor.at(pass.number) == 0 }

  Linear { factor: Sequence.constant(Integer.from_int(0)), rest }
}

pub fn Linear.x() -> Linear {
  claim every pass: Pass {
    result.factor.at(pass.number) == 1 and result.rest.at(pass.number) == 0
  }

  Linear {
    factor: Sequence.constant(Integer.from_int(1)),
    rest: Sequence.constant(Integer.from_int(0)),
  }
}

fn Linear.plus(self, other: Linear) -> Linear {
  claim every now: Snapshot { result.at(now) == @at(now) + other.at(now) }

  Linear { factor: @factor.plus(other.factor), rest: @rest.plus(other.rest) }
}

fn Linear.negated(self) -> Linear {
  claim every now: Snapshot { result.at(now) == -@at(now) }

  Linear { factor: @factor.negated(), rest: @rest.negated() }
}

// Returns none if the product has x times x in it.
fn Linear.times(self, other: Linear) -> Linear? {
  claim if result is some(product) {
    every now: Snapshot { product.at(now) == @at(now) * other.at(now) }
  }

  if @factor.is_zero() {
    Linear { factor: @rest.times(other.factor), rest: @rest.times(other.rest) }
  } else if other.factor.is_zero() {
    Linear { factor: @factor.times(other.rest), rest: @rest.times(other.rest) }
  } else {
    none
  }
}

// Fails with the Obstacle if it's blocked.
pub fn Form.into_linear(take self) -> Linear {
  match take self {
    :linear(linear) => linear
    :blocked(obstacle) => fail obstacle
    :skipped => panic("no update that goes into a result is skipped")
  }
}

pub fn form_of(expression: Expression, forms: [Form], line: Int) -> Form {
  claim every now: Snapshot {
    if describe(forms, now) { result.describes(expression.evaluate(now.state), now) }
  }

  match expression {
    :number(number) => :linear(Linear.of(Sequence.constant(number)))
    :variable(index) => forms[index]
    :negation(inner) => match form_of(inner, forms, line) {
      :linear(linear) => :linear(linear.negated())
      other => other
    }
    :sum(left, right) => match (form_of(left, forms, line), form_of(right, forms, line)) {
      (:linear(a), :linear(b)) => :linear(a.plus(b))
      (:linear(_), other) | (other, _) => other
    }
    :product(left, right) => match (form_of(left, forms, line), form_of(right, forms, line)) {
      (:linear(a), :linear(b)) => if a.times(b) is some(product) {
        :linear(product)
      } else {
        :blocked(:multiplied)
      }
      (:linear(_), other) | (other, _) => other
    }
    :unsupported(feature) => :blocked(:unsupported(line, feature))
  }
}

// For each update, whether its result goes into this variable's value at the end of the pass.
pub fn updates_needed_for(variable: Size, outline: Outline) -> List<Bool> {
  var is_needed = List.filled(outline.updates.size, false), wanted = Set<Size>.of([variable])
  for index, update in reverse outline.updates {
    if not wanted.has(update.target) { continue }
    is_needed[index] = true
    _ = wanted.swap_remove(update.target)
    update.value.each_variable(source => _ = wanted.add(source))
  }

  is_needed
}

// Takes the variables' forms from the start of a pass to its end. An update that isn't needed could
// have any degree, so it's skipped.
pub fn run_pass(outline: Outline, take start: List<Form>, is_needed: [Bool]) -> List<Form> {
  claim result.size == start.size
  claim every now: Snapshot {
    if describe(start, now) {
      describe(result, now.after_updates(outline, outline.updates.size))
    }
  }

  var forms = start
  for done, update in outline.updates {
    invariant every now: Snapshot {
      if describe(old start, now) { describe(forms, now.after_updates(outline, done)) }
    }

    forms[update.target] = if is_needed[done] {
      form_of(update.value, forms, update.line)
    } else {
      :skipped
    }
  }

  forms
}
