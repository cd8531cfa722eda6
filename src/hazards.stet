// Finds the lines that could end the loop early, which the report warns of.
import ./comparisons { Sign }
import ./script { Argument, Arithmetic, Base, Condition, Operator, Script, Statement }

// A line that could end the loop before its comparison does.
pub data Hazard { line: Int, risk: Risk }

// A line's risks are listed in this order.
pub table Risk           | description: Str {
  zero_divisor           | "it divides by zero"
  failed_call            | "a function it calls fails or exits"
  negative_shift         | "it shifts by a negative amount"
  zero_to_negative_power | "it raises zero to a negative power"
}

// They're in line order, and a line has each risk at most once.
pub fn of(script: Script) -> List<Hazard> {
  var hazards = List<Hazard>()
  for lines in script.body.chunks_by(line => line.number) {
    var risks = Set<Risk>()
    for line in lines { look_in_statement(line.statement, edit risks) }
    for risk in Risk.all {
      if risks.has(risk) { hazards.push(Hazard { line: lines[0].number, risk }) }
    }
  }

  hazards
}

fn look_in_statement(statement: Statement, edit risks: Set<Risk>) {
  match statement {
    :update(_, value, _) => look_in(value, edit risks)
    :branch(_, condition) => look_in_condition(condition, edit risks)
    :print(arguments) => for argument in arguments { look_in_argument(argument, edit risks) }
  }
}

fn look_in_argument(argument: Argument, edit risks: Set<Risk>) {
  match argument {
    :plain(arithmetic) => look_in(arithmetic, edit risks)
    :quotient(dividend, divisor) => {
      look_in(dividend, edit risks)
      look_at_step(:division, divisor, edit risks)
    }
  }
}

fn look_in_condition(condition: Condition, edit risks: Set<Risk>) {
  match condition {
    :constant(_) => {}
    :nonzero(number) => look_in(number, edit risks)
    :comparisons(first, links) => {
      look_in(first, edit risks)
      for link in links { look_in(link.operand, edit risks) }
    }
    :negation(inner) | :exclamation(inner) => look_in_condition(inner, edit risks)
    :all_of(parts) | :any_of(parts) => for inner in parts { look_in_condition(inner, edit risks) }
  }
}

fn look_in(arithmetic: Arithmetic, edit risks: Set<Risk>) {
  match arithmetic {
    :number(_) | :decimal(_) | :variable(_) => {}
    :brackets(inner) | :prefixed(_, inner) => look_in(inner, edit risks)
    :bitwise(first, operations) | :product(first, operations) => {
      look_in(first, edit risks)
      for step in operations { look_at_step(step.operator, step.operand, edit risks) }
    }
    :sum(first, terms) => {
      look_in(first, edit risks)
      for term in terms { look_in(term.operand, edit risks) }
    }
    :powers(bases, exponent) => look_in_powers(bases, exponent, edit risks)
    :call(arguments) => {
      _ = risks.add(:failed_call)
      for argument in arguments { look_in(argument, edit risks) }
    }
    :truth(condition) => look_in_condition(condition, edit risks)
  }
}

fn look_at_step(operator: Operator, right: Arithmetic, edit risks: Set<Risk>) {
  if risk_of(operator, written_sign(right)) is some(risk) { _ = risks.add(risk) }
  look_in(right, edit risks)
}

fn look_in_powers(bases: [Base], exponent: Arithmetic, edit risks: Set<Risk>) {
  for i, base in bases {
    // Each base but the last is raised to another power, which isn't a written number.
    right = if i == bases.size - 1 { written_sign(exponent) } else { none }
    may_be_zero = written_sign(base.operand) is none | some(:zero)
    if may_be_zero and risk_of(base.operator, right) is some(risk) { _ = risks.add(risk) }
    look_in(base.operand, edit risks)
  }

  look_in(exponent, edit risks)
}

// `right` is the sign of the operator's right side, if that's a written number.
table risk_of(operator: Operator, right: Sign?) -> Risk? {
  :division or :floor_division or :remainder | none or some(:zero)  => :zero_divisor
  :shift_left or :shift_right             | none or some(:negative) => :negative_shift
  :power                                  | none or some(:negative) => :zero_to_negative_power
  :times or :caret or :bit_and or :bit_or | none                    => none
  _                                       | some(_)                 => none
}

// Returns none unless it's a number with only minus signs and brackets around it.
fn written_sign(arithmetic: Arithmetic) -> Sign? {
  match arithmetic {
    :number(number) => Sign.of(number)
    :decimal(is_zero) => if is_zero { :zero } else { :positive }
    :brackets(inner) => written_sign(inner)
    :prefixed(:minus, inner) => match try written_sign(inner) {
      :negative => :positive
      :zero => :zero
      :positive => :negative
    }
    else => none
  }
}
