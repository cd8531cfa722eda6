// Comparing two numbers, and jumping past an equality test. The formulas and the run share these.
import big { Integer }

// A symbol comes before any that it starts with, since the parser tries them in order.
pub table Comparison | symbol: Str {
  equal              | "=="
  unequal            | "!="
  at_most            | "<="
  at_least           | ">="
  less               | "<"
  greater            | ">"
}

pub spec fn Comparison.holds(self, left: Int, right: Int) -> Bool {
  match self {
    :equal => left == right
    :unequal => left != right
    :at_most => left <= right
    :at_least => left >= right
    :less => left < right
    :greater => left > right
  }
}

pub fn Comparison.opposite(self) -> Comparison {
  claim every left: Int {
    every right: Int { result.holds(left, right) == not @holds(left, right) }
  }

  match self {
    :equal => :unequal
    :unequal => :equal
    :at_most => :greater
    :at_least => :less
    :less => :at_least
    :greater => :at_most
  }
}

// `symbol` is how a number with that sign compares with 0.
pub table Sign | symbol: Str {
  negative     | "<"
  zero         | "=="
  positive     | ">"
}

pub spec fn sign_of(value: Int) -> Sign {
  if value < 0 { :negative } else if value == 0 { :zero } else { :positive }
}

pub fn Sign.of(value: Integer) -> Sign {
  claim result == sign_of(value.value())

  if value.is_zero() { :zero } else if value.negative { :negative } else { :positive }
}

pub table is_met(comparison: Comparison, gap: Sign) -> Bool {
  :equal or :at_most or :at_least   | :zero     => true
  :unequal or :at_most or :less     | :negative => true
  :unequal or :at_least or :greater | :positive => true
  _                                 | _         => false
}

pub fn compares(left: Integer, comparison: Comparison, right: Integer) -> Bool {
  claim result == comparison.holds(left.value(), right.value())

  is_met(comparison, sign_of_gap(left, right))
}

// The sign of the left side minus the right.
fn sign_of_gap(left: Integer, right: Integer) -> Sign {
  order = left.compare(right)
  if order < 0 { :negative } else if order == 0 { :zero } else { :positive }
}

// The comparison's two sides after some pass, as in `9 < 10`.
pub data Sides { left: Integer, comparison: Comparison, right: Integer }

pub fn Sides.of(take left: Integer, take right: Integer) -> Sides {
  comparison: Comparison = match sign_of_gap(left, right) {
    :negative => :less
    :zero => :equal
    :positive => :greater
  }

  Sides { left, comparison, right }
}

pub data Jump { pass: Integer, before: Sides, after: Sides }

// A loop that stopped on `stop`, in place of its equality test, would stop after this pass.
pub data Remedy { pass: Integer, stop: Comparison }
