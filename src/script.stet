// A student's loop just as it's written. The solver works from a simpler copy, which is an Outline.
//
// A row of operators is kept as a list, so that a long line doesn't make a deep tree.
import big { Integer }
import ./comparisons { Comparison }

pub data Script { variables: List<Variable>, stop: Stop<Arithmetic>, body: List<Line> }

pub data Variable { name: Text, start: Integer }

// The loop stops when this is true. It's tested before each pass. T is the form that its sides
// are in, since an Outline has the same test in its own form.
pub data Stop<T> { left: Side<T>, comparison: Comparison, right: Side<T>, line: Int }
pub data Side<T> { value: T, source: Text }

// `depth` is how many branches it's inside. `if a: b++` is two of these, with the same number.
pub data Line { number: Int, depth: Size, statement: Statement }

pub type Statement =
  | update(target: Size, value: Arithmetic, source: Text)  // `x += 1` is kept as `x = x + 1`.
  | branch(is_alternative: Bool, condition: Condition)     // `else` is kept as `elif True`.
  | print(arguments: List<Argument>)                       // Its texts are left out.

// A `/` that's an argument's last step is kept apart, since nothing needs its result.
pub type Argument = plain(Arithmetic) | quotient(dividend: Arithmetic, divisor: Arithmetic)

pub type Condition =
  | constant(Bool)
  | nonzero(Arithmetic)
  | comparisons(first: Arithmetic, links: List<Link>)
  | negation(Condition)
  | all_of(List<Condition>)
  | any_of(List<Condition>)
  | exclamation(Condition)  // A row of `!` and `not` that has a `!` in it, and what follows it.

// It compares the operand before it with its own.
pub data Link { comparison: Comparison, operand: Arithmetic }

// The four kinds of row are listed from the lowest rank to the highest.
pub type Arithmetic =
  | number(Integer)
  | variable(Size)
  | brackets(Arithmetic)
  | prefixed(Prefix, Arithmetic)
  | bitwise(first: Arithmetic, operations: List<Operation>)
  | sum(first: Arithmetic, terms: List<Term>)
  | product(first: Arithmetic, factors: List<Operation>)
  | powers(bases: List<Base>, exponent: Arithmetic)
  | decimal(is_zero: Bool)
  | call(arguments: List<Arithmetic>)
  | truth(Condition)  // A truth value that's used as a number.

pub data Term { is_subtracted: Bool, operand: Arithmetic }

// It's applied to all that comes before it in its row.
pub data Operation { operator: Operator, operand: Arithmetic }

// It's raised to all that comes after it. The prefix is for the whole power, so `-2 ** 2` is -4.
pub data Base { prefix: Prefix?, operand: Arithmetic, operator: Operator }

// `complement` is any run of `-` and `~` that has a `~` in it.
pub type Prefix = minus | complement

// The kind of row that an operator goes in. `+` and `-` rank between the first two.
pub type Rank = bitwise | product | power

// A symbol comes before any that it starts with.
pub table Operator | symbol: Str | rank: Rank {
  power            | "**"        | :power
  caret            | "^"         | :power
  floor_division   | "//"        | :product
  division         | "/"         | :product
  remainder        | "%"         | :product
  times            | "*"         | :product
  shift_left       | "<<"        | :bitwise
  shift_right      | ">>"        | :bitwise
  bit_and          | "&"         | :bitwise
  bit_or           | "|"         | :bitwise
}

// Why a line can't be finished. Only the first is a crash, and the others are limits of the run.
pub table Problem   | description: Str {
  zero_divisor      | "divides by zero"
  too_long          | "makes a number of more than 1,000 digits"
  negative_exponent | "has a negative exponent"
}

pub data Fault { line: Int, problem: Problem }

// Partway through a pass, the lines that are deeper than this depth are being left out.
pub type Skipping =
  | nothing
  | false_branch(depth: Size)  // An `elif` at this depth is still to be tried.
  | finished_if(depth: Size)   // It isn't, because a branch before it was taken.
