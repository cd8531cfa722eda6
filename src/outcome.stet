// What comes of solving a variable: its formula, or the reason that the student is given.
import ./outline { Feature }
import ./sequence { Sequence }

pub type Outcome = solved(Sequence) | unsolved(Obstacle)

// Why a value has no formula.
pub type Obstacle =
  | unsupported(line: Int, Feature)
  | needs(variable: Size)
  | cycle(variables: List<Int>)
  | multiplied
