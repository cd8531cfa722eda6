// The outcomes so far, each with its sketch, which is kept since sampling a formula takes time.
import ./outcome { Outcome }
import ./sketches { Sketch }

// Both lists go with the outline's variables.
pub type SoFar { pub readonly outcomes: List<Outcome>, pub readonly sketches: List<Sketch> }

// Until a variable is solved, it's an obstacle to anything that reads it.
pub fn SoFar.new(variable_count: Size) -> SoFar {
  outcomes = List.filled_by(variable_count, variable => Outcome.unsolved(:needs(variable)))
  SoFar { sketches: sketches.of_all(outcomes), outcomes }
}

pub fn SoFar.record(edit self, variable: Size, take outcome: Outcome) {
  @sketches[variable] = sketches.of(variable, outcome)
  @outcomes[variable] = outcome
}

pub fn SoFar.into_outcomes(take self) -> List<Outcome> { take @outcomes }
