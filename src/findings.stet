// All that can be said of a loop without running it.
import ./hazards { Hazard }
import ./notices { Notice }
import ./outline { Outline }
import ./outliner
import ./pass { Pass }
import ./script { Script }
import ./solver { Solution }
import ./stopping { Answer }

pub type Findings {
  pub readonly outline: Outline,
  pub readonly solution: Solution,
  pub readonly answer: Answer,
  // These name all that's unsolved or unsupported in the updates.
  pub readonly notices: List<Notice>,
  pub readonly hazards: List<Hazard>,
}
  claim solver.are_right(@solution.outcomes, @outline) and @answer.is_right(@outline)

pub fn of(script: Script) -> Findings {
  claim every pass: Pass { outliner.agrees_after(pass.number, result.outline, script) }

  outline = outliner.outline_of(script)
  solution = solver.solve(outline)
  answer = stopping.answer_for(outline, solution.outcomes)
  Findings {
    notices: notices.of(outline, solution),
    hazards: hazards.of(script),
    outline,
    solution,
    answer,
  }
}
