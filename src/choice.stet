// Chooses whether to run a loop pass by pass. README.md gives the same rule in words.
import ./findings { Findings }
import ./unrunnable { Unrunnable }

// `hint` is the usual report, and then the suggestion to add --run.
pub type Choice = usual | hint | run | refuse(Unrunnable)

type Standing =
  | never_starts  // The usual report says that it stops before its first pass.
  | unsolved      // Something in its comparison or its updates is unsolved or unsupported.
  | warned        // It's solved, but has a warning.
  | solved

// `unrunnable` is the first line that a run wouldn't accept, and `may_run` is the option --run.
pub fn of(findings: Findings, unrunnable: Unrunnable?, may_run: Bool) -> Choice {
  choice_for(standing_of(findings), unrunnable, may_run)
}

table choice_for(standing: Standing, unrunnable: Unrunnable?, may_run: Bool) -> Choice {
  :never_starts or :solved | _          | _     => :usual
  :unsolved or :warned     | none       | true  => :run
  :unsolved or :warned     | none       | false => :hint
  :unsolved                | some(line) | true  => :refuse(line)
  :unsolved                | some(_)    | false => :usual
  :warned                  | some(_)    | _     => :usual
}

fn standing_of(findings: Findings) -> Standing {
  match findings.answer {
    :at_once => :never_starts
    :unknown(_) => :unsolved
    :found(_) if not findings.notices.is_empty() => :unsolved
    :found(_) if not findings.hazards.is_empty() => :warned
    :found(_) => :solved
  }
}
