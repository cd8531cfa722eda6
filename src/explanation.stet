// Solves a loop that has been read, runs it if that's called for, and has the report written.
import ./agreement
import ./choice
import ./findings
import ./report
import ./runner
import ./script { Script }
import ./unrunnable

// Fails with an Unrunnable if the loop is to be run for what's unsolved in it, and can't be.
pub fn explain(script: Script, may_run: Bool = false) -> Text {
  found = findings.of(script)
  match choice.of(found, unrunnable.first_in(script), may_run) {
    :usual => report.usual(found)
    :hint => report.with_hint(found)
    :run => {
      proof agreement.always_holds(script, found.outline, found.solution.outcomes, found.answer)
      report.of_run(found, runner.run(script))
    }
    :refuse(line) => fail line
  }
}
