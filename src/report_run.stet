// What the report says about a loop that has been run pass by pass.
part of report

// These are the sections from "When it stops" on.
fn run_sections(
  run: Run,
  outline: Outline,
  solution: Solution,
  answer: Answer,
  n: Str,
) -> List<Text> {
  proved require solver.are_right(solution.outcomes, outline), answer.is_right(outline)
  proved require agreement.holds(run, solution.outcomes, answer)

  var verdict: List<Text> = [end_line(run, outline)]
  if run.end.gave_up() { verdict.append(answer_lines(outline, answer, n)) }
  later: List<Text> = if run.end.gave_up() and answer is :found(_) {
    later_sections(outline, solution, answer, n)
  } else {
    [
      section("Skipped equality test", run_skip_lines(run, outline)),
      section("Trace", run_trace_lines(run, outline, n)),
      section("Final values", run_final_lines(run, outline)),
    ]
  }

  [section("When it stops", verdict)] + later
}

fn end_line(run: Run, outline: Outline) -> Text {
  passes = run.last.passes
  match run.end {
    :stopped => stop_line(outline, Integer.from_int(passes))
    :unchanged =>
      "The loop never stops, because pass {passes.with_commas()} leaves every variable as it was."
    :out_of_passes => "The run gave up after {passes.with_commas()} passes."
    :fault(fault) => {
      what = if run.end.gave_up() { "The run gave up" } else { "The loop crashes" }
      why = "line {fault.line} {fault.problem.description}"
      "{what} on pass {(passes + 1).with_commas()}, because {why}."
    }
  }
}

fn run_skip_lines(run: Run, outline: Outline) -> List<Text> {
  var lines = run.journal.jumps.map(jump => jump_line(outline, jump))
  if run.journal.skip_count > run.journal.jumps.size {
    lines.push("The run made {run.journal.skip_count.with_commas()} such jumps in all.")
  }

  if run.end is not :stopped and run.journal.remedy() is some(remedy) {
    lines.push(remedy_line(outline, remedy))
  }

  lines
}

fn run_trace_lines(run: Run, outline: Outline, n: Str) -> List<Text> {
  rows = run.journal.traced.map(state => Row {
    pass: Integer.from_int(state.passes),
    values: state.values.map(value => some(value)),
    mark: run.mark_for(state),
  })

  table_lines(n, outline.variables.map(variable => variable.name), rows)
}

fn run_final_lines(run: Run, outline: Outline) -> List<Text> {
  if run.end is not :stopped { return [] }
  value_lines(outline, run.last.values.map(value => some(value)))
}
