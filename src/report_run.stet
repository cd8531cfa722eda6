// What the report says about a loop that has been run pass by pass.
part of report

// If the run gave up, the formulas' verdict follows its own. If they solve the comparison, they
// give the later sections too.
fn run_account(run: Run, findings: Findings, n: Str) -> Account {
  var verdict: List<Text> = [end_line(run, findings.outline)]
  if run.end.gave_up() and findings.answer is :found(_) {
    formulas = formulas_account(findings, n)
    return Account { ..formulas, verdict: verdict + formulas.verdict }
  }

  if run.end.gave_up() { verdict.append(answer_lines(findings, n)) }
  Account {
    verdict,
    skips: run_skip_lines(run, findings.outline),
    trace_title: "Trace",
    trace: run_trace_lines(run, findings.outline, n),
    final_values: run_final_lines(run, findings.outline),
  }
}

fn end_line(run: Run, outline: Outline) -> Text {
  passes = run.last.passes
  match run.end {
    :stopped => stop_line(outline, Integer.from_int(passes))
    :unchanged =>
      "The loop never stops, because pass {passes.with_commas()} leaves every variable as it was."
    :out_of_passes => "The run gave up after {passes.with_commas()} passes."
    :fault(fault) => {
      what = if run.end.gave_up() { "The run gave up" } else { "The loop crashes" }
      why = "line {fault.line} {fault.problem.description}"
      "{what} on pass {(passes + 1).with_commas()}, because {why}."
    }
  }
}

fn run_skip_lines(run: Run, outline: Outline) -> List<Text> {
  var lines = run.journal.jumps.map(jump => jump_line(outline, jump))
  if run.journal.skip_count > run.journal.jumps.size {
    lines.push("The run made {run.journal.skip_count.with_commas()} such jumps in all.")
  }

  if run.end is not :stopped and run.journal.remedy() is some(remedy) {
    lines.push(remedy_line(outline, remedy))
  }

  lines
}

fn run_trace_lines(run: Run, outline: Outline, n: Str) -> List<Text> {
  rows = run.journal.traced.map(state => Row {
    pass: Integer.from_int(state.passes),
    values: state.values.map(value => some(value)),
    mark: run.mark_for(state),
  })

  table_lines(n, outline.variables.map(variable => variable.name), rows)
}

fn run_final_lines(run: Run, outline: Outline) -> List<Text> {
  if run.end is not :stopped { return [] }
  value_lines(outline, run.last.values.map(value => some(value)))
}
