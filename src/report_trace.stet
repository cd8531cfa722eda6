// A short table of values: the first few passes, and those around each skip and the stop.
part of report

const first_passes = 5

// This is shown when there's no last pass to show.
const distant_pass = 1_000_000

fn trace_title(answer: Answer) -> Str {
  if answer is :found(_) { "Trace" } else { "Trace, if the loop gets that far" }
}

fn trace_lines(program: Program, solution: Solution, answer: Answer, n: Str) -> List<Text> {
  var header: List<Text> = [n], formulas = List<Sequence>()
  for i, outcome in solution.outcomes {
    :solved(formula) = outcome else continue
    header.push(program.variables[i].name)
    formulas.push(formula)
  }

  if formulas.is_empty() { return [] }
  var rows: List<List<Text>> = [header]
  passes = passes_to_trace(answer)
  for i, pass in passes {
    if i > 0 and passes[i - 1].add_int(1) != pass { rows.push(["..."]) }
    var row: List<Text> = [number(pass)]
    row.append(formulas.map(formula => number(value_after(formula, pass))))
    if remark(answer, pass) is some(text) { row.push(text) }
    rows.push(row)
  }

  alignments = List.filled(header.size, unicode.Align.right)
  unicode.format_table(rows, alignments).lines().map(line => "{line}")
}

fn passes_to_trace(answer: Answer) -> List<Integer> {
  var passes = List.filled_by(first_passes + 1, n => Integer.from_int(n))
  if answer is :found(ending) {
    for skip in ending.skips { passes.append([skip.sub_int(1), skip]) }
  }

  if answer is :found(ending) and ending.stop is some(stop) {
    passes.append([stop.sub_int(1), stop])
    passes.retain(pass => not pass.negative and pass.compare(stop) <= 0)
  } else {
    passes.push(Integer.from_int(distant_pass))
  }

  passes.sort_with((a, b) => a.compare(b) < 0)
  passes.dedup()
  passes
}

fn remark(answer: Answer, pass: Integer) -> Str? {
  :found(ending) = answer else return none
  if ending.stop == pass {
    "<- stops"
  } else if ending.skips.has(pass) {
    "<- skips the test"
  } else {
    none
  }
}
