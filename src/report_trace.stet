// A short table of values: the first few passes, and those around each skip and the stop.
part of report

fn trace_title(answer: Answer) -> Str {
  if answer is :unknown(_) { "Trace, if the loop gets that far" } else { "Trace" }
}

fn trace_lines(outline: Outline, solution: Solution, answer: Answer, n: Str) -> List<Text> {
  proved require solver.are_right(solution.outcomes, outline), answer.is_right(outline)

  var names = List<Text>()
  for i, outcome in solution.outcomes {
    if outcome is :solved(_) { names.push(outline.variables[i].name) }
  }

  table_lines(n, names, values.trace_rows(answer, solution.outcomes, proof_only(outline)))
}

// `names` are those of the variables that have values in the rows.
fn table_lines(n: Str, names: [Text], rows: [Row]) -> List<Text> {
  if names.is_empty() { return [] }
  var header: List<Text> = [n]
  header.extend(names)
  var lines: List<List<Text>> = [header]
  for i, row in rows {
    if i > 0 and rows[i - 1].pass.add_int(1) != row.pass { lines.push(["..."]) }
    var cells: List<Text> = [number(row.pass)]
    cells.append(row.values.filter_map(value => number(try value)))
    if row.mark is some(mark) { cells.push(remark(mark)) }
    lines.push(cells)
  }

  alignments = List.filled(header.size, unicode.Align.right)
  unicode.format_table(lines, alignments).lines().map(line => "{line}")
}

table remark(mark: Mark) -> Str {
  :stop => "<- stops"
  :skip => "<- skips the test"
}
