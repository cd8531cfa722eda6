// What the report says about the loop's end.
part of report

fn answer_lines(findings: Findings, n: Str) -> List<Text> {
  outline = findings.outline
  test = compared(outline, outline.stop.comparison.symbol)
  ending = match findings.answer {
    :at_once => return [stop_line(outline, Integer.from_int(0))]
    :found(ending) => ending
    :unknown(obstacle) => return [
      "The test {test} is unsolved, because {reason(obstacle, outline)}.",
      "The loop may or may not stop.",
    ]
  }

  warnings = findings.hazards.map(hazard => warning(hazard))
  stop = ending.stop
    else return ["The loop never stops, because {test} is never true."]
      + never_lines(outline, ending, n)
      + warnings
  [stop_line(outline, stop)] + warnings
}

fn stop_line(outline: Outline, stop: Integer) -> Text {
  test = compared(outline, outline.stop.comparison.symbol)
  if stop.is_zero() {
    return "The loop stops before its first pass, because {test} already."
  }

  passes = if stop.to_int() == 1 { "1 pass" } else { "{number(stop)} passes" }
  "The loop stops after {passes}, the first time that {test}."
}

fn warning(hazard: Hazard) -> Text {
  "Warning: line {hazard.line} ends the loop if {hazard.risk.description}."
}

fn compared(outline: Outline, symbol: Str) -> Text {
  "{outline.stop.left.source} {symbol} {outline.stop.right.source}"
}

// The reason is how the two sides compare on every pass, a stretch at a time.
fn never_lines(outline: Outline, ending: Ending, n: Str) -> List<Text> {
  rows = List.filled_by(ending.stretches.size, i => {
    stretch = ending.stretches[i]
    passes = passes_from(stretch.first, ending.stretches.get(i + 1)?.first, n)
    row: List<Text> = [passes, compared(outline, stretch.sign.symbol)]
    row
  })

  last_word: Text = match outlook.of(ending.gap) {
    :level => "That stays the same however many more passes there are."
    :apart => "Its highest power wins in the end, and only takes the two sides further apart."
  }

  var lines = unicode.format_table(rows, []).lines().map(line => "  {line}")
  lines.push("The left side minus the right is {written(ending.gap, n)}.")
  lines.push(last_word)
  lines
}

fn passes_from(first: Integer, next: Integer?, n: Str) -> Text {
  last = (next else return "for {n} >= {number(first)}:").sub_int(1)
  if last == first {
    "for {n} = {number(first)}:"
  } else {
    "for {n} = {number(first)} to {number(last)}:"
  }
}

fn skip_lines(outline: Outline, answer: Answer) -> List<Text> {
  proved require answer.is_right(outline)

  :found(ending) = answer else return []
  remedy = skips.remedy_for(ending, proof_only(outline)) else return []
  jumps = skips.jumps_of(ending, proof_only(outline))
  jumps.map(jump => jump_line(outline, jump)) + [remedy_line(outline, remedy)]
}

fn jump_line(outline: Outline, jump: Jump) -> Text {
  (before, after) = (sides_text(jump.before), sides_text(jump.after))
  "Pass {number(jump.pass)} jumps over {compared(outline, "==")}: it goes from {before} to {after}."
}

fn remedy_line(outline: Outline, remedy: Remedy) -> Text {
  go_on = compared(outline, remedy.stop.opposite().symbol)
  stop = compared(outline, remedy.stop.symbol)
  "To stop after pass {number(remedy.pass)}, write `while {go_on}` or `until {stop}`."
}

fn sides_text(sides: Sides) -> Text {
  "{number(sides.left)} {sides.comparison.symbol} {number(sides.right)}"
}

fn final_lines(outline: Outline, solution: Solution, answer: Answer) -> List<Text> {
  proved require solver.are_right(solution.outcomes, outline), answer.is_right(outline)

  value_lines(outline, values.at_the_end(answer, solution.outcomes, outline) else return [])
}

fn value_lines(outline: Outline, final: [Integer?]) -> List<Text> {
  List.filled_by(final.size, i => {
    name = outline.variables[i].name
    if final[i] is some(value) { "{name} = {number(value)}" } else { "{name} is unsolved" }
  })
}
