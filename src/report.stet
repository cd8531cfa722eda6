// Puts the answers into words.
import big { Integer }
import unicode
import ./agreement
import ./comparisons { Jump, Remedy, Sides }
import ./findings { Findings }
import ./hazards { Hazard }
import ./notices { Notice }
import ./outcome { Obstacle }
import ./outline { Outline, Update }
import ./outlook
import ./powers { Powers }
import ./runner { Run }
import ./sequence { Sequence }
import ./skips
import ./solver { Solution }
import ./stopping { Answer, Ending }
import ./trace { Mark, Row }
import ./values

part report_ending, report_run, report_trace

// The lines of the sections from "When it stops" on, which come from the formulas or from a run.
type Account {
  verdict: List<Text>,
  skips: List<Text>,
  trace_title: Text,
  trace: List<Text>,
  final_values: List<Text>,
}

// All of this one comes from the formulas.
pub fn usual(findings: Findings) -> Text {
  n = name_for_passes(findings.outline)
  laid_out(findings, formulas_account(findings, n), n)
}

pub fn with_hint(findings: Findings) -> Text {
  usual(findings) + "\nTo run this loop pass by pass, add --run.\n"
}

pub fn of_run(findings: Findings, run: Run) -> Text {
  proved require agreement.holds(run, findings.solution.outcomes, findings.answer)

  n = name_for_passes(findings.outline)
  laid_out(findings, run_account(run, findings, n), n)
}

fn laid_out(findings: Findings, account: Account, n: Str) -> Text {
  sections: List<Text> = [
    section("Formulas, after {n} passes", formula_lines(findings.outline, findings.solution, n)),
    section("Left unsolved", unsolved_lines(findings.outline, findings.notices)),
    section("When it stops", account.verdict),
    section("Skipped equality test", account.skips),
    section(account.trace_title, account.trace),
    section("Final values", account.final_values),
  ]

  sections.filter(text => not text.is_empty()).join("\n")
}

fn formulas_account(findings: Findings, n: Str) -> Account {
  Account {
    verdict: answer_lines(findings, n),
    skips: skip_lines(findings.outline, findings.answer),
    trace_title: trace_title(findings.answer),
    trace: trace_lines(findings.outline, findings.solution, findings.answer, n),
    final_values: final_lines(findings.outline, findings.solution, findings.answer),
  }
}

// A section with no lines is left out.
fn section(title: Str, lines: [Text]) -> Text {
  if lines.is_empty() { return "" }
  "{title}\n" + lines.map(line => "  {line}\n").join("")
}

fn number(value: Integer) -> Text { value.decimal().with_commas() }

// Students often have an n of their own.
fn name_for_passes(outline: Outline) -> Text {
  var name = "n"
  while outline.variables.any(variable => variable.name == name) {
    name = if name == "n" { "k" } else if name == "k" { "passes" } else { "{name}_" }
  }

  name
}

fn formula_lines(outline: Outline, solution: Solution, n: Str) -> List<Text> {
  solution.order.filter_map(variable => {
    :solved(formula) = solution.outcomes[variable] else return none
    "{outline.variables[variable].name} = {written(formula, n)}"
  })
}

fn written(formula: Sequence, n: Str) -> Text {
  later = Powers.of(formula.later).written(n)
  if formula.early.is_empty() { return later }
  early = formula.early.map(value => value.decimal()).join(", ")
  "{later}  (for {n} >= {formula.early.size}; before that it's {early})"
}

fn unsolved_lines(outline: Outline, notices: [Notice]) -> List<Text> {
  var lines = List<Text>()
  for notice in notices {
    match notice {
      :unsolved(variable, obstacle, updates) => {
        name = outline.variables[variable].name
        lines.push("{name} is unsolved, because {reason(obstacle, outline)}.")
        lines.append(updates.map(update => quoted(update)))
      }
      :replaced(update, feature) => {
        name = outline.variables[update.target].name
        lines.push("Line {update.line} {feature.description}, but {name} is replaced afterward.")
        lines.push(quoted(update))
      }
    }
  }

  lines
}

fn quoted(update: Update) -> Text { "  line {update.line}: {update.source}" }

fn reason(obstacle: Obstacle, outline: Outline) -> Text {
  match obstacle {
    :unsupported(line, feature) => "line {line} {feature.description}"
    :needs(variable) => "it depends on {outline.variables[variable].name}"
    :cycle(variables) => {
      names = variables.map(variable => outline.variables[variable].name)
      "{names[..names.size - 1].join(", ")} and {names[names.size - 1]} depend on each other"
    }
    :multiplied => "a pass multiplies its old value instead of just adding to it"
  }
}
