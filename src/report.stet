// Puts the answers into words.
import big { Integer }
import unicode
import ./agreement
import ./comparisons { Jump, Remedy, Sides }
import ./hazards { Hazard }
import ./notices
import ./outline { Outline, Update }
import ./outliner
import ./outlook
import ./powers { Powers }
import ./runner { Run }
import ./script { Script }
import ./sequence { Sequence }
import ./skips
import ./solver { Solution }
import ./stopping { Answer, Ending }
import ./symbolic { Obstacle }
import ./trace { Mark, Row }
import ./unrunnable
import ./values

part report_ending, report_run, report_trace

// Fails with an Unrunnable if the loop is to be run for what's unsolved in it, and can't be.
pub fn explain(script: Script, may_run: Bool = false) -> Text {
  outline = outliner.outline_of(script)
  solution = solver.solve(outline)
  n = name_for_passes(outline)
  answer = stopping.answer_for(outline, solution.outcomes)
  unsolved = unsolved_lines(outline, solution)
  needs_run = answer is :unknown(_) or (answer is :found(_) and not unsolved.is_empty())
  has_warning = answer is :found(_) and not outline.hazards.is_empty()
  refusal = unrunnable.first_in(script)
  if may_run and needs_run and refusal is some(unrunnable_line) { fail unrunnable_line }
  is_worth_running = (needs_run or has_warning) and refusal is none

  var sections: List<Text> = [
    section("Formulas, after {n} passes", formula_lines(outline, solution, n)),
    section("Left unsolved", unsolved),
  ]

  if may_run and is_worth_running {
    proof agreement.always_holds(script, outline, solution.outcomes, answer)
    sections.append(run_sections(runner.run(script), outline, solution, answer, n))
  } else {
    sections.push(section("When it stops", answer_lines(outline, answer, n)))
    sections.append(later_sections(outline, solution, answer, n))
    if is_worth_running { sections.push("To run this loop pass by pass, add --run.\n") }
  }

  sections.filter(text => not text.is_empty()).join("\n")
}

// These are the sections after "When it stops", as the formulas give them.
fn later_sections(outline: Outline, solution: Solution, answer: Answer, n: Str) -> List<Text> {
  proved require solver.are_right(solution.outcomes, outline), answer.is_right(outline)

  [
    section("Skipped equality test", skip_lines(outline, answer)),
    section(trace_title(answer), trace_lines(outline, solution, answer, n)),
    section("Final values", final_lines(outline, solution, answer)),
  ]
}

// A section with no lines is left out.
fn section(title: Str, lines: [Text]) -> Text {
  if lines.is_empty() { return "" }
  "{title}\n" + lines.map(line => "  {line}\n").join("")
}

fn number(value: Integer) -> Text { value.decimal().with_commas() }

// Students often have an n of their own.
fn name_for_passes(outline: Outline) -> Text {
  var name = "n"
  while outline.variables.any(variable => variable.name == name) {
    name = if name == "n" { "k" } else if name == "k" { "passes" } else { "{name}_" }
  }

  name
}

fn formula_lines(outline: Outline, solution: Solution, n: Str) -> List<Text> {
  solution.order.filter_map(variable => {
    :solved(formula) = solution.outcomes[variable] else return none
    "{outline.variables[variable].name} = {written(formula, n)}"
  })
}

fn written(formula: Sequence, n: Str) -> Text {
  later = Powers.of(formula.later).written(n)
  if formula.early.is_empty() { return later }
  early = formula.early.map(value => value.decimal()).join(", ")
  "{later}  (for {n} >= {formula.early.size}; before that it's {early})"
}

fn unsolved_lines(outline: Outline, solution: Solution) -> List<Text> {
  proved require solution.has_all_in_order()

  var lines = List<Text>()
  for notice in notices.of(outline, solution) {
    match notice {
      :unsolved(variable, obstacle, updates) => {
        name = outline.variables[variable].name
        lines.push("{name} is unsolved, because {reason(obstacle, outline)}.")
        lines.append(updates.map(update => quoted(update)))
      }
      :replaced(update, feature) => {
        name = outline.variables[update.target].name
        lines.push("Line {update.line} {feature.description}, but {name} is replaced afterward.")
        lines.push(quoted(update))
      }
    }
  }

  lines
}

fn quoted(update: Update) -> Text { "  line {update.line}: {update.source}" }

fn reason(obstacle: Obstacle, outline: Outline) -> Text {
  match obstacle {
    :unsupported(line, feature) => "line {line} {feature.description}"
    :needs(variable) => "it depends on {outline.variables[variable].name}"
    :cycle(variables) => {
      names = variables.map(variable => outline.variables[variable].name)
      "{names[..names.size - 1].join(", ")} and {names[names.size - 1]} depend on each other"
    }
    :multiplied => "a pass multiplies its old value instead of just adding to it"
  }
}
