// Picks out the updates that the report has to name, because they couldn't be solved.
import ./outcome { Obstacle, Outcome }
import ./outline { Expression, Feature, Outline, Update }
import ./solver { Solution }

pub type Notice =
  | unsolved(variable: Size, Obstacle, updates: List<Update>)
  | replaced(Update, Feature)  // It's unsupported, but its variable is solved all the same.

pub spec fn has_feature(expression: Expression, feature: Feature) -> Bool {
  match expression {
    :number(_) | :variable(_) => false
    :negation(inner) => has_feature(inner, feature)
    :sum(left, right) | :product(left, right) =>
      has_feature(left, feature) or has_feature(right, feature)
    :unsupported(found) => found == feature
  }
}

// It uses something unsupported, or its variable has no formula.
pub spec fn needs_notice(update: Update, outcome: Outcome) -> Bool {
  outcome is :unsolved(_) or any feature: Feature { has_feature(update.value, feature) }
}

pub spec fn Notice.names(self, update: Update) -> Bool {
  match self {
    :unsolved(_, _, updates) => updates.has(update)
    :replaced(named, _) => named == update
  }
}

// It agrees with the solver, and has only real updates of the variable that it's about.
pub spec fn Notice.is_right(self, outline: Outline, outcomes: [Outcome]) -> Bool {
  match self {
    :unsolved(variable, obstacle, updates) => outcomes.get(variable) == :unsolved(obstacle)
      and every update in updates { outline.updates.has(update) and update.target == variable }
    :replaced(update, feature) => outline.updates.has(update)
      and has_feature(update.value, feature)
      and outcomes.get(update.target) is some(:solved(_))
  }
}

pub fn of(outline: Outline, solution: Solution) -> List<Notice> {
  proved require solution.has_all_in_order()
  claim every notice in result { notice.is_right(outline, solution.outcomes) }
  claim every update in outline.updates {
    if solution.outcomes.get(update.target) is some(outcome) and needs_notice(update, outcome) {
      any notice in result { notice.names(update) }
    }
  }

  var notices = List<Notice>()
  for done, variable in solution.order {
    invariant every update in outline.updates {
      if solution.order[..done].has(update.target)
          and solution.outcomes.get(update.target) is some(outcome)
          and needs_notice(update, outcome) {
        any notice in notices { notice.names(update) }
      }
    }

    notices.append(about(variable, outline, solution.outcomes))
  }

  notices
}

fn about(variable: Size, outline: Outline, outcomes: [Outcome]) -> List<Notice> {
  claim every notice in result { notice.is_right(outline, outcomes) }
  claim every update in outline.updates {
    if update.target == variable and needs_notice(update, outcomes[variable]) {
      any notice in result { notice.names(update) }
    }
  }

  updates = outline.updates.filter(update => update.target == variable)
  match outcomes[variable] {
    :unsolved(obstacle) => [:unsolved(variable, obstacle, updates)]
    :solved(_) =>
      updates.filter_map(update => Notice.replaced(update, try unsupported_feature(update.value)))
  }
}

fn unsupported_feature(expression: Expression) -> Feature? {
  claim if result is some(feature) { has_feature(expression, feature) }
  claim if result is none {
    every feature: Feature { not has_feature(expression, feature) }
  }

  match expression {
    :number(_) | :variable(_) => none
    :negation(inner) => unsupported_feature(inner)
    :sum(left, right) | :product(left, right) =>
      unsupported_feature(left) else unsupported_feature(right)
    :unsupported(feature) => feature
  }
}
