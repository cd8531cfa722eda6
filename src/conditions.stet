// Reads the condition of an `if` or an `elif`.
//
// Nothing in one can change a variable, as `i++ > 3` would.
import scan { Scanner }
import ./comparisons { Comparison }
import ./expressions { Names, expected, read_arithmetic }
import ./script { Arithmetic, Condition, Link }

pub fn read_condition(edit input: Scanner, names: Names) -> Condition {
  max_depth 1000  // Deeper brackets could overflow the stack.

  var parts: List<Condition> = [read_conjunction(edit input, names)]
  while eat_word(edit input, "or") or input.eat_token("||") {
    parts.push(read_conjunction(edit input, names))
  }

  if parts.size == 1 { parts.remove(0) } else { :any_of(parts) }
}

fn read_conjunction(edit input: Scanner, names: Names) -> Condition {
  var parts: List<Condition> = [read_negation(edit input, names)]
  while eat_word(edit input, "and") or input.eat_token("&&") {
    parts.push(read_negation(edit input, names))
  }

  if parts.size == 1 { parts.remove(0) } else { :all_of(parts) }
}

// A long row of `not` comes down to one or two, so that it doesn't make a deep tree.
fn read_negation(edit input: Scanner, names: Names) -> Condition {
  var count = 0, has_exclamation = false
  loop {
    if input.eat_token("!") {
      has_exclamation = true
    } else if eat_word(edit input, "not") {
      count += 1
    } else {
      break
    }
  }

  inner = read_comparisons(edit input, names)
  if has_exclamation { return :exclamation(inner) }
  if count == 0 {
    inner
  } else if count % 2 == 1 {
    :negation(inner)
  } else {
    :negation(:negation(inner))
  }
}

fn read_comparisons(edit input: Scanner, names: Names) -> Condition {
  first = read_arithmetic(edit input, names, :condition)
  var links = List<Link>()
  while read_comparison(edit input) is some(comparison) {
    links.push(Link { comparison, operand: read_arithmetic(edit input, names, :condition) })
  }

  if not links.is_empty() { return :comparisons(first, links) }
  match take first {
    :truth(condition) => condition
    number => :nonzero(number)
  }
}

pub fn read_comparison(edit input: Scanner) -> Comparison? {
  for comparison in Comparison.all {
    if input.eat_token(comparison.symbol) { return comparison }
  }

  none
}

// Reads an operand if it's a truth value or is in brackets, which here can hold a whole condition.
pub fn read_operand(edit input: Scanner, names: Names) -> Arithmetic? {
  if input.eat_token("(") {
    inner = read_condition(edit input, names)
    if not input.eat_token(")") { fail expected(input, "`)`") }
    return match take inner {
      :nonzero(number) => :brackets(number)
      condition => :truth(condition)
    }
  }

  word = try expressions.read_one_of(edit input, ["True", "False", "true", "false"])
  if names.get(word) is some(index) { return :variable(index) }
  :truth(:constant(word is "True" | "true"))
}

// `&&` and `||` start as bit operations do.
pub fn is_at_connective(input: Scanner) -> Bool {
  var ahead = copy input
  ahead.eat_token("&&") or ahead.eat_token("||")
}

fn eat_word(edit input: Scanner, word: Text) -> Bool {
  expressions.read_one_of(edit input, [word]) is not none
}
