// Reads the condition of an `if` or an `elif`.
//
// Its value is never needed, since an update under it is unsupported either way. It's read to make
// sure that it has nothing that could change a variable, as `i++ > 3` would.
import scan { Scanner }
import ./expressions { Names, expected }
import ./program { Comparison }

pub fn read_condition(edit input: Scanner, names: Names) {
  max_depth 1000  // Deeper brackets could overflow the stack.

  skip_negations(edit input)
  loop {
    _ = expressions.read_prefix(edit input)
    if input.eat_token("(") {
      read_condition(edit input, names)
      if not input.eat_token(")") { fail expected(input, "`)`") }
    } else if not eat_truth_value(edit input) {
      _ = expressions.read_operand(edit input, names)
    }

    if eat_connective(edit input) {
      skip_negations(edit input)
    } else if not eat_operator(edit input) {
      return
    }
  }
}

fn skip_negations(edit input: Scanner) {
  while eat_word(edit input, ["not"]) or input.eat_token("!") {}
}

fn eat_truth_value(edit input: Scanner) -> Bool {
  eat_word(edit input, ["True", "False", "true", "false"])
}

fn eat_connective(edit input: Scanner) -> Bool {
  eat_word(edit input, ["and", "or"]) or input.eat_token("&&") or input.eat_token("||")
}

fn eat_word(edit input: Scanner, words: [Text]) -> Bool {
  expressions.read_one_of(edit input, words) is not none
}

// The comparisons can't come first, since `<<` starts with `<`.
fn eat_operator(edit input: Scanner) -> Bool {
  expressions.read_operator(edit input, "") is not none
    or Comparison.all.any(comparison => input.eat_token(comparison.symbol))
    or input.eat_token("+")
    or expressions.eat_subtraction(edit input)
}
