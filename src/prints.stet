// Reads a print. Just its arithmetic is kept, since working that out can end the loop.
import scan { Scanner }
import ./expressions { Names, expected, read_expression }
import ./script { Arithmetic }

// Moves past `print(`, if that comes next. It's only a print where an update could start.
pub fn eat_opening(edit input: Scanner) -> Bool {
  var ahead = input
  if not ahead.eat_token("print") or not ahead.eat_token("(") { return false }
  input = ahead
  true
}

// Returns none if the code doesn't start as a print does.
pub fn read_print(code: Str, names: Names) -> List<Arithmetic>? {
  var input = scan.new(code), arguments = List<Arithmetic>()
  if not eat_opening(edit input) { return none }
  while not input.eat_token(")") {
    arguments.push(read_expression(edit input, names))
    if not input.eat_token(",") and input.peek() != ')' { fail expected(input, "`,` or `)`") }
  }

  if input.skip_to_token() is not none { fail expected(input, "the end of the line") }
  arguments
}
