// Finds where the texts in quotes are in a line. What they say never matters.
import scan { Scanner }

pub type Closing = closed | unclosed

// A character in a line, and the offset of its first byte.
pub data Found { char: Char, offset: Size }

pub fn is_at_quote(input: Scanner) -> Bool { input.peek_byte() is some('"' | '\'') }

// Moves past a text, if one comes next. A text that isn't closed runs to the end of the line.
pub fn eat_text(edit input: Scanner) -> Closing? {
  if not is_at_quote(input) { return none }
  quote = input.next()
  while input.next() is some(char) {
    if char == quote { return :closed }
    if char == '\\' { _ = input.next() }
  }

  :unclosed
}

// The first character that's wanted and isn't in a text.
pub fn find_outside(line: Str, is_wanted: fn(Char) -> Bool) -> Found? {
  var input = scan.new(line)
  loop {
    if eat_text(edit input) is not none { continue }
    offset = input.offset()
    char = try input.next()
    if is_wanted(char) { return Found { char, offset } }
  }
}
