// Finds where a line's comment starts.
import ./prints
import ./texts

// Only a print can have texts, and a `#` in one doesn't start a comment. In any other line a quote
// is just a mistake, and the comment starts at the first `#`.
pub fn without_comment(line: Str) -> Str {
  (code, comment) = line.cut('#')
  if comment is none or not has_print(code) { return code }
  hash = texts.find_outside(line, char => char == '#') else return line
  line[..hash.offset]
}

// A print starts its line, or follows the colon of an `if`, `elif` or `else`. No condition has a
// colon in it, so that's the line's first, and can be found before the line is read.
fn has_print(code: Str) -> Bool {
  (_, after_branch) = code.cut(':')
  prints.is_print(code) or (after_branch is some(statement) and prints.is_print(statement))
}
