// Finds the spaces that come with pasted text, which look like ordinary ones or can't be seen.
import scan
import ./prints

// `code` is a line without its comment. A text can hold any space.
pub fn first_unusual(code: Str) -> Char? {
  var input = scan.new(code)
  loop {
    if prints.eat_text(edit input) { continue }
    char = try input.next()
    if char is '"' | '\'' { return none }  // A text that isn't closed runs to the end of the line.
    if is_unusual(char) { return char }
  }
}

fn is_unusual(char: Char) -> Bool {
  match char {
    ' ' | '\t' | '\u{c}' => false  // These are read as spaces.
    '\u{180e}' | '\u{200b}'..='\u{200d}' | '\u{2060}' | '\u{feff}' => true  // These have no width.
    else => char.is_space()
  }
}

pub fn advice_for(space: Char) -> Text {
  "this line has an unusual or invisible space, U+{Int(space).hex(4).upper_ascii()}. "
    + "Replace it with an ordinary space, or delete it"
}
