// Finds the spaces that come with pasted text, which look like ordinary ones or can't be seen.
import ./texts

// `code` is a line without its comment. A text can hold any space.
pub fn first_unusual(code: Str) -> Char? { texts.find_outside(code, is_unusual)?.char }

fn is_unusual(char: Char) -> Bool {
  match char {
    ' ' | '\t' | '\u{c}' => false  // These are read as spaces.
    '\u{180e}' | '\u{200b}'..='\u{200d}' | '\u{2060}' | '\u{feff}' => true  // These have no width.
    else => char.is_space()
  }
}

pub fn advice_for(space: Char) -> Text {
  "this line has an unusual or invisible space, U+{Int(space).hex(4).upper_ascii()}. "
    + "Replace it with an ordinary space, or delete it"
}
