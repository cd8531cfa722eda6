import big { Integer }
import ./explanation
import ./outline { Outline }
import ./outliner
import ./parser
import ./polynomial { Polynomial }
import ./script { Script }

pub type Small = Int where -6 <= it <= 6
pub type Smalls = List<Small> where it.size <= 5

pub fn whole(n: Int) -> Integer { Integer.from_int(n) }

pub fn with_differences(differences: [Small]) -> Polynomial {
  Polynomial { differences: differences.map(difference => whole(difference)) }
}

// So that a loop can fit on one line of a test, a `;` stands for a line break in all of these.
fn unfolded(source: Str) -> Text { source.replace(";", "\n") }

pub fn script_of(source: Str) -> Script { parser.parse(unfolded(source)) }

pub fn outline_of(source: Str) -> Outline { outliner.outline_of(script_of(source)) }

// The line's number and the message, or else "accepted". The number is 0 if no line is at fault.
pub fn refusal(source: Str) -> Text { verbatim_refusal(unfolded(source)) }

// This one leaves a `;` as it is.
pub fn verbatim_refusal(source: Str) -> Text {
  _ = parser.parse(source) catch e { return "{e.line else 0}: {e.message}" }
  "accepted"
}

pub fn report_of(source: Str, may_run: Bool = false) -> Text {
  explanation.explain(script_of(source), may_run)
}

// The lines of the section whose title starts with these words.
pub fn section_of(title: Str, source: Str, may_run: Bool = false) -> List<Text> {
  whole_report = report_of(source, may_run)
  found =
    whole_report.split_text("\n\n").first_where(text => text.starts_with(title)) else return []
  found.lines()[1..].map(line => "{line.trim_prefix("  ")}")
}
