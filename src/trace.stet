// The rows of a trace, whether they come from the formulas or from a run.
import big { Integer }

// A trace always begins with pass 0 and this many more.
pub const first_passes = 5

// These go with the loop's variables, and one whose value isn't known has none.
pub type Values = List<Integer?>

pub type Mark = stop | skip

pub data Row { pass: Integer, values: Values, mark: Mark? }
