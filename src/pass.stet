// The pass that a claim is about. The formulas and the run share this.

// A number of passes, with no upper limit, so that a claim can be about all of them.
pub spec data Pass { number: Int } where number >= 0
