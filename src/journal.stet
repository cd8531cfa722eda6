// The little that's kept of a long run: its skips, and the passes that its trace shows.
import ./passes { State }
import ./skips { Jump, Remedy }

const first_passes = 5
const listed_skips = 5

pub data Journal {
  traced: List<State> = [],  // These are in order, once each.
  jumps: List<Jump> = [],    // These are the first few skips.
  skip_count: Int = 0,
}

// Each finished pass is added in turn. Pass 0 has nothing before it.
pub fn Journal.add(edit self, before: State?, state: State) {
  if state.skip is some(jump) {
    @skip_count += 1
    if @jumps.size < listed_skips {
      @jumps.push(jump)
      @trace_both(before, state)
    }
  }

  if state.passes <= first_passes { @trace(state) }
}

pub fn Journal.trace_both(edit self, before: State?, state: State) {
  if before is some(earlier) { @trace(earlier) }
  @trace(state)
}

fn Journal.trace(edit self, state: State) {
  if @traced.last() is some(last) and last.passes >= state.passes { return }
  @traced.push(state)
}

// The sides haven't met or crossed before the first skip, so an inequality would stop there.
pub fn Journal.remedy(self) -> Remedy? {
  first = try @jumps.first()
  Remedy {
    pass: first.pass,
    stop: if first.before.comparison is :less { :at_least } else { :at_most },
  }
}
