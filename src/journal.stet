// The little that's kept of a long run: its skips, and the passes that its trace shows.
import ./comparisons { Comparison, Jump, Remedy }
import ./meaning { goes_on, meets, skips_on }
import ./passes { State, is_before, is_skip }
import ./script { Script }
import ./trace { first_passes }

part proofs/journal

const listed_skips = 5

pub data Journal {
  traced: List<State> = [],  // These are in order, once each.
  jumps: List<Jump> = [],    // These are the first few skips.
  skip_count: Int = 0,
}

// How many of passes 1 to n skip the test.
pub spec fn skips_through(script: Script, n: Int) -> Int {
  claim result >= 0

  if n <= 0 {
    0
  } else {
    skips_through(script, n - 1) + if skips_on(script, n) { 1 } else { 0 }
  }
}

// It counts every skip as far as pass `last`, and lists the first five in order.
pub spec fn Journal.has_right_skips(self, script: Script, last: Int) -> Bool {
  @skip_count == skips_through(script, last)
    and @jumps.size == min(@skip_count, 5)
    and every i in 0..@jumps.size {
      is_skip(@jumps[i], script)
        and @jumps[i].pass.value() <= last
        and skips_through(script, @jumps[i].pass.value()) == i + 1
    }
}

// Each row is a real one, as far as pass `last`, and they're in order.
pub spec fn Journal.has_right_rows(self, script: Script, last: Int) -> Bool {
  (every state in @traced { state.is_right(script) and state.passes <= last })
    and every j in 0..@traced.size {
      every i in 0..j { @traced[i].passes < @traced[j].passes }
    }
}

// Each finished pass is added in turn. Pass 0 has nothing before it.
pub fn Journal.add(edit self, before: State?, state: State, script: ProofOnly<Script>) {
  proved require state.is_right(script), is_before(before, state, script)
  proved require @has_right_skips(script, state.passes - 1),
    @has_right_rows(script, state.passes - 1)
  claim @has_right_skips(script, state.passes) and @has_right_rows(script, state.passes)

  if state.skip is some(jump) {
    @skip_count += 1
    if @jumps.size < listed_skips {
      @jumps.push(jump)
      @trace_both(before, state)
    }
  }

  if state.passes <= first_passes { @trace(state) }
}

pub fn Journal.trace_both(edit self, before: State?, state: State) {
  if before is some(earlier) { @trace(earlier) }
  @trace(state)
}

fn Journal.trace(edit self, state: State) {
  if @traced.last() is some(last) and last.passes >= state.passes { return }
  @traced.push(state)
}

// Returns none if nothing is skipped.
pub fn Journal.remedy(self) -> Remedy? {
  // The sides haven't met or crossed before the first skip, so an inequality would stop there.
  first = try @jumps.first()
  Remedy {
    pass: first.pass,
    stop: if first.before.comparison is :less { :at_least } else { :at_most },
  }
}

// With the suggested comparison, the loop would stop on its first skip and no sooner.
pub proof fn remedy_is_right(journal: Journal, script: Script, last: Int) {
  require journal.has_right_skips(script, last), every n in 0..last { goes_on(script, n) }
  claim journal.remedy()?.pass == journal.jumps.first()?.pass
  claim if journal.remedy() is some(remedy) {
    meets(script, remedy.stop, remedy.pass.value())
      and every n in 0..remedy.pass.value() { meets(script, remedy.stop.opposite(), n) }
  }

  if journal.jumps.first() is some(first) {
    prove every n in 0..first.pass.value() { meets(script, first.before.comparison, n) } by {
      keeps_its_side(script, first.before.comparison, n, first.pass.value() - 1)
    }
  }
}
