import ./helpers { outline_of, whole }

// What one pass does to x, when i is the pass number and u is unsolved.
fn effect(updates: Str) -> Form {
  outline = loop_with(updates)
  start: List<Form> = [:linear(Linear.x()), :linear(Linear.of(count())), :blocked(:needs(2))]
  run_pass(outline, start, updates_needed_for(0, outline))[0]
}

fn loop_with(updates: Str) -> Outline { outline_of("x = 0;i = 0;u = 0;until x > 0:; " + updates) }

fn fixed(n: Int) -> Sequence { Sequence.constant(whole(n)) }
fn count() -> Sequence { fixed(1).added_to(whole(0)) }
fn linear(factor: Sequence, rest: Sequence) -> Form { :linear(Linear { factor, rest }) }

test "an update sees the ones above it" {
  expect effect("x += i; i += 1") == linear(fixed(1), count())
  expect effect("i += 1; x += i") == linear(fixed(1), count().plus(fixed(1)))
  expect effect("u = x; x = u + 3") == linear(fixed(1), fixed(3))
}

test "the variable's own part is kept apart from the rest" {
  expect effect("x = 2 * x - x + 1") == linear(fixed(1), fixed(1))
  expect effect("x = (x + 2) * i") == linear(count(), count().times(fixed(2)))
  expect effect("x = i * i") == linear(fixed(0), count().times(count()))
}

test "an obstacle is passed on" {
  expect effect("x *= x") == :blocked(:multiplied)
  expect effect("x += -u") == :blocked(:needs(2))
  expect effect("u = i / 2; x += u") == :blocked(:unsupported(5, :division))
}

test "an update is needed just if its result goes into the variable's" {
  outline = loop_with("x *= x; i++; u = i; u++; x = -(2 * i); x += 1; i++")
  expect updates_needed_for(0, outline) == [false, true, false, false, true, true, false]
  expect updates_needed_for(2, outline) == [false, true, true, true, false, false, false]
}

test "an update that isn't needed is skipped, which isn't an obstacle" {
  outline = loop_with("u = i * i; x += 1")
  start: List<Form> = [:linear(Linear.x()), :linear(Linear.of(count())), :blocked(:needs(2))]
  expect run_pass(outline, start, updates_needed_for(0, outline))
    == [linear(fixed(1), fixed(1)), start[1], :skipped]
}
