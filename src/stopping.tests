import ./helpers { outline_of, whole }
import ./model { Sample, Term }

fn ending_of(source: Str) -> Ending {
  outline = outline_of(source)
  find_ending(outline, solver.solve(outline).outcomes)
}

fn is_true(symbol: Str, order: Int) -> Bool {
  match symbol {
    "==" => order == 0
    "!=" => order != 0
    "<" => order < 0
    "<=" => order <= 0
    ">" => order > 0
    else => order >= 0
  }
}

test "the stop and the skips are those that running the loop finds" (
  generated: Sample,
  left: Term,
  right: Term,
  comparison: Comparison,
  is_while: Bool,
) {
  sample = generated.solvable()
  keyword = if is_while { "while" } else { "until" }
  ending =
    ending_of(sample.source("{keyword} {left.source()} {comparison.symbol} {right.source()}:"))

  var stop: Integer? = none, skips = List<Integer>(), last_order = 0
  for n, state in sample.run(100) {
    (some(a), some(b)) = (left.value(state), right.value(state)) else panic("the values are small")
    expect (ending.left.value_at(whole(n)), ending.right.value_at(whole(n))) == (a, b)
    order = a.compare(b)
    if is_true(comparison.symbol, order) != is_while {
      stop = whole(n)
      break
    }

    if order * last_order < 0 { skips.push(whole(n)) }
    last_order = order
  }

  is_out_of_sight = ending.stop is some(pass) and pass.compare(whole(100)) > 0
  expect stop == if is_out_of_sight { none } else { ending.stop }
  expect ending.skips.filter(skip => skip.compare(whole(100)) <= 0) == skips
}

test "a loop can stop before its first pass, or far past 64 bits" {
  expect ending_of("i = 5\nwhile i < 5:\n i++").stop == whole(0)
  expect ending_of("i = 0\nuntil i * i >= {whole(10).pow(60)}:\n i++").stop == whole(10).pow(30)
}

test "an equality test can be skipped and then met, or skipped twice" {
  // The heights are 0, 8, 13, 15, 14, 10, 3, -7.
  ball = "height = 0\nspeed = 8\nuntil height == ?:\n height += speed\n speed -= 3"
  met = ending_of(ball.replace("?", "10"))
  expect met.skips == [whole(2)] and met.stop == whole(5)
  missed = ending_of(ball.replace("?", "9"))
  expect missed.skips == [whole(2), whole(6)] and missed.stop is none

  // The jump from 10 to 3 doesn't count, since the loop has stopped by then.
  early = ending_of(ball.replace("?", "8"))
  expect early.skips.is_empty() and early.stop == whole(1)
}

test "a comparison with no formula gets no answer" {
  expect ending_of("x = 1\nuntil x > 9:\n x *= 2") fails Obstacle.needs(0)
  expect ending_of("x = 1\nuntil x % 9 == 0:\n x++") fails Obstacle.unsupported(2, :remainder)
}
