// Why whatever the outline knows is what running the written lines gives.
part of outliner

// The variables at some moment, as they really are and as the outline knows them.
spec data Views { real: List<Int>, known: List<Value> }

spec fn stands_for(expression: Expression, arithmetic: Arithmetic) -> Bool {
  every now: Views {
    if agree(now.known, now.real) and meaning.value(arithmetic, now.real) returns number {
      allows(expression.evaluate(now.known), number)
    }
  }
}

spec fn are_factors_of(factors: [Expression], arithmetic: Arithmetic) -> Bool {
  every now: Views {
    if agree(now.known, now.real) and meaning.value(arithmetic, now.real) returns number {
      allows(total(factors, :product, now.known), number)
    }
  }
}

spec fn is_unknown(expression: Expression) -> Bool {
  every now: Views { expression.evaluate(now.known) is :unknown }
}

spec fn has_mark(terms: [List<Expression>]) -> Bool {
  any factors in terms { factors.has(:unsupported(:bits)) }
}

spec fn combined(left: Value, right: Value, join: Join) -> Value {
  :known(x) = left else return :unknown
  :known(y) = right else return :unknown
  :known(if join is :sum { x + y } else { x * y })
}

// The operands joined from the left.
spec fn total(operands: [Expression], join: Join, known: [Value]) -> Value {
  last = operands.last() else return :known(if join is :sum { 0 } else { 1 })
  combined(total(operands[..operands.size - 1], join, known), last.evaluate(known), join)
}

proof fn total_splits(operands: [Expression], at: Int, join: Join, known: [Value]) {
  require 0 <= at <= operands.size
  claim total(operands, join, known)
    == combined(total(operands[..at], join, known), total(operands[at..], join, known), join)

  if at < operands.size { total_splits(operands[..operands.size - 1], at, join, known) }
}

// How many of the first `count` lines are updates.
spec fn updates_among(body: [Line], count: Int) -> Int {
  claim result >= 0

  if count <= 0 or count > body.size { return 0 }
  updates_among(body, count - 1) + if body[count - 1].statement is :update(_, _, _) { 1 } else { 0 }
}

// These stand for the updates among the first `count` lines.
spec fn are_updates_of(updates: [Update], body: [Line], count: Int) -> Bool {
  0 <= count <= body.size and updates.size == updates_among(body, count) and every i in 0..count {
    if body[i].statement is :update(target, written, _) {
      updates.get(updates_among(body, i)) is some(update)
        and update.target == target
        and if body[i].depth == 0 {
          stands_for(update.value, written)
        } else {
          update.value is :unsupported(_)
        }
    }
  }
}

// A pass that agrees before line `at` still does at its end.
proof fn lines_agree(outline: Outline, body: [Line], at: Int, now: Progress, start: [Value]) {
  require are_updates_of(outline.updates, body, body.size), 0 <= at <= body.size
  require agree(outline.after_updates(start, updates_among(body, at)), now.state)
  decreases body.size - at
  claim if meaning.after_lines(body[at..], now) returns state {
    agree(outline.after_updates(start, outline.updates.size), state)
  }

  if at < body.size and meaning.after_line(body[at], now) returns after {
    lines_agree(outline, body, at + 1, after, start)
  }
}

proof fn passes_agree(outline: Outline, written: Script, n: Int) {
  require outline.variables == written.variables
  require are_updates_of(outline.updates, written.body, written.body.size)
  claim if meaning.after_passes(written, n) returns state { agree(outline.after_passes(n), state) }

  if n > 0 and meaning.after_passes(written, n - 1) returns before {
    passes_agree(outline, written, n - 1)
    lines_agree(
      outline,
      written.body,
      0,
      Progress { state: before, skipping: :nothing },
      outline.after_passes(n - 1),
    )
  }
}
