import ./helpers { whole }
import ./outline { Expression }
import ./outliner

fn written(text: Str) -> Arithmetic {
  var input = scan.new(text)
  expression = read_expression(edit input, Map.of_pairs([("x", 0), ("größe_2", 1)]))
  expect input.is_at_end()
  expression
}

fn read(text: Str) -> Expression { outliner.expression_of(written(text)) }

test "a row of operators keeps its order, and `**` comes before a minus sign and before `*`" {
  (x, two) = (Arithmetic.variable(0), Arithmetic.number(whole(2)))
  expect written("x // 2 * x") == :product(x, [
    Operation { operator: :floor_division, operand: two },
    Operation { operator: :times, operand: x },
  ])

  bases: List<Base> = [
    Base { prefix: :minus, operand: x, operator: :power },
    Base { prefix: none, operand: two, operator: :power },
  ]
  expect written("-x ** 2 ** -x % (2)") == :product(:powers(bases, :prefixed(:minus, x)), [
    Operation { operator: :remainder, operand: :brackets(two) },
  ])
}

test "a bit operation ranks below `+` and `-`, and `^` ranks with `**`" {
  expect written("x + 1 << 2 - x & 3") == :bitwise(written("x + 1"), [
    Operation { operator: :shift_left, operand: written("2 - x") },
    Operation { operator: :bit_and, operand: written("3") },
  ])

  expect written("x / 2 ^ x")
    == :product(written("x"), [Operation { operator: :division, operand: written("2 ^ x") }])

  expect written("x ** 2 ^ x") is :powers([_, Base { operator: :caret, .. }], :variable(0))
}

test "times comes before plus, unless there are brackets" {
  (x, two) = (Expression.variable(0), Expression.number(whole(2)))
  expect read("x + 2 * x") == :sum(x, :product(two, x))
  expect read("(x+2)*x") == :product(:sum(x, two), x)
  expect read("x - 2 - x") == :sum(x, :sum(:negation(two), :negation(x)))
  expect read("x * -2") == :product(x, :negation(two))
}

test "names and numbers" {
  expect read("größe_2") == :variable(1)
  expect read("1_000_000") == :number(whole(1_000_000))
  expect read("1" + "0".repeat(6000)) == :number(whole(10).pow(6000))
}

test "what can't be solved is still read" {
  expect read(each("0.5", ".5", "5.")) == :unsupported(:fraction)
  expect read(each("~x", "-~x", "~-~-x")) == :product(:unsupported(:bits), :variable(0))
  expect read(each("math.sqrt(x)", "a.b.c()")) == :unsupported(:call)
  expect read("max(x, 2 )") == :unsupported(:call)
  expect read("random()") == :unsupported(:call)
  operator = each(Operator.all)
  feature = outliner.feature_of(operator) else return
  expect read("x {operator.symbol} x")
    == :product(:variable(0), :product(:unsupported(feature), :variable(0)))
}

test "a mistake says what was expected" {
  expect read("x +") fails Mistake {
    message: "expected a number or a variable at the end of the line",
  }

  expect read("(x 2") fails Mistake { message: "expected `)` before `2`" }
  expect read("f(x") fails Mistake { message: "expected `)` at the end of the line" }
  expect read(each("--x", "~--x")) fails Mistake {
    message: "expected a number or a variable before `-x`",
  }

  expect read(".") fails Mistake { message: "expected a number or a variable before `.`" }
  expect read("x.5") fails Mistake { message: "expected the rest of a function's name before `5`" }
  expect read("x.if(1)") fails Mistake { message: "`if` can't be used here" }
  expect read("math.pi") fails Mistake {
    message: "`math.pi` can't be a variable, because it has a dot in it",
  }

  expect read("y") fails Mistake {
    message: "`y` has no starting value. Add a line such as `y = 0` above the loop",
  }

  expect read("(".repeat(5000)) fails TooDeep {}
}
