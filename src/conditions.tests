import ./expressions { Mistake }

fn read(text: Str) -> Condition? {
  var input = scan.new(text)
  names: Names = Map.of_pairs([("i", 0), ("notes", 1), ("order", 2)])
  condition = read_condition(edit input, names) catch Mistake(_) { return none }
  if input.skip_to_token() is none { condition } else { none }
}

fn is_condition(text: Str) -> Bool { read(text) is not none }

test "conditions as Python and C write them" {
  expect is_condition(
    each(
      "i",
      "True",
      "i % 2 == 0",
      "0 < i <= 9",
      "i > 1 and not (i > 5 or -i != -3)",
      "(i + 1) * 2 >= -(i ** 2 << 1)",
      "!(i&1)&&i>0.5||!!false",
      "is_prime(i, 2) or notes or order",
    )
  )
}

test "a condition can't change a variable" {
  change = each("i++", "i--", "++i", "--i", "i = 1", "i += 1", "i -= 1", "i <<= 1", "i := 1")
  place =
    each("?", "? > 3", "3 > ?", "(?) > 3", "f(?)", "i > 0 and ?", "not ?", "-(?)", "~?", "m.f(?)")
  expect not is_condition(place.replace("?", change))
}

test "a condition has to be whole" {
  expect not is_condition(each("", "not", "i >", "i and", "(i", "i)", "()", "i i", "i order", "y"))
  expect not is_condition(each("i + not i", "i => 1", "i <> 1", "i &&& i", "i; i", "i $ 1"))
}

test "comparisons bind tighter than `not`, and then come `and` and `or`" {
  i = Arithmetic.variable(0)
  link = Link { comparison: :less, operand: i }
  expect read(each("i or not i < i < i and True", "(i || (not (i < i < i) && true))"))
    == :any_of([:nonzero(i), :all_of([:negation(:comparisons(i, [link, link])), :constant(true)])])
}

test "brackets can hold a number or a truth value" {
  i = Arithmetic.variable(0)
  expect read("-(i)") == :nonzero(:prefixed(:minus, :brackets(i)))
  expect read("-(not i)") == :nonzero(:prefixed(:minus, :truth(:negation(:nonzero(i)))))
  expect read("not not not not i") == :negation(:negation(:nonzero(i)))
}

test "a variable can be called true" {
  var input = scan.new("true")
  expect read_condition(edit input, Map.of_pairs([("true", 0)])) == :nonzero(:variable(0))
}
