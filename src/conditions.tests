import ./expressions { Mistake }

fn is_condition(text: Str) -> Bool {
  var input = scan.new(text)
  read_condition(edit input, Map.of_pairs([
    ("i", 0),
    ("notes", 1),
    ("order", 2),
  ])) catch Mistake(_) {
    return false
  }

  input.skip_to_token() is none
}

test "conditions as Python and C write them" {
  expect is_condition(
    each(
      "i",
      "True",
      "i % 2 == 0",
      "0 < i <= 9",
      "i > 1 and not (i > 5 or -i != -3)",
      "(i + 1) * 2 >= -(i ** 2 << 1)",
      "!(i&1)&&i>0.5||!!false",
      "is_prime(i, 2) or notes or order",
    )
  )
}

test "a condition can't change a variable" {
  change = each("i++", "i--", "++i", "--i", "i = 1", "i += 1", "i -= 1", "i <<= 1", "i := 1")
  place =
    each("?", "? > 3", "3 > ?", "(?) > 3", "f(?)", "i > 0 and ?", "not ?", "-(?)", "~?", "m.f(?)")
  expect not is_condition(place.replace("?", change))
}

test "a condition has to be whole" {
  expect not is_condition(each("", "not", "i >", "i and", "(i", "i)", "()", "i i", "i order", "y"))
  expect not is_condition(each("i + not i", "i => 1", "i <> 1", "i &&& i", "i; i", "i $ 1"))
}
