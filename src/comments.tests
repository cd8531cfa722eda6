test "a line without a print still ends at its first #" {
  expect without_comment(`x = "#"`) == `x = "`
  expect without_comment(`x++  # and: print("#")`) == "x++  "
  expect without_comment(`# print("#")`) == ""
}

test "a print's comment starts at the first # that isn't in a text" {
  code = each(`print("#", '\'#')  `, `if x: print("a:#")`, `else:print(x)`)
  expect without_comment(code + each("", "#", `# it's "#"`)) == code
}

test "a text that isn't closed runs to the end of the line" {
  line = each(`print("a)  # b`, `print("#", 'a\'  # b`)
  expect without_comment(line) == line
}
