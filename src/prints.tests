import ./hazards
import ./helpers { refusal, script_of }

const names: Names = Map.of_pairs([("x", 0), ("end", 1), ("print", 2)])

test "a print keeps its arithmetic, in order" {
  expect read_print(each("print()", "print ( )"), names) == some([])
  expect read_print(each("print(x, (end))", "print (x,(end), )"), names)
    == some([:plain(:variable(0)), :plain(:brackets(:variable(1)))])
}

test "a print can stand wherever an update can" {
  body = script_of("x = 0\nwhile x < 9:\n print()\n if x: print()\n else:\n  print()").body
  expect body.filter(line => line.statement == :print([])).map(line => (line.number, line.depth))
    == [(3, 0), (4, 1), (6, 1)]
  expect refusal("x = 0;while x < 9:; if x: x++; print(); else: x++")
    == "5: this line has no `if` to go with it"
  expect refusal("x = 0;while x < 9:; x++;  print()").starts_with("4: this line doesn't line up")
  expect refusal("x = 0;while x < 9: print()").starts_with("2: expected `:` after one comparison")
}

test "print is still a name like any other" {
  expect read_print(each("print += 1", "print = (x)", "printf(x)", "x = print(x)"), names) is none
  expect refusal("x = 0;print = 1;while print < 9:; print++; print(print)") == "accepted"
}

test "mistakes in a print's arithmetic" {
  top = "x = 0;while x < 9:; "
  expect refusal(top + each("print(x", "print((x)"))
    == "3: expected `,` or `)` at the end of the line"
  expect refusal(top + "print(x,; x)")
    == "3: expected a number or a variable at the end of the line"
  expect refusal(top + "print(,)") == "3: expected a number or a variable before `,)`"
  expect refusal(top + "print(x < 3)") == "3: expected `,` or `)` before `< 3)`"
  expect refusal(top + "print(x) + 1") == "3: expected the end of the line before `+ 1`"
  expect refusal(top + each("print(y)", "print(x, f(y))")).starts_with("3: `y` has no starting")
  expect refusal(top + each("print(x++)", "print(--x)", "print(010)", "print x")).starts_with("3: ")
  expect refusal(top + "print" + "(".repeat(5000)) == "3: the brackets are nested too deeply"
}

test "texts, end= and sep= are read and left out" {
  code = each(
    `print("a", x, 'b', end)`,
    `print(x, "", end, end="")`,
    `print(x, end, sep = ', ', end='',)`,
    `print(x, end, end="\n", sep="=")`,
  )
  expect read_print(code, names) == some([:plain(:variable(0)), :plain(:variable(1))])
  expect read_print(`print(end="")`, names) == some([])
}

test "nothing in a text is code or a comment" {
  text = each(`"#"`, `'#, )'`, `"(1 / y: f("`, `"it's"`, `'it\'s #'`, `"\\"`, `"\\\"#"`, `"\é → #"`)
  place = each("?", "if x: ?", "if x: x++\n else :?")
  line = place.replace("?", "print({text}, x, sep={text})" + each("", `  # don't "mind)`))
  script = script_of("x = 0\nwhile x < 9:\n " + line)
  expect script.body.last()?.statement == :print([:plain(:variable(0))])
  expect hazards.of(script).is_empty()
}

test "mistakes in a print's texts" {
  (code, message) = each(
    (`print("a)`, "a text has no closing quote"),
    (`print('a")  # b`, "a text has no closing quote"),
    (`print(x, "a\")`, "a text has no closing quote"),
    (`print("a\`, "a text has no closing quote"),
    (`print("a)"`, "expected `,` or `)` at the end of the line"),
    (`print("a"  # )`, "expected `,` or `)` at the end of the line"),
    (`print(end="",`, "expected a number or a variable at the end of the line"),
    (`print("a" x)`, "expected `,` or `)` before `x)`"),
    (`print("a" "b")`, "expected `,` or `)` before `\"b\")`"),
    (`print("""a""")`, "expected `,` or `)` before `\"a\"\"\")`"),
    (`print(f"{x}")`, "a text can't have `f` before it. Use commas, as in `print(\"i is\", i)`"),
    (`print("*" * x)`, "a text can't be used in arithmetic"),
    (`print(x, end="a" + "b")`, "a text can't be used in arithmetic"),
    (`print(x * "*")`, "expected a number or a variable before `\"*\")`"),
    (`print(len("a"))`, "expected a number or a variable before `\"a\"))`"),
    (`print(end=x)`, "expected a text in quotes before `x)`"),
    (`print(sep="", end="", sep="")`, "`sep=` can only come once"),
    (`print(end="", x)`, "`end=` and `sep=` have to come after what's printed"),
    (`print(sep="", "a")`, "`end=` and `sep=` have to come after what's printed"),
    (`print(x, flush=True)`, "a print can have `end=` and `sep=`, but not `flush=`"),
  )
  expect refusal("x = 0;while x < 9:; {code}; x++") == "3: {message}"
}

test "prints after the loop leave no trace" {
  source = each(
    "x = 0\nwhile x < 9:\n x++\n",
    "x = 0\nuntil x > 9:\n",
    "x = 0\n\twhile x < 9:\n\t if x:\n\t  x++\n\t",
  )
  indent = if source.ends_with("\t") { "\t" } else { "" }
  after = "print(\"#\", 1 / x, f(x))\n\n  # done\n{indent}print()  # x++\n"
  expect script_of(source + after) == script_of(source)
}

test "only more prints can come after one that follows the loop" {
  line = each(" x++", "x++", " print(x)", "y = 0", "while x < 3:", "if x: print(x)", "else:")
  expect refusal("x = 0;while x < 9:; x++;print(x);;# note;" + line)
    == "7: the loop has ended, so only a print that lines up with it can come here"
}

test "mistakes in a print outside the loop" {
  expect refusal("x = 0;" + each("print(x)", ` print("#")`) + ";while x < 9:; x++")
    == "2: a print can't come before the loop"
  expect refusal("x = 0;while x < 9:; x++;print(y)").starts_with("4: `y` has no starting value")
  expect refusal(`x = 0;while x < 9:; x++;print();print("a)`) == "5: a text has no closing quote"
  expect refusal("x = 0;while x < 9:; if x:;print(x)")
    == "4: this line has to be indented under line 3"
  expect refusal("x = 0; while x < 9:;  x++;print(x)")
    .starts_with("4: this line is outside the loop")
  expect refusal("x = 0;while x < 9:; x++;if x: print(x)")
    .starts_with("4: this line is outside the loop")
}
