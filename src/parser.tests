import ./comparisons { Comparison }
import ./hazards
import ./helpers { outline_of, refusal, verbatim_refusal, whole }
import ./outline { Expression, Outline, Update }

fn update(code: Str) -> Expression {
  outline_of("x = 0\ny = 0\nuntil x > y:\n  {code}").updates[0].value
}

test "a whole loop, with comments and a Windows editor's marks" {
  source = "\u{feff}x = -1_000 # start\r\n\r\nuntil x  +\t1 >= 5:\r\n\tx  += 2 # go\r\n"
  expect hazards.of(parse(source)).is_empty()

  x = Expression.variable(0)
  expect outline_of(source) == Outline {
    variables: [Variable { name: "x", start: whole(-1000) }],
    updates: [Update { target: 0, value: :sum(x, :number(whole(2))), line: 4, source: "x += 2" }],
    stop: Stop {
      left: Side { value: :sum(x, :number(whole(1))), source: "x + 1" },
      comparison: :at_least,
      right: Side { value: :number(whole(5)), source: "5" },
      line: 3,
    },
  }
}

test "a carriage return ends a line, and so a comment" {
  source = "i = 0\nwhile i < 10:\n i += 1 # up\n i += 1\n"
  expect parse(source.replace("\n", each("\r", "\r\n"))) == parse(source)
  expect parse(source.replace("up\n", "up\r")) == parse(source)
  expect refusal("i = 0\nwhile i < 10:\n i += 1\r -5").starts_with("4: expected an update")
}

test "while stops on the opposite comparison, and until on the same one" {
  comparison = each(Comparison.all)
  written = each("x ? 1:", "x?1", "(x ? 1):", "(x) ? (1) :").replace("?", comparison.symbol)
  expect parse("x = 0\nuntil {written}").stop.comparison == comparison
  expect parse("x = 0\nwhile {written}").stop.comparison == comparison.opposite()
}

test "the short forms of an update" {
  expect update("x += y + 1") == update("x = x + (y + 1)")
  expect update("x -= y + 1") == update("x = x - (y + 1)")
  expect update("x *= y + 1") == update("x = x * (y + 1)")
  expect update("x++") == update("x += 1")
  expect update("x--") == :sum(:variable(0), :number(whole(-1)))
  expect update("x //= y") == update("x = x // y")
  expect update("x **= y") == update("x = x ** y")
}

test "a name may start with a keyword" {
  expect parse("while_count = 0\nuntil while_count > 0").variables[0].name == "while_count"
}

test "a keyword isn't a function or a variable" {
  word = each("not", "or", "True", "break")
  expect refusal("{word} = 1") == "1: `{word}` can't be used here"
  top = "x = 0\nwhile x < 9:\n"
  expect refusal(top + " x = 1 - {word} (x)") == "3: `{word}` can't be used here"
  expect refusal(top + " x = 1 - if (x)") == "3: `if` can't be used here"
  expect refusal(top + " if if (x): x++") == "3: `if` can't be used here"
}

test "mistakes above the loop" {
  expect refusal("").starts_with("0: there's no loop.")
  expect refusal("x = 1\nx = 2") == "2: `x` already has a starting value"
  expect refusal(each("x = 0.5", "x = 1,000", "x = y", "x = 1e6"))
    == "1: `x` has to start as a whole number, such as -3 or 1_000"
  expect refusal("for i in range(5):").starts_with("1: expected a starting value")
  expect refusal("if x > 1:") == "1: `if` is outside the loop"
}

test "mistakes in the comparison" {
  expect refusal("x = 0\nuntil x = 9:") == "2: expected one of ==, !=, <, <=, > and >= before `= 9`"
  expect refusal("x = 0\nwhile 0 < x < 9:") == "2: expected `:` after one comparison before `< 9`"
  expect refusal("x = 0\nwhile x < 9 and x > 1:").starts_with("2: expected `:` after one")
  expect refusal("x = 0\nwhile x < 9: x += 1").starts_with("2: expected `:` after one")
  expect refusal("x = 0\nwhile y < 9:").starts_with("2: `y` has no starting value")
}

test "mistakes in the updates" {
  top = "x = 0\nwhile x < 9:\n  x += 1\n"
  expect refusal(top + each("  break", "  show(x)", "  x == 1", "  while x < 3:"))
    .starts_with("4: expected an update")
  expect refusal(top + "x += 1") == "4: this line is outside the loop. Indent it, or leave it out"
  expect refusal(top + each(" x++", "   x++", "\tx++"))
    == "4: this line doesn't line up with the first update"
  expect verbatim_refusal(top + "  x /= 2; x += 1")
    == "4: expected the end of the line before `; x += 1`"
  expect refusal(top + "  y = x").starts_with("4: `y` has no starting value")
  expect refusal(top + "  x = " + "(".repeat(5000)) == "4: the brackets are nested too deeply"
}

test "--i is refused after a number or a variable too" {
  top = "i = 0\nwhile i < 9:\n"
  expect refusal(top + each(" i = 3 --i", " i = i--i"))
    == "3: expected the end of the line before `--i`"
  expect refusal(top + " if 3 --i: i++") == "3: expected `:` before `--i: i++`"
  expect update("x = y - -y") == :sum(:variable(1), :negation(:negation(:variable(1))))
  expect update("x = y--1") == update("x = y - -1")
}

test "only zero can start with 0, wherever a whole number is written" {
  top = "x = 0\nwhile x < 9:\n "
  (line, source) = each(
    (1, "x = ?\nwhile x < 9:"),
    (1, "x = -?\nwhile x < 9:"),
    (2, "x = 0\nwhile ? < x:"),
    (2, "x = 0\nuntil (x > -?):"),
    (3, top + "x = ?"),
    (3, top + "x %= 2 * (x - ~?)"),
    (3, top + "x += f(x, g(?))"),
    (3, top + "if not (x > ?): x++"),
    (3, top + "if x: x += ?"),
    (4, top + "if x: x++\n elif f(?): x++"),
  )
  tails: List<Text> = ["", "0", "7", "8", "_0", "_7"]
  for head in ["0", "1", "00", "01", "10"] {
    for tail in tails {
      written = head + tail
      found = refusal(source.replace("?", written))
      if head.starts_with("1") or written.replace("_", "").to_int() == 0 {
        expect found == "accepted"
      } else {
        expect found.starts_with("{line}: `{written}` has a leading zero")
      }
    }
  }
}

test "zeros can start a decimal, and can be in a name or a comment" {
  expect update("x = {each("0.05", "010.5", "010.", ".010", "1.0_1")}") == :unsupported(:fraction)
  expect update("x = {each("00", "0_0", "0  # 010")}") == :number(whole(0))
  expect refusal("x_010 = 00\nwhile x_010 < 9:\n x_010 += f01(1)") == "accepted"
  expect refusal("x = 010.5") == "1: `x` has to start as a whole number, such as -3 or 1_000"
}

test "an update under an if is unsupported, and the others aren't" {
  lines: List<Text> = [
    "if x > 1:",
    "  if y > 1:",
    "    y += 1",
    "  y += 2",
    "elif x % 2 == 0: y += 3",
    "else:",
    "  y += 4",
    "x += 1",
  ]
  updates = outline_of("x = 0\ny = 0\nwhile x < 9:\n " + lines.join("\n ")).updates
  expect updates.map(found => (found.line, found.value == :unsupported(:branch)))
    == [(6, true), (7, true), (8, true), (10, true), (11, false)]
}

test "each line is kept with the number of branches that it's inside" {
  body = parse("x = 0\nwhile x < 9:\n if x:\n  if x: x++\n else:\n  x++\n x++").body
  expect body.map(line => (line.number, line.depth))
    == [(3, 0), (4, 1), (4, 2), (5, 0), (6, 1), (7, 0)]
  expect body[1].statement == :branch(is_alternative: false, :nonzero(:variable(0)))
  expect body[3].statement == :branch(is_alternative: true, :constant(true))
}

test "mistakes in an if" {
  top = "x = 0\nwhile x < 9:\n"
  expect refusal(top + " if x > 1\n  x++") == "3: expected `:` at the end of the line"
  expect refusal(top + " if x > 1:\n x++") == "4: this line has to be indented under line 3"
  expect refusal(top + " if x > 1:") == "3: nothing is indented under this line"
  expect refusal(top + " if x > 1: x++\n  x++").starts_with("4: this line doesn't line up")

  // These would change which updates run, so no formula could be trusted.
  expect refusal(top + " if x > 1:\n  " + each("break", "continue"))
    .starts_with("4: expected an update")
  expect refusal(top + " if (x := 2) > 1:\n  x++") == "3: expected `)` before `:= 2) > 1:`"
}

test "an elif or an else needs an if that lines up with it" {
  top = "x = 0\nwhile x < 9:\n"
  branch = each(" else: x++", " elif x > 2: x++", " else if x > 2: x++", " else:\n  x++")
  no_if = "this line has no `if` to go with it"
  expect refusal(top + branch) == "3: {no_if}"
  expect refusal(top + " if x > 1: x++\n x++\n" + branch) == "5: {no_if}"
  expect refusal(top + " if x > 1: x++\n else: x++\n" + branch) == "5: {no_if}"
  expect refusal(top + " if x > 1:\n " + branch) == "4: {no_if}"
  expect refusal(top + " if x > 1:\n  if x > 5: x++\n  else: x++\n" + branch) == "accepted"
}

test "the lines under an if have to line up" {
  expect refusal("x = 0\nwhile x < 9:\n if x > 1:\n   x++\n" + each("  x++", "    x++"))
    == "5: this line doesn't line up with the lines above it"
}

test "nothing between a branch's keyword and its colon is skipped" {
  top = "i = 0\nx = 0\nwhile i < 10:\n"
  expect refusal(top + " if i++ > 3: x += 1\n i += 1")
    == "4: expected a number or a variable before `+ > 3: x += 1`"
  expect refusal(top + " if garbage ) ( $$: x += 2").starts_with("4: `garbage` has no starting")
  expect refusal(top + " if: x++") == "4: expected a number or a variable before `: x++`"
  expect refusal(top + " if i > 3: x++\n else i += 5: x += 1")
    == "5: expected `:` before `i += 5: x += 1`"
  expect refusal(top + " if i > 3: x++\n {each("elif", "else if")} i = 5: x++")
    == "5: expected `:` before `= 5: x++`"
  expect refusal(top + " if " + "(".repeat(5000)) == "4: the brackets are nested too deeply"
}

test "brackets are counted afresh inside a condition's call" {
  around = each(600, 999, 1000)
  inside = each(600, 999, 1000)
  call = "f({"(".repeat(inside)}x{")".repeat(inside)})"
  condition = "{"(".repeat(around)}{call}{")".repeat(around)}"
  expect refusal("x = 0;while x < 9:; if {condition}: x++")
    == if max(around, inside) < 1000 { "accepted" } else { "3: the brackets are nested too deeply" }
}

// No line can have any of these, so one that's accepted has been passed over.
test "a stray character is refused wherever it is, with its line" {
  lines: List<Text> = [
    "i = -1_0",
    "x = 2",
    "while (x * 2 != i):",
    " i++",
    " if not (i % 2 == 0 && x < 0.5): x -= f(i, 1) / (3 - i)",
    " else if True:",
    "  x **= -i",
    " else: x--",
  ]
  expect refusal(lines.join("\n")) == "accepted"

  stray = each("$", ";", "\\", "\"", "]", "\u{0}", "\u{a0}", "\u{2028}", "\u{2212}")
  for index, line in lines {
    for at in 0..=line.size {
      var damaged = copy lines
      damaged[index].insert(at, stray)
      expect verbatim_refusal(damaged.join("\n")).starts_with("{index + 1}: ")
    }
  }
}

// Each `~` is a place outside the line's texts and its comment, and each `?` is one inside them.
const spaced_lines: List<Text> = [
  "~i~ =~ -~1~0~ #?",
  "~#?",
  "~wh~ile~ i~ <~ 99:~",
  "~ ~i~ +~= f(~1)~ # it's?",
  "~ ~if~ i:~ print~(~\"?#\\\"?\"~,~ i,~ end=~'?\"?'~)~ #?",
  "~print(~'?'~)~",
]

test "an unusual space is named wherever it gets a line refused" {
  code = each(
    "000B",
    "0085",
    "00A0",
    "1680",
    "180E",
    "2000",
    "2003",
    "2007",
    "200A",
    "200B",
    "200C",
    "200D",
    "2028",
    "2029",
    "202F",
    "205F",
    "2060",
    "3000",
    "FEFF",
  )
  space = "{Char.of(u32(code.parse_digits(16) else panic("it's hex"))) else panic("it's a Char")}"
  lines = spaced_lines.map(line => line.replace("?", space))
  expect refusal(lines.join("\n").replace("~", "")) == "accepted"

  for index, line in lines {
    for at, byte in line.bytes {
      if byte != '~' { continue }
      var damaged = copy lines
      damaged[index].insert(at, space)
      found = refusal("\n" + damaged.join("\n").replace("~", ""))
      if line.starts_with("~#") and code != "180E" {
        expect found == "accepted"  // A line that has only the others counts as blank.
      } else {
        expect found.starts_with("{index + 2}: ") and found.contains("U+{code}. Replace it")
      }
    }
  }
}

test "just the first unusual space is named, and never one in a text or a comment" {
  top = "i = 0\nwhile i < 9:\n"
  found = refusal(top + " print('\u{a0}', y,\u{3000}i,\u{2003}i)")
  expect found.contains("U+3000") and not found.contains("U+2003")
  expect refusal(top + " print(\"#\u{a0}:\",\u{3000}i,\u{2003}i)") == found

  line = each(" y++ #?", " print('?', y)", " print('a?)", " print(f'?')", " i = '?'", "i++ # ?")
  expect refusal(top + line.replace("?", "\u{a0}")).replace("\u{a0}", "_")
    == refusal(top + line.replace("?", "_"))
  expect refusal(top + " y\t+=\u{c}1").starts_with("3: `y` has no starting value")
}
