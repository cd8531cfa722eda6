// These tests run the real main on a simulated machine.
import server/scenarios { CommandResult, run_command }

const countdown = "i = 3\nwhile i > 0:\n  i -= 1\n"

fn with_tool(scene: fn()) {
  scenarios.run(main, autostart: false, files: [("countdown.loop", countdown)], scene)
}

test "a loop is read from a file or from standard input" with scenarios {
  with_tool(() => {
    from_file = run_command("countdown.loop")
    expect from_file.exit_code == 0 and from_file.stderr == ""
    expect from_file.stdout.starts_with("Formulas, after n passes\n  i = -n + 3\n")
    expect run_command("", input: countdown) == from_file
  })
}

test "each failure has its message and exit code" with scenarios {
  with_tool(() => {
    expect run_command("", input: "i = 0\ni = 1") == CommandResult {
      exit_code: 1,
      stderr: "loopcalc: line 2: `i` already has a starting value\n",
    }

    expect run_command("", input: "").stderr.starts_with("loopcalc: there's no loop.")
    expect run_command("x")
      == CommandResult { exit_code: 2, stderr: "loopcalc: \"x\": no such file or folder\n" }
    scenarios.write_file("binary", [0xff])
    expect run_command("binary")
      == CommandResult { exit_code: 1, stderr: "loopcalc: line 1: this line isn't UTF-8 text\n" }
    expect run_command("--no-such-option").exit_code == 2
    expect run_command("--help").stdout.contains(each("while i < 10:", "print("))
  })
}

test "--run runs a loop, or refuses the first line that it can't" with scenarios {
  with_tool(() => {
    halving = "x = 80\nsteps = 0\nwhile x > 1:\n    steps += 1\n    x = x / 2\n"
    why = "`/`, which only rounds in some languages. To round down, write `//`"
    expect run_command("--run", input: halving)
      == CommandResult { exit_code: 1, stderr: "loopcalc: line 5: --run can't run {why}\n" }

    mended = run_command("--run", input: halving.replace("/", "//"))
    expect mended.exit_code == 0 and mended.stdout.ends_with("Final values\n  x = 1\n  steps = 6\n")
    expect run_command("--run countdown.loop") == run_command("countdown.loop")
    expect run_command("--help").stdout.contains(each("--run", "1,000,000 passes", "1,000 digits"))
  })
}

test "a line that isn't UTF-8 is refused with its number" with scenarios {
  with_tool(() => {
    scenarios.write_file("latin1", concat(["i = 3\nwhile i > 0:\n  i -= 1  # caf", [0xe9], "\n"]))
    expect run_command("latin1")
      == CommandResult { exit_code: 1, stderr: "loopcalc: line 3: this line isn't UTF-8 text\n" }
  })
}

test "a whole number with a leading zero is refused" with scenarios {
  with_tool(() => {
    why = "`010` has a leading zero, which means base 8 in C and is an error in Python"
    expect run_command("", input: "i = 0\nwhile i < 100:\n    i += 010\n")
      == CommandResult { exit_code: 1, stderr: "loopcalc: line 3: {why}\n" }
  })
}

test "a line that's indented with no-break spaces is told so" with scenarios {
  with_tool(() => {
    why = "this line has an unusual or invisible space, U+00A0"
    advice = "Replace it with an ordinary space, or delete it"
    expect run_command("", input: "i = 0\nwhile i < 3:\n\u{a0}\u{a0}\u{a0}\u{a0}i += 1\n")
      == CommandResult { exit_code: 1, stderr: "loopcalc: line 3: {why}. {advice}\n" }
  })
}

test "a refusal's line number counts the prints" with scenarios {
  with_tool(() => {
    why = "the loop has ended, so only a print that lines up with it can come here"
    expect run_command("", input: "i = 0\nwhile i < 5:\n    i += 1\nprint(i)\n    i += 1\n")
      == CommandResult { exit_code: 1, stderr: "loopcalc: line 5: {why}\n" }

    misspelled = """
      i = 0
      total = 0
      while i < 5:
          print("adding", i)
          i += 1
          total += i
      print("total:", totl)
      """
    advice = "Add a line such as `totl = 0` above the loop"
    expect run_command("", input: misspelled) == CommandResult {
      exit_code: 1,
      stderr: "loopcalc: line 7: `totl` has no starting value. {advice}\n",
    }
  })
}

// This goes through main, so it covers a refusal wherever it's made. No line can have the first two
// of these, and the others are a stray byte, a cut character and a surrogate.
test "whatever can't be read is refused with its line, however lines end" with scenarios {
  lines: List<Text> = ["\u{feff}größe = 3", "", "while größe > 0:", "  größe -= 1"]
  line_end = each("\n", "\r\n", "\r")
  strays: List<List<u8>> = [['$'], [0], [0xff], [0xe2, 0x88], [0xed, 0xa0, 0x80]]
  stray = each(strays)
  with_tool(() => {
    for index, line in lines {
      above = lines[..index].map(other => other + line_end).join("")
      below = lines[index + 1..].map(other => line_end + other).join("")
      for at in 0..=line.size {
        scenarios.write_file("loop", concat([
          above,
          line.bytes[..at],
          stray,
          line.bytes[at..],
          below,
        ]))
        refusal = run_command("loop")
        expect refusal.exit_code == 1 and refusal.stdout == ""
        expect refusal.stderr.starts_with("loopcalc: line {index + 1}: ")
      }
    }
  })
}

// Changes one byte of a valid loop, or cuts it there.
test "a damaged loop is refused or explained" (position: u16, new_byte: u8?) {
  var input =
    copy "i = -1\nx = 2_0\nwhile (x * 2 != i): # go\n i++\n x -= f(i, 0.5) / (3 - i)\n".bytes
  index = Int(position) % input.size
  if new_byte is some(byte) { input[index] = byte } else { input.truncate(index) }
  script = parser.parse(input.utf8_lossy()) catch _ { return }
  expect not explanation.explain(script).is_empty()
}
