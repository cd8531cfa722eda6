// These tests run the real main on a simulated machine.
import server/scenarios { CommandResult, run_command }

const countdown = "i = 3\nwhile i > 0:\n  i -= 1\n"

fn with_tool(scene: fn()) {
  scenarios.run(main, autostart: false, files: [("countdown.loop", countdown)], scene)
}

test "a loop is read from a file or from standard input" with scenarios {
  with_tool(() => {
    from_file = run_command("countdown.loop")
    expect from_file.exit_code == 0 and from_file.stderr == ""
    expect from_file.stdout.starts_with("Formulas, after n passes\n  i = -n + 3\n")
    expect run_command("", input: countdown) == from_file
  })
}

test "each failure has its message and exit code" with scenarios {
  with_tool(() => {
    expect run_command("", input: "i = 0\ni = 1") == CommandResult {
      exit_code: 1,
      stderr: "loopcalc: line 2: `i` already has a starting value\n",
    }

    expect run_command("", input: "").stderr.starts_with("loopcalc: there's no loop.")
    expect run_command("x")
      == CommandResult { exit_code: 2, stderr: "loopcalc: \"x\": no such file or folder\n" }
    scenarios.write_file("binary", [0xff])
    expect run_command("binary")
      == CommandResult { exit_code: 1, stderr: "loopcalc: the loop isn't UTF-8 text\n" }
    expect run_command("--no-such-option").exit_code == 2
    expect run_command("--help").stdout.contains("while i < 10:")
  })
}

test "a line that isn't UTF-8 is refused with its number" with scenarios {
  with_tool(() => {
    scenarios.write_file("latin1", concat(["i = 3\nwhile i > 0:\n  i -= 1  # caf", [0xe9], "\n"]))
    expect run_command("latin1")
      == CommandResult { exit_code: 1, stderr: "loopcalc: line 3: this line isn't UTF-8 text\n" }
  })
}

// Changes one byte of a valid loop, or cuts it there.
test "a damaged loop is refused or explained" (position: u16, new_byte: u8?) {
  var input =
    copy "i = -1\nx = 2_0\nwhile (x * 2 != i): # go\n i++\n x -= f(i, 0.5) / (3 - i)\n".bytes
  index = Int(position) % input.size
  if new_byte is some(byte) { input[index] = byte } else { input.truncate(index) }
  program = parser.parse(input.utf8_lossy()) catch _ { return }
  expect not report.explain(program).is_empty()
}
