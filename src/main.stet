// loopcalc [--run] [FILE]
//
// Reads a loop from the file, or from standard input if there's none, and prints what it computes.
import cli
import io
import system
import ./explanation
import ./parser

// Turns a loop of additions into exact formulas, and finds the pass on which it stops. Write
// starting values such as `i = 0`, one to a line, then a line such as `while i < 10:` or
// `until i == 10:`, and then indented updates such as `i += 3`. A line such as
// `print("i is", i)` can be among them or after the loop, but what it prints isn't shown.
//
// With --run, a loop that the formulas don't cover, or that has a warning, is run pass by pass.
// That takes whole numbers, `+`, `-`, `*`, `//`, `%`, `**`, `if`, `elif` and `else`. It refuses
// `/`, `^`, `!`, bit operations, decimals, calls and truth values used as numbers. It gives up
// after 1,000,000 passes, on a number of more than 1,000 digits, or on a negative exponent. A `/`
// is accepted as the last step of a print's argument, as in `print(total / i)`.
data Options {
  file: cli.File?,  // the loop, which is read from standard input if this is left out
  run: Bool,        // run the loop pass by pass if anything in it is unsolved or has a warning
}

Options is cli.Cli { file as "FILE" }

fn complain(exit_code: u8, message: Str) -> u8 {
  io.report(exit_code, "loopcalc: {system.unquoted_line(message)}")
}

fn main() -> u8 {
  options = cli.read<Options>("loopcalc") catch e { return cli.report(e) }
  if options.file is none and Terminal.is_terminal(:input) {
    io.print_error("Type your loop, and then press Ctrl-D. For its form, see --help.")
  }

  bytes = io.reader_or_stdin(options.file?.path()).read_all() catch e { return complain(2, "{e}") }
  script = parser.parse(bytes) catch refusal {
    place = if refusal.line is some(line) { "line {line}: " } else { "" }
    return complain(1, place + refusal.message)
  }

  text = explanation.explain(script, may_run: options.run) catch refusal {
    return complain(1, "line {refusal.line}: --run can't run {refusal.reason.description}")
  }

  io.with_stdout(print => print(text)) catch e {
    return complain(3, "the output is incomplete: {e}")
  }

  0
}
