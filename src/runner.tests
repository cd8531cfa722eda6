import ./helpers { whole }
import ./parser

// The loop has `;` in place of its line breaks.
fn run_of(source: Str) -> Run { run(parser.parse(source.replace(";", "\n"))) }

fn ending(source: Str) -> (Int, End) {
  found = run_of(source)
  (found.last.passes, found.end)
}

test "a run stops the first time that the comparison is met" {
  found = run_of("a = 48;b = 18;while b != 0:; a %= b; a += b; b = a - b; a -= b")
  expect found.end == :stopped and found.last.passes == 3
  expect found.last.values == [whole(6), whole(0)]
  expect ending("x = 100;while x // 2 < 9:; x //= 0") == (0, :stopped)
}

test "just the first true branch of each `if` runs" {
  lines: List<Text> = [
    "if x < 3:",
    "  if x == 0: y += 1",
    "  elif x == 1:",
    "    y += 2",
    "  x += 3",
    "elif x < 5:",
    "  if x == 3: y += 4",
    "else if 1 // (x - 4) > 0: y += 8",
    "else:",
    "  if x == 9: y += 16",
    "  else: y += 32",
    "if y == 0: y = -1",
    "done = 1",
  ]
  (x, y) = each((0, 1), (1, 2), (2, -1), (3, 4), (4, -1), (5, 8), (6, 32), (9, 16))
  expect run_of("x = {x};y = 0;done = 0;until done == 1:; " + lines.join("; ")).last.values[1]
    == whole(y)
}

test "a pass that changes nothing ends the run, even if it changes things on the way" {
  expect ending("x = 9;while x >= 0:; x //= 2") == (5, :unchanged)
  expect ending("x = 9;while x >= 0:; x *= 2; x //= 2") == (1, :unchanged)
  expect ending("while 2 ** 2 > 0:") == (1, :unchanged)
}

test "a fault names its line, and the unfinished pass leaves no mark" {
  found = run_of("i = 0;x = 0;while i < 9:; i++; if i == 1: x++; elif 1 % (i - 3): x++")
  expect found.end == :fault(Fault { line: 6, problem: :zero_divisor })
  expect found.last.passes == 2 and found.last.values == [whole(2), whole(1)]
}

test "the comparison belongs to the pass after it" {
  fault = End.fault(Fault { line: 2, problem: :zero_divisor })
  expect ending("i = 0;while 1 // i < 9:; i++") == (0, fault)
  expect ending("i = -2;while 1 // i < 9:; i++") == (2, fault)
}

test "the millionth pass is like any other, and is the last" {
  set_time_limit(120s)
  (source, end) = each(
    ("while i < 1_000_000:; i++", End.stopped),
    ("while i < 1_000_001:; i++", End.out_of_passes),
    ("while i >= 0:; if i < 999_999: i++", End.unchanged),
    ("while i >= 0:; i += 1 + 0 % (i - 1_000_000)", End.out_of_passes),
    ("while 0 % (i - 1_000_000) == 0:; i++", End.fault(Fault { line: 2, problem: :zero_divisor })),
  )
  expect ending("i = 0;" + source) == (1_000_000, end)
}
