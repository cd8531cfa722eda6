import ./helpers { script_of, whole }
import ./script { Problem }

fn run_of(source: Str) -> Run { run(script_of(source)) }

fn ending(source: Str) -> (Int, End) {
  found = run_of(source)
  (found.last.passes, found.end)
}

test "a run stops the first time that the comparison is met" {
  found = run_of("a = 48;b = 18;while b != 0:; a %= b; a += b; b = a - b; a -= b")
  expect found.end == :stopped and found.last.passes == 3
  expect found.last.values == [whole(6), whole(0)]
  expect ending("x = 100;while x // 2 < 9:; x //= 0") == (0, :stopped)
}

test "just the first true branch of each `if` runs" {
  lines: List<Text> = [
    "if x < 3:",
    "  if x == 0: y += 1",
    "  elif x == 1:",
    "    y += 2",
    "  x += 3",
    "elif x < 5:",
    "  if x == 3: y += 4",
    "else if 1 // (x - 4) > 0: y += 8",
    "else:",
    "  if x == 9: y += 16",
    "  else: y += 32",
    "if y == 0: y = -1",
    "done = 1",
  ]
  (x, y) = each((0, 1), (1, 2), (2, -1), (3, 4), (4, -1), (5, 8), (6, 32), (9, 16))
  expect run_of("x = {x};y = 0;done = 0;until done == 1:; " + lines.join("; ")).last.values[1]
    == whole(y)
}

test "a pass that changes nothing ends the run, even if it changes things on the way" {
  expect ending("x = 9;while x >= 0:; x //= 2") == (5, :unchanged)
  expect ending("x = 9;while x >= 0:; x *= 2; x //= 2") == (1, :unchanged)
  expect ending("while 2 ** 2 > 0:") == (1, :unchanged)
}

test "a fault names its line, and the unfinished pass leaves no mark" {
  found = run_of("i = 0;x = 0;while i < 9:; i++; if i == 1: x++; elif 1 % (i - 3): x++")
  expect found.end == :fault(Fault { line: 6, problem: :zero_divisor })
  expect found.last.passes == 2 and found.last.values == [whole(2), whole(1)]
}

test "the comparison belongs to the pass after it" {
  fault = End.fault(Fault { line: 2, problem: :zero_divisor })
  expect ending("i = 0;while 1 // i < 9:; i++") == (0, fault)
  expect ending("i = -2;while 1 // i < 9:; i++") == (2, fault)
}

test "the millionth pass is like any other, and is the last" {
  (source, end) = each(
    ("while i < 1_000_000:; i++", End.stopped),
    ("while i < 1_000_001:; i++", End.out_of_passes),
    ("while i >= 0:; if i < 999_999: i++", End.unchanged),
    ("while i >= 0:; i += 1 + 0 % (i - 1_000_000)", End.out_of_passes),
    ("while 0 % (i - 1_000_000) == 0:; i++", End.fault(Fault { line: 2, problem: :zero_divisor })),
  )
  expect ending("i = 0;" + source) == (1_000_000, end)
}

fn traced(source: Str) -> List<Int> { run_of(source).journal.traced.map(state => state.passes) }

test "the trace has the first passes and the last two, as far as the run got" {
  expect traced("i = 0;while i // 2 < 10:; i++") == [0, 1, 2, 3, 4, 5, 19, 20]
  expect traced("i = 0;while i // 2 < 3:; i++") == [0, 1, 2, 3, 4, 5, 6]
  expect traced("i = 0;while i // 2 < 0:; i++") == [0]
  expect traced("i = 0;while i < 99:; i += 1 + 0 // (i - 2)") == [0, 1, 2]
  expect traced("i = 0;while i < 99:; i += 1 ** (9 - i)") == [0, 1, 2, 3, 4, 5, 9, 10]
}

test "the trace leaves out the last two passes if a number got too long" {
  expect traced("x = 1;while x != 1000:; x *= 2") == [0, 1, 2, 3, 4, 5, 9, 10]
  expect traced("x = 2;while x > 0:; x **= 100") == [0, 1]
}

test "the first five skips are listed and traced, and all are counted" {
  journal = run_of("i = 0;while (-1) ** (i // 10) * (75 - i) != 0:; i++").journal
  expect journal.jumps.map(jump => jump.pass) == [10, 20, 30, 40, 50].map(pass => whole(pass))
  expect journal.skip_count == 7
  expect journal.traced[6..].map(state => state.passes)
    == [9, 10, 19, 20, 29, 30, 39, 40, 49, 50, 74, 75]
  expect journal.remedy() == comparisons.Remedy { pass: whole(10), stop: :at_most }
}

test "only an equality test is skipped, and only between sides that were worked out" {
  expect run_of("x = 1;while x < 100:; x *= 2").journal.skip_count == 0
  expect run_of("x = 1;while x != 3 + 0 // (x - 4):; x *= 2").journal.remedy() is none
  expect run_of("x = 1;while x != 3:; x *= 2 + 0 // (x - 4)").journal.skip_count == 1
}

test "a print changes nothing, and keeps its place among the branches" {
  expect ending("x = 9;while x >= 0:; print(x + 1); x //= 2") == (5, :unchanged)
  expect ending("x = 0;while x < 9:; if x < 3: print(x); else: x = 9") == (1, :unchanged)
  expect ending("x = 3;while x < 9:; if x < 3: print(1 // 0); else: x = 9") == (1, :stopped)
}

test "a print's first argument that can't be worked out ends the run" {
  (arguments, problem) = each(
    ("i, 1 // (2 - i)", Problem.zero_divisor),
    ("1 ** (1 - i), 1 // (2 - i)", Problem.negative_exponent),
    ("10 ** (500 * i), 1 // (2 - i)", Problem.too_long),
  )
  expect ending("i = 0;while i < 9:; print({arguments}); i++")
    == (2, :fault(Fault { line: 3, problem }))
  expect ending("i = 0;x = {"9".repeat(1001)};while i < 9:; print(x); i++") == (9, :stopped)
}

test "a printed quotient's left side is worked out, then its right, and never the quotient" {
  (argument, problem) = each(
    ("1 / (2 - i)", Problem.zero_divisor),
    ("1 ** (1 - i) / (2 - i)", Problem.negative_exponent),
    ("1 // (2 - i) / 1 ** (1 - i)", Problem.zero_divisor),
    ("1 / 10 ** (500 * i)", Problem.too_long),
  )
  expect ending("i = 0;while i < 9:; print({argument}); i++")
    == (2, :fault(Fault { line: 3, problem }))
  expect ending("i = 0;x = {"9".repeat(1001)};while i < 9:; print(x / 1); i++") == (9, :stopped)
}
