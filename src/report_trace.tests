// The formulas' trace.
import ./helpers { section_of }

test "the trace has the first passes and the last two" {
  expect section_of("Trace", "i = 0;total = 0;while total < 1_000_000:; i++; total += i") == [
    "    n      i      total",
    "    0      0          0",
    "    1      1          1",
    "    2      2          3",
    "    3      3          6",
    "    4      4         10",
    "    5      5         15",
    "  ...",
    "1,413  1,413    998,991",
    "1,414  1,414  1,000,405  <- stops",
  ]
}

test "the trace doesn't go past the stop" {
  expect section_of("Trace", "i = 5;while i < 5:; i++") == ["n  i", "0  5  <- stops"]
  expect section_of("Trace", "i = 4;while i < 5:; i++") == ["n  i", "0  4", "1  5  <- stops"]
}

test "the trace of an endless loop has its skip and its millionth pass" {
  expect section_of("Trace", "i = 0;while i != 100:; i += 3")[7..] == [
    "      ...",
    "       33         99",
    "       34        102  <- skips the test",
    "      ...",
    "1,000,000  3,000,000",
  ]
}

test "the trace leaves out what's unsolved" {
  expect section_of("Trace, if the loop gets that far", "x = 1;i = 0;while x < 9:; x *= 2; i++")[0]
    == "        n          i"
  expect section_of("Trace", "x = 1;while x < 9:; x *= 2").is_empty()
}
