#!/bin/sh
# Runs the built program on loops far larger than a student would write.
set -eu

expect_line() {
  "$PROGRAM" loop > out
  grep -qxF -- "  $1" out || { echo "expected the line: $1"; cut -c 1-200 out | head -40; exit 1; }
}

# A limit with 5,001 digits.
printf 'i = 0\nuntil i * i >= 1%05000d:\n i++\n' 0 > loop
expect_line "i = 10$(printf ',000%.0s' $(seq 833))"

# 1,000 variables.
{ seq -f 'v%g = 0' 1000; echo 'until v1000 > 999_999:'; seq -f ' v%g += 7' 1000; } > loop
expect_line 'The loop stops after 142,858 passes, the first time that v1000 > 999_999.'

# A line with 200,000 terms.
{ printf 'i = 0\nuntil i > 0:\n i += '; yes 1 | head -200000 | paste -sd +; } > loop
expect_line 'i = 200000*n'

# 100 running totals, each of the one before. The last is (n + 99) choose 100.
{
  seq -f 'v%g = 0' 100
  printf 'until v100 == 5151:\n v1 += 1\n'
  for i in $(seq 2 100); do echo " v$i += v$((i - 1))"; done
} > loop
expect_line 'The loop stops after 3 passes, the first time that v100 == 5151.'

# 300 totals that each subtract the one before. The last is minus (n + 299) choose 300. This takes
# a few seconds, and the limit is on processor time, so that a busy machine doesn't count.
{
  seq -f 'v%g = 0' 300
  printf 'until v300 == -45451:\n v1 += 1\n'
  for i in $(seq 2 300); do echo " v$i -= v$((i - 1))"; done
} > loop
(ulimit -t 30; expect_line 'The loop stops after 3 passes, the first time that v300 == -45451.')

# Squaring eight times makes a formula of degree 256.
{ printf 'i = 0\nx = 0\nuntil x > 1:\n i++\n x = i\n'; yes ' x *= x' | head -8; } > loop
expect_line 'x = n^256'

# 200,000 divisions by a number, and then one that could be by zero.
{ printf 'i = 0\nx = 0\nuntil i > 0:\n i++\n x = '; yes '(2)' | head -200000 | paste -sd /; } > loop
echo ' x /= i' >> loop
expect_line 'Warning: line 6 ends the loop if it divides by zero.'
[ "$(grep -c Warning out)" = 1 ]

# A comparison with 200,000 terms that's met at the start, though x has no formula.
{ printf 'x = 1\nuntil 200_000 == '; yes x | head -200000 | paste -sd +; echo ' x *= 2'; } > loop
expect_line 'x = 1'
