#!/bin/sh
# Runs the built program on loops far larger than a student would write.
set -eu

expect_line() {
  line=$1
  shift
  "$PROGRAM" "$@" loop > out
  grep -qxF -- "  $line" out || { echo "expected the line: $line"; cut -c 1-200 out | head -40; exit 1; }
}

# One pass, whose lines come from standard input. It has to take x from 1 to this value.
expect_pass() {
  { printf 'i = 0\nx = 1\nuntil i > 0:\n i++\n'; cat; } > loop
  expect_line "x = $1" --run
}

repeated() { yes "$2" | head -"$1" | tr -d '\n'; }

## Formulas

# A limit with 5,001 digits.
printf 'i = 0\nuntil i * i >= 1%05000d:\n i++\n' 0 > loop
expect_line "i = 10$(printf ',000%.0s' $(seq 833))"

# 1,000 variables.
{ seq -f 'v%g = 0' 1000; echo 'until v1000 > 999_999:'; seq -f ' v%g += 7' 1000; } > loop
expect_line 'The loop stops after 142,858 passes, the first time that v1000 > 999_999.'

# A line with 200,000 terms.
{ printf 'i = 0\nuntil i > 0:\n i += '; yes 1 | head -200000 | paste -sd +; } > loop
expect_line 'i = 200000*n'

# A comparison with 200,000 terms that's met at the start, though x has no formula.
{ printf 'x = 1\nuntil 200_000 == '; yes x | head -200000 | paste -sd +; echo ' x *= 2'; } > loop
expect_line 'x = 1'

# 100 running totals, each of the one before. The last is (n + 99) choose 100.
{
  seq -f 'v%g = 0' 100
  printf 'until v100 == 5151:\n v1 += 1\n'
  for i in $(seq 2 100); do echo " v$i += v$((i - 1))"; done
} > loop
expect_line 'The loop stops after 3 passes, the first time that v100 == 5151.'

# 300 totals that each subtract the one before. The last is minus (n + 299) choose 300. This takes
# a few seconds, and the limit is on processor time, so that a busy machine doesn't count.
{
  seq -f 'v%g = 0' 300
  printf 'until v300 == -45451:\n v1 += 1\n'
  for i in $(seq 2 300); do echo " v$i -= v$((i - 1))"; done
} > loop
(ulimit -t 30; expect_line 'The loop stops after 3 passes, the first time that v300 == -45451.')

## High powers

# Squaring eight times makes a formula of degree 256.
{ printf 'i = 0\nx = 0\nuntil x > 1:\n i++\n x = i\n'; yes ' x *= x' | head -8; } > loop
expect_line 'x = n^256'

# Squarings that go into no formula take no time.
squarings() { printf 'i = 0\nx = 0\nwhile i < 5:\n i++\n x = i\n'; yes ' x = x * x' | head -"$1"; }
for count in 13 30; do
  { squarings $count; echo ' x %= 7'; } > loop
  (ulimit -t 1; expect_line "x is unsolved, because line $((count + 6)) uses a remainder.")
  { squarings $count; echo ' x = 7'; } > loop
  (ulimit -t 1; expect_line "x = 7  (for n >= 1; before that it's 0)")
done

# Nor does a high power in a comparison that's unsolved.
for ending in '% 7 > 0' '+ x > 1' '> x'; do
  { printf 'i = 0\nx = 1\nuntil '; yes i | head -10000 | paste -sd '*' | tr -d '\n'; } > loop
  printf ' %s:\n i++\n x *= 2\n' "$ending" >> loop
  (ulimit -t 1; expect_line 'The loop may or may not stop.')
done

## Warnings

# 200,000 divisions by a number, and then one that could be by zero.
{ printf 'i = 0\nx = 0\nuntil i > 0:\n i++\n x = '; yes '(2)' | head -200000 | paste -sd /; } > loop
echo ' x /= i' >> loop
expect_line 'Warning: line 6 ends the loop if it divides by zero.'
[ "$(grep -c Warning out)" = 1 ]

# 200,000 safe shifts and as many safe powers, and then one of each that isn't.
{
  printf 'i = 0\nx = 0\nuntil i > 0:\n i++\n'
  echo " x = i$(repeated 200000 ' << (2)')$(repeated 200000 ' & (2) ** i')"
  echo ' x = i ** -1 << i'
} > loop
expect_line 'Warning: line 6 ends the loop if it shifts by a negative amount.'
[ "$(grep -c Warning out)" = 2 ]

# A division in a call that has 200,000 arguments.
printf 'i = 0\nuntil i > 0:\n i++\n print(f(%s 1 / i))\n' "$(repeated 200000 'i, ')" > loop
expect_line 'Warning: line 4 ends the loop if it divides by zero.'

# One under brackets that are as deep as they can be, both around a call and inside it.
inside="$(repeated 999 'i << 1 + i * 2 ** -(')1 / i$(repeated 999 ')')"
around="$(repeated 999 '0 or i and not 1 < i << 1 + i * 2 ** -(')f($inside)$(repeated 999 ')')"
printf 'i = 0\nuntil i > 0:\n i++\n if %s: print()\n' "$around" > loop
expect_line 'Warning: line 4 ends the loop if it divides by zero.'

## Runs of many passes

# A million passes take about half a second.
printf 'i = 0\nx = 0\nwhile i < 1_000_000:\n if i %% 3 == 0 or i %% 5 == 0: x += i\n i++\n' > loop
(ulimit -t 5; expect_line 'x = 233,333,166,668' --run)

# A million passes that print.
printf 'i = 0\nx = 0\nwhile i < 1_000_000:\n print("i:", i, i * i)\n if i %% 2: x++\n i++\n' > loop
(ulimit -t 5; expect_line 'x = 500,000' --run)

# A solved loop whose average crashes on its millionth pass.
printf 'i = 0\nwhile i < 1_000_000:\n i++\n print(100 * i / (1_000_000 - i))\n' > loop
(ulimit -t 5; expect_line 'The loop crashes on pass 1,000,000, because line 4 divides by zero.' --run)

## Runs of long or deep lines

# Rows of 200,000 operators, of every kind.
echo " x = 7$(repeated 100000 ' * 3 // 3')$(repeated 200000 ' - x')" | expect_pass -199,993
echo " x = 2$(repeated 200000 ' ** x')" | expect_pass 2
echo " if $(repeated 200000 'not ')x$(repeated 200000 ' <= x'): x++" | expect_pass 2
echo " if $(repeated 200000 '0 or ')x$(repeated 200000 ' and x'): x++" | expect_pass 2

# 100,000 branches in a row, and 3,000 inside each other.
{ echo ' if 0: x = 0'; seq -f ' elif 100_000 == %g: x++' 100000; } | expect_pass 2
{ for depth in $(seq 3000); do printf "%${depth}sif x:\n" ''; done; printf '%3001sx++\n' ''; } |
  expect_pass 2

# Brackets that are as deep as they can be.
echo " x %= $(repeated 999 '1 + x * -x ** (')1$(repeated 999 ')') + 2" | expect_pass 1
echo " if $(repeated 999 '0 or x and not (')0$(repeated 999 ')'): x++" | expect_pass 2

## Runs of many prints, or long ones

# A print with 200,000 texts and as many numbers, a text of 1,000,000 characters, and 100,000 prints.
echo " x *= 2" > doubling
{ cat doubling; printf ' print(%s)\n' "$(repeated 200000 '"#", x // i, ')"; } | expect_pass 2
{ cat doubling; printf ' print("%s")\n' "$(repeated 250000 '#\"(')"; } | expect_pass 2
{ yes ' print(x, end="")' | head -100000; cat doubling; yes 'print(x)' | head -100000; } | expect_pass 2
grep -qF 'line 100005: x *= 2' out
{ cat doubling; echo " print($(repeated 999 '1 + -(')x$(repeated 999 ')'))"; } | expect_pass 2

# 200,000 quotients in a print, and one in brackets that are as deep as they can be.
{ cat doubling; printf ' print(%s)\n' "$(repeated 200000 'x / i, ')"; } | expect_pass 2
{ cat doubling; echo " print($(repeated 999 '(')x / i$(repeated 999 ')'))"; } | expect_pass 2
