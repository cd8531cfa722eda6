#!/usr/bin/env python3
"""Has Python run random loops as they're written, and checks what the built program printed."""
import os
import random
import re
import subprocess
from collections import Counter
from fractions import Fraction

NAMES = "abcd"
PASSES = 150
FAR = 10**30  # A formula's highest power has won by this pass.
OPPOSITES = {"==": "!=", "!=": "==", "<": ">=", ">=": "<", ">": "<=", "<=": ">"}
rng = random.Random(1)


def expression(names, depth):
    if depth == 0 or rng.random() < 0.4:
        return rng.choice(names) if names and rng.random() < 0.7 else str(rng.randint(-9, 9))
    form = rng.choice(["{} + {}", "{} - {}", "{} * {}", "{} - ({})", "-({}) * ({})"])
    return form.format(expression(names, depth - 1), expression(names, depth - 1))


def update():
    index = rng.randrange(len(NAMES))
    name, value = NAMES[index], expression(NAMES[:index], 2)
    if rng.random() < 0.1:
        forms = ["{0} //= 2", "{0} *= 2", "{0} += d % 5", "if a > 0: {0} += 1", "{0} = d"]
    else:
        forms = ["{0} += {1}", "{0} -= {1}", "{0} = {0} + {1}", "{0} = {1}"]
    return rng.choice(forms).format(name, value)


def early_values(formula):
    values = formula.partition("before that it's ")[2].rstrip(")")
    assert not values or f"  (for n >= {values.count(',') + 1}; " in formula
    return values.split(", ") if values else []


def evaluate(formula, n):
    later, early = formula.partition("  (for n >= ")[0], early_values(formula)
    if n < len(early):
        return int(early[n])
    top, _, bottom = later.partition(" / ")
    return Fraction(eval(top.replace("^", "**"), {"n": n}), int(bottom or 1))


def whole(text):
    return int(text.replace(",", ""))


def run_in_python(starts, updates):
    state, states = {}, []
    exec(starts, {}, state)
    body = compile("\n".join(updates), "loop", "exec")
    # A cycle can square its values on every pass, and then even Python can only follow a few.
    while len(states) <= PASSES and all(value.bit_length() < 20_000 for value in state.values()):
        states.append(dict(state))
        exec(body, {}, state)
    return states


def sections_of(source):
    report = subprocess.run(
        [os.environ["PROGRAM"]], input=source, stdout=subprocess.PIPE, text=True, check=True
    ).stdout
    sections = {}
    for text in report.split("\n\n"):
        title, *lines = text.splitlines()
        sections[re.match(r"\w+", title)[0]] = [line.strip() for line in lines]
    return report, sections


class Check:
    """Compares one report with the states that Python went through, and notes what it `saw`."""

    def __init__(self, source, states, keyword, left, symbol, right):
        self.source, self.states, self.reach = source, states, len(states) - 1
        self.left, self.right = left, right
        self.symbol = symbol if keyword == "until" else OPPOSITES[symbol]
        self.test = f"{left} {self.symbol} {right}"
        self.report, self.sections = sections_of(source)
        self.formulas = dict(line.split(" = ", 1) for line in self.lines("Formulas"))
        self.saw = set()

    def lines(self, title):
        return self.sections.get(title, [])

    def value(self, expression, n):
        """Past where Python got to, this goes by the formulas, which matched until there."""
        if n <= self.reach:
            return eval(expression, {}, self.states[n])
        return eval(expression, {}, {name: evaluate(f, n) for name, f in self.formulas.items()})

    def gap(self, n):
        return self.value(self.left, n) - self.value(self.right, n)

    def expect_first_true(self, test, printed):
        """`printed` is None if the test is said never to be true."""
        found = next((n for n in range(self.reach + 1) if self.value(test, n)), None)
        assert found == (None if printed is None or printed > self.reach else printed)
        if printed:
            assert self.value(test, printed) and not self.value(test, printed - 1)

    def everything(self):
        self.variables()
        if "is unsolved" in self.lines("When")[0]:
            self.no_ending()
            stop, skips = None, []
        else:
            stop = self.stop()
            skips = self.skips(stop)
        self.trace(stop, skips)
        self.final_values(stop)

    def variables(self):
        unsolved = [line.split()[0] for line in self.lines("Left") if " is unsolved" in line]
        assert sorted([*self.formulas, *unsolved]) == list(NAMES)
        for name, formula in self.formulas.items():
            assert all(evaluate(formula, n) == state[name] for n, state in enumerate(self.states))

    def no_ending(self):
        self.saw.add("unsolved")
        assert any(name not in self.formulas for name in re.findall("[a-d]", self.test))
        assert self.lines("When")[1:] == ["The loop may or may not stop."]
        assert "Skipped" not in self.sections

    def stop(self):
        verdict = self.lines("When")[0]
        if "never stops" in verdict:
            assert verdict == f"The loop never stops, because {self.test} is never true."
            self.expect_first_true(self.test, None)
            self.reason_for_never()
            return None

        self.saw.add("stops")
        stop = 0 if "before its first" in verdict else whole(verdict.split()[4])
        assert verdict.endswith(f"that {self.test}." if stop else f"because {self.test} already.")
        self.expect_first_true(self.test, stop)
        return stop

    def reason_for_never(self):
        *stretches, gap_line, outlook = self.lines("When")[1:]
        gap = gap_line.partition(" is ")[2][:-1]
        assert all(evaluate(gap, n) == self.gap(n) for n in range(self.reach + 1))

        start = 0
        for line in stretches:
            passes, _, fact = line.partition(":")
            ends = [whole(end) for end in re.findall(r"\d[\d,]*", passes)]
            last = FAR if ">=" in passes else ends[-1]
            assert ends[0] == start <= last
            for n in [start, last, *range(start, min(last, self.reach) + 1)]:
                assert self.value(fact.strip(), n)
            start = last + 1
        assert start == FAR + 1

        if outlook.startswith("That stays the same"):
            self.saw.add("level")
            first = len(early_values(gap))
            assert {self.gap(n) for n in [*range(first, self.reach), FAR]} == {self.gap(first)}
        else:
            self.saw.add("apart")
            assert outlook.endswith("only takes the two sides further apart.")
            assert abs(self.gap(FAR + 1)) > abs(self.gap(FAR))

    def skips(self, stop):
        jumps = self.lines("Skipped")[:-1]
        skips = [whole(line.split()[1]) for line in jumps]
        last = self.reach if stop is None else min(stop, self.reach)
        assert [n for n in skips if n <= self.reach] == [
            n
            for n in range(1, last + 1)
            if self.symbol in ("==", "!=") and self.gap(n - 1) * self.gap(n) < 0
        ]
        for n, line in zip(skips, jumps):
            change = f"from {self.sides(n - 1)} to {self.sides(n)}"
            assert line == f"Pass {n:,} jumps over {self.test}: it goes {change}."
        if "Skipped" in self.sections:
            self.saw.add("one skip" if len(skips) == 1 else "several skips")
            self.suggestion(skips[0])
        return skips

    def sides(self, n):
        left, right = int(self.value(self.left, n)), int(self.value(self.right, n))
        return f"{left:,} {'<' if left < right else '>'} {right:,}"

    def suggestion(self, skip):
        """Each way of writing it has to stop there, both in Python and if it's typed back in."""
        form = f"To stop after pass {skip:,}, write `(while .*)` or `(until .*)`."
        for header in re.fullmatch(form, self.lines("Skipped")[-1]).groups():
            keyword, test = header.split(" ", 1)
            self.expect_first_true(test if keyword == "until" else f"not ({test})", skip)
            _, mended = sections_of(re.sub(r"(?m)^(while|until)\b.*", header, self.source))
            assert mended["When"][0].startswith(f"The loop stops after {skip:,} pass")

    def trace(self, stop, skips):
        passes = {*range(6), *skips, *(skip - 1 for skip in skips)}
        if stop is None:
            passes.add(1_000_000)
        else:
            passes = {n for n in {*passes, stop - 1, stop} if 0 <= n <= stop}

        names = [name for name in self.states[0] if name in self.formulas]
        rows = [["n", *names]]
        for n in sorted(passes):
            if n > 0 and n - 1 not in passes:
                rows.append(["..."])
            mark = "<- stops" if n == stop else "<- skips the test" if n in skips else ""
            values = [f"{int(self.value(name, n)):,}" for name in names]
            rows.append([f"{n:,}", *values, *mark.split()])
        assert [row.split() for row in self.lines("Trace")] == (rows if names else [])
        if names:
            assert ("Trace, if the loop gets that far" in self.report) == ("unsolved" in self.saw)

    def final_values(self, stop):
        assert self.lines("Final") == [
            f"{name} = {int(self.value(name, stop)):,}"
            if name in self.formulas
            else f"{name} is unsolved"
            for name in ([] if stop is None else self.states[0])
        ]


def any_loop():
    starts = [rng.randint(-20, 20) for _ in NAMES]
    updates = [update() for _ in range(rng.randint(1, 6))]
    keyword = rng.choice(["while", "until"])
    symbol = rng.choice(["==", "!=", "==", "!=", "<", "<=", ">", ">="])
    return starts, updates, (keyword, expression(NAMES, 1), symbol, expression(NAMES, 1))


def turning_loop():
    """d turns around, so it can skip its target more than once, and late, or meet it afterward."""
    sign = rng.choice([1, -1])
    starts = [sign * rng.randint(low, high) for low, high in [(-1, 1), (-6, 0), (5, 60), (-9, 9)]]
    updates = rng.sample(["b += a", "c += b", "d += c"], 3)
    sides = rng.sample(["d", rng.choice(["{}", "{} + b"]).format(sign * rng.randint(0, 200))], 2)
    keyword, symbol = rng.choice([("while", "!="), ("until", "==")])
    return starts, updates, (keyword, sides[0], symbol, sides[1])


def check_one_loop(values, updates, header):
    starts = "".join(f"{name} = {value}\n" for name, value in zip(NAMES, values))
    source = f"{starts}{' '.join(header)}:\n" + "".join(f"  {u}\n" for u in updates)
    check = Check(source, run_in_python(starts, updates), *header)
    try:
        check.everything()
    except Exception:
        print(source, check.report, sep="\n")
        raise
    return check.saw


loops = [any_loop() for _ in range(500)] + [turning_loop() for _ in range(100)]
seen = Counter(kind for loop in loops for kind in check_one_loop(*loop))
print(seen)
kinds = ["stops", "level", "apart", "one skip", "several skips", "unsolved"]
assert all(seen[kind] >= 10 for kind in kinds)
