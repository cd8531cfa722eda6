"""Checks every line of a printed report against the loop as Python runs it."""
import re
from fractions import Fraction
from itertools import takewhile

from asking import report_of
from loops import feature_of, names_in, parts_of

FAR = 10**30  # A formula's highest power has won by this pass.
OPPOSITES = {"==": "!=", "!=": "==", "<": ">=", ">=": "<", ">": "<=", "<=": ">"}


def early_values(formula):
    values = formula.partition("before that it's ")[2].rstrip(")")
    assert not values or f"  (for n >= {values.count(',') + 1}; " in formula
    return values.split(", ") if values else []


def evaluate(formula, n):
    later, early = formula.partition("  (for n >= ")[0], early_values(formula)
    if n < len(early):
        return int(early[n])
    top, _, bottom = later.partition(" / ")
    return Fraction(eval(top.replace("^", "**"), {"n": n}), int(bottom or 1))


def whole(text):
    return int(text.replace(",", ""))


def sections_of(source):
    report = report_of(source)
    sections = {}
    for text in report.split("\n\n"):
        title, *lines = text.splitlines()
        sections[re.match(r"\w+", title)[0]] = [line.strip() for line in lines]
    return report, sections


class Check:
    """Compares one report with the states that Python went through, and notes what it `saw`."""

    def __init__(self, loop):
        self.loop, self.source, self.states = loop, loop.source, loop.states
        self.reach = len(loop.states) - 1
        header = loop.lines[loop.line - 1]
        comparison = header[loop.test.col_offset : loop.test.end_col_offset]
        left, symbol, right = re.split(r" ([=!<>]=|[<>]) ", comparison)
        self.left, self.right = left, right
        self.symbol = symbol if loop.is_until else OPPOSITES[symbol]
        self.test = f"{left} {self.symbol} {right}"
        self.test_features = set(filter(None, map(feature_of, parts_of(loop.test))))
        self.report, self.sections = sections_of(loop.source)
        self.formulas = dict(line.split(" = ", 1) for line in self.lines("Formulas"))
        self.saw = set()

    def lines(self, title):
        return self.sections.get(title, [])

    def verdict(self):
        return list(takewhile(lambda line: not line.startswith("Warning"), self.lines("When")))

    def value(self, expression, n):
        """Past where Python got to, this goes by the formulas, which matched until there."""
        if n <= self.reach:
            return eval(expression, {}, self.states[n])
        return eval(expression, {}, {name: evaluate(f, n) for name, f in self.formulas.items()})

    def gap(self, n):
        return self.value(self.left, n) - self.value(self.right, n)

    def expect_first_true(self, test, printed):
        """`printed` is None if the test is said never to be true."""
        found = next((n for n in range(self.reach + 1) if self.value(test, n)), None)
        assert found == (None if printed is None or printed > self.reach else printed)
        if printed:
            assert self.value(test, printed) and not self.value(test, printed - 1)

    def everything(self):
        self.variables()
        self.unsolved_updates()
        if "is unsolved" in self.lines("When")[0]:
            self.no_ending()
            stop, skips = None, []
        else:
            stop = self.stop()
            self.warnings(stop)
            skips = self.skips(stop)
        self.trace(stop, skips)
        self.final_values(stop)

    def variables(self):
        solved = [line.split()[0] for line in self.lines("Formulas")]
        unsolved = [line.split()[0] for line in self.lines("Left") if " is unsolved" in line]
        assert sorted(solved + unsolved) == sorted(self.states[0])
        causes = self.loop.causes()
        for name, formula in self.formulas.items():
            assert all(evaluate(formula, n) == state[name] for n, state in enumerate(self.states))
            assert causes[name] <= set(solved[: solved.index(name) + 1])

    def unsolved_updates(self):
        """Each notice is true, and they quote just the updates that need one."""
        notices, quoted = [], []
        for line in self.lines("Left"):
            if line.startswith("line "):
                notices[-1][1].append(line)
            else:
                notices.append((line, []))

        for notice, lines in notices:
            if found := re.fullmatch(r"(\w+) is unsolved, because (.*)\.", notice):
                updates = [update for update in self.loop.updates if update.target == found[1]]
                self.reason(found[2], self.loop.causes()[found[1]], found[1])
            else:
                updates = [self.replaced(notice)]
            assert lines == [self.quotation(update) for update in updates]
            quoted += [update.line for update in updates]
        assert sorted(quoted) == [
            update.line
            for update in self.loop.updates
            if update.features or update.target not in self.formulas
        ]

    def quotation(self, update):
        code = self.loop.lines[update.line - 1].rpartition(":")[2]
        return f"line {update.line}: {' '.join(code.split())}"

    def replaced(self, notice):
        self.saw.add("replaced")
        form = r"Line (\d+) (.*), but (\w+) is replaced afterward\."
        line, feature, name = re.fullmatch(form, notice).groups()
        [update] = [update for update in self.loop.updates if update.line == int(line)]
        assert feature in update.features and update.target == name and name in self.formulas
        assert any(later.target == name and later.line > update.line for later in self.loop.updates)
        return update

    def reason(self, reason, causes, name=None):
        """`name` is None if it's the comparison that's unsolved."""
        if found := re.fullmatch(r"line (\d+) (.*)", reason):
            self.saw.add(found[2])
            assert (int(found[1]), found[2]) in causes
        elif found := re.fullmatch(r"it depends on (\w+)", reason):
            self.saw.add("depends")
            assert found[1] in causes and found[1] not in self.formulas
            assert name is None or found[1] not in self.loop.cycle_of(name)
        elif found := re.fullmatch(r"(.*) and (\w+) depend on each other", reason):
            self.saw.add("cycle")
            assert [*found[1].split(", "), found[2]] == self.loop.cycle_of(name)
        else:
            self.saw.add("multiplied")
            assert reason == "a pass multiplies its old value instead of just adding to it"
            assert self.loop.is_multiplied(name)

    def no_ending(self):
        self.saw.add("unsolved")
        form = f"The test {re.escape(self.test)} is unsolved, because (.*)\\."
        assert self.test_features or not self.value(self.test, 0)
        features = {(self.loop.line, feature) for feature in self.test_features}
        reason = re.fullmatch(form, self.lines("When")[0])[1]
        self.reason(reason, names_in(self.loop.test) | features)
        assert self.lines("When")[1:] == ["The loop may or may not stop."]
        assert "Skipped" not in self.sections

    def stop(self):
        assert not self.test_features
        verdict = self.lines("When")[0]
        if "never stops" in verdict:
            assert verdict == f"The loop never stops, because {self.test} is never true."
            self.expect_first_true(self.test, None)
            self.reason_for_never()
            return None

        self.saw.add("stops")
        stop = 0 if "before its first" in verdict else whole(verdict.split()[4])
        assert verdict.endswith(f"that {self.test}." if stop else f"because {self.test} already.")
        self.expect_first_true(self.test, stop)
        if stop == 0 and not names_in(self.loop.test) <= set(self.formulas):
            self.saw.add("never runs, with no formula")
        return stop

    def warnings(self, stop):
        """Whatever really ends the loop early is warned of, and the rest go by the rule."""
        form = "Warning: line {} ends the loop if {}."
        printed = self.lines("When")[len(self.verdict()) :]
        for line, hazard in self.loop.crashes(20 if stop is None else min(stop, 20)):
            self.saw.add(hazard)
            assert form.format(line, hazard) in printed
        assert printed == [form.format(*pair) for pair in self.loop.hazards() if stop != 0]

    def reason_for_never(self):
        *stretches, gap_line, outlook = self.verdict()[1:]
        gap = gap_line.partition(" is ")[2][:-1]
        assert all(evaluate(gap, n) == self.gap(n) for n in range(self.reach + 1))

        start = 0
        for line in stretches:
            passes, _, fact = line.partition(":")
            ends = [whole(end) for end in re.findall(r"\d[\d,]*", passes)]
            last = FAR if ">=" in passes else ends[-1]
            assert ends[0] == start <= last
            for n in [start, last, *range(start, min(last, self.reach) + 1)]:
                assert self.value(fact.strip(), n)
            start = last + 1
        assert start == FAR + 1

        if outlook.startswith("That stays the same"):
            self.saw.add("level")
            first = len(early_values(gap))
            assert {self.gap(n) for n in [*range(first, self.reach), FAR]} == {self.gap(first)}
        else:
            self.saw.add("apart")
            assert outlook.endswith("only takes the two sides further apart.")
            assert abs(self.gap(FAR + 1)) > abs(self.gap(FAR))

    def skips(self, stop):
        jumps = self.lines("Skipped")[:-1]
        skips = [whole(line.split()[1]) for line in jumps]
        last = self.reach if stop is None else min(stop, self.reach)
        assert [n for n in skips if n <= self.reach] == [
            n
            for n in range(1, last + 1)
            if self.symbol in ("==", "!=") and self.gap(n - 1) * self.gap(n) < 0
        ]
        for n, line in zip(skips, jumps):
            change = f"from {self.sides(n - 1)} to {self.sides(n)}"
            assert line == f"Pass {n:,} jumps over {self.test}: it goes {change}."
        if "Skipped" in self.sections:
            self.saw.add("one skip" if len(skips) == 1 else "several skips")
            self.suggestion(skips[0])
        return skips

    def sides(self, n):
        left, right = int(self.value(self.left, n)), int(self.value(self.right, n))
        return f"{left:,} {'<' if left < right else '>'} {right:,}"

    def suggestion(self, skip):
        """Each way of writing it has to stop there, both in Python and if it's typed back in."""
        form = f"To stop after pass {skip:,}, write `(while .*)` or `(until .*)`."
        for header in re.fullmatch(form, self.lines("Skipped")[-1]).groups():
            keyword, test = header.split(" ", 1)
            self.expect_first_true(test if keyword == "until" else f"not ({test})", skip)
            _, mended = sections_of(re.sub(r"(?m)^(while|until)\b.*", header, self.source))
            assert mended["When"][0].startswith(f"The loop stops after {skip:,} pass")

    def trace(self, stop, skips):
        passes = {*range(6), *skips, *(skip - 1 for skip in skips)}
        if stop is None:
            passes.add(1_000_000)
        else:
            passes = {n for n in {*passes, stop - 1, stop} if 0 <= n <= stop}

        names = [name for name in self.states[0] if name in self.formulas]
        rows = [["n", *names]]
        for n in sorted(passes):
            if n > 0 and n - 1 not in passes:
                rows.append(["..."])
            mark = "<- stops" if n == stop else "<- skips the test" if n in skips else ""
            values = [f"{int(self.value(name, n)):,}" for name in names]
            rows.append([f"{n:,}", *values, *mark.split()])
        assert [row.split() for row in self.lines("Trace")] == (rows if names else [])
        if names:
            assert ("Trace, if the loop gets that far" in self.report) == ("unsolved" in self.saw)

    def final_values(self, stop):
        assert self.lines("Final") == [
            f"{name} = {int(self.value(name, stop)):,}"
            if name in self.formulas or stop == 0
            else f"{name} is unsolved"
            for name in ([] if stop is None else self.states[0])
        ]


def check_report(loop):
    """Returns the kinds of thing that the report said."""
    check = Check(loop)
    try:
        check.everything()
    except Exception:
        print(loop.source, check.report, sep="\n")
        raise
    return check.saw
